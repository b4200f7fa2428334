// A service in which trainee navigators rehearse raising a lunar probe's orbit. NOTES.md lists the
// rules that must always hold, and README.md says what checks each one.

import cores
import settings
import system
import server/auth
import server/config
import server/http
import server/members
import server/private_rows
import server/saved_state
import ./access
import ./accounts
import ./advice
import ./exercises
import ./privacy
import ./run
import ./runs
import ./state { database }
import ./supervision
import ./trainee

// A saved row can only be opened by these functions, each of which says whom it's for.
claim never uses private_rows.read_as except [
  access.viewer_for,
  access.writer_for,
  access.briefing,
  access.new_attempt,
  access.read_as_instructor,
  state.State.rules,
]

// Finishing a copy of a run would reveal its real probe, so only these may carry out a decision.
claim never uses run.Run.after except [trainee.prepare_decision, trainee.decide, advice.follow]

// No route has `logged_params`. A caller can send an exercise's id in place of any parameter, and
// any member who read it in the log could fly the exercise.
fn add_routes(edit router: http.Router<Text>) {
  accounts.add_routes(edit router)
  exercises.add_routes(edit router)
  supervision.add_routes(edit router)
  router.health("/healthz", () => true)
  runs.add_routes(edit router)
}

fn sign_in(request: http.SignInRequest) -> auth.SignIn<Text> {
  members.identify_caller(request, database.members())
}

// HOSTS lists the names that the server answers to, and DATA is the folder for its data.
fn main() {
  system.private_file_modes()  // so that this machine's other users can't read what it saves
  host = settings.host("HOST") else "127.0.0.1"
  port = settings.port("PORT") else 8080

  http_config = http.Config { max_body: 65_536 }

  // Check the settings first, since opening the data may upgrade it, and that can't be undone.
  http_config.validate(host)
  with saved_state.Store = database.open() {
    // Up to four cores serve requests. They share what's provided above, and each has its own
    // copy of anything that's created inside this call.
    cores.each(config.core_count(port), _ => {
      http.serve(
        host,
        port,
        http_config,
        sign_in,
        http.coded_errors,
        add_routes,
        store: database.upkeep(),
      )
    })
  }
}
