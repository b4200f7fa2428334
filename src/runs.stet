// The routes by which a trainee flies an exercise.
import error
import json { Json }
import server/http { Created, Reply, Request, Response, SignedIn }
import server/private_rows { Private }
import server/verbs { Verbs }
import ./access
import ./mission { BurnGrams }
import ./navigator { Refusal }
import ./paging { Page, Wanted }
import ./plan { Step }
import ./run_view { Order, Preview, RunView }
import ./state { Attempt, database }

pub fn add_routes(edit router: http.Router<Text>) {
  router.write("POST /runs", create)
  router.read("GET /runs", list)
  router.read("GET /runs/:id", show)
  router.read("GET /runs/:id/preview", preview)
  router.write("POST /runs/:id/decisions", decide)
  router.write("DELETE /runs/:id", delete)
}

fn view(id: Str, attempt: Attempt) -> RunView {
  run_view.run_view(id, attempt.title, attempt.reference, attempt.run.navigator)
}

data NewRun is Json { exercise_id: Text }

fn create(caller: SignedIn<Text>, request: Request, new: NewRun) -> Response {
  database.write(request, caller, (state, tx) => {
    attempt = access.new_attempt(state, new.exercise_id)
    id = tx.new_id()
    state.runs.insert(id, Private(tx.user_id, attempt))
    Created(view(id, attempt)).respond()
  })
}

data RunSummary is Json { id: Text, exercise_id: Text, title: Text, turn: Int, is_over: Bool }

fn list(caller: SignedIn<Text>, request: Request, wanted: Wanted) -> Page<RunSummary> {
  database.read(request, state => {
    viewer = access.viewer_for(caller)
    rows = state.runs.all_with_key(it => it.trainee, caller.id)
    page = rows.page(wanted.from, wanted.limit, (id, stored) => {
      Attempt { exercise_id, title, run, .. } = try access.read_attempt(viewer, stored)
      RunSummary {
        id,
        exercise_id,
        title,
        turn: run.navigator.turn(),
        is_over: run.navigator.is_over(),
      }
    })

    Page { items: page.items, next: page.next }
  })
}

fn show(caller: SignedIn<Text>, request: Request, id: Str) -> RunView {
  database.read(request, state => view(id, access.attempt(state, access.viewer_for(caller), id)))
}

data TrialBurn is http.Query { fuel_g: BurnGrams }

fn preview(caller: SignedIn<Text>, request: Request, id: Str, trial: TrialBurn) -> Preview {
  database.read(request, state => {
    navigator = access.attempt(state, access.viewer_for(caller), id).run.navigator
    step = Step.burn(trial.fuel_g)
    if navigator.refusal(:fly(step)) is some(refusal) { fail refused(refusal) }
    run_view.preview(navigator, step)
  })
}

// A decision names its turn, so one that's sent twice, or from a stale screen, can't fire twice.
data NewDecision is Json { turn: Int, decision: Order }

fn decide(caller: SignedIn<Text>, request: Request, id: Str, new: NewDecision) -> Response {
  database.write(request, caller, (state, tx) => {
    attempt = access.attempt(state, access.writer_for(tx), id)
    turn = attempt.run.navigator.turn()
    if new.turn != turn {
      fail error.conflict("This run is at turn {turn}.", code: "wrong_turn")
    }

    run = attempt.run.after(new.decision.decision()) catch refusal { fail refused(refusal) }
    updated = Attempt { ..attempt, run }
    state.runs.put(id, Private(tx.user_id, updated))
    http.json_of(200, view(id, updated))
  })
}

fn refused(refusal: Refusal) -> error.Error {
  error.conflict("{refusal.explanation}", code: "{refusal}")
}

fn delete(caller: SignedIn<Text>, request: Request, id: Str) -> Response {
  database.write(request, caller, (state, tx) => {
    _ = access.attempt(state, access.writer_for(tx), id)  // This fails unless it's theirs.
    state.runs.remove(id)
    http.empty(204)
  })
}
