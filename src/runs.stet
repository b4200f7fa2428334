// The routes by which a trainee flies an exercise. Each only passes its inputs to trainee.stet.
import json { Json }
import server/http { Created, Reply, Request, Response, SignedIn }
import server/verbs { Verbs }
import ./access
import ./mission { BurnGrams }
import ./paging { Page, Wanted }
import ./run_view { Order, Preview, RunView }
import ./state { database }
import ./trainee { RunSummary }

pub fn add_routes(edit router: http.Router<Text>) {
  router.write("POST /runs", create)
  router.read("GET /runs", list)
  router.read("GET /runs/:id", show)
  router.write("POST /runs/:id/decisions", decide)
  router.write("DELETE /runs/:id", delete)

  // Margins can take seconds.
  router.with(http.Options { slow: :cut }, group => group.read("GET /runs/:id/preview", preview))
}

data NewRun is Json { exercise_id: Text }

fn create(caller: SignedIn<Text>, request: Request, new: NewRun) -> Response {
  opening = database.read(request, state => trainee.prepare_start(state, new.exercise_id))
  database.write(request, caller, (state, tx) => {
    id = tx.new_id()
    Created(trainee.start(edit state, tx, new.exercise_id, id, opening)).respond()
  })
}

fn list(caller: SignedIn<Text>, request: Request, wanted: Wanted) -> Page<RunSummary> {
  database.read(request, state => {
    viewer = access.viewer_for(caller)
    rows = state.runs.all_with_key(it => it.trainee, caller.id)
    page = rows.page(wanted.from, wanted.limit, (id, stored) => trainee.summary(viewer, id, stored))
    Page { items: page.items, next: page.next }
  })
}

fn show(caller: SignedIn<Text>, request: Request, id: Str) -> RunView {
  database.read(request, state => trainee.show(state, caller, id))
}

data TrialBurn is http.Query { fuel_g: BurnGrams }

fn preview(caller: SignedIn<Text>, request: Request, id: Str, trial: TrialBurn) -> Preview {
  database.read(request, state => trainee.preview(state, caller, id, trial.fuel_g))
}

data NewDecision is Json { turn: Int, decision: Order }

fn decide(caller: SignedIn<Text>, request: Request, id: Str, new: NewDecision) -> Response {
  (turn, decision) = (new.turn, new.decision.decision())
  prepared =
    database.read(request, state => trainee.prepare_decision(state, caller, id, turn, decision))
  database.write(request, caller, (state, tx) => {
    http.json_of(200, trainee.decide(edit state, tx, id, turn, decision, prepared))
  })
}

fn delete(caller: SignedIn<Text>, request: Request, id: Str) -> Response {
  database.write(request, caller, (state, tx) => {
    trainee.delete(edit state, tx, id)
    http.empty(204)
  })
}
