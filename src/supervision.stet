// The routes by which an instructor sees what really happened. Each needs the whole exercise,
// which only its instructor can open.
import error
import json { Json }
import server/http { Request, SignedIn }
import server/verbs { Verbs }
import ./access
import ./advice
import ./debrief { Outcome }
import ./paging { Page, Wanted }
import ./replay
import ./run { Run }
import ./run_view { RunView }
import ./state { database, Exercise, State }
import ./views { ProbeView }

pub fn add_routes(edit router: http.Router<Text>) {
  router.read("GET /exercises/:id/runs", list)
  router.read("GET /exercises/:id/runs/:run_id", show)

  // This plans at every turn, and there can be 500. With a tolerance, each surprise can take
  // seconds.
  router.with(http.Options { time_limit: 20m }, group => {
    group.read("GET /exercises/:id/demonstration", demonstrate)
  })
}

// There's no outcome until the run is over.
data TraineeRun is Json { id: Text, trainee: Text?, turn: Int, outcome: Outcome? }

fn list(caller: SignedIn<Text>, request: Request, id: Str, wanted: Wanted) -> Page<TraineeRun> {
  members = database.members()
  database.read(request, state => {
    viewer = access.viewer_for(caller)
    _ = access.exercise(state, viewer, id)  // This fails unless it's theirs.
    rows = state.runs.all_with_key(it => it.exercise, id)
    page = rows.page(wanted.from, wanted.limit, (run_id, stored) => {
      attempt = try access.read_as_instructor(state, viewer, stored)
      navigator = attempt.run.navigator
      TraineeRun {
        id: run_id,
        trainee: members.get(stored.owner)?.name,
        turn: navigator.turn(),
        outcome: if navigator.is_over() {
          debrief.outcome_of(navigator.estimate.phase)
        } else {
          none
        },
      }
    })

    Page { items: page.items, next: page.next }
  })
}

// `actual` has the real probe after each entry of the run's log.
pub data Review { run: RunView, actual: List<ProbeView> }
Review is Json

fn review(id: Str, exercise: Exercise, run: Run) -> Review {
  require run.has_faults(exercise.faults)
  claim result.actual.size == run.navigator.log.size
  claim if run.is_valid() and result.actual.last() is some(shown) {
    shown == views.probe_view(run.navigator.mission, run.real_probe())
  }

  claim every i, shown in result.actual {
    replay.probe_after(run.navigator.log[..i + 1], run.navigator.mission, exercise.faults)
        is some(probe)
      and shown == views.probe_view(run.navigator.mission, probe)
  }

  navigator = run.navigator
  Review {
    run: run_view.run_view(id, exercise.title, exercise.reference, navigator),
    actual: replay.history(navigator, exercise.faults)
      .map(probe => views.probe_view(navigator.mission, probe)),
  }
}

pub fn review_of(state: State, caller: SignedIn<Text>, id: Str, run_id: Str) -> Review {
  viewer = access.viewer_for(caller)
  exercise = access.exercise(state, viewer, id)
  stored = error.found(state.runs.get(run_id))
  attempt = error.found(access.read_as_instructor(state, viewer, stored))
  if attempt.exercise_id != id { fail error.not_found() }
  review(run_id, exercise, attempt.run)
}

fn show(caller: SignedIn<Text>, request: Request, id: Str, run_id: Str) -> Review {
  database.read(request, state => review_of(state, caller, id, run_id))
}

// Shows the instructor whether the faults can be survived by taking all of the advice.
fn demonstrate(caller: SignedIn<Text>, request: Request, id: Str) -> Review {
  exercise = database.read(request, state => access.exercise(state, access.viewer_for(caller), id))
  run = request.compute(() => advice.follow(exercise.mission, exercise.faults))
  review("demonstration", exercise, run)
}
