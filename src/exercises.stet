// The routes by which an instructor sets exercises, and a trainee reads about one.
import error
import json { Json }
import server/http { Created, Reply, Request, Response, SignedIn }
import server/private_rows { Private }
import server/verbs { Verbs }
import ./access { Briefing }
import ./mission { Faults, Mission }
import ./navigator { Navigator }
import ./paging { Page, Wanted }
import ./plan { Plan }
import ./planner
import ./probe { Probe }
import ./state { database, Exercise, Title }
import ./trainee
import ./views { PlanView }

pub fn add_routes(edit router: http.Router<Text>) {
  router.write("POST /exercises", create)
  router.read("GET /exercises", list)
  router.read("GET /exercises/:id", show)
  router.write("DELETE /exercises/:id", delete)
  router.read("GET /briefings/:id", brief)
}

data NewExercise is Json { title: Title, mission: Mission, faults: Faults = [] }
data ExerciseSummary is Json { id: Text, title: Text }

data ExerciseView is Json {
  id: Text,
  title: Text,
  mission: Mission,
  faults: Faults,
  reference_plan: PlanView,
}

fn view(id: Str, exercise: Exercise) -> ExerciseView {
  Exercise { title, mission, faults, reference } = exercise
  reference_plan = views.plan_view(mission, Probe.parked(mission), reference)
  ExerciseView { id, title, mission, faults, reference_plan }
}

// A mission that can't be planned even for a sound engine is refused.
fn reference_plan(mission: Mission) -> Plan {
  claim if succeeds { result.is_flyable(mission, Probe.parked(mission)) }

  // A guarded plan doesn't count here, since a tolerance mustn't change what's accepted.
  parked = Probe.parked(mission)
  if planner.plans(mission, parked).is_empty() {
    obstacle = planner.obstacle(mission, parked)
    fail error.new(422, "{obstacle.explanation}", code: "{obstacle}")
  }

  Navigator(mission).offered()[0]
}

fn NewExercise.exercise(self) -> Exercise {
  // Trainees are shown all but the faults, so nothing else may depend on them.
  claim if succeeds {
    result.title == @title
      and result.mission == @mission
      and result.reference == reference_plan(@mission)
  }

  Exercise {
    title: @title,
    mission: @mission,
    faults: @faults,
    reference: reference_plan(@mission),
  }
}

fn create(caller: SignedIn<Text>, request: Request, new: NewExercise) -> Response {
  // Margins can take seconds.
  exercise = if new.mission.tolerance() is none {
    new.exercise()
  } else {
    request.compute(() => new.exercise())
  }

  database.write(request, caller, (state, tx) => {
    id = tx.new_id()
    state.exercises.insert(id, Private(tx.user_id, exercise))
    Created(view(id, exercise)).respond()
  })
}

fn list(caller: SignedIn<Text>, request: Request, wanted: Wanted) -> Page<ExerciseSummary> {
  database.read(request, state => {
    viewer = access.viewer_for(caller)
    rows = state.exercises.all_with_key(it => it.instructor, caller.id)
    page = rows.page(wanted.from, wanted.limit, (id, stored) => {
      exercise = try access.read_exercise(viewer, stored)
      ExerciseSummary { id, title: exercise.title }
    })

    Page { items: page.items, next: page.next }
  })
}

fn show(caller: SignedIn<Text>, request: Request, id: Str) -> ExerciseView {
  database.read(request, state => view(id, access.exercise(state, access.viewer_for(caller), id)))
}

fn delete(caller: SignedIn<Text>, request: Request, id: Str) -> Response {
  database.write(request, caller, (state, tx) => {
    _ = access.exercise(state, access.writer_for(tx), id)  // This fails unless it's theirs.
    state.exercises.remove(id)
    http.empty(204)
  })
}

fn brief(_: SignedIn<Text>, request: Request, id: Str) -> Briefing {
  database.read(request, state => trainee.briefing(state, id))
}
