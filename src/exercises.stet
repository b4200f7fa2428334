// The routes by which an instructor sets exercises.
import json { Json }
import server/http { Created, Reply, Request, Response, SignedIn }
import server/private_rows { Private }
import server/verbs { Verbs }
import ./mission { Faults, Mission }
import ./state { database, Exercise, Title }

pub fn add_routes(edit router: http.Router<Text>) { router.write("POST /exercises", create) }

data NewExercise is Json { title: Title, mission: Mission, faults: Faults = [] }
data ExerciseView is Json { id: Text, title: Text, mission: Mission, faults: Faults }

fn view(id: Str, exercise: Exercise) -> ExerciseView {
  Exercise { title, mission, faults } = exercise
  ExerciseView { id, title, mission, faults }
}

fn create(caller: SignedIn<Text>, request: Request, new: NewExercise) -> Response {
  exercise = Exercise { title: new.title, mission: new.mission, faults: new.faults }
  database.write(request, caller, (state, tx) => {
    id = tx.new_id()
    state.exercises.insert(id, Private(tx.user_id, exercise))
    Created(view(id, exercise)).respond()
  })
}
