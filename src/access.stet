// Who may see what. Handlers look inside rows only through these functions, and don't test the
// caller themselves.
import error
import json { Json }
import server/http
import server/private_rows { Private, Reader }
import server/saved_state { Tx }
import ./mission { Mission }
import ./navigator { Opening }
import ./run { Run }
import ./state { Attempt, Exercise, State }

// Who is asking. The field is private, so that handlers can't read a row themselves.
pub check Viewer { reader: Reader }

pub fn viewer_for(caller: http.SignedIn<Text>) -> Viewer {
  claim result.reader.owner == caller.id

  Viewer { reader: private_rows.read_as(caller.id) }
}

// Who a change is for, which a handler can't set.
pub fn writer_for(tx: Tx) -> Viewer {
  claim result.reader.owner == tx.user_id

  Viewer { reader: private_rows.read_as(tx.user_id) }
}

// The whole exercise, with its faults, which only its instructor gets.
pub fn read_exercise(viewer: Viewer, stored: Private<Exercise>) -> Exercise? {
  claim (result is not none) == (stored.owner == viewer.reader.owner)

  stored.read(viewer.reader)
}

// Someone else's exercise gets 404, as if it didn't exist.
pub fn exercise(state: State, viewer: Viewer, id: Str) -> Exercise {
  error.found(read_exercise(viewer, error.found(state.exercises.get(id))))
}

pub data Briefing { title: Text, mission: Mission }
pub Briefing is Json

// An exercise's id can't be guessed, and its instructor hands it to trainees. Any member who has
// it may see this much.
pub fn briefing(stored: Private<Exercise>) -> Briefing {
  Exercise { title, mission, .. } =
    stored.read(private_rows.read_as(stored.owner)) else panic("a row opens for its owner")
  Briefing { title, mission }
}

// Any member who has the exercise's id may also fly it. The faults go into the Run, which doesn't
// give them out.
pub fn new_attempt(state: State, exercise_id: Str, opening: Opening?) -> Attempt {
  stored = error.found(state.exercises.get(exercise_id))
  Exercise { title, mission, faults, reference } =
    stored.read(private_rows.read_as(stored.owner)) else panic("a row opens for its owner")
  Attempt { exercise_id, title, reference, run: Run(mission, faults, opening) }
}

pub fn read_attempt(viewer: Viewer, stored: Private<Attempt>) -> Attempt? {
  claim (result is not none) == (stored.owner == viewer.reader.owner)

  stored.read(viewer.reader)
}

pub fn attempt(state: State, viewer: Viewer, id: Str) -> Attempt {
  error.found(read_attempt(viewer, error.found(state.runs.get(id))))
}

// A run can also be read by the instructor of its exercise, for as long as that exists.
pub fn read_as_instructor(state: State, viewer: Viewer, stored: Private<Attempt>) -> Attempt? {
  claim if result is some(seen) {
    state.exercises.row(seen.exercise_id)?.owner == viewer.reader.owner
  }

  found = try stored.read(private_rows.read_as(stored.owner))
  set_by = try state.exercises.get(found.exercise_id)
  if set_by.owner == viewer.reader.owner { found } else { none }
}
