// The stored data, and the rules that it follows. Rows are kept in memory, and each change is
// synced to a log on disk before its response is sent.
import server/private_rows { Private }
import server/saved_state { Tx }
import server/store
import ./mission { Faults, Mission }
import ./plan { Plan }
import ./run { Run }

pub type Title = Text where 1 <= it.char_count() <= 200

// This has no line for Json, so that a handler can't send the faults by accident.
pub data Exercise { title: Title, mission: Mission, faults: Faults, reference: Plan }

pub data ExerciseIndexes { instructor: store.Index<Text> }

pub ExerciseIndexes is store.Indexes<Text, Private<Exercise>> {
  fn add_keys(edit self, _id: Text, stored: Private<Exercise>) { @instructor.add(stored.owner) }
}

// A run has its own copy of what it needs from the exercise, so it outlives that.
pub data Attempt { exercise_id: Text, title: Title, reference: Plan, run: Run }

fn Attempt.is_start_of(self, exercise: Exercise) -> Bool {
  Exercise { title, mission, faults, reference } = exercise
  @title == title
    and @reference == reference
    and @run.navigator.mission == mission
    and @run.has_faults(faults)
    and @run.navigator.log.is_empty()
}

// All that may change is that the run is flown on.
fn Attempt.follows(self, earlier: Attempt) -> Bool {
  // A new field won't compile until it's listed here.
  Attempt { exercise_id, title, reference, run } = earlier
  @exercise_id == exercise_id and @title == title and @reference == reference and @run.follows(run)
}

pub data RunIndexes { trainee: store.Index<Text>, exercise: store.Index<Text> }

pub RunIndexes is store.Indexes<Text, Private<Attempt>> {
  fn add_keys(edit self, _id: Text, stored: Private<Attempt>) {
    @trainee.add(stored.owner)
    @exercise.add(stored.read_for_index(@exercise).exercise_id)
  }
}

// Rows are keyed by their ids. An exercise's owner is its instructor, and a run's is its trainee.
pub type State {
  pub exercises: store.Table<Text, Private<Exercise>, store.InMemory, ExerciseIndexes> =
    store.Table(),
  pub runs: store.Table<Text, Private<Attempt>, store.InMemory, RunIndexes> = store.Table(),
}

pub State is store.Tables

pub const database = saved_state.Database<State>.new()

// Deletes a removed member's rows. The library calls it as that member.
pub fn State.remove_member(edit self, edit tx: Tx, _member_id: Str) {
  State { exercises: _, runs: _ } = self  // A new table won't compile until it's listed here.
  for id in @exercises.all_with_key(it => it.instructor, tx.user_id).keys() {
    @exercises.remove(id)
  }

  for id in @runs.all_with_key(it => it.trainee, tx.user_id).keys() { @runs.remove(id) }
}

pub State is saved_state.Stored {
  keeps_members = true

  // This runs after every change, whichever route made it. If a rule is broken, nothing is saved.
  fn rules(before: State, after: State, edit tx: Tx) {
    State { exercises, runs } = after  // A new table won't compile until it's listed here.

    only_instructor = exercises.all_changes(before.exercises, (_, was, now) => match (was, now) {
      (none, some(row)) | (some(row), none) => row.owner == tx.user_id
      else => was == now
    })

    kept_only_instructor = tx.keeps_rule(
      "only its instructor adds or removes an exercise, and nobody edits it",
      only_instructor,
    )

    proved require kept_only_instructor

    tx.guard_rule(
      "a member has at most 1,000 exercises",
      exercises.count_by(it => it.instructor, tx.user_id) <= 1_000,
      message: "You have 1,000 exercises. Delete one first.",
    )

    only_trainee = runs.all_changes(before.runs, (_, was, now) => {
      (was?.owner else tx.user_id) == tx.user_id and (now?.owner else tx.user_id) == tx.user_id
    })

    kept_only_trainee = tx.keeps_rule("only its trainee changes a run", only_trainee)
    proved require kept_only_trainee

    only_grows = runs.all_changes(before.runs, (_, was, now) => {
      (some(old_row), some(new_row)) = (was, now) else return true
      reader = private_rows.read_as(old_row.owner)
      (some(earlier), some(later)) = (old_row.read(reader), new_row.read(reader)) else return false
      later.follows(earlier)
    })

    kept_only_grows = tx.keeps_rule("a run is never rewritten", only_grows)
    proved require kept_only_grows

    starts_as_set = runs.all_changes(before.runs, (_, was, now) => {
      (none, some(row)) = (was, now) else return true
      attempt = row.read(private_rows.read_as(row.owner)) else return false
      stored = exercises.get(attempt.exercise_id) else return false
      exercise = stored.read(private_rows.read_as(stored.owner)) else return false
      attempt.is_start_of(exercise)
    })

    kept_starts_as_set = tx.keeps_rule("a run starts as its exercise was set", starts_as_set)
    proved require kept_starts_as_set

    tx.guard_rule(
      "a member has at most 200 runs",
      runs.count_by(it => it.trainee, tx.user_id) <= 200,
      message: "You have 200 runs. Delete one first.",
    )
  }
}
