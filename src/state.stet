// The stored data, and the rules that it follows. Rows are kept in memory, and each change is
// synced to a log on disk before its response is sent.
import server/private_rows { Private }
import server/saved_state { Tx }
import server/store
import ./mission { Faults, Mission }
import ./plan { Plan }

pub type Title = Text where 1 <= it.char_count() <= 200

// This has no line for Json, so that a handler can't send the faults by accident.
pub data Exercise { title: Title, mission: Mission, faults: Faults, reference: Plan }

pub data ExerciseIndexes { instructor: store.Index<Text> }

pub ExerciseIndexes is store.Indexes<Text, Private<Exercise>> {
  fn add_keys(edit self, _id: Text, stored: Private<Exercise>) { @instructor.add(stored.owner) }
}

// Rows are keyed by their ids. An exercise's owner is its instructor.
pub type State {
  pub exercises: store.Table<Text, Private<Exercise>, store.InMemory, ExerciseIndexes> =
    store.Table(),
}

pub State is store.Tables

pub const database = saved_state.Database<State>.new()

// Deletes a removed member's rows. The library calls it as that member.
pub fn State.remove_member(edit self, edit tx: Tx, _member_id: Str) {
  State { exercises: _ } = self  // A new table won't compile until it's listed here.
  for id in @exercises.all_with_key(it => it.instructor, tx.user_id).keys() {
    @exercises.remove(id)
  }
}

pub State is saved_state.Stored {
  keeps_members = true

  // This runs after every change, whichever route made it. If a rule is broken, nothing is saved.
  fn rules(before: State, after: State, edit tx: Tx) {
    State { exercises } = after  // A new table won't compile until it's listed here.

    only_instructor = exercises.all_changes(before.exercises, (_, was, now) => match (was, now) {
      (none, some(row)) | (some(row), none) => row.owner == tx.user_id
      else => was == now
    })

    tx.guard_rule(
      "only its instructor adds or removes an exercise, and nobody edits it",
      only_instructor,
    )

    tx.guard_rule(
      "a member has at most 1,000 exercises",
      exercises.count_by(it => it.instructor, tx.user_id) <= 1_000,
      message: "You have 1,000 exercises. Delete one first.",
    )
  }
}
