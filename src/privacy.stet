// Proves that no reply depends on a fault that its caller didn't set, or on anything about a real
// probe that hasn't been tracked. Nothing calls this code. Add a proof here for each new route.
//
// Each proof sends one request to two states that differ only in such secrets, and compares the
// replies or refusals. After a write the states still look alike, so the same goes for any series
// of requests. What was prepared for a write may be anything, and may differ between the two.
import error
import server/http { SignedIn }
import server/private_rows { Private }
import server/saved_state { Tx }
import ./access
import ./mission { BurnGrams, Fault, Faults, Mission }
import ./navigator { Decision, Navigator, Opening }
import ./plan { Plan }
import ./run { Run }
import ./state { Attempt, Exercise, State }
import ./supervision
import ./trainee { Prepared }

// All of a stored run but its faults and its real probe.
data KnownRun {
  trainee: Text,
  exercise_id: Text,
  title: Text,
  reference: Plan,
  navigator: Navigator,
}

// All of a stored exercise, with its faults only for its instructor.
data KnownExercise {
  instructor: Text,
  title: Text,
  mission: Mission,
  reference: Plan,
  faults: List<Fault>?,
}

fn opened(row: Private<Attempt>?) -> Attempt? {
  stored = try row
  stored.read(private_rows.read_as(stored.owner))
}

fn known_run(row: Private<Attempt>?) -> KnownRun? {
  Attempt { exercise_id, title, reference, run } = try opened(row)
  KnownRun { trainee: try row?.owner, exercise_id, title, reference, navigator: run.navigator }
}

fn known_exercise(row: Private<Exercise>?, user: Str) -> KnownExercise? {
  stored = try row
  Exercise { title, mission, faults, reference } =
    try stored.read(private_rows.read_as(stored.owner))
  own_faults: List<Fault>? = if stored.owner == user { faults } else { none }
  KnownExercise { instructor: stored.owner, title, mission, reference, faults: own_faults }
}

spec fn look_alike(a: State, b: State, user: Str) -> Bool {
  every id: Text {
    identical(known_run(a.runs.row(id)), known_run(b.runs.row(id)))
      and identical(
        known_exercise(a.exercises.row(id), user),
        known_exercise(b.exercises.row(id), user),
      )
  }
}

// The other proofs would say little if no two states looked alike.
pub fn secrets_may_differ(
  edit a: State,
  user: Str,
  exercise_id: Str,
  id: Str,
  other_faults: Faults,
  other_run: Run,
) -> ProofOnly<Bool> fails nothing {
  claim result

  b = copy a
  if a.exercises.get(exercise_id) is some(stored)
      and stored.owner != user
      and stored.read(private_rows.read_as(stored.owner)) is some(exercise) {
    a.exercises.put(exercise_id, Private(stored.owner, Exercise {
      ..exercise,
      faults: other_faults,
    }))
  }

  if a.runs.get(id) is some(stored)
      and opened(stored) is some(attempt)
      and attempt.run.navigator == other_run.navigator {
    a.runs.put(id, Private(stored.owner, Attempt { ..attempt, run: other_run }))
  }

  proof_only(look_alike(a, b, user))
}

type Outcome<T> = replied(T) | refused(error.Error)

fn outcome<T>(reply: fn() -> T fails error.Error) -> Outcome<T> {
  :replied(reply() catch refusal { return :refused(refusal) })
}

pub fn briefing_keeps_secrets(a: State, b: State, user: Str, id: Str) -> ProofOnly<Bool>
    fails nothing {
  proved require look_alike(a, b, user)
  claim result

  from_a = outcome(() => trainee.briefing(a, id))
  from_b = outcome(() => trainee.briefing(b, id))
  proof_only(identical(from_a, from_b))
}

pub fn showing_keeps_secrets(a: State, b: State, caller: SignedIn<Text>, id: Str) -> ProofOnly<Bool>
    fails nothing {
  proved require look_alike(a, b, caller.id)
  claim result

  from_a = outcome(() => trainee.show(a, caller, id))
  from_b = outcome(() => trainee.show(b, caller, id))
  proof_only(identical(from_a, from_b))
}

// This is about each item. A proof can't tell which rows are on a page.
pub fn listing_keeps_secrets(a: State, b: State, caller: SignedIn<Text>, id: Str) -> ProofOnly<Bool>
    fails nothing {
  proved require look_alike(a, b, caller.id)
  claim result

  viewer = access.viewer_for(caller)
  from_a = outcome(() => trainee.summary(viewer, id, error.found(a.runs.get(id))))
  from_b = outcome(() => trainee.summary(viewer, id, error.found(b.runs.get(id))))
  proof_only(identical(from_a, from_b))
}

pub fn previewing_keeps_secrets(
  a: State,
  b: State,
  caller: SignedIn<Text>,
  id: Str,
  fuel_g: BurnGrams,
) -> ProofOnly<Bool> fails nothing {
  proved require look_alike(a, b, caller.id)
  claim result

  from_a = outcome(() => trainee.preview(a, caller, id, fuel_g))
  from_b = outcome(() => trainee.preview(b, caller, id, fuel_g))
  proof_only(identical(from_a, from_b))
}

pub fn starting_keeps_secrets(
  edit a: State,
  edit b: State,
  tx: Tx,
  exercise_id: Str,
  new_id: Str,
  openings: (Opening?, Opening?),
) -> ProofOnly<Bool> fails nothing {
  proved require look_alike(a, b, tx.user_id)
  claim result

  from_a = outcome(() => trainee.start(edit a, tx, exercise_id, new_id, openings.0))
  from_b = outcome(() => trainee.start(edit b, tx, exercise_id, new_id, openings.1))
  proof_only(identical(from_a, from_b) and look_alike(a, b, tx.user_id))
}

// A decision is refused in both states or in neither, and in the same words.
pub fn refusing_keeps_secrets(
  edit a: State,
  edit b: State,
  tx: Tx,
  id: Str,
  turn: Int,
  decision: Decision,
  prepared: (Prepared?, Prepared?),
) -> ProofOnly<Bool> fails nothing {
  proved require look_alike(a, b, tx.user_id)
  claim result

  from_a = outcome(() => trainee.decide(edit a, tx, id, turn, decision, prepared.0))
  from_b = outcome(() => trainee.decide(edit b, tx, id, turn, decision, prepared.1))
  if from_a is :replied(_) and from_b is :replied(_) { return proof_only(true) }
  proof_only(identical(from_a, from_b) and look_alike(a, b, tx.user_id))
}

// This covers the decisions that aren't refused. Tracking or finishing a run reveals nothing but
// what follows from its probe as it is now.
pub fn deciding_keeps_secrets(
  edit a: State,
  edit b: State,
  tx: Tx,
  id: Str,
  turn: Int,
  decision: Decision,
  prepared: (Prepared?, Prepared?),
) -> ProofOnly<Bool> fails nothing {
  proved require look_alike(a, b, tx.user_id)
  proved require decision is :fly(_)
    or opened(a.runs.row(id))?.run.real_probe() == opened(b.runs.row(id))?.run.real_probe()
  claim result

  prove identical(known_run(a.runs.row(id)), known_run(b.runs.row(id)))
  proof if (opened(a.runs.row(id)), opened(b.runs.row(id))) is (some(was_a), some(was_b)) {
    match decision {
      :fly(step) => run.flying_reveals_nothing(was_a.run, was_b.run, step)
      else => run.tracking_reveals_only_the_probe(was_a.run, was_b.run, decision)
    }
  }

  from_a = trainee.decide(edit a, tx, id, turn, decision, prepared.0) catch _ {
    return proof_only(true)
  }

  from_b = trainee.decide(edit b, tx, id, turn, decision, prepared.1) catch _ {
    return proof_only(true)
  }

  spec now_a = opened(a.runs.row(id))
  spec now_b = opened(b.runs.row(id))
  prove now_a is not none and now_b is not none
  prove a.runs.row(id)?.owner == b.runs.row(id)?.owner
  prove identical(now_a?.title, now_b?.title)
  prove identical(now_a?.exercise_id, now_b?.exercise_id)
  prove identical(now_a?.reference, now_b?.reference)
  prove identical(now_a?.run.navigator, now_b?.run.navigator)
  prove identical(known_run(a.runs.row(id)), known_run(b.runs.row(id)))
  prove identical(from_a, from_b)
  proof_only(identical(from_a, from_b) and look_alike(a, b, tx.user_id))
}

pub fn deleting_keeps_secrets(edit a: State, edit b: State, tx: Tx, id: Str) -> ProofOnly<Bool>
    fails nothing {
  proved require look_alike(a, b, tx.user_id)
  claim result

  from_a = outcome(() => trainee.delete(edit a, tx, id))
  from_b = outcome(() => trainee.delete(edit b, tx, id))
  proof_only(identical(from_a, from_b) and look_alike(a, b, tx.user_id))
}

// A trainee may try an instructor's routes too. Each that names an exercise begins with this check.
pub fn opening_an_exercise_keeps_secrets(
  a: State,
  b: State,
  caller: SignedIn<Text>,
  id: Str,
) -> ProofOnly<Bool> fails nothing {
  proved require look_alike(a, b, caller.id)
  claim result

  from_a = outcome(() => access.exercise(a, access.viewer_for(caller), id))
  from_b = outcome(() => access.exercise(b, access.viewer_for(caller), id))
  proof_only(identical(from_a, from_b))
}

// Only the instructor of a run's own exercise learns anything from asking to review it.
pub fn reviewing_keeps_secrets(
  a: State,
  b: State,
  caller: SignedIn<Text>,
  exercise_id: Str,
  id: Str,
) -> ProofOnly<Bool> fails nothing {
  proved require look_alike(a, b, caller.id)
  claim result

  if opened(a.runs.get(id)) is some(attempt)
      and a.exercises.get(attempt.exercise_id)?.owner == caller.id {
    return proof_only(true)
  }

  from_a = outcome(() => supervision.review_of(a, caller, exercise_id, id))
  from_b = outcome(() => supervision.review_of(b, caller, exercise_id, id))
  proof_only(identical(from_a, from_b))
}
