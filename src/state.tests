// These tests break each rule in `State.rules` on purpose. The routes never do, so nothing else
// would notice if a rule were weakened or removed.
import ./flights { flown }
import ./mission { Fault }
import ./navigator { Decision }
import ./samples { lunar_mission }

// Returns whether the rules let `user_id` make this edit, starting from a State in which Ann has
// one exercise, and a run with one decision.
fn is_allowed(user_id: Str, make_edit: fn(edit State)) -> Bool {
  var before = State {}
  put_exercise(edit before, "ann", "e0")
  put_run(edit before, "ann", "r0", [:fly(:wait(1))])
  var after = copy before, tx = saved_state.fake_tx(user_id, Moment.epoch())
  make_edit(edit after)
  saved_state.run_rules(before, after, edit tx)
  tx.broken_rule is none
}

fn put_exercise(edit state: State, owner: Str, id: Str, take title: Title = "Drill") {
  reference = Plan { style: :direct, steps: [] }
  exercise = Exercise { title, mission: lunar_mission(), faults: [], reference }
  state.exercises.put(id, Private(owner, exercise))
}

// A run of Ann's exercise.
fn attempt_of(take run: Run) -> Attempt {
  Attempt { exercise_id: "e0", title: "Drill", reference: Plan { style: :direct, steps: [] }, run }
}

fn put_run(edit state: State, owner: Str, id: Str, decisions: [Decision] = []) {
  run = flown([], decisions) catch _ { panic("it's allowed") }
  state.runs.put(id, Private(owner, attempt_of(run)))
}

test "only its instructor adds or removes an exercise, and nobody edits it" {
  expect is_allowed("ann", state => state.exercises.remove("e0"))
  expect not is_allowed("bo", state => state.exercises.remove("e0"))
  expect not is_allowed("bo", state => put_exercise(edit state, "ann", "e1"))
  expect not is_allowed("ann", state => put_exercise(edit state, "ann", "e0", "Edited"))
}

test "a member has at most 1,000 exercises" {
  expect is_allowed("ann", state => for i in 1..1_000 { put_exercise(edit state, "ann", "e{i}") })
  expect not is_allowed(
    "ann",
    state => for i in 1..=1_000 { put_exercise(edit state, "ann", "e{i}") },
  )
}

test "only its trainee changes a run" {
  longer: List<Decision> = [:fly(:wait(1)), :finish]
  expect is_allowed("ann", state => put_run(edit state, "ann", "r0", longer))
  expect not is_allowed("bo", state => put_run(edit state, each("ann", "bo"), "r0", longer))
  expect not is_allowed("bo", state => put_run(edit state, "ann", "r1"))
  expect not is_allowed("bo", state => state.runs.remove("r0"))
}

test "a run's decisions are never rewritten" {
  expect not is_allowed("ann", state => put_run(edit state, "ann", "r0", []))
  expect not is_allowed("ann", state => put_run(edit state, "ann", "r0", [:fly(:wait(2)), :finish]))
}

// Each of these differs from the honest run in one thing that came from the exercise.
fn impostors(decisions: [Decision]) -> List<Attempt> {
  honest = attempt_of(flown([], decisions))
  [
    Attempt { ..honest, exercise_id: "e1" },
    Attempt { ..honest, title: "Another" },
    Attempt { ..honest, reference: Plan { style: :lean, steps: [] } },
    attempt_of(flown([Fault { burn: 9, thrust_percent: 99 }], decisions)),
    attempt_of(flown([], decisions, Mission { ..lunar_mission(), tracking_passes: 6 })),
  ]
}

test "a run keeps its exercise, title, reference plan, faults and mission" {
  decisions: List<Decision> = each([:fly(:wait(1))], [:fly(:wait(1)), :fly(:burn(100))])
  expect is_allowed("ann", state => put_run(edit state, "ann", "r0", decisions))
  for impostor in impostors(decisions) {
    expect not is_allowed("ann", state => state.runs.put("r0", Private("ann", impostor)))
  }
}

test "a run starts as its exercise was set" {
  expect is_allowed("bo", state => put_run(edit state, "bo", "r1"))
  expect not is_allowed("bo", state => put_run(edit state, "bo", "r1", [:finish]))
  for impostor in impostors([]) {
    expect not is_allowed("bo", state => state.runs.put("r1", Private("bo", impostor)))
  }
}

test "a member has at most 200 runs" {
  expect is_allowed("ann", state => for i in 1..200 { put_run(edit state, "ann", "r{i}") })
  expect not is_allowed("ann", state => for i in 1..=200 { put_run(edit state, "ann", "r{i}") })
}

test "a removed member's rows are deleted, and nobody else's are" {
  var state = State {}, tx = saved_state.fake_tx("ann", Moment.epoch())
  for owner in ["ann", "bo"] {
    put_exercise(edit state, owner, "{owner}'s")
    put_run(edit state, owner, "{owner}'s")
  }

  state.remove_member(edit tx, "ann")
  expect state.exercises.all().keys() == ["bo's"] and state.runs.all().keys() == ["bo's"]
}
