import random
import ./flights { advised_to_the_end, burn, flown }
import ./mission { Craft, Start, Window }
import ./navigator { Refusal }
import ./samples { drawn_mission, lunar_mission, two_faults }

// The run as an earlier release would have saved it, if that had left it this navigator.
pub fn saved_with(run: Run, navigator: Navigator) -> Run { Run { ..run, navigator } }

const weak_and_short: List<Fault> = [Fault { burn: 1, thrust_percent: 80, duration_percent: 50 }]

test "a fault is unseen until it's tracked, and later passages follow from the real orbit" {
  decisions = [burn(20_000), :fly(:wait(3)), burn(5_000)]
  (faulty, sound) = (flown(weak_and_short, decisions), flown([], decisions))
  expect faulty.navigator == sound.navigator

  seen = faulty.after(:track).navigator
  mission = lunar_mission()
  expect seen.estimate
    == Probe.parked(mission)
      .after_burn(mission, 20_000, weak_and_short)
      .after_wait(mission, 3)
      .after_burn(mission, 5_000, [])
  expect seen.estimate.fuel_g == 75_000 and seen.estimate.passage_at < sound.actual.passage_at
  expect seen.is_confirmed and seen.tracking_left == 4
}

test "a probe that's lost unseen seems to fly on, and burns no more fuel" {
  hot = [1, 2].map(number => Fault { burn: number, thrust_percent: 200 })
  blind = flown(hot, [burn(20_000), burn(20_000), burn(20_000)])
  expect not blind.navigator.is_over() and blind.navigator.estimate.phase == :orbiting

  seen = blind.after(:track).navigator
  expect seen.is_over() and seen.estimate.phase == :overshot and seen.estimate.fuel_g == 50_000
}

test "waiting past the window ends a run whose orbit is known" {
  expect flown([], [:fly(:wait(10_000))]).navigator.is_over()
  expect flown([], [burn(1), :fly(:wait(10_000)), burn(1)]) fails Refusal.no_passage_ahead
}

test "tracking needs a burn to measure, and a pass to spend" {
  one_pass = Mission { ..lunar_mission(), tracking_passes: 1 }
  expect flown([], [:fly(:wait(1)), :track]) fails Refusal.nothing_to_track
  expect flown([], [burn(1), :track, burn(1), :track], one_pass) fails Refusal.no_tracking_left
  expect flown([], [burn(1), :track, burn(1), :finish], one_pass).navigator.is_confirmed
  expect flown([], [:finish, each(burn(1), :track, :finish)]) fails Refusal.run_over
}

test "a trainee may spend the reserve, but not fuel that the probe isn't known to have" {
  craft = Craft { ..lunar_mission().craft, fuel_g: 30_000 }
  small = Mission { ..lunar_mission(), craft }
  expect flown([], [burn(20_001)], small) fails Refusal.burn_too_long
  expect flown([], [burn(20_000), burn(10_000)], small).actual.fuel_g == 0
  expect flown(weak_and_short, [burn(20_000), burn(10_001)], small) fails Refusal.not_enough_fuel
  expect flown(weak_and_short, [burn(20_000), :track, burn(20_000)], small).actual.fuel_g == 0
}

test "after 500 decisions a run can only finish" {
  base = lunar_mission()
  long = Mission {
    ..base,
    window: Window { ..base.window, closes_at: base.window.closes_at + 4000h },
  }

  run = flown([], List.filled(500, burn(1)), long)
  expect run.after(each(burn(1), :track)) fails Refusal.out_of_turns
  expect run.after(:finish).navigator.is_over()
}

test "a run doesn't follow an earlier one if its real probe was swapped" {
  earlier = flown(weak_and_short, [burn(20_000)])
  later = each(earlier, earlier.after(burn(100)), earlier.after(:fly(:wait(2))).after(burn(100)))
  expect later.follows(earlier)
  expect not Run { ..later, actual: later.navigator.estimate }.follows(earlier)
}

// A trainee who mostly takes the advice, with a doubtful engine and little tracking, until it's
// time to finish. Half of the windows are long enough for a probe to coast into.
fn ready_to_finish(edit rng: random.Rng) -> Run? {
  base = lunar_mission()
  opens_at = base.start.passage_at + 1h * rng.between(100, 900)
  closes_at = opens_at + 1h * rng.between(0, if rng.chance(0.5) { 12 } else { 400 })
  mission = Mission {
    ..base,
    window: Window { opens_at, closes_at },
    tracking_passes: rng.below(3),
  }

  faults = List.filled_by(4, i => Fault {
    burn: i + 1,
    thrust_percent: rng.between(94, 104),
    duration_percent: if rng.chance(0.3) { rng.between(60, 100) } else { 100 },
  })

  var run = Run(mission, faults)
  loop {
    next = try advice.advice(run.navigator)
    if next.decision is :finish or rng.chance(0.02) { return run }
    whim: Decision = if rng.chance(0.7) { burn(20_000) } else { :fly(:wait(rng.between(1, 40))) }
    run = run.after(if rng.chance(0.3) { whim } else { next.decision }) catch _ { continue }
  }
}

test "a finish leaves the probe where it is if it seems to be orbiting, or else at its real end" {
  var rng = random.new(1), coasted_to = Set<Text>()
  for _ in 0..2_000 {
    run = ready_to_finish(edit rng) else continue
    mission = run.navigator.mission
    var expected = run.actual
    if run.navigator.estimate.phase is not :orbiting {
      while expected.phase is :orbiting { expected = expected.after_wait(mission, 1) }
    }

    end = run.after(:finish)
    expect end.navigator.estimate == expected and end.follows(run)
    expect replay.history(end.navigator, run.faults)
      == replay.history(run.navigator, run.faults) + [expected]
    expect end.navigator.tracking_left == run.navigator.tracking_left
    if expected != run.actual { coasted_to.add(expected.phase.name) }
  }

  expect coasted_to.keys().sorted() == ["departed", "missed_window"]
}

// README.md's exercise with no tracking, after the five steps that are advised. The probe seems to
// have departed, and is really orbiting.
fn seemingly_departed() -> Run {
  flown(
    two_faults,
    [burn(19_674), burn(20_000), burn(20_000), :fly(:wait(6)), burn(14_021)],
    Mission { ..lunar_mission(), tracking_passes: 0 },
  )
}

// The run that was saved by a release in which no finish coasted.
fn finished_in_place(run: Run) -> Run {
  saved_with(run, run.navigator.after_fix(:finish, run.actual))
}

test "a run that an earlier release finished stays abandoned, and one that it left open coasts" {
  open = seemingly_departed()
  saved = finished_in_place(open)
  reference = Navigator(lunar_mission()).offered()[0]
  expect debrief.debrief(saved.navigator, reference)?.flown.outcome == :abandoned
  expect saved.navigator.estimate is Probe { phase: :orbiting, passage: 11, .. }
  expect replay.history(saved.navigator, saved.faults)[4..] == [open.actual, open.actual]
  expect saved.after(:finish) fails Refusal.run_over
  expect open.after(:finish).actual is Probe { phase: :missed_window, passage: 13, .. }
}

test "a run doesn't follow an earlier one if its finish skipped a coast, or added one" {
  open = seemingly_departed()
  expect not finished_in_place(open).follows(open)

  early = flown(weak_and_short, [burn(20_000)])
  actual = early.actual.after_coast(lunar_mission())
  expect not Run { ..early, actual, navigator: early.navigator.after_fix(:finish, actual) }.follows(
    early
  )
}

test "a run that's over is followed only by itself" {
  over = each(finished_in_place(seemingly_departed()), seemingly_departed().after(:finish))
  expect over.follows(over) and not finished_in_place(over).follows(over)
}

// The engine never lights, so the probe stays in the lowest orbit of the longest mission.
test "a finish after 500 decisions coasts for up to a year, but only if the flight seems over" {
  base = lunar_mission()
  closes_at = base.start.passage_at + 366 * 24h
  mission = Mission {
    ..base,
    craft: Craft { ..base.craft, fuel_g: 400_000, max_burn_g: 400_000 },
    start: Start { ..base.start, perigee_km: 100, apogee_km: 100 },
    window: Window { opens_at: closes_at, closes_at },
  }

  run = flown(
    [Fault { burn: 1, duration_percent: 0 }],
    List.filled(499, Decision.fly(:wait(1))),
    mission,
  )
  expect run.after(burn(1)).after(:finish).actual is Probe { phase: :orbiting, passage: 501, .. }

  // An orbit takes 5,189.03 s, and 6,094 of them fit in the mission.
  end = run.after(burn(400_000)).after(:finish).actual
  expect end is Probe { phase: :missed_window, passage: 6_096, fuel_g: 400_000, .. }
}

// A run with a tolerance and a sound engine, whose trainee has had whims and now knows its orbit.
fn after_whims(seed: Int) -> Run? {
  var rng = random.new(seed)
  var run = Run(drawn_mission(edit rng), [])
  for _ in 0..rng.below(3) {
    step: Step = if rng.chance(0.7) { :burn(rng.between(1, 10_000)) } else { :wait(1) }
    run = run.after(:fly(step)) catch _ { return none }
  }

  if not run.navigator.is_confirmed {
    run = run.after(:track) catch _ { return none }
  }

  run
}

test "a trainee who takes all of the advice departs, despite any one error within the margin" {
  set_time_limit(480s)
  var flights = 0
  for seed in 0..40 {
    start = after_whims(seed) else continue
    plan = start.navigator.offered().first() else continue
    margin = plan.margin(start.navigator.mission.tolerance() else panic("it has one"))
    for later in 1..=plan.burns() {
      for error in -margin..=margin {
        fault = Fault { burn: start.actual.burns + later, thrust_percent: 100 + error }
        expect advised_to_the_end(Run { ..start, faults: [fault] }).actual.phase == :departed
        if error != 0 { flights += 1 }
      }
    }
  }

  expect flights > 100
}
