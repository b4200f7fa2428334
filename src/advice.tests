import random
import ./flights { advised_to_the_end, after_single_waits, burn, flown }
import ./mission { Craft, Start, Target, Window }
import ./probe { Probe }
import ./samples { at, drawn_mission, lunar_mission, mission_at_an_edge, with_tolerance }

fn decisions(navigator: Navigator) -> List<Decision> { navigator.log.map(entry => entry.decision) }

test "with a sound engine, the advice is the first plan with tracking between its burns" {
  mission = Mission { ..lunar_mission(), tracking_passes: each(0..=5) }
  end = follow(mission, []).navigator
  expect end.estimate.phase == :departed
  expect decisions(end).filter(decision => decision is :fly(_))
    == Navigator(mission).offered()[0].steps.map(step => Decision.fly(step))
  expect decisions(end).count(decision => decision is :track) == min(mission.tracking_passes, 4)
}

test "the last tracking pass is saved for the last burn" {
  end = follow(Mission { ..lunar_mission(), tracking_passes: 1 }, []).navigator
  expect decisions(end) is [
    :fly(:burn(_)),
    :fly(:burn(_)),
    :fly(:burn(_)),
    :track,
    :fly(:wait(_)),
    :fly(:burn(_)),
    :finish,
  ]
}

test "an early fault is recovered from, but only if it's tracked" {
  fault = each(
    Fault { burn: 1, thrust_percent: 80 },
    Fault { burn: 2, thrust_percent: 115 },
    Fault { burn: 2, duration_percent: 0 },
    Fault { burn: 3, duration_percent: 60 },
  )
  expect follow(lunar_mission(), [fault]).navigator.estimate.phase == :departed
  blind = Mission { ..lunar_mission(), tracking_passes: 0 }
  expect follow(blind, [fault]).navigator.estimate.phase != :departed
}

test "the advice is to stop when recovery would take the reserve" {
  seen = flown([Fault { burn: 1, thrust_percent: 0 }], [burn(20_000), :track]).navigator
  expect seen.offered().is_empty()
  expect advice(seen)
    == Advice { decision: :finish, reason: "The target can't be reached without the reserve." }
}

// After the dud, a burn of 1,700 g and one more orbit departs 16 minutes into the window.
test "the advice isn't to give up while one burn and a coast would still depart" {
  base = lunar_mission()
  mission = Mission {
    ..base,
    craft: Craft { ..base.craft, fuel_g: 20_000, max_burn_g: 1_700 },
    start: Start { ..base.start, apogee_km: 300_000 },
    window: Window { opens_at: at("2027-03-18T12:00:00Z"), closes_at: at("2027-03-19T00:00:00Z") },
  }

  dud = Fault { burn: 1, duration_percent: 0 }
  expect follow(mission, [dud]).navigator.estimate.phase == :departed
}

// The run starts an orbit sooner, so the dud leaves it just where that mission starts.
test "the advice isn't to give up while a gram more than the least would still depart" {
  var mission = mission_at_an_edge()
  mission.start.passage_at -= Probe.parked(mission).ellipse(mission)?.period else panic("it orbits")
  dud = Fault { burn: 1, duration_percent: 0 }
  run = advised_to_the_end(flown([dud], [burn(20_000), :track], mission))
  expect run.navigator.estimate.phase == :departed
}

test "a trainee who takes up another plan is kept on it" {
  var run = Run(lunar_mission(), [])
  chosen = run.navigator.offered()[1]
  run = run.after(:fly(chosen.steps[0])).after(:track)
  expect run.navigator.offered()[0].style == :phased
  expect run.navigator.offered()[0].steps == chosen.steps[1..]
}

test "waiting one orbit of several leaves the rest of the plan as it was" {
  var run = Run(lunar_mission(), [])
  steps = run.navigator.offered()[0].steps
  for step in steps[..3] { run = run.after(:fly(step)) }
  expect steps[3] == :wait(6)
  expect run.after(:fly(:wait(1))).navigator.offered()[0].steps == [:wait(5), steps[4]]
}

test "tracking isn't advised with a turn that the plan needs" {
  run = advised_to_the_end(after_single_waits(each(494, 495)))
  expect run.navigator.estimate.phase == :departed
}

test "a plan isn't offered if there aren't the turns left to fly it" {
  navigator = after_single_waits(each(496, 500)).navigator
  expect navigator.offered().is_empty()
  expect advice(navigator)?.decision == :finish
}

test "the advice to finish says when it's turns that are short" {
  expect advice(after_single_waits(496).navigator)?.reason
    == "There are too few decisions left to fly a plan."
}

test "a plan is withdrawn once tracking or a part of its wait has used a turn that it needed" {
  var run = after_single_waits(495)
  steps = run.navigator.offered()[0].steps
  for step in steps[..3] { run = run.after(:fly(step)) }
  expect run.navigator.offered()[0].steps is [:wait(_), :burn(_)]
  expect run.after(each(:track, :fly(:wait(1)))).navigator.offered().is_empty()
}

// A trainee who mostly takes the advice, with a bad engine, tight fuel and little tracking.
test "advice is never refused, and its burns leave the real reserve alone" (seed: u32) {
  var rng = random.new(seed)
  base = lunar_mission()
  opens_at = base.start.passage_at + 1h * rng.between(0, 900)
  mission = Mission {
    ..base,
    craft: Craft { ..base.craft, reserve_g: rng.between(0, 16_500) },
    window: Window { opens_at, closes_at: opens_at + 1h * rng.between(0, 300) },
    tracking_passes: rng.between(0, 8),
  }

  faults = List.filled_by(rng.between(0, 5), i => Fault {
    burn: i + 1,
    thrust_percent: rng.between(70, 120),
    duration_percent: rng.between(0, 100),
  })

  var run = Run(mission, faults)
  while advice(run.navigator) is some(next) {
    if rng.chance(0.2) {
      whim: Decision = if rng.chance(0.5) {
        :fly(:wait(1))
      } else {
        :fly(:burn(rng.between(1, 20_000)))
      }

      run = run.after(whim) catch _ { continue }
      continue
    }

    run = run.after(next.decision)
    if next.decision is :fly(:burn(_)) {
      expect run.after(:finish).navigator.estimate.fuel_g >= mission.craft.reserve_g
    }
  }
}

test "a demonstration, which skips the margins that it doesn't need, ends as a trainee's run does" {
  set_time_limit(120s)
  var rng = random.new(1)
  for _ in 0..40 {
    mission = drawn_mission(edit rng)
    faults = List.filled_by(2, i => Fault {
      burn: 3 * i + rng.between(1, 3),
      thrust_percent: rng.between(90, 110),
    })

    expect follow(mission, faults) == advised_to_the_end(Run(mission, faults))
  }
}

// As likely to be either end of the range as any order of magnitude within it.
fn any_size(edit rng: random.Rng, low: Int, high: Int) -> Int {
  match rng.below(8) {
    0 => low
    1 => high
    else => low + F64(high - low + 1).pow(rng.float()).to_int_clamped(1, high - low + 1) - 1
  }
}

fn any_mission(edit rng: random.Rng) -> Mission {
  fuel_g = any_size(edit rng, 0, 10_000_000)
  perigee_km = any_size(edit rng, 100, 899_998)
  apogee_km = any_size(edit rng, perigee_km, 899_998)
  min_apogee_km = any_size(edit rng, apogee_km + 1, 899_999)
  passage_at = lunar_mission().start.passage_at
  closes_at = passage_at + 1h * any_size(edit rng, 0, 366 * 24)
  Mission {
    craft: Craft {
      dry_mass_g: any_size(edit rng, 1_000, 10_000_000),
      fuel_g,
      reserve_g: any_size(edit rng, 0, fuel_g),
      specific_impulse_s: any_size(edit rng, 1, 10_000),
      max_burn_g: any_size(edit rng, 1, 10_000_000),
    },
    start: Start { perigee_km, apogee_km, passage_at },
    target: Target { min_apogee_km, max_apogee_km: any_size(edit rng, min_apogee_km + 1, 900_000) },
    window: Window { opens_at: closes_at - 1s * any_size(edit rng, 0, 40_000_000), closes_at },
    tracking_passes: any_size(edit rng, 0, 500),
  }
}

test "any mission that's allowed can be flown to an end, and departs if it has a plan and no faults" {
  set_time_limit(120s)
  var rng = random.new(1), planned = 0
  for _ in 0..5_000 {
    mission = any_mission(edit rng)
    has_plan = not Navigator(mission).offered().is_empty()
    expect (follow(mission, []).navigator.estimate.phase == :departed) == has_plan
    if has_plan { planned += 1 }

    faults = List.filled_by(4, i => Fault {
      burn: i + 1,
      thrust_percent: rng.between(0, 200),
      duration_percent: rng.between(0, 100),
    })

    expect follow(mission, faults).navigator.is_over()
  }

  expect planned > 500
}

test "any mission that's allowed can have a tolerance, and departs despite an error of its margin" {
  set_time_limit(480s)
  var rng = random.new(2), erred = 0
  for _ in 0..400 {
    tolerance = rng.between(1, 10)
    var mission = with_tolerance(tolerance, any_mission(edit rng))
    if rng.chance(0.1) { mission.window.opens_at = at("0001-01-01T00:00:00Z") }
    plan = Navigator(mission).offered().first() else continue
    error = plan.margin(tolerance) * if rng.chance(0.5) { 1 } else { -1 }
    fault = Fault { burn: rng.between(1, max(plan.burns(), 1)), thrust_percent: 100 + error }
    expect follow(mission, [fault]).navigator.estimate.phase == :departed
    if error != 0 { erred += 1 }

    wild = Fault {
      burn: 1,
      thrust_percent: rng.between(0, 200),
      duration_percent: rng.between(0, 100),
    }

    expect follow(mission, [wild]).navigator.is_over()
  }

  expect erred > 25
}
