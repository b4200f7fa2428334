import random
import ./mission { Mission, Target }
import ./planner { mission_with_a_solution, open_ended, probe_at_end }
import ./probe { Probe }
import ./samples { with_craft }
import ./search { first_that }

fn departure_at(search: Search, totals: [Int], waits: Waits) -> Moment {
  last_passage_at(search, search.nominal_speeds(totals), waits)
}

test "guessing at the crossing finds the notch that halving does" {
  var rng = random.new(1), between = 0
  for seed in 0..1_000 {
    mission = mission_with_a_solution(u32(seed))
    var search = Search { mission, from: Probe.parked(mission) }
    (least, _) = search.fuel_range() else panic("it has a solution")
    split = Split.of(mission.craft, least, least, search.fewest_burns(least) + rng.below(2))
    waits = Waits { first: rng.below(3), last: rng.below(3) }

    // Half of the aims are a notch's own time, give or take a millisecond.
    aim = departure_at(search, split.blend(rng.between(0, split.notches())), waits)
      + if rng.chance(0.5) { 1ms * rng.between(-1, 1) } else { 1m * rng.between(-600, 600) }
    expected =
      first_that(split.notches(), at => departure_at(search, split.blend(at), waits) >= aim)
    expect crossing(edit search, split, waits, aim) == expected
    if 0 < expected <= split.notches() { between += 1 }
  }

  expect between > 500
}

// The window is put at the very millisecond of a plan's last burn, or of a passage in its last
// wait.
test "the quick test of a plan's timing never turns down one that departs" {
  var rng = random.new(1), early = 0
  for _ in 0..2_000 {
    base = open_ended(with_craft(max_burn_g: 80_000))
    from = Probe.parked(base)
    (grams, coasts) = (rng.between(60_000, 70_000), rng.below(4))
    totals = List.filled_by(rng.below(6), _ => rng.between(0, grams - 1)).sorted()
      + List.filled(coasts + 1, grams)
    waits = Waits { first: rng.below(3), last: rng.below(3) }
    plan = Plan { style: :coasting, steps: steps_for(totals, waits) }

    end = probe_at_end(base, plan)
    path = end.ellipse(base) else panic("it's in orbit")
    back = if plan.steps.last() is some(:wait(orbits)) { rng.between(1, orbits) } else { 1 }
    departs_at = end.passage_at - path.period * back
    mission = Mission {
      ..base,
      target: Target { min_apogee_km: path.apogee_km.units / 1000, max_apogee_km: 900_000 },
      window: Window { opens_at: departs_at, closes_at: departs_at },
    }

    expect plan.is_sound(mission, from)
    search = Search { mission, from }
    speeds = search.flown_speeds(totals)
    expect speeds.last() == end.speed
    expect may_depart(
      search,
      last_passage_at(search, speeds, waits),
      waiting_period(search, speeds),
    )
    if back > 1 { early += 1 }
  }

  expect early > 100
}
