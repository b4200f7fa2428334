import ./mission { Window }
import ./samples { lunar_mission }

fn first_burn(faults: [Fault]) -> Probe {
  Probe.parked(lunar_mission()).after_burn(lunar_mission(), 20_000, faults)
}

fn seconds_in(probe: Probe) -> Int {
  (probe.passage_at - lunar_mission().start.passage_at).seconds()
}

// The figures were worked out apart from this code.
test "the next passage follows from the orbit that a burn achieved" {
  sound = first_burn([])
  expect sound.passage == 2 and sound.fuel_g == 70_000 and seconds_in(sound) == 34_356

  weak = first_burn([Fault { burn: 1, thrust_percent: 80 }])
  expect weak.fuel_g == 70_000 and seconds_in(weak) == 31_738

  cut_short = first_burn([Fault { burn: 1, duration_percent: 50 }])
  expect cut_short.fuel_g == 80_000 and seconds_in(cut_short) == 28_309
  expect seconds_in(cut_short.after_wait(lunar_mission(), 3)) == 113_239
}

test "a fault strikes only its own burn" {
  expect first_burn([Fault { burn: 2, thrust_percent: 0 }]) == first_burn([])
}

test "an engine that never lights uses no fuel, but counts as a burn" {
  waited = Probe.parked(lunar_mission()).after_wait(lunar_mission(), 1)
  expect first_burn([Fault { burn: 1, duration_percent: 0 }]) == Probe { ..waited, burns: 1 }
}

test "a burn that's cut short keeps the odd part of a gram" {
  mission = lunar_mission()
  cut_short =
    Probe.parked(mission).after_burn(mission, 3, [Fault { burn: 1, duration_percent: 50 }])
  expect cut_short.fuel_g == 89_999
}

// Burns once at the first passage, with a window that's measured from then. 73.7 kg is on target.
fn leap(grams: BurnGrams, opens: Duration, closes: Duration) -> (Probe, Mission) {
  first = lunar_mission().start.passage_at
  window = Window { opens_at: first + opens, closes_at: first + closes }
  mission = Mission { ..lunar_mission(), window }
  (Probe.parked(mission).after_burn(mission, grams, []), mission)
}

test "a flight ends on target in the window, above the target, or after the window" {
  expect leap(73_700, 0s, 0s).0.phase == :departed
  expect leap(70_000, 0s, 1h).0.phase == :missed_window
  expect leap(70_000, 0s, 500h).0.phase == :orbiting
  expect leap(each(76_000, 90_000), 0s, 1h).0.phase == :overshot
  expect leap(73_700, 1ms, 1h).0.phase == :missed_window
}

test "a probe that's on target early departs as it coasts through the window" {
  (early, mission) = leap(73_700, 400h, 600h)
  expect early.phase == :orbiting
  departed = early.after_wait(mission, 10)
  expect departed.phase == :departed and departed.passage == 3
}

test "a probe whose flight has ended ignores orders" {
  (ended, mission) = leap(each(70_000, 73_700, 76_000), 0s, 1h)
  expect ended.after_burn(mission, 100, []) == ended and ended.after_wait(mission, 1) == ended
}
