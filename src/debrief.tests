import ./mission { Fault }
import ./navigator { Decision }
import ./run { Run }
import ./samples { lunar_mission }

fn reference() -> Plan { Navigator(lunar_mission()).offered()[0] }

fn debrief_after(decisions: [Decision], faults: [Fault] = []) -> Debrief? {
  var run = Run(lunar_mission(), faults)
  for decision in decisions { run = run.after(decision) }
  debrief(run.navigator, reference())
}

test "the reference plan, flown with a sound engine, differs in nothing" {
  steps = reference().steps.map(step => Decision.fly(step))
  expect debrief_after(steps) is none

  report = debrief_after(steps + [Decision.track]) else panic("it's over")
  expect report.flown == report.reference and report.flown.outcome == :departed
  expect report.difference == Difference { fuel_g: 0, burns: 0, apogee_km: 0, departure_ms: 0 }
  expect report.tracking_used == 1 and report.flown.reserve_used_g == 0
}

// The phased plan departs at another time, and the lean one with another apogee.
test "a difference is what was flown, less the reference" {
  other = Navigator(lunar_mission()).offered()[each(1, 2)]
  report = debrief_after(other.steps.map(step => Decision.fly(step)) + [Decision.finish])
    else panic("it's over")
  Debrief { flown, reference, difference, .. } = report
  (some(flown_at), some(planned_at)) =
    (flown.departed_at, reference.departed_at) else panic("both depart")
  expect flown_at != planned_at or flown.apogee_km != reference.apogee_km
  expect difference.departure_ms == (flown_at - planned_at).ms()
  expect difference.apogee_km == (flown.apogee_km else 0) - (reference.apogee_km else 0)
}

test "a debrief counts the fuel that was really burned" {
  report = debrief_after([:fly(:burn(20_000)), :finish], [Fault { burn: 1, duration_percent: 25 }])
    else panic("it's over")
  expect report.flown.outcome == :abandoned and report.flown.fuel_used_g == 5_000
  expect F64(report.flown.delta_v_m_s).is_near(56.825, 0.001)
  expect report.difference is Difference { fuel_g: -68_695, burns: -3, departure_ms: none, .. }
  expect report.tracking_used == 0
}

test "a debrief says how much of the reserve was spent" {
  duds = [1, 2, 3, 4].map(burn => Fault { burn, thrust_percent: 0 })
  burns = List.filled(4, Decision.fly(:burn(20_000)))
  report = debrief_after(burns + [Decision.finish], duds) else panic("it's over")
  expect report.flown.fuel_used_g == 80_000 and report.flown.reserve_used_g == 0

  var run = Run(lunar_mission(), duds)
  for decision in burns { run = run.after(decision).after(:track) }
  end = run.after(:fly(:burn(2_001))).after(:finish).navigator
  expect debrief(end, reference())?.flown.reserve_used_g == 1
}

test "a probe that escaped has no apogee to compare" {
  hot = [2, 3].map(burn => Fault { burn, thrust_percent: 200 })
  report = debrief_after(List.filled(3, Decision.fly(:burn(20_000))) + [Decision.finish], hot)
    else panic("it's over")
  expect report.flown.outcome == :overshot and report.difference.apogee_km is none
}
