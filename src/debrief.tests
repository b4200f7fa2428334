import ./flights { burn, flown }
import ./mission { Fault }
import ./navigator { Decision }
import ./run { Run }
import ./samples { lunar_mission }

fn reference() -> Plan { Navigator(lunar_mission()).offered()[0] }

fn debrief_of(run: Run) -> Debrief? { debrief(run.navigator, reference()) }

test "the reference plan, flown with a sound engine, differs in nothing" {
  steps = reference().steps.map(step => Decision.fly(step))
  expect debrief_of(flown([], steps)) is none

  report = debrief_of(flown([], steps + [Decision.track])) else panic("it's over")
  expect report.flown == report.reference and report.flown.outcome == :departed
  expect report.difference == Difference { fuel_g: 0, burns: 0, apogee_km: 0, departure_ms: 0 }
  expect report.tracking_used == 1 and report.flown.reserve_used_g == 0
}

// The phased plan departs at another time, and the lean one with another apogee.
test "a difference is what was flown, less the reference" {
  other = Navigator(lunar_mission()).offered()[each(1, 2)]
  run = flown([], other.steps.map(step => Decision.fly(step))).after(:finish)
  Debrief { flown: actual, reference, difference, .. } = debrief_of(run) else panic("it's over")
  (some(flown_at), some(planned_at)) =
    (actual.departed_at, reference.departed_at) else panic("both depart")
  expect flown_at != planned_at or actual.apogee_km != reference.apogee_km
  expect difference.departure_ms == (flown_at - planned_at).ms()
  expect difference.apogee_km == (actual.apogee_km else 0) - (reference.apogee_km else 0)
}

test "a debrief counts the fuel that was really burned" {
  report = debrief_of(flown([Fault { burn: 1, duration_percent: 25 }], [burn(20_000), :finish]))
    else panic("it's over")
  expect report.flown.outcome == :abandoned and report.flown.fuel_used_g == 5_000
  expect F64(report.flown.delta_v_m_s).is_near(56.825, 0.001)
  expect report.difference is Difference { fuel_g: -68_695, burns: -3, departure_ms: none, .. }
  expect report.tracking_used == 0
}

test "a debrief says how much of the reserve was spent" {
  duds = [1, 2, 3, 4].map(number => Fault { burn: number, thrust_percent: 0 })
  burns = List.filled(4, burn(20_000))
  report = debrief_of(flown(duds, burns).after(:finish)) else panic("it's over")
  expect report.flown.fuel_used_g == 80_000 and report.flown.reserve_used_g == 0

  tracked = flown(duds, burns.flat_map(decision => [decision, :track]))
  expect debrief_of(tracked.after(burn(2_001)).after(:finish))?.flown.reserve_used_g == 1
}

test "a probe that escaped has no apogee to compare" {
  hot = [2, 3].map(number => Fault { burn: number, thrust_percent: 200 })
  report =
    debrief_of(flown(hot, List.filled(3, burn(20_000))).after(:finish)) else panic("it's over")
  expect report.flown.outcome == :overshot and report.difference.apogee_km is none
}
