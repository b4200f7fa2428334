// How the log shows what each burn really did.
import server/scenarios { Reply }
import /src/mission { Craft, Fault, Mission, Target }
import /src/samples { lunar_mission, two_faults, with_craft, with_tolerance }
import ./helpers { burn_of, decide, finish, full_burn, in_class, review_after, track, wait_of }

// Each entry's `achieved`, or none if it has no such field.
fn achieved_in(reply: Reply, log: Str = "run.log") -> List<Text?> {
  List.filled_by(reply.int_at("{log}.size"), i => {
    if not reply.json_at("{log}.{i}").contains("achieved") { return none }
    reply.json_at("{log}.{i}.achieved")
  })
}

fn figures(fuel_g: Int, delta_v_m_s: Str, percent: Int) -> Text {
  "\{\"fuel_g\":{fuel_g},\"delta_v_m_s\":{delta_v_m_s},\"percent_of_expected\":{percent}}"
}

test "the log shows how a weak, a sound and a short burn really did" with scenarios {
  decisions: List<Text> = [full_burn, track, full_burn, track, full_burn, track]
  expect achieved_in(review_after(lunar_mission(), two_faults, decisions)) == [
    figures(20_000, "203.550679", 87),
    none,
    figures(20_000, "253.485219", 100),
    none,
    figures(12_000, "162.899404", 59),
    none,
  ]
}

test "a burn that never lit shows zeros, and one with no thrust shows its fuel" with scenarios {
  faults: List<Fault> = [
    Fault { burn: 1, duration_percent: 0 },
    Fault { burn: 2, thrust_percent: 0 },
  ]
  expect achieved_in(review_after(lunar_mission(), faults, [full_burn, track, full_burn, track]))
    == [figures(0, "0.000000", 0), none, figures(20_000, "0.000000", 0), none]
}

test "a finish shows how a burn did, even after a wait" with scenarios {
  faults: List<Fault> = [Fault { burn: 1, thrust_percent: 110, duration_percent: 50 }]
  decisions: List<Text> = [burn_of(15_001), wait_of(2), finish]
  review = review_after(lunar_mission(), faults, decisions)
  expect achieved_in(review) == [figures(7_500, "94.205318", 54), none, none]
  expect review.text_at("run.debrief.flown.outcome") == "abandoned"
}

test "the log shows a burn that took the probe out of orbit" with scenarios {
  mission = with_craft(max_burn_g: 80_000)
  review = review_after(mission, [Fault { burn: 1, thrust_percent: 200 }], [burn_of(60_000), track])
  expect review.text_at("run.estimate.phase") == "overshot"
  expect not review.json_at("run.estimate").contains("apogee")
  expect achieved_in(review) == [figures(60_000, "1528.022636", 200), none]
}

test "a run with a tolerance and its demonstration show how a burn did" with scenarios {
  in_class(with_tolerance(3), [Fault { burn: 1, thrust_percent: 98 }], (ann, bo, exercise, run) => {
    expect bo.get("/runs/{run}").json_at("advice.decision") == burn_of(8_135)
    expect achieved_in(decide(bo, run, 1, burn_of(8_135)), "log") == [none]

    first = figures(8_135, "91.144078", 98)
    expect achieved_in(decide(bo, run, 2, track), "log") == [first, none]
    expect achieved_in(ann.get("/exercises/{exercise}/demonstration"))[0] == first
  })
}

test "a burn that was expected to gain nothing has no percentage" with scenarios {
  mission = Mission {
    ..lunar_mission(),
    craft: Craft {
      dry_mass_g: 10_000_000,
      fuel_g: 10_000_000,
      reserve_g: 0,
      specific_impulse_s: 1,
      max_burn_g: 1_000_000,
    },
    target: Target { min_apogee_km: 23_010, max_apogee_km: 23_030 },
  }

  expect achieved_in(review_after(mission, [], [burn_of(1), track]))
    == [`{"fuel_g":1,"delta_v_m_s":0.000000}`, none]
}

test "nobody's log splits up burns that were measured together" with scenarios {
  last = each(track, finish)
  expect achieved_in(review_after(lunar_mission(), two_faults, [full_burn, full_burn, last]))
    == [none, none, none]
}
