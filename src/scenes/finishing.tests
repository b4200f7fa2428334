// What a finish does to the real probe, and the outcome that everyone is then told.
import server/scenarios
import /src/main { with_server }
import /src/mission { Fault }
import /src/samples { lunar_mission, two_faults, with_passes, with_window_at }
import ./helpers {
  burn_of, finish, five_steps, full_burn, review_after, set_exercise, sign_up, track, wait_of,
  whereabouts,
}

test "with no tracking, the advice is to finish once the flight seems over, and it says why"
    with scenarios {
  too_long_a_wait: List<Text> = [burn_of(1), wait_of(10_000)]
  (decisions, reason) = each(
    (five_steps, "By the estimate, the probe has departed."),
    (List.filled(4, burn_of(20_000)), "By the estimate, the apogee is above the target."),
    (too_long_a_wait, "By the estimate, the next passage is after the window closes."),
  )

  review = review_after(with_passes(0), [], decisions)
  expect review.json_at("run.advice.decision") == finish
  expect review.text_at("run.advice.reason") == reason
  expect review.int_at("run.plans.size") == 0 and review.json_at("run.is_over") == "false"
}

test "a probe that seems to have departed coasts on, and misses the window" with scenarios {
  passes = each(0, 5)
  review = review_after(with_passes(passes), two_faults, five_steps + [finish])
  expect review.text_at("run.debrief.flown.outcome") == "missed_window"
  expect review.int_at("run.debrief.flown.burns") == 4
  expect review.int_at("run.debrief.flown.fuel_used_g") == 65_695
  expect review.json_at("run.debrief.flown.apogee_km") == "138225.663"
  expect whereabouts(review, "run.estimate") == ("missed_window", 13, "2027-03-16T01:09:34.042Z")
  expect review.int_at("run.estimate.fuel_g") == 24_305
  expect whereabouts(review, "actual.4") == ("orbiting", 11, "2027-03-11T06:11:46.606Z")
  expect review.int_at("run.debrief.tracking_used") == 0
  expect review.int_at("run.tracking_left") == passes
}

test "a demonstration's probe coasts on too" with scenarios {
  with_server(() => {
    ann = sign_up("ann")
    shown = ann.get("/exercises/{set_exercise(ann, with_passes(0), two_faults)}/demonstration")
    expect shown.text_at("run.debrief.flown.outcome") == "missed_window"
    expect whereabouts(shown, "actual.5") == ("missed_window", 13, "2027-03-16T01:09:34.042Z")
  })
}

test "a probe that seems to have overshot coasts on, and departs" with scenarios {
  mission = with_window_at("2027-03-23T00:00:00Z", "2027-03-26T00:00:00Z", with_passes(0))
  faults: List<Fault> = [Fault { burn: 4, duration_percent: 68 }]
  review = review_after(mission, faults, List.filled(4, full_burn) + [finish])
  expect review.text_at("run.log.3.estimate.phase") == "overshot"
  expect review.text_at("run.debrief.flown.outcome") == "departed"
  expect whereabouts(review, "run.estimate") == ("departed", 6, "2027-03-23T19:57:30.155Z")
  expect review.json_at("run.debrief.flown.apogee_km") == "378804.363"
  expect review.int_at("run.debrief.flown.fuel_used_g") == 73_600
  expect review.int_at("run.debrief.difference.departure_ms") == 32_234_100
}

test "a probe that really overshot stays where it did" with scenarios {
  faults: List<Fault> = [Fault { burn: 4, duration_percent: 70 }]
  review = review_after(with_passes(0), faults, List.filled(4, full_burn) + [finish])
  expect review.text_at("run.debrief.flown.outcome") == "overshot"
  expect whereabouts(review, "run.estimate") == ("overshot", 4, "2027-03-03T20:32:51.267Z")
}

test "a trainee who has seen that the probe is still orbiting, and finishes, abandons it"
    with scenarios {
  review = review_after(lunar_mission(), two_faults, five_steps + [track, finish])
  expect review.text_at("run.debrief.flown.outcome") == "abandoned"
  for probe in ["run.log.5.estimate", "run.estimate"] {
    expect whereabouts(review, probe) == ("orbiting", 11, "2027-03-11T06:11:46.606Z")
  }
}

test "a trainee who finishes after one burn abandons the probe where it is" with scenarios {
  review = review_after(lunar_mission(), two_faults, [full_burn, finish])
  expect review.text_at("run.debrief.flown.outcome") == "abandoned"
  expect whereabouts(review, "run.estimate") == ("orbiting", 2, "2027-03-01T09:03:34.700Z")
}
