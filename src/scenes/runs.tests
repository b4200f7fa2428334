// A trainee's run: decisions, tracking, previews and the debrief.
import json
import server/scenarios { Reply }
import /src/mission { Fault }
import /src/samples { at, two_faults, with_craft }
import ./helpers {
  burn_of, decide, decide_all, follow_advice, full_burn, in_class, track, wait_of, weak_second_burn,
}

test "README.md's example ends as it says" with scenarios {
  in_class(faults: two_faults, (_, bo, _, run) => {
    expect decide_all(bo, run, [full_burn, track]).json_at("estimate.apogee_km") == "31120.102"
    end = follow_advice(bo, run)
    expect end.text_at("debrief.flown.outcome") == "departed"
    expect end.int_at("debrief.flown.burns") == 5 and end.int_at("debrief.difference.burns") == 1
    expect end.int_at("debrief.flown.reserve_used_g") == 0
    expect end.int_at("debrief.difference.fuel_g") == 1_954
  })
}

test "a trainee recovers from a weak burn, and is compared with the reference plan" with scenarios {
  in_class(faults: weak_second_burn, (ann, bo, exercise, run) => {
    expect not bo.get("/runs/{run}").contains("debrief")
    end = follow_advice(bo, run)
    expect end.text_at("debrief.flown.outcome") == "departed"
    expect end.json_at("debrief.reference_plan")
      == ann.get("/exercises/{exercise}").json_at("reference_plan")
    expect end.int_at("debrief.difference.fuel_g")
      == 90_000 - end.int_at("estimate.fuel_g") - 73_695
    expect end.int_at("debrief.difference.fuel_g") > 2_000
    expect end.body.count("percent") == end.body.count(`"percent_of_expected"`)
    expect not end.contains("_percent") and not end.contains("advice")
  })
}

// The figures were worked out apart from this code.
test "tracking shows the probe that a fault left" with scenarios {
  in_class(faults: [Fault { burn: 1, duration_percent: 50 }], (_, bo, _, run) => {
    expect decide(bo, run, 1, full_burn).json_at("is_confirmed") == "false"
    seen = decide(bo, run, 2, track)
    expect seen.json_at("is_confirmed") == "true" and seen.int_at("tracking_left") == 4
    expect seen.json_at("estimate")
      == `{"phase":"orbiting","passage":2,"passage_at":"2027-03-01T07:51:49.753Z",`
        + `"perigee_speed_m_s":10021.026221,"apogee_km":27146.300,"period_ms":28309753,"fuel_g":80000}`
  })
}

test "the times and the fuel that a trainee is sent add up, and the log keeps them" with scenarios {
  in_class(faults: weak_second_burn, (_, bo, _, run) => {
    var before = bo.get("/runs/{run}"), replies = List<Reply>()
    for (decision, orbits, fuel_g) in [
      (full_burn, 1, 20_000),
      (wait_of(7), 7, 0),
      (track, 0, 0),
      (burn_of(1), 1, 1),
      (wait_of(1), 1, 0),
    ] {
      after = decide(bo, run, before.int_at("turn"), decision)
      elapsed = at(after.text_at("estimate.passage_at")) - at(before.text_at("estimate.passage_at"))
      expect elapsed.ms() == orbits * after.int_at("estimate.period_ms")
      expect after.int_at("estimate.passage") == before.int_at("estimate.passage") + orbits
      expect after.int_at("estimate.fuel_g") == before.int_at("estimate.fuel_g") - fuel_g
      expect after.json_at("log.{replies.size}.decision") == decision
      replies.push(after)
      before = after
    }

    for i, reply in replies {
      expect before.int_at("log.{i}.turn") == i + 1
      for part in ["estimate", "is_confirmed"] {
        expect before.json_at("log.{i}.{part}") == reply.json_at(part)
      }
    }
  })
}

test "a plan that's flown as it's shown does what it says" with scenarios {
  plan = "plans.{each(0, 1, 2)}"
  in_class((_, bo, _, run) => {
    offer = bo.get("/runs/{run}")
    var now = copy offer
    for i in 0..offer.int_at("{plan}.steps.size") {
      step = "{plan}.steps.{i}"
      for part in ["passage", "passage_at"] {
        expect offer.json_at("{step}.{part}") == now.json_at("estimate.{part}")
      }

      action = offer.text_at("{step}.action")
      amount = if action == "burn" { "fuel_g" } else { "orbits" }
      order = json.object().put("action", action).put(amount, offer.int_at("{step}.{amount}"))
      now = decide(bo, run, i + 1, order.finish())
      expect offer.json_at("{step}.apogee_km") == now.json_at("estimate.apogee_km")
    }

    end = decide(bo, run, now.int_at("turn"), track)
    expect end.json_at("debrief.flown.departed_at") == offer.json_at("{plan}.departs_at")
    expect end.int_at("debrief.flown.fuel_used_g") == offer.int_at("{plan}.fuel_g")
  })
}

test "a refused decision says why, and changes nothing" with scenarios {
  in_class(faults: weak_second_burn, (ann, bo, _, run) => {
    before = bo.get("/runs/{run}").body
    expect decide(bo, run, 2, full_burn).text_at("error") == "wrong_turn"
    expect decide(bo, run, 1, track).text_at("error") == "nothing_to_track"
    expect decide(bo, run, 1, burn_of(20_001)).text_at("error") == "burn_too_long"
    for malformed in [burn_of(0), burn_of(-1), `{"action":"burn","fuel_g":1.5}`] {
      expect decide(bo, run, 1, malformed).status() == 400
    }

    expect decide(ann, run, 1, full_burn).status() == 404
    expect bo.get("/runs/{run}").body == before
  })
}

test "a preview shows what a burn would, and fires nothing" with scenarios {
  in_class(faults: weak_second_burn, (_, bo, _, run) => {
    preview = bo.get("/runs/{run}/preview?fuel_g=20000")
    expect preview.json_at("touches_reserve") == "false"
    expect bo.get("/runs/{run}/preview?fuel_g=20001").text_at("error") == "burn_too_long"

    fired = decide(bo, run, 1, full_burn)
    for part in ["estimate", "plans"] { expect fired.json_at(part) == preview.json_at(part) }

    for turn in 2..=4 { _ = decide(bo, run, turn, burn_of(19_000)) }

    expect bo.get("/runs/{run}/preview?fuel_g=5000").status() == 409
  })
}

test "a preview warns of the first gram of the reserve" with scenarios {
  in_class(with_craft(reserve_g: 16_000), weak_second_burn, (_, bo, _, run) => {
    _ = decide_all(bo, run, List.filled(3, full_burn))
    expect bo.get("/runs/{run}/preview?fuel_g=14000").json_at("touches_reserve") == "false"
    expect bo.get("/runs/{run}/preview?fuel_g=14001").json_at("touches_reserve") == "true"
  })
}

test "a run outlives its exercise, until its trainee deletes it" with scenarios {
  in_class(faults: weak_second_burn, (ann, bo, exercise, run) => {
    expect ann.delete("/exercises/{exercise}").status() == 204
    expect follow_advice(bo, run).text_at("estimate.phase") == "departed"
    expect bo.get("/runs").text_at("items.0.id") == run
    expect bo.delete("/runs/{run}").status() == 204
    expect bo.get("/runs").int_at("items.size") == 0
  })
}
