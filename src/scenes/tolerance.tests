// Missions with a thrust tolerance: previews, margins and guarded plans.
import server/scenarios
import /src/main { with_server }
import /src/mission { Fault, Mission, Window }
import /src/navigator { Navigator }
import /src/samples { lunar_mission, two_faults, with_craft, with_tolerance, with_window_at }
import ./helpers {
  decide, exercise_body, five_steps, follow_advice, full_burn, in_class, margins_at, set_exercise,
  sign_up, start_run, styles, track, whereabouts, with_ann_and_bo,
}

test "a tolerance is a whole number from 1 to 10, which trainees see" with scenarios {
  with_ann_and_bo((ann, bo) => {
    for percent in [1, 10] {
      id = set_exercise(ann, with_tolerance(percent), two_faults)
      for path in ["/briefings/{id}", "/runs/{start_run(bo, id)}"] {
        expect bo.get(path).int_at("mission.craft.thrust_tolerance_percent") == percent
      }
    }

    for bad in ["0", "11", "2.5", "-3", "null", `"3"`, "true"] {
      body = exercise_body(with_tolerance(3)).replace(`_percent":3`, `_percent":` + bad)
      reply = ann.post("/exercises", body)
      expect reply.status() == 400 and reply.contains("thrust_tolerance_percent")
    }
  })
}

// The window is so short that only the search for a guarded plan happens to hit it.
test "a tolerance doesn't change which exercises are accepted" with scenarios {
  base = lunar_mission()
  missions = List.filled_by(40, i => {
    opens_at = base.window.opens_at + 1h * i
    Mission { ..base, window: Window { opens_at, closes_at: opens_at + 5ms } }
  })

  mission = missions.first_where(mission => {
    Navigator(mission).offered().is_empty()
      and not Navigator(with_tolerance(3, mission)).offered().is_empty()
  }) else panic("one has only a guarded plan")

  with_server(() => {
    ann = sign_up("ann")
    refused = ann.post("/exercises", exercise_body(with_tolerance(3, mission)))
    expect refused.status() == 422
      and refused.body == ann.post("/exercises", exercise_body(mission)).body
  })
}

test "a preview shows the two ends of the tolerance, and nothing of the faults" with scenarios {
  in_class(with_tolerance(3), [], (ann, bo, _, sound) => {
    preview = bo.get("/runs/{sound}/preview?fuel_g=20000")
    expect preview.json_at("estimate.apogee_km") == "32677.563"
    expect preview.json_at("if_weak.apogee_km") == "32308.046"
    expect whereabouts(preview, "if_weak") == ("orbiting", 2, "2027-03-01T09:25:40.575Z")
    expect preview.json_at("if_strong.apogee_km") == "33053.417"
    expect whereabouts(preview, "if_strong") == ("orbiting", 2, "2027-03-01T09:39:41.437Z")
    for probe in ["estimate", "if_weak", "if_strong"] {
      expect preview.int_at("{probe}.fuel_g") == 70_000
    }

    faulty = start_run(bo, set_exercise(ann, with_tolerance(3), two_faults))
    expect bo.get("/runs/{faulty}/preview?fuel_g=20000").body == preview.body
    expect decide(bo, faulty, 1, full_burn).body.replace(faulty, sound)
      == decide(bo, sound, 1, full_burn).body
  })
}

test "a weak burn that's previewed is the one that tracking would show" with scenarios {
  in_class(with_tolerance(7), [Fault { burn: 2, thrust_percent: 93 }], (_, bo, _, run) => {
    _ = decide(bo, run, 1, full_burn)
    preview = bo.get("/runs/{run}/preview?fuel_g=20000")
    _ = decide(bo, run, 2, full_burn)
    expect decide(bo, run, 3, track).json_at("estimate") == preview.json_at("if_weak")
  })
}

test "margins are shown in runs, previews and reference plans" with scenarios {
  with_ann_and_bo((ann, bo) => {
    exercise = ann.post("/exercises", exercise_body(with_tolerance(1)))
    run = start_run(bo, exercise.text_at("id"))
    offer = bo.get("/runs/{run}")
    expect margins_at(offer, "plans.0") == (1, [1, 1, 1, 1])
    expect margins_at(offer, "plans.1") == (0, [1, 1, 1, 0])
    expect exercise.json_at("reference_plan") == offer.json_at("plans.0")

    preview = bo.get("/runs/{run}/preview?fuel_g=19674")
    expect margins_at(preview, "plans.0") == (1, [1, 1, 1])
    expect decide(bo, run, 1, five_steps[0]).json_at("plans") == preview.json_at("plans")
    expect follow_advice(bo, run).json_at("debrief.reference_plan") == offer.json_at("plans.0")
  })
}

test "a guarded plan is recommended when no other reaches the tolerance" with scenarios {
  with_ann_and_bo((ann, bo) => {
    exercise = ann.post("/exercises", exercise_body(with_tolerance(3)))
    offer = bo.get("/runs/{start_run(bo, exercise.text_at("id"))}")
    expect styles(offer) == ["guarded", "direct", "phased", "lean"]
    expect margins_at(offer, "plans.0") == (3, [3, 3, 3, 3, 3])
    expect margins_at(offer, "plans.1") == (1, [3, 3, 3, 1])
    for plan in ["plans.2", "plans.3"] { expect margins_at(offer, plan) == (0, [3, 3, 3, 0]) }
    expect offer.json_at("advice.is_risky") == "false"
    expect exercise.json_at("reference_plan") == offer.json_at("plans.0")

    plain = bo.get("/runs/{start_run(bo, set_exercise(ann))}")
    for i in 0..3 {
      var shown = offer.json_at("plans.{i + 1}")
      for margin in 0..=3 { shown = shown.replace(",\"margin_percent\":{margin}", "") }
      expect shown == plain.json_at("plans.{i}")
    }
  })
}

test "the advice says when its plan is risky, and gives the margin" with scenarios {
  in_class(with_tolerance(1), [], (ann, bo, _, safe_run) => {
    safe = bo.get("/runs/{safe_run}")
    expect safe.json_at("advice.is_risky") == "false"
    expect safe.text_at("advice.reason")
      == "It's the next step of the direct plan, which has a margin of 1%."

    // There's only time for one burn.
    mission =
      with_window_at("2027-03-01T00:00:00Z", "2027-03-01T01:00:00Z", with_craft(max_burn_g: 80_000))
    run = start_run(bo, set_exercise(ann, with_tolerance(3, mission)))

    offer = bo.get("/runs/{run}")
    expect styles(offer) == ["direct", "lean"]
    for i, fuel_g in [73_695, 73_461] {
      expect offer.int_at("plans.{i}.fuel_g") == fuel_g
        and margins_at(offer, "plans.{i}") == (0, [0])
    }

    expect offer.json_at("advice")
      == `{"decision":{"action":"burn","fuel_g":73695},"reason":"It's the next step of the direct `
        + `plan, which has a margin of 0%.","is_risky":true}`

    // There's no plan left to be risky.
    expect decide(bo, run, 1, offer.json_at("advice.decision")).json_at("advice.is_risky")
      == "false"
  })
}

test "a demonstration survives any one error within the tolerance, without the reserve"
    with scenarios {
  with_server(() => {
    ann = sign_up("ann")
    for burn in 1..=8 {
      for thrust_percent in 97..=103 {
        exercise = set_exercise(ann, with_tolerance(3), [Fault { burn, thrust_percent }])
        shown = ann.get("/exercises/{exercise}/demonstration")
        expect shown.text_at("run.debrief.flown.outcome") == "departed"
        expect shown.int_at("run.debrief.flown.reserve_used_g") == 0
      }
    }
  })
}

test "with no tolerance, a 2% error loses the flight, and no reply speaks of margins"
    with scenarios {
  (thrust_percent, outcome) = each((98, "missed_window"), (102, "overshot"))
  with_ann_and_bo((ann, bo) => {
    created = ann.post("/exercises", exercise_body(faults: [Fault { burn: 4, thrust_percent }]))
    exercise = created.text_at("id")
    shown = ann.get("/exercises/{exercise}/demonstration")
    expect shown.text_at("run.debrief.flown.outcome") == outcome

    run = start_run(bo, exercise)
    offer = bo.get("/runs/{run}")
    expect offer.text_at("advice.reason") == "It's the next step of the direct plan."
    for reply in [
      created,
      shown,
      offer,
      bo.get("/runs/{run}/preview?fuel_g=1"),
      bo.get("/briefings/{exercise}"),
    ] {
      for word in ["tolerance", "margin", "risky", "if_weak", "if_strong", "guarded"] {
        expect not reply.contains(word)
      }
    }
  })
}
