// Setting exercises, which of them are accepted, and who may read them.
import json
import server/scenarios { anonymous }
import /src/main { with_server }
import /src/samples { lunar_mission, mission_at_an_edge, with_craft, with_window_at }
import ./helpers {
  burn_of, decide_all, exercise_body, finish, follow_advice, full_burn, set_exercise, sign_up,
  start_run, styles, weak_second_burn, with_ann_and_bo,
}

test "an exercise comes with a reference plan, or is refused with the reason" with scenarios {
  with_server(() => {
    ann = sign_up("ann")
    created = ann.post("/exercises", exercise_body(faults: weak_second_burn))
    expect created.int_at("reference_plan.fuel_g") == 73_695
    expect created.text_at("reference_plan.departs_at").starts_with("2027-03-14T06:0")

    too_soon = with_window_at("2027-03-02T00:00:00Z", "2027-03-02T12:00:00Z")
    refused = ann.post("/exercises", exercise_body(too_soon, weak_second_burn))
    expect refused.status() == 422 and refused.text_at("error") == "too_late"
    expect ann.get("/exercises").int_at("items.size") == 1
  })
}

test "an exercise may need every spare gram, and is refused for the reason that applies"
    with scenarios {
  with_server(() => {
    ann = sign_up("ann")
    created = ann.post("/exercises", exercise_body(with_craft(reserve_g: 16_539)))
    expect created.status() == 201 and created.text_at("reference_plan.style") == "direct"
    expect created.int_at("reference_plan.fuel_g") == 73_461

    for (mission, obstacle) in [
      (with_craft(reserve_g: 16_540), "not_enough_fuel"),
      (with_craft(max_burn_g: 1_469), "too_many_burns"),
      (with_craft(max_burn_g: 1_470), "too_late"),
    ] {
      refused = ann.post("/exercises", exercise_body(mission))
      expect refused.status() == 422 and refused.text_at("error") == obstacle
    }
  })
}

test "a title has 1 to 200 characters, however many bytes they take" with scenarios {
  with_server(() => {
    ann = sign_up("ann")
    for (letters, status) in [(200, 201), (201, 400), (0, 400)] {
      expect ann.post("/exercises", exercise_body(title: "é".repeat(letters))).status() == status
    }
  })
}

test "an exercise that makes no sense is refused" with scenarios {
  with_server(() => {
    ann = sign_up("ann")
    for (good, bad, problem) in [
      (`"reserve_g":8000`, `"reserve_g":90001`, "more than its fuel"),
      (`"fuel_g":90000`, `"fuel_g":90000.5`, "fuel_g"),
      (`"perigee_km":250`, `"perigee_km":23001`, "below its perigee"),
      (`"apogee_km":23000`, `"apogee_km":370000`, "below its target"),
      (`"max_apogee_km":400000`, `"max_apogee_km":370000`, "below its maximum"),
      ("2027-03-14T12", "2027-03-13T12", "closes before it opens"),
      ("2027-03-14T", "2027-02-14T", "before its first passage"),
      ("2027-03-14T", "2028-03-14T", "366 days"),
      ("2027-", "9999-", "1900 to 2999"),
      (`"duration_percent":100`, `"duration_percent":101`, "duration_percent"),
      (`"faults":[`, `"faults":[{"burn":2},`, "one fault for each burn"),
    ] {
      reply = ann.post("/exercises", exercise_body(faults: weak_second_burn).replace(good, bad))
      expect reply.status() == 400 and reply.contains(problem)
    }
  })
}

test "an exercise that takes a gram more in three burns than in one is accepted, and can be flown"
    with scenarios {
  mission = mission_at_an_edge(each("2027-03-02T22:30:00Z", "2027-03-02T21:58:15.939Z"))
  with_ann_and_bo((ann, bo) => {
    created = ann.post("/exercises", exercise_body(mission))
    expect created.status() == 201
    expect follow_advice(bo, start_run(bo, created.text_at("id"))).text_at("debrief.flown.outcome")
      == "departed"

    run = start_run(bo, created.text_at("id"))
    end = decide_all(bo, run, [burn_of(12_611), full_burn, full_burn, finish])
    expect end.text_at("debrief.flown.departed_at") == "2027-03-02T21:58:15.939Z"
    expect end.json_at("debrief.flown.apogee_km") == "359052.966"
  })
}

test "with a longer window that exercise has a lean plan too, and with a shorter it's too late"
    with scenarios {
  with_ann_and_bo((ann, bo) => {
    refused = ann.post("/exercises", exercise_body(mission_at_an_edge("2027-03-02T21:58:00Z")))
    expect refused.status() == 422 and refused.text_at("error") == "too_late"

    exercise = set_exercise(ann, mission_at_an_edge("2027-03-02T23:00:00Z"))
    offer = bo.get("/runs/{start_run(bo, exercise)}")
    expect styles(offer) == ["direct", "lean"] and offer.int_at("plans.1.fuel_g") <= 52_611
  })
}

test "a trainee is briefed on the mission, and only the instructor sees the faults" with scenarios {
  with_ann_and_bo((ann, bo) => {
    id = set_exercise(ann, faults: weak_second_burn)
    briefing = json.object().put("title", "Drill").put("mission", lunar_mission()).finish()
    expect bo.get("/briefings/{id}").body == briefing
    expect anonymous().get("/briefings/{id}").status() == 401
    expect bo.get("/exercises/{id}").status() == 404
    expect ann.get("/exercises/{id}").int_at("faults.0.burn") == 2

    expect bo.delete("/exercises/{id}").status() == 404
    expect ann.delete("/exercises/{id}").status() == 204
    expect bo.get("/briefings/{id}").status() == 404
  })
}

test "exercises are listed a page at a time" with scenarios {
  with_server(() => {
    ann = sign_up("ann")
    for title in ["a", "b", "c"] { _ = set_exercise(ann, title: title) }
    next = ann.get("/exercises?limit=2").text_at("next")
    rest = ann.get("/exercises?from={next}")
    expect rest.text_at("items.0.title") == "c" and rest.json_at("next") == "null"
  })
}
