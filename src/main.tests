// These tests run the real server on a simulated network, disk and clock.
import tasks
import server/access_test { Customer }
import server/request_search
import server/scenarios {
  TestClient, anonymous, checkpoint, day, fill_in_path, kill, served_routes, start, wait,
}
import server/two_worlds
import ./mission { Fault, Mission, Window }
import ./navigator { Navigator }
import ./samples { lunar_mission, two_faults, with_craft, with_tolerance, with_window_at }
import ./scenes/helpers {
  burn_of, decide, decide_all, exercise_body, finish, five_steps, follow_advice, full_burn,
  in_class, log_in, margins_at, set_exercise, sign_up, start_run, styles, track, wait_of,
  weak_second_burn, whereabouts, with_ann_and_bo,
}

pub fn with_server(scenario: fn()) { scenarios.run(main, scenario) }

test "an exercise is saved once for each idempotency key, and survives a crash" with scenarios {
  with_server(() => {
    ann = sign_up("ann").with_header("idempotency-key", "k")
    created = ann.post("/exercises", exercise_body(faults: weak_second_burn))
    expect created.status() == 201 and created.int_at("faults.0.thrust_percent") == 87

    kill()
    start([])
    expect ann.post("/exercises", exercise_body(faults: weak_second_burn)).body == created.body
  })
}

test "the same decisions give the same run, on another day and after a restart" with scenarios {
  in_class(faults: weak_second_burn, (_, bo, exercise, run) => {
    end = follow_advice(bo, run)
    expect end.text_at("estimate.phase") == "departed"

    wait(day)
    again = start_run(bo, exercise)
    for i in 0..end.int_at("log.size") {
      kill()
      start([])
      expect decide(bo, again, i + 1, end.json_at("log.{i}.decision")).status() == 200
    }

    expect bo.get("/runs/{again}").body.replace(again, run) == end.body
  })
}

test "until tracking, a faulty run reads just as a sound one does" with scenarios {
  in_class(faults: weak_second_burn, (ann, bo, _, faulty) => {
    sound = start_run(bo, set_exercise(ann))
    for i, decision in [full_burn, track, full_burn, `{"action":"wait"}`, full_burn] {
      expect decide(bo, faulty, i + 1, decision).body.replace(faulty, sound)
        == decide(bo, sound, i + 1, decision).body
    }

    expect decide(bo, faulty, 6, track).int_at("estimate.period_ms")
      < decide(bo, sound, 6, track).int_at("estimate.period_ms")
  })
}

// This covers what privacy.stet can't: the handlers, pages, headers, and any route that's added.
// Each pair of numbers in the scene's replies is tried as a path, so it has few burns and short
// plans. It sends the decisions itself, since one to track is meant to tell.
test "no route tells a trainee of a fault that they haven't tracked" with scenarios {
  set_time_limit(5m)

  // The burn really takes the probe out of orbit, and uses less fuel than Bo thinks.
  fault = Fault { burn: 1, thrust_percent: 200, duration_percent: 70 }
  body = exercise_body(with_craft(max_burn_g: 80_000), [fault])
  sound = exercise_body(with_craft(max_burn_g: 80_000))
  two_worlds.run(
    with_server,
    worlds => {
      (ann, bo) = (sign_up("ann"), sign_up("bo"))
      created = worlds.secretly_either(
        owner: ann,
        outsiders: [bo, anonymous()],
        () => ann.post("/exercises", body),
        () => ann.post("/exercises", sound),
      )

      run = start_run(bo, created.text_at("id"))
      expect decide(bo, run, 1, burn_of(70_000)).status() == 200
      expect decide(bo, run, 1, track).text_at("error") == "wrong_turn"
      expect decide(bo, run, 2, burn_of(20_001)).text_at("error") == "not_enough_fuel"
      worlds.also_get(["/runs?limit=1", "/runs/{run}/preview?fuel_g=20000"])
    },
    except: ["POST /runs/:id/decisions"],
  )
}

type Kilograms = Int where 1 <= it <= 21
type FewOrbits = Int where 1 <= it <= 12
type Move = full_burn | burn(Kilograms) | wait(FewOrbits)
type Moves = List<Move> where it.size <= 10

test "a trainee who never tracks can't tell any faults from none" (moves: Moves, early: [Fault; 3])
    with scenarios {
  set_time_limit(120s)
  faults = List.filled_by(3, i => Fault { ..early[i], burn: i + 1 })
  in_class(faults: faults, (ann, bo, _, faulty) => {
    sound = start_run(bo, set_exercise(ann))
    for move in moves {
      decision: Text = match move {
        :full_burn => full_burn
        :burn(kilograms) => burn_of(kilograms * 1000)
        :wait(orbits) => wait_of(orbits)
      }

      turn = bo.get("/runs/{sound}").int_at("turn")
      expect decide(bo, faulty, turn, decision).body.replace(faulty, sound)
        == decide(bo, sound, turn, decision).body
      for part in ["", "/preview?fuel_g=15000"] {
        expect bo.get("/runs/{faulty}{part}").body.replace(faulty, sound)
          == bo.get("/runs/{sound}{part}").body
      }
    }

    listed = bo.get("/runs")
    for field in ["turn", "is_over"] {
      expect listed.json_at("items.0.{field}") == listed.json_at("items.1.{field}")
    }
  })
}

test "of several burns that are sent for one turn, only one fires" with scenarios {
  in_class(faults: weak_second_burn, (_, bo, _, run) => {
    statuses =
      simulate(only: [], () => tasks.map_index(3, _ => decide(bo, run, 1, full_burn).status()))
    expect statuses.sorted() == [200, 409, 409]
    expect bo.get("/runs/{run}").int_at("estimate.fuel_g") == 70_000
  })
}

test "whatever fails, an acknowledged burn is kept and a retry doesn't fire twice" with scenarios {
  in_class(faults: weak_second_burn, (_, bo, _, run) => {
    reply = simulate(() => decide(bo, run, 1, full_burn))
    if reply.end is :status(200) { expect bo.get("/runs/{run}").body == reply.body }
    _ = decide(bo, run, 1, full_burn)
    expect decide(bo, run, 2, track).int_at("estimate.fuel_g") == 70_000
  })
}

test "a tolerance is a whole number from 1 to 10, which trainees see" with scenarios {
  with_ann_and_bo((ann, bo) => {
    for percent in [1, 10] {
      id = set_exercise(ann, with_tolerance(percent), two_faults)
      for path in ["/briefings/{id}", "/runs/{start_run(bo, id)}"] {
        expect bo.get(path).int_at("mission.craft.thrust_tolerance_percent") == percent
      }
    }

    for bad in ["0", "11", "2.5", "-3", "null", `"3"`, "true"] {
      body = exercise_body(with_tolerance(3)).replace(`_percent":3`, `_percent":` + bad)
      reply = ann.post("/exercises", body)
      expect reply.status() == 400 and reply.contains("thrust_tolerance_percent")
    }
  })
}

test "a preview shows the two ends of the tolerance, and nothing of the faults" with scenarios {
  in_class(with_tolerance(3), [], (ann, bo, _, sound) => {
    preview = bo.get("/runs/{sound}/preview?fuel_g=20000")
    expect preview.json_at("estimate.apogee_km") == "32677.563"
    expect preview.json_at("if_weak.apogee_km") == "32308.046"
    expect whereabouts(preview, "if_weak") == ("orbiting", 2, "2027-03-01T09:25:40.575Z")
    expect preview.json_at("if_strong.apogee_km") == "33053.417"
    expect whereabouts(preview, "if_strong") == ("orbiting", 2, "2027-03-01T09:39:41.437Z")
    for probe in ["estimate", "if_weak", "if_strong"] {
      expect preview.int_at("{probe}.fuel_g") == 70_000
    }

    faulty = start_run(bo, set_exercise(ann, with_tolerance(3), two_faults))
    expect bo.get("/runs/{faulty}/preview?fuel_g=20000").body == preview.body
    expect decide(bo, faulty, 1, full_burn).body.replace(faulty, sound)
      == decide(bo, sound, 1, full_burn).body
  })
}

test "a weak burn that's previewed is the one that tracking would show" with scenarios {
  in_class(with_tolerance(7), [Fault { burn: 2, thrust_percent: 93 }], (_, bo, _, run) => {
    _ = decide(bo, run, 1, full_burn)
    preview = bo.get("/runs/{run}/preview?fuel_g=20000")
    _ = decide(bo, run, 2, full_burn)
    expect decide(bo, run, 3, track).json_at("estimate") == preview.json_at("if_weak")
  })
}

test "margins are shown in runs, previews and reference plans" with scenarios {
  with_ann_and_bo((ann, bo) => {
    exercise = ann.post("/exercises", exercise_body(with_tolerance(1)))
    run = start_run(bo, exercise.text_at("id"))
    offer = bo.get("/runs/{run}")
    expect margins_at(offer, "plans.0") == (1, [1, 1, 1, 1])
    expect margins_at(offer, "plans.1") == (0, [1, 1, 1, 0])
    expect exercise.json_at("reference_plan") == offer.json_at("plans.0")

    preview = bo.get("/runs/{run}/preview?fuel_g=19674")
    expect margins_at(preview, "plans.0") == (1, [1, 1, 1])
    expect decide(bo, run, 1, five_steps[0]).json_at("plans") == preview.json_at("plans")
    expect follow_advice(bo, run).json_at("debrief.reference_plan") == offer.json_at("plans.0")
  })
}

test "a guarded plan is recommended when no other reaches the tolerance" with scenarios {
  with_ann_and_bo((ann, bo) => {
    exercise = ann.post("/exercises", exercise_body(with_tolerance(3)))
    offer = bo.get("/runs/{start_run(bo, exercise.text_at("id"))}")
    expect styles(offer) == ["guarded", "direct", "phased", "lean"]
    expect margins_at(offer, "plans.0") == (3, [3, 3, 3, 3, 3])
    expect margins_at(offer, "plans.1") == (1, [3, 3, 3, 1])
    for plan in ["plans.2", "plans.3"] { expect margins_at(offer, plan) == (0, [3, 3, 3, 0]) }
    expect offer.json_at("advice.is_risky") == "false"
    expect exercise.json_at("reference_plan") == offer.json_at("plans.0")

    plain = bo.get("/runs/{start_run(bo, set_exercise(ann))}")
    for i in 0..3 {
      var shown = offer.json_at("plans.{i + 1}")
      for margin in 0..=3 { shown = shown.replace(",\"margin_percent\":{margin}", "") }
      expect shown == plain.json_at("plans.{i}")
    }
  })
}

test "a demonstration survives any one error within the tolerance, without the reserve"
    with scenarios {
  with_server(() => {
    ann = sign_up("ann")
    for burn in 1..=8 {
      for thrust_percent in 97..=103 {
        exercise = set_exercise(ann, with_tolerance(3), [Fault { burn, thrust_percent }])
        shown = ann.get("/exercises/{exercise}/demonstration")
        expect shown.text_at("run.debrief.flown.outcome") == "departed"
        expect shown.int_at("run.debrief.flown.reserve_used_g") == 0
      }
    }
  })
}

test "with no tolerance, a 2% error loses the flight, and no reply speaks of margins"
    with scenarios {
  (thrust_percent, outcome) = each((98, "missed_window"), (102, "overshot"))
  with_ann_and_bo((ann, bo) => {
    created = ann.post("/exercises", exercise_body(faults: [Fault { burn: 4, thrust_percent }]))
    exercise = created.text_at("id")
    shown = ann.get("/exercises/{exercise}/demonstration")
    expect shown.text_at("run.debrief.flown.outcome") == outcome

    run = start_run(bo, exercise)
    offer = bo.get("/runs/{run}")
    expect offer.text_at("advice.reason") == "It's the next step of the direct plan."
    for reply in [
      created,
      shown,
      offer,
      bo.get("/runs/{run}/preview?fuel_g=1"),
      bo.get("/briefings/{exercise}"),
    ] {
      for word in ["tolerance", "margin", "risky", "if_weak", "if_strong", "guarded"] {
        expect not reply.contains(word)
      }
    }
  })
}

// The window is so short that only the search for a guarded plan happens to hit it.
test "a tolerance doesn't change which exercises are accepted" with scenarios {
  base = lunar_mission()
  missions = List.filled_by(40, i => {
    opens_at = base.window.opens_at + 1h * i
    Mission { ..base, window: Window { opens_at, closes_at: opens_at + 5ms } }
  })

  mission = missions.first_where(mission => {
    Navigator(mission).offered().is_empty()
      and not Navigator(with_tolerance(3, mission)).offered().is_empty()
  }) else panic("one has only a guarded plan")

  with_server(() => {
    ann = sign_up("ann")
    refused = ann.post("/exercises", exercise_body(with_tolerance(3, mission)))
    expect refused.status() == 422
      and refused.body == ann.post("/exercises", exercise_body(mission)).body
  })
}

test "the advice says when its plan is risky, and gives the margin" with scenarios {
  in_class(with_tolerance(1), [], (ann, bo, _, safe_run) => {
    safe = bo.get("/runs/{safe_run}")
    expect safe.json_at("advice.is_risky") == "false"
    expect safe.text_at("advice.reason")
      == "It's the next step of the direct plan, which has a margin of 1%."

    // There's only time for one burn.
    mission =
      with_window_at("2027-03-01T00:00:00Z", "2027-03-01T01:00:00Z", with_craft(max_burn_g: 80_000))
    run = start_run(bo, set_exercise(ann, with_tolerance(3, mission)))

    offer = bo.get("/runs/{run}")
    expect styles(offer) == ["direct", "lean"]
    for i, fuel_g in [73_695, 73_461] {
      expect offer.int_at("plans.{i}.fuel_g") == fuel_g
        and margins_at(offer, "plans.{i}") == (0, [0])
    }

    expect offer.json_at("advice")
      == `{"decision":{"action":"burn","fuel_g":73695},"reason":"It's the next step of the direct `
        + `plan, which has a margin of 0%.","is_risky":true}`

    // There's no plan left to be risky.
    expect decide(bo, run, 1, offer.json_at("advice.decision")).json_at("advice.is_risky")
      == "false"
  })
}

test "of different burns that are planned at once for one turn, one fires as it was sent"
    with scenarios {
  in_class(with_tolerance(1), [], (_, bo, _, run) => {
    replies = simulate(only: [], () => {
      tasks.map_index(3, i => decide(bo, run, 1, burn_of(19_000 + i)))
    })

    expect replies.map(reply => reply.status()).sorted() == [200, 409, 409]
    fired = replies.find_where(reply => reply.status() == 200) else panic("one did")
    expect replies[fired].int_at("estimate.fuel_g") == 71_000 - fired
    expect bo.get("/runs/{run}").body == replies[fired].body
  })
}

// Bo flies three burns, after which the plans begin with waits of different lengths.
fn run_at_a_choice_of_waits(ann: TestClient, bo: TestClient, thrust_percent: Int) -> Text {
  run = start_run(bo, set_exercise(ann, with_tolerance(3), [Fault { burn: 4, thrust_percent }]))
  _ = decide_all(bo, run, [burn_of(19_674), track, full_burn, track, full_burn, track])
  offer = bo.get("/runs/{run}")
  expect styles(offer)[..2] == ["direct", "guarded"]
  expect offer.int_at("plans.0.steps.0.orbits") == 6 and offer.int_at("plans.1.steps.0.orbits") == 1
  run
}

test "a trainee who waits as the guarded plan does is advised along it, and departs"
    with scenarios {
  thrust_percent = each(97, 98, 102, 103)
  with_ann_and_bo((ann, bo) => {
    run = run_at_a_choice_of_waits(ann, bo, thrust_percent)
    chosen = decide(bo, run, 7, wait_of(1))
    expect styles(chosen)[0] == "guarded" and margins_at(chosen, "plans.0") == (3, [3, 3])
    expect chosen.int_at("plans.0.steps.size") == 3
    expect chosen.int_at("plans.0.steps.1.orbits") == 1
    expect chosen.int_at("plans.0.steps.2.fuel_g") == 4_646
    expect chosen.json_at("advice.decision") == burn_of(9_279)
    expect chosen.json_at("advice.is_risky") == "false"
    expect follow_advice(bo, run).text_at("debrief.flown.outcome") == "departed"
  })
}

test "a wait that's no plan's whole step, or is several plans', keeps the first listed"
    with scenarios {
  (orbits, advised) = each((2, wait_of(4)), (6, burn_of(14_021)))
  with_ann_and_bo((ann, bo) => {
    reply = decide(bo, run_at_a_choice_of_waits(ann, bo, 98), 7, wait_of(orbits))
    expect styles(reply)[0] == "direct" and reply.json_at("advice.decision") == advised
  })
}

test "a start or a decision that's sent again with its key gets its first reply" with scenarios {
  in_class(faults: weak_second_burn, (ann, bo, exercise, _) => {
    (starter, decider) =
      (bo.with_header("idempotency-key", "a"), bo.with_header("idempotency-key", "b"))
    run = start_run(starter, exercise)
    first = decide(decider, run, 1, full_burn)
    expect ann.delete("/exercises/{exercise}").status() == 204
    expect start_run(starter, exercise) == run
    expect decide(decider, run, 1, full_burn).body == first.body
  })
}

test "an exercise's id that's sent in place of a run's is refused, and isn't logged"
    with scenarios {
  in_class(faults: weak_second_burn, (_, bo, exercise, _) => {
    since = checkpoint()
    expect decide(bo, exercise, 1, track).status() == 404
    expect bo.post("/runs/{exercise}/decisions", `{}`).status() == 400
    expect bo.delete("/runs/{exercise}").status() == 404
    expect bo.get("/runs/{exercise}").status() == 404
    expect bo.get("/runs/{exercise}/preview?fuel_g=100").status() == 404
    wait(1m)
    expect not since.was_logged(exercise)
  })
}

const headers_to_try: List<Text> = [
  "authorization",
  "cookie",
  "idempotency-key",
  "origin",
  "referer",
  "user-agent",
  "x-forwarded-for",
  "x-request-id",
]

// Calls a route with this id in each part of a request that a caller can fill in.
fn send_everywhere(caller: TestClient, method: Str, path: Str, id: Str) {
  for body in [
    "",
    "\{\"{id}\":\"{id}\"}",
    "\{\"exercise_id\":\"{id}\"}",
    "\{\"name\":\"{id}\",\"password\":\"{id}\"}",
    "\{\"turn\":1,\"decision\":{track}}",
    "\{\"turn\":1,\"decision\":\{\"action\":\"{id}\"}}",
    exercise_body(faults: weak_second_burn, title: id),
  ] {
    _ = caller.call(method, path, body)
  }

  for more in ["/{id}", "?from={id}&fuel_g={id}&{id}"] {
    _ = caller.call(method, "{path}{more}", "")
  }

  for name in headers_to_try { _ = caller.with_header(name, id).call(method, path, "") }
  _ = caller.with_host("{id}.example.com").call(method, path, "")
}

// It's a private link. Each route gets a server of its own, since some end a session or an account.
test "no route puts an exercise's id in the log, whoever sends it and wherever" with scenarios {
  set_time_limit(5m)
  var routes = List<(Text, Text)>()
  with_server(() => routes = served_routes())
  for (method, pattern) in routes {
    in_class(faults: weak_second_burn, (ann, bo, exercise, _) => {
      since = checkpoint()
      run = start_run(bo, exercise)
      for caller in [anonymous(), bo, ann] {
        for path in fill_in_path(pattern, [exercise, run]) {
          send_everywhere(caller, method, path, exercise)
        }
      }

      wait(1m)
      expect since.was_logged("POST /runs")
      expect since.places_reached(exercise) == []
    })
  }
}

// Creates one customer, which here is a single member. The next tests find each route by
// themselves. If one of them can't make a request work, send that route one here.
fn set_up_customer(name: Str) -> Customer {
  (owner, spare) = (sign_up(name), log_in(name))
  exercise_id = set_exercise(owner, faults: weak_second_burn, title: "{name}'s drill")
  (finished, open) = (start_run(owner, exercise_id), start_run(owner, exercise_id))
  _ = decide_all(owner, finished, [full_burn, wait_of(2), track, finish])
  expect decide(owner, open, 1, full_burn).status() == 200
  expect owner.get("/runs/{open}/preview?fuel_g=100").status() == 200
  Customer { people: [owner], leavers: [(spare, spare.new_request("POST", "/logout", ""))] }
}

test "each route keeps customers apart" with scenarios {
  set_time_limit(5m)
  access_test.run(with_server, set_up_customer, [
    :shared_input("GET /briefings/:id", "id"),
    :shared_input("POST /runs", "exercise_id"),
  ])
}

// This fails if a generated request breaks a rule in state.stet, causes a panic or gets a 500.
test "no sequence of requests breaks a rule" (seed: request_search.Seed) with scenarios {
  set_time_limit(5m)
  request_search.run(with_server, seed, set_up_customer)
}
