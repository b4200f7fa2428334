// These tests run the real server on a simulated network, disk and clock.
import tasks
import server/access_test { Customer }
import server/request_search
import server/scenarios {
  TestClient, anonymous, checkpoint, day, fill_in_path, kill, served_routes, start, wait,
}
import server/two_worlds
import ./mission { Fault }
import ./samples { with_craft, with_tolerance }
import ./scenes/helpers {
  burn_of, decide, decide_all, exercise_body, finish, follow_advice, full_burn, in_class, log_in,
  set_exercise, sign_up, start_run, track, wait_of, weak_second_burn,
}

pub fn with_server(scenario: fn()) { scenarios.run(main, scenario) }

test "an exercise is saved once for each idempotency key, and survives a crash" with scenarios {
  with_server(() => {
    ann = sign_up("ann").with_header("idempotency-key", "k")
    created = ann.post("/exercises", exercise_body(faults: weak_second_burn))
    expect created.status() == 201 and created.int_at("faults.0.thrust_percent") == 87

    kill()
    start([])
    expect ann.post("/exercises", exercise_body(faults: weak_second_burn)).body == created.body
  })
}

test "the same decisions give the same run, on another day and after a restart" with scenarios {
  in_class(faults: weak_second_burn, (_, bo, exercise, run) => {
    end = follow_advice(bo, run)
    expect end.text_at("estimate.phase") == "departed"

    wait(day)
    again = start_run(bo, exercise)
    for i in 0..end.int_at("log.size") {
      kill()
      start([])
      expect decide(bo, again, i + 1, end.json_at("log.{i}.decision")).status() == 200
    }

    expect bo.get("/runs/{again}").body.replace(again, run) == end.body
  })
}

test "until tracking, a faulty run reads just as a sound one does" with scenarios {
  in_class(faults: weak_second_burn, (ann, bo, _, faulty) => {
    sound = start_run(bo, set_exercise(ann))
    for i, decision in [full_burn, track, full_burn, `{"action":"wait"}`, full_burn] {
      expect decide(bo, faulty, i + 1, decision).body.replace(faulty, sound)
        == decide(bo, sound, i + 1, decision).body
    }

    expect decide(bo, faulty, 6, track).int_at("estimate.period_ms")
      < decide(bo, sound, 6, track).int_at("estimate.period_ms")
  })
}

// This covers what privacy.stet can't: the handlers, pages, headers, and any route that's added.
// Each pair of numbers in the scene's replies is tried as a path, so it has few burns and short
// plans. It sends the decisions itself, since one to track is meant to tell.
test "no route tells a trainee of a fault that they haven't tracked" with scenarios {
  set_time_limit(5m)

  // The burn really takes the probe out of orbit, and uses less fuel than Bo thinks.
  fault = Fault { burn: 1, thrust_percent: 200, duration_percent: 70 }
  body = exercise_body(with_craft(max_burn_g: 80_000), [fault])
  sound = exercise_body(with_craft(max_burn_g: 80_000))
  two_worlds.run(
    with_server,
    worlds => {
      (ann, bo) = (sign_up("ann"), sign_up("bo"))
      created = worlds.secretly_either(
        owner: ann,
        outsiders: [bo, anonymous()],
        () => ann.post("/exercises", body),
        () => ann.post("/exercises", sound),
      )

      run = start_run(bo, created.text_at("id"))
      expect decide(bo, run, 1, burn_of(70_000)).status() == 200
      expect decide(bo, run, 1, track).text_at("error") == "wrong_turn"
      expect decide(bo, run, 2, burn_of(20_001)).text_at("error") == "not_enough_fuel"
      worlds.also_get(["/runs?limit=1", "/runs/{run}/preview?fuel_g=20000"])
    },
    except: ["POST /runs/:id/decisions"],
  )
}

type Kilograms = Int where 1 <= it <= 21
type FewOrbits = Int where 1 <= it <= 12
type Move = full_burn | burn(Kilograms) | wait(FewOrbits)
type Moves = List<Move> where it.size <= 10

test "a trainee who never tracks can't tell any faults from none" (moves: Moves, early: [Fault; 3])
    with scenarios {
  set_time_limit(120s)
  faults = List.filled_by(3, i => Fault { ..early[i], burn: i + 1 })
  in_class(faults: faults, (ann, bo, _, faulty) => {
    sound = start_run(bo, set_exercise(ann))
    for move in moves {
      decision: Text = match move {
        :full_burn => full_burn
        :burn(kilograms) => burn_of(kilograms * 1000)
        :wait(orbits) => wait_of(orbits)
      }

      turn = bo.get("/runs/{sound}").int_at("turn")
      expect decide(bo, faulty, turn, decision).body.replace(faulty, sound)
        == decide(bo, sound, turn, decision).body
      for part in ["", "/preview?fuel_g=15000"] {
        expect bo.get("/runs/{faulty}{part}").body.replace(faulty, sound)
          == bo.get("/runs/{sound}{part}").body
      }
    }

    listed = bo.get("/runs")
    for field in ["turn", "is_over"] {
      expect listed.json_at("items.0.{field}") == listed.json_at("items.1.{field}")
    }
  })
}

test "of several burns that are sent for one turn, only one fires" with scenarios {
  in_class(faults: weak_second_burn, (_, bo, _, run) => {
    statuses =
      simulate(only: [], () => tasks.map_index(3, _ => decide(bo, run, 1, full_burn).status()))
    expect statuses.sorted() == [200, 409, 409]
    expect bo.get("/runs/{run}").int_at("estimate.fuel_g") == 70_000
  })
}

test "whatever fails, an acknowledged burn is kept and a retry doesn't fire twice" with scenarios {
  in_class(faults: weak_second_burn, (_, bo, _, run) => {
    reply = simulate(() => decide(bo, run, 1, full_burn))
    if reply.end is :status(200) { expect bo.get("/runs/{run}").body == reply.body }
    _ = decide(bo, run, 1, full_burn)
    expect decide(bo, run, 2, track).int_at("estimate.fuel_g") == 70_000
  })
}

test "of different burns that are planned at once for one turn, one fires as it was sent"
    with scenarios {
  in_class(with_tolerance(1), [], (_, bo, _, run) => {
    replies = simulate(only: [], () => {
      tasks.map_index(3, i => decide(bo, run, 1, burn_of(19_000 + i)))
    })

    expect replies.map(reply => reply.status()).sorted() == [200, 409, 409]
    fired = replies.find_where(reply => reply.status() == 200) else panic("one did")
    expect replies[fired].int_at("estimate.fuel_g") == 71_000 - fired
    expect bo.get("/runs/{run}").body == replies[fired].body
  })
}

test "a start or a decision that's sent again with its key gets its first reply" with scenarios {
  in_class(faults: weak_second_burn, (ann, bo, exercise, _) => {
    (starter, decider) =
      (bo.with_header("idempotency-key", "a"), bo.with_header("idempotency-key", "b"))
    run = start_run(starter, exercise)
    first = decide(decider, run, 1, full_burn)
    expect ann.delete("/exercises/{exercise}").status() == 204
    expect start_run(starter, exercise) == run
    expect decide(decider, run, 1, full_burn).body == first.body
  })
}

test "an exercise's id that's sent in place of a run's is refused, and isn't logged"
    with scenarios {
  in_class(faults: weak_second_burn, (_, bo, exercise, _) => {
    since = checkpoint()
    expect decide(bo, exercise, 1, track).status() == 404
    expect bo.post("/runs/{exercise}/decisions", `{}`).status() == 400
    expect bo.delete("/runs/{exercise}").status() == 404
    expect bo.get("/runs/{exercise}").status() == 404
    expect bo.get("/runs/{exercise}/preview?fuel_g=100").status() == 404
    wait(1m)
    expect not since.was_logged(exercise)
  })
}

const headers_to_try: List<Text> = [
  "authorization",
  "cookie",
  "idempotency-key",
  "origin",
  "referer",
  "user-agent",
  "x-forwarded-for",
  "x-request-id",
]

// Calls a route with this id in each part of a request that a caller can fill in.
fn send_everywhere(caller: TestClient, method: Str, path: Str, id: Str) {
  for body in [
    "",
    "\{\"{id}\":\"{id}\"}",
    "\{\"exercise_id\":\"{id}\"}",
    "\{\"name\":\"{id}\",\"password\":\"{id}\"}",
    "\{\"turn\":1,\"decision\":{track}}",
    "\{\"turn\":1,\"decision\":\{\"action\":\"{id}\"}}",
    exercise_body(faults: weak_second_burn, title: id),
  ] {
    _ = caller.call(method, path, body)
  }

  for more in ["/{id}", "?from={id}&fuel_g={id}&{id}"] {
    _ = caller.call(method, "{path}{more}", "")
  }

  for name in headers_to_try { _ = caller.with_header(name, id).call(method, path, "") }
  _ = caller.with_host("{id}.example.com").call(method, path, "")
}

// It's a private link. Each route gets a server of its own, since some end a session or an account.
test "no route puts an exercise's id in the log, whoever sends it and wherever" with scenarios {
  set_time_limit(5m)
  var routes = List<(Text, Text)>()
  with_server(() => routes = served_routes())
  for (method, pattern) in routes {
    in_class(faults: weak_second_burn, (ann, bo, exercise, _) => {
      since = checkpoint()
      run = start_run(bo, exercise)
      for caller in [anonymous(), bo, ann] {
        for path in fill_in_path(pattern, [exercise, run]) {
          send_everywhere(caller, method, path, exercise)
        }
      }

      wait(1m)
      expect since.was_logged("POST /runs")
      expect since.places_reached(exercise) == []
    })
  }
}

// Creates one customer, which here is a single member. The next tests find each route by
// themselves. If one of them can't make a request work, send that route one here.
fn set_up_customer(name: Str) -> Customer {
  (owner, spare) = (sign_up(name), log_in(name))
  exercise_id = set_exercise(owner, faults: weak_second_burn, title: "{name}'s drill")
  (finished, open) = (start_run(owner, exercise_id), start_run(owner, exercise_id))
  _ = decide_all(owner, finished, [full_burn, wait_of(2), track, finish])
  expect decide(owner, open, 1, full_burn).status() == 200
  expect owner.get("/runs/{open}/preview?fuel_g=100").status() == 200
  Customer { people: [owner], leavers: [(spare, spare.new_request("POST", "/logout", ""))] }
}

test "each route keeps customers apart" with scenarios {
  set_time_limit(5m)
  access_test.run(with_server, set_up_customer, [
    :shared_input("GET /briefings/:id", "id"),
    :shared_input("POST /runs", "exercise_id"),
  ])
}

// This fails if a generated request breaks a rule in state.stet, causes a panic or gets a 500.
test "no sequence of requests breaks a rule" (seed: request_search.Seed) with scenarios {
  set_time_limit(5m)
  request_search.run(with_server, seed, set_up_customer)
}
