// A trainee learns nothing of a fault that they haven't tracked, and the log has no exercise's id.
import server/scenarios { TestClient, anonymous, checkpoint, fill_in_path, served_routes, wait }
import server/two_worlds
import /src/main { with_server }
import /src/mission { Fault }
import /src/samples { with_craft }
import ./helpers {
  burn_of, decide, exercise_body, full_burn, in_class, set_exercise, sign_up, start_run, track,
  wait_of, weak_second_burn,
}

test "until tracking, a faulty run reads just as a sound one does" with scenarios {
  in_class(faults: weak_second_burn, (ann, bo, _, faulty) => {
    sound = start_run(bo, set_exercise(ann))
    for i, decision in [full_burn, track, full_burn, `{"action":"wait"}`, full_burn] {
      expect decide(bo, faulty, i + 1, decision).body.replace(faulty, sound)
        == decide(bo, sound, i + 1, decision).body
    }

    expect decide(bo, faulty, 6, track).int_at("estimate.period_ms")
      < decide(bo, sound, 6, track).int_at("estimate.period_ms")
  })
}

// This covers what privacy.stet can't: the handlers, pages, headers, and any route that's added.
// Each pair of numbers in the scene's replies is tried as a path, so it has few burns and short
// plans. It sends the decisions itself, since one to track is meant to tell.
test "no route tells a trainee of a fault that they haven't tracked" with scenarios {
  set_time_limit(5m)

  // The burn really takes the probe out of orbit, and uses less fuel than Bo thinks.
  fault = Fault { burn: 1, thrust_percent: 200, duration_percent: 70 }
  body = exercise_body(with_craft(max_burn_g: 80_000), [fault])
  sound = exercise_body(with_craft(max_burn_g: 80_000))
  two_worlds.run(
    with_server,
    worlds => {
      (ann, bo) = (sign_up("ann"), sign_up("bo"))
      created = worlds.secretly_either(
        owner: ann,
        outsiders: [bo, anonymous()],
        () => ann.post("/exercises", body),
        () => ann.post("/exercises", sound),
      )

      run = start_run(bo, created.text_at("id"))
      expect decide(bo, run, 1, burn_of(70_000)).status() == 200
      expect decide(bo, run, 1, track).text_at("error") == "wrong_turn"
      expect decide(bo, run, 2, burn_of(20_001)).text_at("error") == "not_enough_fuel"
      worlds.also_get(["/runs?limit=1", "/runs/{run}/preview?fuel_g=20000"])
    },
    except: ["POST /runs/:id/decisions"],
  )
}

type Kilograms = Int where 1 <= it <= 21
type FewOrbits = Int where 1 <= it <= 12
type Move = full_burn | burn(Kilograms) | wait(FewOrbits)
type Moves = List<Move> where it.size <= 10

test "a trainee who never tracks can't tell any faults from none" (moves: Moves, early: [Fault; 3])
    with scenarios {
  set_time_limit(120s)
  faults = List.filled_by(3, i => Fault { ..early[i], burn: i + 1 })
  in_class(faults: faults, (ann, bo, _, faulty) => {
    sound = start_run(bo, set_exercise(ann))
    for move in moves {
      decision: Text = match move {
        :full_burn => full_burn
        :burn(kilograms) => burn_of(kilograms * 1000)
        :wait(orbits) => wait_of(orbits)
      }

      turn = bo.get("/runs/{sound}").int_at("turn")
      expect decide(bo, faulty, turn, decision).body.replace(faulty, sound)
        == decide(bo, sound, turn, decision).body
      for part in ["", "/preview?fuel_g=15000"] {
        expect bo.get("/runs/{faulty}{part}").body.replace(faulty, sound)
          == bo.get("/runs/{sound}{part}").body
      }
    }

    listed = bo.get("/runs")
    for field in ["turn", "is_over"] {
      expect listed.json_at("items.0.{field}") == listed.json_at("items.1.{field}")
    }
  })
}

test "an exercise's id that's sent in place of a run's is refused, and isn't logged"
    with scenarios {
  in_class(faults: weak_second_burn, (_, bo, exercise, _) => {
    since = checkpoint()
    expect decide(bo, exercise, 1, track).status() == 404
    expect bo.post("/runs/{exercise}/decisions", `{}`).status() == 400
    expect bo.delete("/runs/{exercise}").status() == 404
    expect bo.get("/runs/{exercise}").status() == 404
    expect bo.get("/runs/{exercise}/preview?fuel_g=100").status() == 404
    wait(1m)
    expect not since.was_logged(exercise)
  })
}

const headers_to_try: List<Text> = [
  "authorization",
  "cookie",
  "idempotency-key",
  "origin",
  "referer",
  "user-agent",
  "x-forwarded-for",
  "x-request-id",
]

// Calls a route with this id in each part of a request that a caller can fill in.
fn send_everywhere(caller: TestClient, method: Str, path: Str, id: Str) {
  for body in [
    "",
    "\{\"{id}\":\"{id}\"}",
    "\{\"exercise_id\":\"{id}\"}",
    "\{\"name\":\"{id}\",\"password\":\"{id}\"}",
    "\{\"turn\":1,\"decision\":{track}}",
    "\{\"turn\":1,\"decision\":\{\"action\":\"{id}\"}}",
    exercise_body(faults: weak_second_burn, title: id),
  ] {
    _ = caller.call(method, path, body)
  }

  for more in ["/{id}", "?from={id}&fuel_g={id}&{id}"] {
    _ = caller.call(method, "{path}{more}", "")
  }

  for name in headers_to_try { _ = caller.with_header(name, id).call(method, path, "") }
  _ = caller.with_host("{id}.example.com").call(method, path, "")
}

// It's a private link. Each route gets a server of its own, since some end a session or an account.
test "no route puts an exercise's id in the log, whoever sends it and wherever" with scenarios {
  set_time_limit(5m)
  var routes = List<(Text, Text)>()
  with_server(() => routes = served_routes())
  for (method, pattern) in routes {
    in_class(faults: weak_second_burn, (ann, bo, exercise, _) => {
      since = checkpoint()
      run = start_run(bo, exercise)
      for caller in [anonymous(), bo, ann] {
        for path in fill_in_path(pattern, [exercise, run]) {
          send_everywhere(caller, method, path, exercise)
        }
      }

      wait(1m)
      expect since.was_logged("POST /runs")
      expect since.places_reached(exercise) == []
    })
  }
}
