// Decisions are kept, and fire once, despite crashes, retries and races.
import tasks
import server/scenarios { day, kill, start, wait }
import /src/main { with_server }
import /src/samples { with_tolerance }
import ./helpers {
  burn_of, decide, exercise_body, follow_advice, full_burn, in_class, sign_up, start_run, track,
  weak_second_burn,
}

test "an exercise is saved once for each idempotency key, and survives a crash" with scenarios {
  with_server(() => {
    ann = sign_up("ann").with_header("idempotency-key", "k")
    created = ann.post("/exercises", exercise_body(faults: weak_second_burn))
    expect created.status() == 201 and created.int_at("faults.0.thrust_percent") == 87

    kill()
    start([])
    expect ann.post("/exercises", exercise_body(faults: weak_second_burn)).body == created.body
  })
}

test "a start or a decision that's sent again with its key gets its first reply" with scenarios {
  in_class(faults: weak_second_burn, (ann, bo, exercise, _) => {
    (starter, decider) =
      (bo.with_header("idempotency-key", "a"), bo.with_header("idempotency-key", "b"))
    run = start_run(starter, exercise)
    first = decide(decider, run, 1, full_burn)
    expect ann.delete("/exercises/{exercise}").status() == 204
    expect start_run(starter, exercise) == run
    expect decide(decider, run, 1, full_burn).body == first.body
  })
}

test "the same decisions give the same run, on another day and after a restart" with scenarios {
  in_class(faults: weak_second_burn, (_, bo, exercise, run) => {
    end = follow_advice(bo, run)
    expect end.text_at("estimate.phase") == "departed"

    wait(day)
    again = start_run(bo, exercise)
    for i in 0..end.int_at("log.size") {
      kill()
      start([])
      expect decide(bo, again, i + 1, end.json_at("log.{i}.decision")).status() == 200
    }

    expect bo.get("/runs/{again}").body.replace(again, run) == end.body
  })
}

test "whatever fails, an acknowledged burn is kept and a retry doesn't fire twice" with scenarios {
  in_class(faults: weak_second_burn, (_, bo, _, run) => {
    reply = simulate(() => decide(bo, run, 1, full_burn))
    if reply.end is :status(200) { expect bo.get("/runs/{run}").body == reply.body }
    _ = decide(bo, run, 1, full_burn)
    expect decide(bo, run, 2, track).int_at("estimate.fuel_g") == 70_000
  })
}

test "of several burns that are sent for one turn, only one fires" with scenarios {
  in_class(faults: weak_second_burn, (_, bo, _, run) => {
    statuses =
      simulate(only: [], () => tasks.map_index(3, _ => decide(bo, run, 1, full_burn).status()))
    expect statuses.sorted() == [200, 409, 409]
    expect bo.get("/runs/{run}").int_at("estimate.fuel_g") == 70_000
  })
}

test "of different burns that are planned at once for one turn, one fires as it was sent"
    with scenarios {
  in_class(with_tolerance(1), [], (_, bo, _, run) => {
    replies = simulate(only: [], () => {
      tasks.map_index(3, i => decide(bo, run, 1, burn_of(19_000 + i)))
    })

    expect replies.map(reply => reply.status()).sorted() == [200, 409, 409]
    fired = replies.find_where(reply => reply.status() == 200) else panic("one did")
    expect replies[fired].int_at("estimate.fuel_g") == 71_000 - fired
    expect bo.get("/runs/{run}").body == replies[fired].body
  })
}
