// These tests run the real server on a simulated network, disk and clock.
import json
import server/access_test { Customer }
import server/request_search
import server/scenarios { Reply, TestClient, anonymous, as_user, day, kill, start, wait }
import ./mission { Fault }
import ./samples { lunar_mission }

fn with_server(scenario: fn()) { scenarios.run(main, scenario) }

fn sign_up(name: Str) -> TestClient {
  as_user(name).with_login(anonymous().post("/join", "name={name}&password={name}+password", :form))
}

fn log_in(name: Str) -> TestClient {
  as_user(name)
    .with_login(anonymous().post("/login", "name={name}&password={name}+password", :form))
}

const weak_second_burn: List<Fault> = [Fault { burn: 2, thrust_percent: 87 }]

fn exercise_body(faults: List<Fault> = weak_second_burn, title: Str = "Drill") -> Text {
  json.object().put("title", title).put("mission", lunar_mission()).put("faults", faults).finish()
}

test "an exercise is saved once for each idempotency key, and survives a crash" with scenarios {
  with_server(() => {
    ann = sign_up("ann").with_header("idempotency-key", "k")
    created = ann.post("/exercises", exercise_body())
    expect created.status() == 201 and created.int_at("faults.0.thrust_percent") == 87

    kill()
    start([])
    expect ann.post("/exercises", exercise_body()).body == created.body
  })
}

test "an exercise that makes no sense is refused" with scenarios {
  with_server(() => {
    ann = sign_up("ann")
    for (good, bad, problem) in [
      (`"reserve_g":8000`, `"reserve_g":90001`, "more than its fuel"),
      (`"fuel_g":90000`, `"fuel_g":90000.5`, "fuel_g"),
      (`"perigee_km":250`, `"perigee_km":23001`, "below its perigee"),
      (`"apogee_km":23000`, `"apogee_km":370000`, "below its target"),
      (`"max_apogee_km":400000`, `"max_apogee_km":370000`, "below its maximum"),
      ("2027-03-14T12", "2027-03-13T12", "closes before it opens"),
      ("2027-03-14T", "2027-02-14T", "before its first passage"),
      ("2027-03-14T", "2028-03-14T", "366 days"),
      ("2027-", "9999-", "1900 to 2999"),
      (`"duration_percent":100`, `"duration_percent":101`, "duration_percent"),
      (`"faults":[`, `"faults":[{"burn":2},`, "one fault for each burn"),
    ] {
      reply = ann.post("/exercises", exercise_body().replace(good, bad))
      expect reply.status() == 400 and reply.contains(problem)
    }
  })
}

test "an exercise comes with a reference plan, or is refused with the reason" with scenarios {
  with_server(() => {
    ann = sign_up("ann")
    created = ann.post("/exercises", exercise_body())
    expect created.int_at("reference_plan.fuel_g") == 73_695
    expect created.text_at("reference_plan.departs_at").starts_with("2027-03-14T06:0")

    refused = ann.post("/exercises", exercise_body().replace("2027-03-14T", "2027-03-02T"))
    expect refused.status() == 422 and refused.text_at("error") == "too_late"
    expect ann.get("/exercises").int_at("items.size") == 1
  })
}

test "a trainee is briefed on the mission, and only the instructor sees the faults" with scenarios {
  with_server(() => {
    (ann, bo) = (sign_up("ann"), sign_up("bo"))
    id = ann.post("/exercises", exercise_body()).text_at("id")
    briefing = json.object().put("title", "Drill").put("mission", lunar_mission()).finish()
    expect bo.get("/briefings/{id}").body == briefing
    expect anonymous().get("/briefings/{id}").status() == 401
    expect bo.get("/exercises/{id}").status() == 404
    expect ann.get("/exercises/{id}").int_at("faults.0.burn") == 2

    expect bo.delete("/exercises/{id}").status() == 404
    expect ann.delete("/exercises/{id}").status() == 204
    expect bo.get("/briefings/{id}").status() == 404
  })
}

test "exercises are listed a page at a time" with scenarios {
  with_server(() => {
    ann = sign_up("ann")
    for title in ["a", "b", "c"] { _ = ann.post("/exercises", exercise_body(title: title)) }
    next = ann.get("/exercises?limit=2").text_at("next")
    rest = ann.get("/exercises?from={next}")
    expect rest.text_at("items.0.title") == "c" and rest.json_at("next") == "null"
  })
}

// Creates one customer, which here is a single member. The next tests find each route by
// themselves. If one of them can't make a request work, send that route one here.
fn set_up_customer(name: Str) -> Customer {
  (owner, spare) = (sign_up(name), log_in(name))
  expect owner.post("/exercises", exercise_body(title: "{name}'s drill")).status() == 201
  Customer { people: [owner], leavers: [(spare, spare.new_request("POST", "/logout", ""))] }
}

test "each route keeps customers apart" with scenarios {
  set_time_limit(5m)
  access_test.run(with_server, set_up_customer, [:shared_input("GET /briefings/:id", "id")])
}

// This fails if a generated request breaks a rule in state.stet, causes a panic or gets a 500.
test "no sequence of requests breaks a rule" (seed: request_search.Seed) with scenarios {
  request_search.run(with_server, seed, set_up_customer)
}

test "an old session needs the password to delete the account" with scenarios {
  with_server(() => {
    ann = sign_up("ann")
    wait(day)
    expect ann.delete("/me").status() == 403
    expect ann.call("DELETE", "/me", `{"password":"ann password"}`).status() == 204
  })
}
