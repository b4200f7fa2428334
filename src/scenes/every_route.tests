// The server library's own searches, which call every route as every kind of caller.
import server/access_test { Customer }
import server/request_search
import server/scenarios
import /src/main { with_server }
import ./helpers {
  decide, decide_all, finish, full_burn, log_in, set_exercise, sign_up, start_run, track, wait_of,
  weak_second_burn,
}

// Creates one customer, which here is a single member. The next tests find each route by
// themselves. If one of them can't make a request work, send that route one here.
fn set_up_customer(name: Str) -> Customer {
  (owner, spare) = (sign_up(name), log_in(name))
  exercise_id = set_exercise(owner, faults: weak_second_burn, title: "{name}'s drill")
  (finished, open) = (start_run(owner, exercise_id), start_run(owner, exercise_id))
  _ = decide_all(owner, finished, [full_burn, wait_of(2), track, finish])
  expect decide(owner, open, 1, full_burn).status() == 200
  expect owner.get("/runs/{open}/preview?fuel_g=100").status() == 200
  Customer { people: [owner], leavers: [(spare, spare.new_request("POST", "/logout", ""))] }
}

test "each route keeps customers apart" with scenarios {
  set_time_limit(5m)
  access_test.run(with_server, set_up_customer, [
    :shared_input("GET /briefings/:id", "id"),
    :shared_input("POST /runs", "exercise_id"),
  ])
}

// This fails if a generated request breaks a rule in state.stet, causes a panic or gets a 500.
test "no sequence of requests breaks a rule" (seed: request_search.Seed) with scenarios {
  set_time_limit(5m)
  request_search.run(with_server, seed, set_up_customer)
}
