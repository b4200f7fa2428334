// Sessions, and leaving the service.
import server/scenarios { day, wait }
import /src/main { with_server }
import ./helpers { follow_advice, in_class, log_in, sign_up, try_to_start }

test "logging out ends that session, and not the member's other one" with scenarios {
  with_server(() => {
    (first, second) = (sign_up("ann"), log_in("ann"))
    expect first.post("/logout", "").status() == 204
    expect first.get("/runs").status() == 401 and second.get("/runs").status() == 200
  })
}

test "a session ends 30 days after it began, even if it's in use" with scenarios {
  with_server(() => {
    ann = sign_up("ann")
    wait(30 * day - 1m)
    expect ann.get("/runs").status() == 200
    wait(2m)
    expect ann.get("/runs").status() == 401 and log_in("ann").get("/runs").status() == 200
  })
}

test "deleting the account needs the password from ten minutes after logging in" with scenarios {
  (waited, status) = each((590s, 204), (610s, 403))
  with_server(() => {
    ann = sign_up("ann")
    wait(waited)
    expect ann.delete("/me").status() == status
  })
}

test "an old session needs the password to delete the account" with scenarios {
  with_server(() => {
    ann = sign_up("ann")
    wait(day)
    expect ann.delete("/me").status() == 403
    expect ann.call("DELETE", "/me", `{"password":"ann password"}`).status() == 204
  })
}

test "an instructor who leaves takes their exercise, and its trainee flies on" with scenarios {
  in_class((ann, bo, exercise, run) => {
    expect ann.delete("/me").status() == 204
    wait(1s)
    expect ann.get("/exercises").status() == 401
    expect bo.get("/briefings/{exercise}").status() == 404
    expect try_to_start(bo, exercise).status() == 404
    expect bo.get("/runs").text_at("items.0.id") == run
    expect follow_advice(bo, run).text_at("debrief.flown.outcome") == "departed"
  })
}
