// What an instructor sees of trainees' runs, and the demonstration.
import server/scenarios
import ./helpers {
  decide, decide_all, follow_advice, full_burn, in_class, set_exercise, track, weak_second_burn,
}

test "the instructor sees the real probe, before the trainee has tracked it" with scenarios {
  in_class(faults: weak_second_burn, (ann, bo, exercise, run) => {
    _ = decide_all(bo, run, [full_burn, full_burn])
    review = ann.get("/exercises/{exercise}/runs/{run}")
    expect review.json_at("run") == bo.get("/runs/{run}").body
    expect review.json_at("actual.1") != review.json_at("run.estimate")
    expect review.json_at("actual.1") == decide(bo, run, 3, track).json_at("estimate")

    expect not ann.get("/exercises/{exercise}/runs").contains("outcome")

    _ = follow_advice(bo, run)
    listed = ann.get("/exercises/{exercise}/runs")
    expect listed.text_at("items.0.trainee") == "bo"
      and listed.text_at("items.0.outcome") == "departed"
  })
}

test "a trainee can't use the instructor's routes, even for their own run" with scenarios {
  in_class(faults: weak_second_burn, (_, bo, exercise, run) => {
    for route in ["runs", "runs/{run}", "demonstration"] {
      expect bo.get("/exercises/{exercise}/{route}").status() == 404
    }

    own = set_exercise(bo, faults: weak_second_burn)
    expect bo.get("/exercises/{own}/runs/{run}").status() == 404
  })
}

test "a demonstration is the run that taking all of the advice gives" with scenarios {
  in_class(faults: weak_second_burn, (ann, bo, exercise, run) => {
    shown = ann.get("/exercises/{exercise}/demonstration").json_at("run")
    expect shown == follow_advice(bo, run).body.replace(run, "demonstration")
  })
}
