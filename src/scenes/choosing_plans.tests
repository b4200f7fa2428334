// Which plan the advice follows once a trainee has flown a step of their own choosing.
import server/scenarios { TestClient }
import /src/mission { Fault }
import /src/samples { with_tolerance }
import ./helpers {
  burn_of, decide, decide_all, follow_advice, full_burn, margins_at, set_exercise, start_run,
  styles, track, wait_of, with_ann_and_bo,
}

// Bo flies three burns, after which the plans begin with waits of different lengths.
fn run_at_a_choice_of_waits(ann: TestClient, bo: TestClient, thrust_percent: Int) -> Text {
  run = start_run(bo, set_exercise(ann, with_tolerance(3), [Fault { burn: 4, thrust_percent }]))
  _ = decide_all(bo, run, [burn_of(19_674), track, full_burn, track, full_burn, track])
  offer = bo.get("/runs/{run}")
  expect styles(offer)[..2] == ["direct", "guarded"]
  expect offer.int_at("plans.0.steps.0.orbits") == 6 and offer.int_at("plans.1.steps.0.orbits") == 1
  run
}

test "a trainee who waits as the guarded plan does is advised along it, and departs"
    with scenarios {
  thrust_percent = each(97, 98, 102, 103)
  with_ann_and_bo((ann, bo) => {
    run = run_at_a_choice_of_waits(ann, bo, thrust_percent)
    chosen = decide(bo, run, 7, wait_of(1))
    expect styles(chosen)[0] == "guarded" and margins_at(chosen, "plans.0") == (3, [3, 3])
    expect chosen.int_at("plans.0.steps.size") == 3
    expect chosen.int_at("plans.0.steps.1.orbits") == 1
    expect chosen.int_at("plans.0.steps.2.fuel_g") == 4_646
    expect chosen.json_at("advice.decision") == burn_of(9_279)
    expect chosen.json_at("advice.is_risky") == "false"
    expect follow_advice(bo, run).text_at("debrief.flown.outcome") == "departed"
  })
}

test "a wait that's no plan's whole step, or is several plans', keeps the first listed"
    with scenarios {
  (orbits, advised) = each((2, wait_of(4)), (6, burn_of(14_021)))
  with_ann_and_bo((ann, bo) => {
    reply = decide(bo, run_at_a_choice_of_waits(ann, bo, 98), 7, wait_of(orbits))
    expect styles(reply)[0] == "direct" and reply.json_at("advice.decision") == advised
  })
}
