// What the scenes share. In a class, Ann is the instructor and Bo is the trainee.
import json
import server/scenarios { Reply, TestClient, anonymous, as_user, kill, start }
import /src/main { with_server }
import /src/mission { Fault, Mission }
import /src/samples { lunar_mission }

pub fn sign_up(name: Str) -> TestClient {
  as_user(name).with_login(anonymous().post("/join", "name={name}&password={name}+password", :form))
}

pub fn log_in(name: Str) -> TestClient {
  as_user(name)
    .with_login(anonymous().post("/login", "name={name}&password={name}+password", :form))
}

pub const weak_second_burn: List<Fault> = [Fault { burn: 2, thrust_percent: 87 }]

pub fn exercise_body(
  mission: Mission = lunar_mission(),
  faults: List<Fault> = [],
  title: Str = "Drill",
) -> Text {
  json.object().put("title", title).put("mission", mission).put("faults", faults).finish()
}

// Returns the exercise's id.
pub fn set_exercise(
  instructor: TestClient,
  mission: Mission = lunar_mission(),
  faults: List<Fault> = [],
  title: Str = "Drill",
) -> Text {
  instructor.post("/exercises", exercise_body(mission, faults, title)).text_at("id")
}

pub fn burn_of(fuel_g: Int) -> Text {
  json.object().put("action", "burn").put("fuel_g", fuel_g).finish()
}

pub fn wait_of(orbits: Int) -> Text {
  json.object().put("action", "wait").put("orbits", orbits).finish()
}

pub const full_burn = `{"action":"burn","fuel_g":20000}`
pub const track = `{"action":"track"}`
pub const finish = `{"action":"finish"}`

// The steps that are advised for README.md's mission if nothing is tracked.
pub const five_steps: List<Text> = [
  burn_of(19_674),
  full_burn,
  full_burn,
  wait_of(6),
  burn_of(14_021),
]

pub fn try_to_start(trainee: TestClient, exercise_id: Str) -> Reply {
  trainee.post("/runs", json.object().put("exercise_id", exercise_id).finish())
}

// Returns the run's id.
pub fn start_run(trainee: TestClient, exercise_id: Str) -> Text {
  try_to_start(trainee, exercise_id).text_at("id")
}

pub fn decide(trainee: TestClient, run: Str, turn: Int, decision: Str) -> Reply {
  trainee.post("/runs/{run}/decisions", "\{\"turn\":{turn},\"decision\":{decision}}")
}

// Sends a new run these decisions, each of which has to be accepted. Returns the last reply.
pub fn decide_all(trainee: TestClient, run: Str, decisions: List<Text>) -> Reply {
  var last: Reply? = none
  for i, decision in decisions {
    reply = decide(trainee, run, i + 1, decision)
    expect reply.status() == 200
    last = reply
  }

  last else panic("there's a decision")
}

pub fn follow_advice(trainee: TestClient, run: Str) -> Reply {
  var reply = trainee.get("/runs/{run}")
  while reply.json_at("is_over") == "false" {
    reply = decide(trainee, run, reply.int_at("turn"), reply.json_at("advice.decision"))
  }

  reply
}

pub fn with_ann_and_bo(scene: fn(TestClient, TestClient)) {
  with_server(() => scene(sign_up("ann"), sign_up("bo")))
}

// Ann sets an exercise, and Bo starts a run of it. The scene is given Ann, Bo and those two ids.
pub fn in_class(
  mission: Mission = lunar_mission(),
  faults: List<Fault> = [],
  scene: fn(TestClient, TestClient, Text, Text),
) {
  with_ann_and_bo((ann, bo) => {
    exercise = set_exercise(ann, mission, faults)
    scene(ann, bo, exercise, start_run(bo, exercise))
  })
}

// Ann sets this exercise, and Bo makes these decisions. Returns Ann's review of the run, once it
// has checked that both of them are told the same, and that a restart changes none of it.
pub fn review_after(mission: Mission, faults: List<Fault>, decisions: List<Text>) -> Reply {
  var checked: Reply? = none
  in_class(mission, faults, (ann, bo, exercise, run) => {
    last = decide_all(bo, run, decisions)
    review = ann.get("/exercises/{exercise}/runs/{run}")
    expect last.int_at("turn") == decisions.size + 1
    expect review.json_at("run") == last.body and review.int_at("actual.size") == decisions.size

    kill()
    start([])
    if last.json_at("is_over") == "true" {
      expect decide(bo, run, last.int_at("turn"), finish).text_at("error") == "run_over"
      expect review.json_at("actual.{decisions.size - 1}") == last.json_at("estimate")
      expect last.json_at("log.{decisions.size - 1}.estimate") == last.json_at("estimate")
      expect ann.get("/exercises/{exercise}/runs").text_at("items.0.outcome")
        == last.text_at("debrief.flown.outcome")
    }

    expect bo.get("/runs/{run}").body == last.body
    expect ann.get("/exercises/{exercise}/runs/{run}").body == review.body
    checked = review
  })

  checked else panic("the scene ran")
}

// The phase, the passage and its time, of the probe at this path in a reply.
pub fn whereabouts(reply: Reply, probe: Str) -> (Text, Int, Text) {
  (
    reply.text_at("{probe}.phase"),
    reply.int_at("{probe}.passage"),
    reply.text_at("{probe}.passage_at"),
  )
}

pub fn styles(reply: Reply) -> List<Text> {
  List.filled_by(reply.int_at("plans.size"), i => reply.text_at("plans.{i}.style"))
}

// The margin of a plan in a reply, and those of its burns.
pub fn margins_at(reply: Reply, plan: Str) -> (Int, List<Int>) {
  var burns = List<Int>()
  for i in 0..reply.int_at("{plan}.steps.size") {
    step = "{plan}.steps.{i}"
    if reply.text_at("{step}.action") == "burn" {
      burns.push(reply.int_at("{step}.margin_percent"))
    } else {
      expect not reply.json_at(step).contains("margin")
    }
  }

  (reply.int_at("{plan}.margin_percent"), burns)
}
