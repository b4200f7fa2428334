// Takes the built server through the largest exercise that it allows: a year from the lowest orbit,
// a plan of 50 burns, 500 faults and 500 decisions. Then it checks that a kill loses nothing.
// It also flies that mission with a tolerance, and two whose margins are very slow to work out.
import exec
import json { Json, RawJson }
import settings
import unix
import web
import /src/mission { Mission }

data Login is Json { name: Text, password: Text }
data Joined is Json { token: Text }
data Created is Json { id: Text }
data Order is Json { action: Text, fuel_g: Int? = none, orbits: Int? = none }
data Advice is Json { decision: Order }
data NewDecision is Json { turn: Int, decision: Order }
data Plan is Json { style: Text }
data Offer is Json { plans: List<Plan> }
data Run is Json { id: Text, turn: Int, advice: Advice?, log: RawJson, debrief: RawJson? }
data Review is Json { run: Run }

const largest_mission = `
  {
    "craft": {
      "dry_mass_g": 4000000, "fuel_g": 6000000, "reserve_g": 0,
      "specific_impulse_s": 720, "max_burn_g": 73000
    },
    "start": {"perigee_km": 100, "apogee_km": 100, "passage_at": "2027-03-01T00:00:00Z"},
    "target": {"min_apogee_km": 370000, "max_apogee_km": 400000},
    "window": {"opens_at": "2028-02-29T23:50:00Z", "closes_at": "2028-03-01T00:00:00Z"},
    "tracking_passes": 500
  }
  `

// Each replanning takes dozens of tries to hit a window of 3 ms, a year away. So its margins take
// longer than the server allows a request or a change, unless they're worked out apart from those.
const mission_past_the_cpu_limit = `
  {
    "craft": {
      "dry_mass_g": 4103503, "fuel_g": 10000000, "reserve_g": 0,
      "specific_impulse_s": 195, "max_burn_g": 35894, "thrust_tolerance_percent": 3
    },
    "start": {"perigee_km": 100, "apogee_km": 100, "passage_at": "2027-03-01T00:00:00Z"},
    "target": {"min_apogee_km": 1015, "max_apogee_km": 1016},
    "window": {"opens_at": "2028-02-29T23:59:59.997Z", "closes_at": "2028-03-01T00:00:00Z"},
    "tracking_passes": 500
  }
  `

// Waiting one orbit on this mission is one of the slowest decisions that are known. This script
// checks that it's answered, and with which plans. A script may get a development build, so it's
// slow/limits.stet that holds it to five seconds.
const mission_with_a_slow_decision = `
  {
    "craft": {
      "dry_mass_g": 2140550, "fuel_g": 10000000, "reserve_g": 0,
      "specific_impulse_s": 34, "max_burn_g": 201537, "thrust_tolerance_percent": 10
    },
    "start": {"perigee_km": 100, "apogee_km": 100, "passage_at": "2027-03-01T00:00:00Z"},
    "target": {"min_apogee_km": 2145, "max_apogee_km": 2149},
    "window": {"opens_at": "2028-02-29T22:43:09.315Z", "closes_at": "2028-02-29T22:43:09.320Z"},
    "tracking_passes": 500
  }
  `

// The engine doesn't light for this many burns, so each is followed by tracking and by new plans.
fn exercise(mission_json: Str, duds: Size) -> Text {
  faults = List.filled_by(duds, i => "\{\"burn\":{i + 1},\"duration_percent\":0}").join(",")
  "\{\"title\":\"{"x".repeat(200)}\",\"mission\":{mission_json},\"faults\":[{faults}]}"
}

// Starts the server, and waits until it says that it's ready.
fn start() -> exec.Child {
  program = settings.program("PROGRAM") else panic("PROGRAM isn't set")
  options = exec.Start { output: :pipe, error: :inherit, overrides: exec.any_environment() }
  :started(server) = exec.start(program, options) else panic("the server didn't start")
  if Exec.stream(server, :output)?.next() is none { panic("the server didn't start") }
  server
}

// Flies a new run by the advice, but burns a gram in place of a finish that would come too soon.
fn fly(api: web.Client, exercise_id: Str, least_decisions: Int) -> Run {
  var run = api.post_json<Run>("/runs", json.object().put("exercise_id", exercise_id).finish())
  while run.advice is some(advice) {
    is_too_soon = advice.decision.action == "finish" and run.turn <= least_decisions
    decision = if is_too_soon { Order { action: "burn", fuel_g: 1 } } else { advice.decision }
    body = json.encode(NewDecision { turn: run.turn, decision })
    run = api.post_json<Run>("/runs/{run.id}/decisions", body)
  }

  run
}

fn fly_with_a_tolerance(api: web.Client) {
  var tolerant = json.decode<Mission>(largest_mission)
  tolerant.craft.thrust_tolerance_percent = 10
  id = api.post_json<Created>("/exercises", exercise(json.encode(tolerant), 20)).id
  run = fly(api, id, least_decisions: 0)
  if run.turn < 140 or api.get_json<Review>("/exercises/{id}/demonstration").run.log != run.log {
    panic("the demonstration wasn't the whole run that the advice gives")
  }
}

// Calls each route that works out margins, and fails if the server stops one.
fn plan_past_the_cpu_limit(api: web.Client) {
  id = api.post_json<Created>("/exercises", exercise(mission_past_the_cpu_limit, 0)).id
  run = api.post_json<Run>("/runs", json.object().put("exercise_id", id).finish())
  _ = api.get_json<RawJson>("/runs/{run.id}/preview?fuel_g=1000")
  advice = run.advice else panic("a new run has advice")
  body = json.encode(NewDecision { turn: 1, decision: advice.decision })
  _ = api.post_json<Run>("/runs/{run.id}/decisions", body)
}

fn make_a_slow_decision(api: web.Client) {
  id = api.post_json<Created>("/exercises", exercise(mission_with_a_slow_decision, 0)).id
  run = api.post_json<Run>("/runs", json.object().put("exercise_id", id).finish())
  body = json.encode(NewDecision { turn: 1, decision: Order { action: "wait", orbits: 1 } })
  styles = api.post_json<Offer>("/runs/{run.id}/decisions", body).plans.map(plan => plan.style)
  if styles.join(" ") != "direct phased lean" { panic("the plans at the limits have changed") }
}

fn main() {
  url = settings.url("URL") else panic("URL isn't set")
  var api = web.Client { site: web.site(url) }, server = start()
  login = Login { name: "ann", password: "a long password" }
  token = api.post_json<Joined>("/join", json.encode(login)).token
  api.auth = web.bearer_from_secret(copy token, url)

  exercise_id = api.post_json<Created>("/exercises", exercise(largest_mission, 500)).id
  run = fly(api, exercise_id, least_decisions: 500)
  if run.turn != 502 or run.debrief is none {
    panic("the run didn't last 500 decisions and a finish")
  }

  _ = exec.stop(server, :kill, 0s)
  server = start()
  if api.get_json<Run>("/runs/{run.id}") != run { panic("the run changed") }
  if api.get_json<Review>("/exercises/{exercise_id}/runs/{run.id}").run != run {
    panic("the instructor sees another run")
  }

  advised = fly(api, exercise_id, least_decisions: 0)
  if advised.turn != 500 {
    panic("the advice didn't last until there were too few turns for a plan")
  }

  if api.get_json<Review>("/exercises/{exercise_id}/demonstration").run.log != advised.log {
    panic("the same decisions didn't replay identically")
  }

  fly_with_a_tolerance(api)
  plan_past_the_cpu_limit(api)
  make_a_slow_decision(web.Client { ..api, timeout: 30s })

  // On Windows, :term is a kill.
  stopped = exec.stop(server, :term, 10s)
  if stopped is not :exited(0) and Process.system() is not :windows {
    panic("the server didn't stop cleanly")
  }
}
