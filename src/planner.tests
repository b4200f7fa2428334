import random
import ./mission { Craft, Start, Target, Window }
import ./samples { lunar_mission, with_craft }

fn first_plans(mission: Mission) -> List<Plan> { plans(mission, Probe.parked(mission)) }

pub fn probe_at_end(mission: Mission, plan: Plan) -> Probe {
  var probe = Probe.parked(mission)
  for step in plan.steps { probe = step.forecast(mission, probe) }
  probe
}

fn with_window(mission: Mission, opens: Duration, closes: Duration) -> Mission {
  first = mission.start.passage_at
  Mission { ..mission, window: Window { opens_at: first + opens, closes_at: first + closes } }
}

test "each style does what its name says" {
  mission = lunar_mission()
  [direct, phased, lean] = first_plans(mission) else panic("there are three plans")
  expect [direct.style, phased.style, lean.style] == [:direct, :phased, :lean]
  expect probe_at_end(mission, direct).burns == 4 and probe_at_end(mission, lean).burns == 4
  expect phased.steps == [:burn(20_000), :burn(20_000), :burn(20_000), :burn(13_695), :wait(1)]

  for (plan, apogee_km) in [(direct, 385_000.0), (phased, 385_000.0), (lean, 370_000.0)] {
    expect F64(probe_at_end(mission, plan).ellipse(mission)?.apogee_km else 0)
      .is_near(apogee_km, 80)
  }

  // The phased plan is already as late as its burns can make it.
  for plan in [direct, lean] {
    expect (probe_at_end(mission, plan).passage_at - (mission.window.opens_at + 6h)).abs() < 5m
  }
}

test "a plan aims lower when the middle of the target would take the reserve" {
  mission = with_craft(reserve_g: 16_450)
  expect first_plans(mission)[0].fuel_g() == 73_550
}

test "a probe that's on target but out of step is given a small burn, and then coasts" {
  mission = with_window(with_craft(max_burn_g: 80_000), 500h, 501h)
  from = Probe.parked(mission).after_burn(mission, 73_750, [])
  expect from.phase == :orbiting and from.after_wait(mission, 5).phase == :missed_window
  [plan] = plans(mission, from) else panic("there's one plan")
  expect plan.style == :coasting and plan.steps is [:burn(_), :wait(1)]
}

fn obstacle_to(mission: Mission) -> Obstacle? {
  if first_plans(mission).is_empty() { obstacle(mission, Probe.parked(mission)) } else { none }
}

test "when there's no plan, the obstacle is named" {
  expect obstacle_to(with_craft(reserve_g: each(17_000, 90_000))) == :not_enough_fuel
  expect obstacle_to(with_craft(max_burn_g: each(1, 1_400))) == :too_many_burns
  expect obstacle_to(with_window(lunar_mission(), 0s, 48h)) == :too_late
  expect obstacle_to(with_window(with_craft(max_burn_g: 80_000), 1h, 2h)) == :no_fit
}

test "a target that falls between two grams has no plan" {
  target = Target { min_apogee_km: 384_000, max_apogee_km: 384_001 }
  expect obstacle_to(Mission { ..lunar_mission(), target }) == :no_fit
}

// The mission with a target and a window that don't end a flight.
pub fn open_ended(mission: Mission) -> Mission {
  target = Target { min_apogee_km: 899_999, max_apogee_km: 900_000 }
  with_window(Mission { ..mission, target }, 0s, 366 * 24h)
}

// Flies at random, and then sets a mission whose target, window and reserve that flight just meets.
pub fn mission_with_a_solution(seed: u32) -> Mission {
  var rng = random.new(seed)
  base = lunar_mission()
  start = Start { ..base.start, apogee_km: rng.between(250, 80_000) }
  full = rng.between(8_000, 90_000)
  craft = Craft { ..base.craft, fuel_g: 400_000, max_burn_g: full }
  goal_km = rng.between(90_000, 450_000)
  free = open_ended(Mission { ..base, start, craft })

  var probe = Probe.parked(free), last_at = probe.passage_at
  var left = Search { mission: free, from: probe }.fuel_to_reach(Km(goal_km))
  while left > 0 {
    if rng.chance(0.3) { probe = probe.after_wait(free, rng.between(1, 4)) }
    grams = min(left, if rng.chance(0.5) { full } else { rng.between(full / 2, full) })
    left -= grams
    last_at = probe.passage_at
    probe = probe.after_burn(free, grams, [])
  }

  if rng.chance(0.3) { last_at = probe.passage_at }  // It coasts through one more passage.
  Mission {
    ..free,
    craft: Craft { ..craft, reserve_g: probe.fuel_g - rng.below(2) * 5_000 },
    target: Target {
      min_apogee_km: goal_km - rng.below(9_000) - 1,
      max_apogee_km: goal_km + 9_000,
    },
    window: Window { opens_at: last_at - 10m, closes_at: last_at + 10m },
  }
}

test "if some flight can meet a mission, the planner finds a plan" {
  for seed in 0..3_000 {
    expect not first_plans(mission_with_a_solution(u32(seed))).is_empty()
  }
}

// One burn of 3,250 g is on target, and the top of the target would take a second.
test "a probe may coast to its window on fewer burns than the top of the target takes" {
  base = lunar_mission()
  craft = Craft { ..base.craft, fuel_g: 20_000, max_burn_g: 3_250 }
  start = Start { ..base.start, apogee_km: 250_000 }
  mission = with_window(Mission { ..base, craft, start }, 254h, 256h)
  expect Plan { style: :coasting, steps: [:burn(3_250), :wait(1)] }.is_sound(
    mission,
    Probe.parked(mission),
  )
  expect obstacle_to(mission) is none
}

// Late in a flight the orbits are long, so few ways lead to any one window, and a weak engine may
// take several burns to cross the target. This flies on at random from such a probe, which may be
// on target already, and then sets a target and a window that the flight meets.
fn recovery_with_a_solution(seed: u32) -> (Mission, Probe) {
  var rng = random.new(seed)
  base = lunar_mission()
  start = Start { ..base.start, apogee_km: rng.between(150_000, 300_000) }
  full = rng.between(100, 600)
  free = open_ended(Mission { ..base, start, craft: Craft { ..base.craft, max_burn_g: full } })
  from = Probe.parked(free).after_burn(free, full, [])

  var probe = from, last_at = from.passage_at
  for _ in 0..rng.between(1, 6) {
    last_at = probe.passage_at
    probe = match rng.below(4) {
      0 => probe.after_wait(free, 1)
      1 => probe.after_burn(free, rng.between(1, full), [])
      else => probe.after_burn(free, full, [])
    }
  }

  path = probe.ellipse(free) else panic("seven small burns can't escape")
  reached_km = path.apogee_km.units / 1000
  target = Target {
    min_apogee_km: max(reached_km - rng.below(60_000), start.apogee_km + 1),
    max_apogee_km: reached_km + rng.between(1, 60_000),
  }

  window = Window { opens_at: last_at - 1h, closes_at: last_at + 1h }
  (Mission { ..free, target, window }, from)
}

test "if some flight can recover from a high orbit, the planner finds a plan" {
  var missed = List<Int>()
  for seed in 0..5_000 {
    (mission, from) = recovery_with_a_solution(u32(seed))
    if plans(mission, from).is_empty() { missed.push(seed) }
  }

  expect missed.is_empty()
}

// Burns this much fuel in as few burns as it takes, with the odd one first or last. Returns the
// probe, and the time of its last burn.
fn after_burning(mission: Mission, from: Probe, grams: Int, is_odd_first: Bool) -> (Probe, Moment) {
  full = mission.craft.max_burn_g
  var probe = from, last_at = from.passage_at, left = grams
  while left > 0 {
    burn = if is_odd_first { (left - 1) % full + 1 } else { min(left, full) }
    (left, last_at) = (left - burn, probe.passage_at)
    probe = probe.after_burn(mission, burn, [])
  }

  (probe, last_at)
}

fn apogee_m(mission: Mission, probe: Probe) -> Int {
  probe.ellipse(mission)?.apogee_km.units else panic("it's still in orbit")
}

// The quickest or the slowest flight that there is, from the start or the middle of a run. Its
// target has an edge within metres of where it ends, or of where a gram less or more would.
fn flight_at_an_edge(seed: u32, is_quickest: Bool) -> (Mission, Probe) {
  var rng = random.new(seed)
  base = lunar_mission()
  mass_g = 180_000 * rng.between(1, 50)
  craft = Craft { ..base.craft, dry_mass_g: mass_g, fuel_g: mass_g, max_burn_g: mass_g }
  start = Start { ..base.start, apogee_km: rng.between(200_000, 300_000) }
  var free = open_ended(Mission { ..base, craft, start }), from = Probe.parked(free)
  free.craft.specific_impulse_s = rng.between(100, 310)
  if rng.chance(0.5) { from = from.after_burn(free, 100, []) }
  var grams = Search { mission: free, from }.fuel_to_reach(Km(rng.between(350_000, 450_000)))
  free.craft.max_burn_g = grams * 10 / rng.between(15, 60)

  var edge_km = 0
  loop {
    reached_m = apogee_m(free, after_burning(free, from, grams, is_quickest).0)
    edge_km = (reached_m + 500) / 1000
    if (reached_m - 1000 * edge_km).abs() <= 8 {
      if is_quickest and reached_m < 1000 * edge_km { grams += 1 }
      if not is_quickest { grams -= 1 }
      break
    }

    grams += 1
  }

  (end, last_at) = after_burning(free, from, grams, is_quickest)
  (reached_km, more_km) = (apogee_m(free, end) / 1000, rng.between(1, 9_000))
  mission = if is_quickest {
    Mission {
      ..free,
      craft: Craft { ..free.craft, reserve_g: end.fuel_g - rng.below(2) * 5_000 },
      target: Target { min_apogee_km: edge_km, max_apogee_km: reached_km + more_km },
      window: Window { opens_at: last_at - 1h, closes_at: last_at + 1h * rng.below(2) },
    }
  } else {
    Mission {
      ..free,
      target: Target { min_apogee_km: reached_km - more_km, max_apogee_km: edge_km },
      window: Window { opens_at: end.passage_at, closes_at: end.passage_at + 1h },
    }
  }

  (mission, from)
}

test "if some flight ends at the very edge of the target, the planner finds a plan" {
  set_time_limit(120s)
  var missed = List<(Int, Bool)>()
  for seed in 0..500 {
    for is_quickest in [true, false] {
      (mission, from) = flight_at_an_edge(u32(seed), is_quickest)
      if plans(mission, from).is_empty() { missed.push((seed, is_quickest)) }
    }
  }

  expect missed.is_empty()
}
