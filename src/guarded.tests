import ./budget { Budget }
import ./mission { Mission, Target }
import ./navigator { Navigator }
import ./plan { Step, Style }
import ./planner
import ./probe { Probe }
import ./samples { drawn_mission, lunar_mission, with_tolerance }

fn first_listed(mission: Mission) -> List<(Style, Int)> {
  tolerance = mission.tolerance() else panic("it has one")
  Navigator(mission).offered().map(plan => (plan.style, plan.margin(tolerance)))
}

fn first_outlook(mission: Mission) -> Outlook {
  tolerance = mission.tolerance() else panic("it has one")
  budget = Budget { is_confirmed: true, tracking_left: mission.tracking_passes, turns_left: 500 }
  Outlook { mission, tolerance, estimate: Probe.parked(mission), budget }
}

fn narrow_target() -> Mission {
  target = Target { min_apogee_km: 379_000, max_apogee_km: 389_000 }
  with_tolerance(3, Mission { ..lunar_mission(), target })
}

test "a guarded plan reaches the largest tolerance, and isn't needed for the smallest" {
  expect first_listed(with_tolerance(10))[0] == (:guarded, 10)
  expect first_listed(with_tolerance(1)) == [(:direct, 1), (:phased, 0), (:lean, 0)]
}

test "a guarded plan reaches the tolerance for a narrow target" {
  expect first_listed(narrow_target()) == [(:guarded, 3), (:direct, 0), (:phased, 0), (:lean, 0)]
}

// Few plans reach a margin of 10, so this shows that finding one isn't the luck of the seed.
test "the search reaches the largest tolerance from other seeds too" {
  for seed in 2..12 {
    expect guarded(first_outlook(with_tolerance(10)), 10, seed) is not none
  }
}

fn guarded_plan(steps: List<Step>) -> Plan { Plan { style: :guarded, steps } }

test "plans that are known to reach a margin are given it" {
  (mission, plan) = each(
    (
      with_tolerance(3),
      guarded_plan([
        :wait(4),
        :burn(19_113),
        :burn(20_000),
        :burn(18_273),
        :wait(4),
        :burn(10_255),
        :burn(6_044),
      ]),
    ),
    (
      with_tolerance(10),
      guarded_plan([15_895, 20_000, 20_000, 13_512, 2_054, 2_224].map(g => Step.burn(g))),
    ),
    (
      narrow_target(),
      guarded_plan([16_746, 20_000, 20_000, 10_406, 5_116, 1_410].map(g => Step.burn(g))),
    ),
  )

  outlook = first_outlook(mission)
  expect plan.is_sound(mission, outlook.estimate)
  expect outlook.rated(plan).margin(outlook.tolerance) == outlook.tolerance
}

test "a guarded plan fits in the turns that are left" {
  outlook = first_outlook(with_tolerance(3))
  for turns_left in 0..=12 {
    found = guarded(Outlook { ..outlook, budget: Budget { ..outlook.budget, turns_left } }, 0)
    expect (found?.steps.size else 0) <= turns_left
    if turns_left >= 6 { expect found is not none }
  }
}

// README.md quotes these counts.
test "the recommended plan reaches the tolerance on most drawn missions" {
  set_time_limit(120s)
  var rng = random.new(7), planned = 0, reached = 0, reached_unguarded = 0
  while planned < 400 {
    mission = drawn_mission(edit rng)
    if planner.plans(mission, Probe.parked(mission)).is_empty() { continue }
    planned += 1
    (style, margin) = first_listed(mission)[0]
    if margin != mission.tolerance() { continue }
    reached += 1
    if style is not :guarded { reached_unguarded += 1 }
  }

  expect (reached, reached_unguarded) == (326, 84)
}
