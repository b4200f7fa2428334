import random
import ./mission { Craft, Fault, Start, Window }
import ./navigator { Navigator }
import ./plan { Style }
import ./samples { drawn_mission, lunar_mission, with_tolerance }

fn first_margins(tracking_passes: Int, style: Style) -> List<Int>? {
  plans = Navigator(with_tolerance(3, Mission { ..lunar_mission(), tracking_passes })).offered()
  plans.first_where(plan => plan.style == style)?.margins
}

test "with tracking, it's the departure burn that's the risk" {
  passes = each(1, 5)
  expect first_margins(passes, :direct) == [3, 3, 3, 1]
  expect first_margins(passes, each(:phased, :lean)) == [3, 3, 3, 0]
}

test "with no tracking, no error can be mended" {
  expect first_margins(0, :direct) == [1, 1, 1, 1]
  expect first_margins(0, each(:phased, :lean)) == [0, 0, 0, 0]
}

test "a plan with no burns has the whole tolerance" {
  expect Plan { style: :coasting, steps: [:wait(1)] }.margin(7) == 7
}

// README.md's rule, a decision at a time: a plan survives an error in one burn if the probe still
// departs, or if the tracking that reveals it leaves a plan. Keep this apart from the code that it
// checks.
fn slowly_survives(outlook: Outlook, plan: Plan, burn: Int, thrust_percent: Int) -> Bool {
  mission = outlook.mission
  faults = [Fault { burn: outlook.estimate.burns + burn, thrust_percent }]
  var estimate = outlook.estimate, real = outlook.estimate, steps = copy plan.steps
  var passes = outlook.budget.tracking_left, turns = outlook.budget.turns_left
  var is_confirmed = outlook.budget.is_confirmed
  loop {
    usable = min(passes, turns - steps.size)
    is_saved = usable == 1 and steps.count(step => step is :burn(_)) > 1
    turns -= 1
    if not is_confirmed and usable > 0 and not is_saved {
      if real.phase is :departed { return true }
      if real != estimate {
        return planner.plans(mission, real).any(other => other.steps.size <= turns)
      }

      passes -= 1
      is_confirmed = true
    } else if steps.is_empty() {
      while real.phase is :orbiting { real = real.after_wait(mission, 1) }
      return real.phase is :departed
    } else {
      step = steps.remove(0)
      estimate = step.flown(mission, estimate, [])
      real = step.flown(mission, real, faults)
      if step is :burn(_) { is_confirmed = false }
    }
  }
}

fn slow_margins(outlook: Outlook, plan: Plan) -> List<Int> {
  List.filled_by(plan.steps.count(step => step is :burn(_)), i => {
    var largest = 0
    for n in 0..=outlook.tolerance {
      thrusts = List.filled_by(2 * n + 1, above => 100 - n + above)
      if thrusts.all(thrust => slowly_survives(outlook, plan, i + 1, thrust)) { largest = n }
    }

    largest
  })
}

test "margins are those of a slow model, however few passes and turns are left" {
  var rng = random.new(1), seen = Set<Int>()
  for _ in 0..500 {
    mission = drawn_mission(edit rng)
    var estimate = Probe.parked(mission)
    for _ in 0..rng.below(4) { estimate = estimate.after_burn(mission, 10_000, []) }
    for plan in planner.plans(mission, estimate) {
      budget = Budget {
        is_confirmed: rng.chance(0.5),
        tracking_left: mission.tracking_passes,
        turns_left: plan.steps.size + if rng.chance(0.5) { rng.below(8) } else { 100 },
      }

      outlook = Outlook { mission, tolerance: rng.between(1, 10), estimate, budget }
      margins = outlook.rated(plan).margins
      expect margins == slow_margins(outlook, plan)
      seen.extend(margins)
    }
  }

  expect seen.size == 11
}

test "an error that's too small to change the speed is survived, even with no turn to replan" {
  base = lunar_mission()
  craft = Craft { ..base.craft, dry_mass_g: 10_000_000, specific_impulse_s: 1 }
  start = Start { ..base.start, apogee_km: 369_999 }
  window = Window { opens_at: start.passage_at + 1h, closes_at: start.passage_at + 300h }
  mission = Mission { ..base, craft, start, window }
  plan = Plan { style: :lean, steps: [:burn(1), :burn(1_000)] }
  expect plan.is_sound(mission, Probe.parked(mission))

  budget = Budget { is_confirmed: true, tracking_left: 1, turns_left: 3 }
  outlook = Outlook { mission, tolerance: 10, estimate: Probe.parked(mission), budget }
  expect outlook.rated(plan).margins == slow_margins(outlook, plan)
}
