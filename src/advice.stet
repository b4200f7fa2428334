// Chooses the decision to put to the trainee next, from what they know.
import ./mission { Fault, Mission }
import ./navigator { Decision, Navigator }
import ./plan { Plan }
import ./planner
import ./run { Run }

pub data Advice { decision: Decision, reason: Text }

// There's advice until the run is over, and it's never a decision that would be refused.
pub fn advice(navigator: Navigator) -> Advice? {
  claim (result is none) == navigator.is_over()
  claim if result is some(next) { navigator.refusal(next.decision) is none }
  claim if result?.decision is some(:fly(:burn(grams))) {
    navigator.estimate.fuel_g - grams >= navigator.mission.craft.reserve_g
  }

  // Whichever release saved the run, it's only advised to fly a plan that it has the turns for.
  claim if result?.decision is some(:fly(step)) {
    any plan in navigator.offered() {
      plan.steps[0] == step and plan.steps.size <= navigator.turns_left()
    }
  }

  // It never throws away the recommended plan, by giving up or by using a turn that the plan needs.
  claim if navigator.plans_are_flyable_in_turns_left()
      and navigator.offered().first() is some(plan)
      and result is some(next) {
    next.decision == :fly(plan.steps[0])
      or (next.decision is :track and plan.steps.size < navigator.turns_left())
  }

  if navigator.is_over() { return none }
  if navigator.turns_left() == 0 {
    return Advice { decision: :finish, reason: "This run has no decisions left." }
  }

  if should_track(navigator) {
    return Advice {
      decision: :track,
      reason: "The orbit hasn't been measured since the last burn.",
    }
  }

  if navigator.offered().first() is some(plan) {
    return Advice { decision: :fly(plan.steps[0]), reason: why_fly(navigator.mission, plan) }
  }

  Advice { decision: :finish, reason: why_finish(navigator) }
}

fn should_track(navigator: Navigator) -> Bool {
  plan = navigator.offered().first() else return navigator.budget().should_track([])
  navigator.budget().should_track(plan.steps)
}

// Whether the recommended plan falls short of the tolerance, or none if there's no tolerance.
pub fn is_risky(navigator: Navigator) -> Bool? {
  tolerance = try navigator.mission.tolerance()
  navigator.offered().first() is some(plan) and plan.margin(tolerance) < tolerance
}

fn why_fly(mission: Mission, plan: Plan) -> Text {
  reason = "It's the next step of the {plan.style} plan"
  tolerance = mission.tolerance() else return "{reason}."
  "{reason}, which has a margin of {plan.margin(tolerance)}%."
}

fn why_finish(navigator: Navigator) -> Text {
  match navigator.estimate.phase {
    :orbiting if has_run_short_of_turns(navigator) =>
      "There are too few decisions left to fly a plan."
    :orbiting => "{planner.obstacle(navigator.mission, navigator.estimate).explanation}"
    :departed => "By the estimate, the probe has departed."
    :overshot => "By the estimate, the apogee is above the target."
    :missed_window => "By the estimate, the next passage is after the window closes."
  }
}

fn has_run_short_of_turns(navigator: Navigator) -> Bool {
  planner.plans(navigator.mission, navigator.estimate)
    .any(plan => plan.steps.size > navigator.turns_left())
}

// Flies a whole run as a trainee who takes all of the advice would.
pub fn follow(mission: Mission, faults: [Fault]) -> Run {
  claim result.is_valid() and result.has_faults(faults) and result.navigator.is_over()

  var run = Run(mission, faults)
  while advice(run.navigator) is some(next) {
    run = run.after(next.decision, :next_decision) catch _ { panic("advice is never refused") }
  }

  run
}
