// A plan, and the check that it has to pass before anyone is offered it.
import ./mission { BurnGrams, Fault, Mission, Tolerance }
import ./probe { Orbits, Probe }

pub type Step = burn(BurnGrams) | wait(Orbits)

// - direct: the fewest burns that reach the middle of the target.
// - phased: spreads the same fuel over one more passage, for more say in when it departs.
// - lean: the least fuel, which only just reaches the target.
// - coasting: reaches the target early, and departs with no last burn. It's the last resort.
// - guarded: survives a larger error in a burn's thrust than the others, usually by ending in
//   trims.
//
// Plans that have the same margin, or none, are listed in this order.
pub type Style = direct | phased | lean | coasting | guarded

// A plan has to be short enough for a person to fly.
pub const most_burns = 50

// There may be a wait before each burn, and one after the last. If the mission has a tolerance, a
// plan on offer has a margin for each burn, in percent.
pub data Plan { style: Style, steps: List<Step>, margins: List<Int> = [] }
  where steps.size <= 2 * most_burns + 1

pub fn Step.fuel_g(self) -> Int {
  match self {
    :burn(grams) => grams
    :wait(_) => 0
  }
}

pub fn Plan.fuel_g(self) -> Int { @steps.sum(step => step.fuel_g()) }

pub fn Plan.burns(self) -> Int { @steps.count(step => step is :burn(_)) }

pub fn Plan.margin(self, tolerance: Tolerance) -> Int { @margins.min() else tolerance }

// The fuel that a plan may use.
pub fn spare_fuel_g(mission: Mission, probe: Probe) -> Int {
  max(probe.fuel_g - mission.craft.reserve_g, 0)
}

pub fn Step.flown(self, mission: Mission, from: Probe, faults: [Fault]) -> Probe {
  match self {
    :burn(grams) => from.after_burn(mission, grams, faults)
    :wait(orbits) => from.after_wait(mission, orbits)
  }
}

// To a proof this is none if the step panics, which lets a recursive spec function call it.
pub fn Step.flown_or_none(self, mission: Mission, from: Probe, faults: [Fault]) -> Probe? {
  @flown(mission, from, faults)
}

// Where a step leads if the engine is sound.
pub fn Step.forecast(self, mission: Mission, from: Probe) -> Probe { @flown(mission, from, []) }

// What's left of the plan after this step, or none if the step isn't the plan's.
pub fn Plan.after(self, step: Step) -> Plan? {
  next = try @steps.first()
  rest: List<Step> = @steps[1..]
  if next == step { return Plan { ..self, steps: rest } }
  (:wait(planned), :wait(waited)) = (next, step) else return none
  Plan { ..self, steps: [Step.wait(try Orbits.of(planned - waited))] + rest }
}

// It has a step, none of its burns is too long, and if it burns at all it leaves the reserve whole.
pub fn Plan.is_within_limits(self, mission: Mission, from: Probe) -> Bool {
  not @steps.is_empty()
    and @steps.all(step => step.fuel_g() <= mission.craft.max_burn_g)
    and @fuel_g() <= spare_fuel_g(mission, from)
}

// Where these steps lead on a sound engine, or none if the flight ends before the last of them.
pub spec fn end_of(steps: [Step], mission: Mission, from: Probe) -> Probe? {
  last = steps.last() else return from
  before = try end_of(steps[..steps.size - 1], mission, from)
  if before.phase is :orbiting { last.flown_or_none(mission, before, []) } else { none }
}

// On a sound engine, its last step leaves the probe departed, in the window and on target.
pub spec fn Plan.departs(self, mission: Mission, from: Probe) -> Bool {
  end_of(@steps, mission, from) is some(end) and end.phase is :departed and end.has_met(mission)
}

// The plan can be flown from here. The probe is still orbiting, the plan asks no more than the
// engine and the spare fuel allow, and on a sound engine it departs.
pub spec fn Plan.is_flyable(self, mission: Mission, from: Probe) -> Bool {
  from.phase is :orbiting and @is_within_limits(mission, from) and @departs(mission, from)
}

// It's flyable by a trainee who has only this many turns, since each step takes one.
pub spec fn Plan.is_flyable_in(self, turns: Int, mission: Mission, from: Probe) -> Bool {
  @is_flyable(mission, from) and @steps.size <= turns
}

proof fn no_step_follows_the_end(steps: [Step], count: Int, mission: Mission, from: Probe) {
  require 0 <= count <= steps.size, end_of(steps[..count], mission, from) is none
  claim end_of(steps, mission, from) is none

  if count < steps.size {
    no_step_follows_the_end(steps[..steps.size - 1], count, mission, from)
  }
}

proof fn the_rest_ends_alike(steps: [Step], mission: Mission, from: Probe, next: Probe) {
  require not steps.is_empty()
  claim if end_of(steps, mission, from) is some(end)
      and steps[0].flown_or_none(mission, from, []) == next {
    from.phase is :orbiting
      and (steps.size == 1 or next.phase is :orbiting)
      and end_of(steps[1..], mission, next) == end
  }

  if steps.size > 1 {
    the_rest_ends_alike(steps[..steps.size - 1], mission, from, next)
  }
}

// Flies the plan, to find out whether it `is_flyable`.
pub fn Plan.is_sound(self, mission: Mission, from: Probe) -> Bool {
  claim result == @is_flyable(mission, from)

  if from.phase is not :orbiting or not @is_within_limits(mission, from) { return false }
  var probe = from
  for done, step in @steps {
    invariant end_of(@steps[..done], mission, from) == probe

    if probe.phase is not :orbiting {
      proof no_step_follows_the_end(@steps, done + 1, mission, from)
      return false
    }

    probe = step.forecast(mission, probe)
  }

  probe.phase is :departed
}

// A sound plan's first step leaves a sound plan, unless it was the last.
pub proof fn the_rest_is_sound(plan: Plan, mission: Mission, from: Probe, next: Probe) {
  require plan.is_within_limits(mission, from)
  claim if plan.departs(mission, from)
      and plan.steps.size > 1
      and plan.steps[0].flown_or_none(mission, from, []) == next {
    Plan { ..plan, steps: plan.steps[1..] }.is_flyable(mission, next)
  }

  the_rest_ends_alike(plan.steps, mission, from, next)
}
