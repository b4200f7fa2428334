// A plan, and the check that it has to pass before anyone is offered it.
import ./mission { BurnGrams, Fault, Mission }
import ./probe { Orbits, Probe }

pub type Step = burn(BurnGrams) | wait(Orbits)

// - direct: the fewest burns that reach the middle of the target.
// - phased: spreads the same fuel over one more passage, for more say in when it departs.
// - lean: the least fuel, which only just reaches the target.
// - coasting: reaches the target early, and departs with no last burn. It's the last resort.
pub type Style = direct | phased | lean | coasting

pub data Plan { style: Style, steps: List<Step> }

pub fn Step.fuel_g(self) -> Int {
  match self {
    :burn(grams) => grams
    :wait(_) => 0
  }
}

pub fn Plan.fuel_g(self) -> Int { @steps.sum(step => step.fuel_g()) }

// The fuel that a plan may use.
pub fn spare_fuel_g(mission: Mission, probe: Probe) -> Int {
  max(probe.fuel_g - mission.craft.reserve_g, 0)
}

pub fn Step.flown(self, mission: Mission, from: Probe, faults: [Fault]) -> Probe {
  match self {
    :burn(grams) => from.after_burn(mission, grams, faults)
    :wait(orbits) => from.after_wait(mission, orbits)
  }
}

// Where a step leads if the engine is sound.
pub fn Step.forecast(self, mission: Mission, from: Probe) -> Probe { @flown(mission, from, []) }

// What's left of the plan after this step, or none if the step isn't the plan's.
pub fn Plan.after(self, step: Step) -> Plan? {
  next = try @steps.first()
  rest: List<Step> = @steps[1..]
  if next == step { return Plan { ..self, steps: rest } }
  (:wait(planned), :wait(waited)) = (next, step) else return none
  Plan { ..self, steps: [Step.wait(try Orbits.of(planned - waited))] + rest }
}

// Whether a sound engine can fly every step without the reserve, and departs at the last.
pub fn Plan.is_sound(self, mission: Mission, from: Probe) -> Bool {
  if @fuel_g() > spare_fuel_g(mission, from) { return false }
  if @steps.any(step => step.fuel_g() > mission.craft.max_burn_g) { return false }

  var probe = from
  for step in @steps {
    if probe.phase is not :orbiting { return false }
    probe = step.forecast(mission, probe)
  }

  not @steps.is_empty() and probe.phase is :departed
}
