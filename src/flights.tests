// Ways to fly a run, for the tests that don't need a server.
import ./advice
import ./mission { BurnGrams, Fault, Mission }
import ./navigator { Decision }
import ./run { Run }
import ./samples { low_orbit_mission, lunar_mission }

pub fn burn(grams: BurnGrams) -> Decision { :fly(:burn(grams)) }

// A new run, after these decisions. It fails with the first refusal.
pub fn flown(faults: [Fault], decisions: [Decision], mission: Mission = lunar_mission()) -> Run {
  var run = Run(mission, faults)
  for decision in decisions { run = run.after(decision) }
  run
}

// A run from a low orbit, whose trainee has used this many turns to wait one orbit at a time.
pub fn after_single_waits(count: Size) -> Run {
  flown([], List.filled(count, Decision.fly(:wait(1))), low_orbit_mission())
}

// The run, once its trainee has taken all of the advice. This is the model for `advice.follow`, so
// it mustn't call that.
pub fn advised_to_the_end(take start: Run) -> Run {
  var run = start
  while advice.advice(run.navigator) is some(next) { run = run.after(next.decision) }
  run
}
