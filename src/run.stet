// One flight of a mission: the real probe and its faults, beside what the trainee knows.
//
// The real probe and the faults are private, and nothing here returns them. Keep it that way, and
// keep this module small.
import server/store
import ./mission { Fault, Mission }
import ./navigator { Decision, Navigator }
import ./probe { Probe }

pub type Run { pub readonly navigator: Navigator, actual: Probe, faults: List<Fault> }
pub Run is store.Row

pub fn Run.new(mission: Mission, faults: [Fault]) -> Run uses nothing {
  Run { navigator: Navigator(mission), actual: Probe.parked(mission), faults }
}

// Fails with a Refusal. It can't read a clock or draw a random number, so it replays exactly.
pub fn Run.after(take self, decision: Decision) -> Run uses nothing {
  if @navigator.refusal(decision) is some(refusal) { fail refusal }
  match decision {
    :fly(step) => Run {
      ..self,
      navigator: @navigator.after_step(step),
      actual: step.flown(@navigator.mission, @actual, @faults),
    }
    :track | :finish => Run { ..self, navigator: @navigator.after_fix(decision, @actual) }
  }
}
