// What a run has left to track with, and when to spend it. The advice goes by this, and so do
// margins, which have to foresee the advice.
import ./plan { Step }

pub data Budget { is_confirmed: Bool, tracking_left: Int, turns_left: Int }

// Tracks after every burn, but saves the last pass for aiming the last burn. A pass also takes a
// turn, so only the turns that the plan leaves over count. With no plan, there are no steps.
pub fn Budget.should_track(self, steps_left: [Step]) -> Bool {
  if @is_confirmed { return false }
  passes = min(@tracking_left, @turns_left - steps_left.size)
  passes > 1 or (passes == 1 and steps_left.count(step => step is :burn(_)) <= 1)
}

pub fn Budget.after_step(self, step: Step) -> Budget {
  Budget { ..self, is_confirmed: @is_confirmed and step is :wait(_), turns_left: @turns_left - 1 }
}

pub fn Budget.after_tracking(self) -> Budget {
  Budget { is_confirmed: true, tracking_left: @tracking_left - 1, turns_left: @turns_left - 1 }
}
