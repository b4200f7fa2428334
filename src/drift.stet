// Rescues flights that end at the very edge of the target, where the drift that search.stet
// describes can take a plan off it, or onto it. Lean and coasting plans go to those edges.
import ./orbit { Speed }
import ./plan { Plan }
import ./search { Search }
import ./timing { Fit }

// The speed of each of 50 burns, and of their total, is rounded by half a millionth at most.
const most_drift: Speed = 0.000_026

// Makes an attempt with a range of fuel. For as long as drift takes its plan off the target, this
// narrows the range to what would be on target with that drift, and tries again.
pub fn allow_for(
  edit search: Search,
  least: Int,
  most: Int,
  attempt: fn(edit Search, Int, Int) -> Fit,
) -> Plan? {
  var low = least, high = most
  loop {
    decreases high - low

    drift = match attempt(edit search, low, high) {
      :found(plan) => return plan
      :off_target(drift) => drift
      :missed => return none
    }

    raised = search.fuel_to_reach(search.target_floor(), drift).clamp(low, high)
    lowered = (search.fuel_to_reach(search.above_target(), drift) - 1).clamp(raised, high)
    if (raised, lowered) == (low, high) { return none }
    (low, high) = (raised, lowered)
  }
}

// The most spare fuel that nominally falls short of the target, if drift could carry it there.
pub fn fuel_that_may_just_reach(search: Search) -> Int? {
  grams = search.fuel_to_reach(search.target_floor()) - 1
  if grams >= 0 and search.reaches(search.target_floor(), grams, most_drift) { grams } else { none }
}
