// Which plans are offered, and in what order, when the mission has a tolerance.
import ./guarded
import ./margin { Outlook }
import ./plan { Plan }

// Gives each plan its margins, adds a guarded plan if one beats them all, and lists them by margin.
// The first `staying` of them, which is one if it's being followed, keep their place.
pub fn ranked(outlook: Outlook, given: [Plan], staying: Int) -> List<Plan> {
  claim every plan in result {
    outlook.can_offer(plan) or any other in given { other.steps == plan.steps }
  }

  claim every plan in result { outlook.has_rated(plan) }
  claim every i in 0..staying {
    result[i].style == given[i].style and result[i].steps == given[i].steps
  }

  claim every i in staying + 1..result.size {
    result[i - 1].margin(outlook.tolerance) >= result[i].margin(outlook.tolerance)
  }

  // A guarded plan that isn't being followed has to earn its place again.
  kept = given[..staying].map(plan => outlook.rated(plan))
  var others =
    given[staying..].filter(plan => plan.style is not :guarded).map(plan => outlook.rated(plan))
  wanted = (kept + others).map(plan => plan.margin(outlook.tolerance) + 1).max() else 0
  if kept.first()?.style != :guarded and guarded.guarded(outlook, wanted) is some(plan) {
    others.push(outlook.rated(plan))
  }

  kept + others.sorted_by(plan => (-plan.margin(outlook.tolerance), Int(plan.style)))
}
