// Which plans are offered, and in what order, when the mission has a tolerance.
import ./guarded
import ./margin { Outlook }
import ./mission { Tolerance }
import ./plan { Plan }

// The largest margin comes first, except that a plan that's being followed is before all the rest.
pub spec fn is_in_order(plans: [Plan], tolerance: Tolerance, is_following: Bool) -> Bool {
  every i in 1..plans.size {
    (is_following and i == 1) or plans[i - 1].margin(tolerance) >= plans[i].margin(tolerance)
  }
}

// Works out each plan's margins, searches for a guarded plan that beats them all, and puts them in
// order. That can take seconds. If the trainee is following a plan, it's the first that's given.
pub fn make_offer(outlook: Outlook, given: [Plan], is_following: Bool) -> List<Plan> {
  claim every plan in result {
    outlook.can_offer(plan) or any other in given { other.steps == plan.steps }
  }

  claim every plan in result { outlook.has_rated(plan) }
  claim if is_following {
    result[0].style == given[0].style and result[0].steps == given[0].steps
  }

  claim is_in_order(result, outlook.tolerance, is_following)

  followed: List<Plan> = if is_following { [outlook.rated(given[0])] } else { [] }

  // A guarded plan that isn't being followed has to earn its place again.
  var others = given[followed.size..]
    .filter(plan => plan.style is not :guarded)
    .map(plan => outlook.rated(plan))
  wanted = (followed + others).map(plan => plan.margin(outlook.tolerance) + 1).max() else 0
  if followed.first()?.style != :guarded and guarded.guarded(outlook, wanted) is some(plan) {
    others.push(outlook.rated(plan))
  }

  followed + others.sorted_by(plan => (-plan.margin(outlook.tolerance), Int(plan.style)))
}
