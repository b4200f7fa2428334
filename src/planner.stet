// Which styles of plan are tried, and with how much fuel, to take a probe from where it is to a
// departure in the window. timing.stet fits each to the window.
import ./mission { Mission }
import ./orbit { Km, Speed }
import ./plan { Plan, Style, most_burns, spare_fuel_g }
import ./probe { Probe }
import ./search { Search, formula_work }
import ./split { Split, Waits }
import ./timing { Fit }

// The most orbits that are worked out to settle on one gram of the largest tank.
const most_halvings = 24

// The speed of each of 50 burns, and of their total, is rounded by half a millionth at most.
const most_drift: Speed = 0.000_026

// Sound plans, with the one that we recommend first. No two have the same steps.
pub fn plans(mission: Mission, from: Probe) -> List<Plan> {
  claim every plan in result { plan.is_flyable(mission, from) }

  var search = Search { mission, from }
  find_plans(edit search, stop_within_steps: none)
}

// Whether `plans` has one of at most this many steps. Margins ask this thousands of times, and the
// first plan usually settles it.
pub fn has_plan(edit search: Search, most_steps: Int) -> Bool {
  find_plans(edit search, stop_within_steps: most_steps).any(plan => plan.steps.size <= most_steps)
}

// If it's given a number of steps, it stops at the first plan that has no more than that.
fn find_plans(edit search: Search, stop_within_steps: Int?) -> List<Plan> {
  claim every plan in result { plan.is_flyable(search.mission, search.from) }

  if search.from.phase is not :orbiting { return [] }
  search.work += 3 * most_halvings * formula_work
  (least, most) = search.fuel_range() else return plans_by_drift(edit search)
  target = search.mission.target
  middle_km = Km(target.min_apogee_km + target.max_apogee_km).div(2, :down)
  middle = min(search.fuel_to_reach(middle_km), most)

  var found = List<Plan>()
  for style in [Style.direct, :phased, :lean] {
    new = plan_in_style(edit search, style, least, middle, most) else continue
    if not found.any(earlier => earlier.steps == new.steps) {
      found.push(new)
      if stop_within_steps is some(most_steps) and new.steps.size <= most_steps { break }
    }
  }

  if found.is_empty() and plan_in_style(edit search, :coasting, least, middle, most) is some(plan) {
    found.push(plan)
  }

  if found.is_empty() { plans_by_drift(edit search) } else { found }
}

// The three amounts of fuel reach the bottom, the middle and the top of the target.
fn plan_in_style(edit search: Search, style: Style, least: Int, middle: Int, most: Int) -> Plan? {
  claim if result is some(plan) { plan.is_flyable(search.mission, search.from) }

  match style {
    :direct => spread(edit search, style, middle, extra: 0).plan()
    :phased => spread(edit search, style, middle, extra: 1).plan()
    :lean => despite_drift(edit search, least, most, (inner, low, _) => lean(edit inner, low))
    :coasting => despite_drift(edit search, least, most, coasting)
    :guarded => panic("guarded.stet looks for those")
  }
}

// Lean and coasting plans go to the edges of the target, where the drift can take them off it. If
// that loses one, this tries again with the range of fuel that allows for it.
fn despite_drift(
  edit search: Search,
  least: Int,
  most: Int,
  attempt: fn(edit Search, Int, Int) -> Fit,
) -> Plan? {
  var low = least, high = most
  loop {
    decreases high - low

    drift = match attempt(edit search, low, high) {
      :found(plan) => return plan
      :off_target(drift) => drift
      :missed => return none
    }

    raised = search.fuel_to_reach(search.target_floor(), drift).clamp(low, high)
    lowered = (search.fuel_to_reach(search.above_target(), drift) - 1).clamp(raised, high)
    if (raised, lowered) == (low, high) { return none }
    (low, high) = (raised, lowered)
  }
}

// The drift can also carry a gram less than the least onto the target. That only matters where the
// least takes too much fuel, too many burns or too long, or is itself above the target.
fn plans_by_drift(edit search: Search) -> List<Plan> {
  claim every plan in result { plan.is_flyable(search.mission, search.from) }

  grams = search.fuel_to_reach(search.target_floor()) - 1
  if grams < 0 or not search.reaches(search.target_floor(), grams, most_drift) { return [] }
  if search.fuel_range() is not none and obstacle(search.mission, search.from) is :no_fit {
    return []
  }

  if lean(edit search, grams) is :found(plan) { [plan] } else { [] }
}

// Why `plans` found nothing for a probe that's still orbiting.
pub table Obstacle | explanation: Literal {
  not_enough_fuel  | "The target can't be reached without the reserve."
  too_many_burns   | "Reaching the target would take more than 50 burns."
  too_late         | "Even the quickest burns would reach the target after the window closes."
  no_fit           | "No way was found to be on target at a passage in the window."
}

pub fn obstacle(mission: Mission, from: Probe) -> Obstacle {
  search = Search { mission, from }
  least = search.fuel_to_reach(search.target_floor())
  if least > spare_fuel_g(mission, from) { return :not_enough_fuel }
  burns = search.fewest_burns(least)
  if burns > most_burns { return :too_many_burns }
  if search.fuel_range() is none { return :no_fit }
  speeds = search.nominal_speeds(Split.of(mission.craft, least, least, burns).soonest)
  soonest = timing.last_passage_at(search, speeds)
  if soonest > mission.window.closes_at { :too_late } else { :no_fit }
}

fn spread(edit search: Search, style: Style, grams: Int, extra: Int) -> Fit {
  claim if result is :found(plan) { plan.is_flyable(search.mission, search.from) }

  passages = search.fewest_burns(grams) + extra
  if passages > most_burns { return :missed }
  timing.fit_to_window(edit search, style, Split.of(search.mission.craft, grams, grams, passages))
}

fn lean(edit search: Search, grams: Int) -> Fit {
  claim if result is :found(plan) { plan.is_flyable(search.mission, search.from) }

  fit = spread(edit search, :lean, grams, extra: 0)
  if fit is :found(_) { fit } else { fit.followed_by(spread(edit search, :lean, grams, extra: 1)) }
}

// Here it's the apogee, anywhere on target, that sets the time of departure.
fn coasting(edit search: Search, least: Int, most: Int) -> Fit {
  claim if result is :found(plan) { plan.is_flyable(search.mission, search.from) }

  (fewest, enough) = (search.fewest_burns(least), min(search.fewest_burns(most), most_burns))
  if fewest > enough { return :missed }
  (craft, aim) = (search.mission.craft, timing.middle_of_window(search))
  var fit =
    timing.fit_to_window(edit search, :coasting, Split.of(craft, least, most, enough).then_coast())

  // The window may come before there's time for enough burns to reach the top of the target. Then
  // there's no time to wait either.
  for burns in fewest..enough {
    if fit is :found(_) { break }
    split = Split.of(craft, least, most, burns).then_coast()
    fit = fit.followed_by(timing.tune(edit search, :coasting, split, Waits {}, aim))
  }

  fit
}
