// Which styles of plan are tried, and with how much fuel, to take a probe from where it is to a
// departure in the window. timing.stet fits each to the window, and drift.stet rescues those that
// end at the very edge of the target.
import ./drift
import ./mission { Mission }
import ./orbit { Km }
import ./plan { Plan, Style, most_burns, spare_fuel_g }
import ./probe { Probe }
import ./search { Search, formula_work }
import ./split { Split, Waits }
import ./timing { Fit }

// The most orbits that are worked out to settle on one gram of the largest tank.
const most_halvings = 24

// Sound plans, with the one that we recommend first. No two have the same steps.
pub fn plans(mission: Mission, from: Probe) -> List<Plan> {
  claim every plan in result { plan.is_flyable(mission, from) }

  var search = Search { mission, from }
  find_plans(edit search, stop_within_steps: none)
}

// Whether `plans` has one of at most this many steps. Margins ask this thousands of times, and the
// first plan usually settles it.
pub fn has_plan(edit search: Search, most_steps: Int) -> Bool {
  find_plans(edit search, stop_within_steps: most_steps).any(plan => plan.steps.size <= most_steps)
}

// If it's given a number of steps, it stops at the first plan that has no more than that.
fn find_plans(edit search: Search, stop_within_steps: Int?) -> List<Plan> {
  claim every plan in result { plan.is_flyable(search.mission, search.from) }

  if search.from.phase is not :orbiting { return [] }
  search.work += 3 * most_halvings * formula_work
  (least, most) = search.fuel_range() else return plans_helped_by_drift(edit search)
  target = search.mission.target
  middle_km = Km(target.min_apogee_km + target.max_apogee_km).div(2, :down)
  middle = min(search.fuel_to_reach(middle_km), most)

  var found = List<Plan>()
  for style in [Style.direct, :phased, :lean] {
    new = plan_in_style(edit search, style, least, middle, most) else continue
    if not found.any(earlier => earlier.steps == new.steps) {
      found.push(new)
      if stop_within_steps is some(most_steps) and new.steps.size <= most_steps { break }
    }
  }

  if found.is_empty() and plan_in_style(edit search, :coasting, least, middle, most) is some(plan) {
    found.push(plan)
  }

  if found.is_empty() { plans_helped_by_drift(edit search) } else { found }
}

// The three amounts of fuel reach the bottom, the middle and the top of the target.
fn plan_in_style(edit search: Search, style: Style, least: Int, middle: Int, most: Int) -> Plan? {
  claim if result is some(plan) { plan.is_flyable(search.mission, search.from) }

  match style {
    :direct => spread(edit search, style, middle, extra: 0).plan()
    :phased => spread(edit search, style, middle, extra: 1).plan()
    :lean => drift.allow_for(edit search, least, most, (inner, low, _) => lean(edit inner, low))
    :coasting => drift.allow_for(edit search, least, most, coasting)
    :guarded => panic("guarded.stet looks for those")
  }
}

// Burns just this much, over the fewest passages that it can and `extra` more.
fn spread(edit search: Search, style: Style, grams: Int, extra: Int) -> Fit {
  claim if result is :found(plan) { plan.is_flyable(search.mission, search.from) }

  passages = search.fewest_burns(grams) + extra
  if passages > most_burns { return :missed }
  timing.fit_to_window(edit search, style, Split.of(search.mission.craft, grams, grams, passages))
}

fn lean(edit search: Search, grams: Int) -> Fit {
  claim if result is :found(plan) { plan.is_flyable(search.mission, search.from) }

  fit = spread(edit search, :lean, grams, extra: 0)
  if fit is :found(_) { fit } else { fit.followed_by(spread(edit search, :lean, grams, extra: 1)) }
}

// Here it's the apogee, anywhere on target, that sets the time of departure.
fn coasting(edit search: Search, least: Int, most: Int) -> Fit {
  claim if result is :found(plan) { plan.is_flyable(search.mission, search.from) }

  (fewest, enough) = (search.fewest_burns(least), min(search.fewest_burns(most), most_burns))
  if fewest > enough { return :missed }
  (craft, aim) = (search.mission.craft, timing.middle_of_window(search))
  var fit =
    timing.fit_to_window(edit search, :coasting, Split.of(craft, least, most, enough).then_coast())

  // The window may come before there's time for enough burns to reach the top of the target. Then
  // there's no time to wait either.
  for burns in fewest..enough {
    if fit is :found(_) { break }
    split = Split.of(craft, least, most, burns).then_coast()
    fit = fit.followed_by(timing.tune(edit search, :coasting, split, Waits {}, aim))
  }

  fit
}

// The last try is a lean plan that counts on drift. That only matters where a gram more is too much
// fuel, takes too many burns or too long, or goes above the target.
fn plans_helped_by_drift(edit search: Search) -> List<Plan> {
  claim every plan in result { plan.is_flyable(search.mission, search.from) }

  grams = drift.fuel_that_may_just_reach(search) else return []
  if search.fuel_range() is not none and obstacle(search.mission, search.from) is :no_fit {
    return []
  }

  if lean(edit search, grams) is :found(plan) { [plan] } else { [] }
}

// Why `plans` found nothing for a probe that's still orbiting.
pub table Obstacle | explanation: Literal {
  not_enough_fuel  | "The target can't be reached without the reserve."
  too_many_burns   | "Reaching the target would take more than 50 burns."
  too_late         | "Even the quickest burns would reach the target after the window closes."
  no_fit           | "No way was found to be on target at a passage in the window."
}

pub fn obstacle(mission: Mission, from: Probe) -> Obstacle {
  search = Search { mission, from }
  least = search.fuel_to_reach(search.target_floor())
  if least > spare_fuel_g(mission, from) { return :not_enough_fuel }
  burns = search.fewest_burns(least)
  if burns > most_burns { return :too_many_burns }
  if search.fuel_range() is none { return :no_fit }
  speeds = search.nominal_speeds(Split.of(mission.craft, least, least, burns).soonest)
  soonest = timing.last_passage_at(search, speeds)
  if soonest > mission.window.closes_at { :too_late } else { :no_fit }
}
