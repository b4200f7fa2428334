// Finds plans that take a probe from where it is to a departure in the window.
//
// The fuel that reaches an apogee is the same however it's split into burns, so the split is free
// to set the time of departure. Big burns first make the orbits on the way long, and big burns
// last make them short. Waiting adds whole orbits. The search only proposes, and `Plan.is_sound`
// decides.
//
// That's only nearly so, since each burn's speed is rounded. The search goes by the speed that the
// fuel would give in one burn, and the *drift* is how much faster the plan's own burns leave it.
import ./mission { BurnGrams, Mission, Window }
import ./orbit { Km, Speed }
import ./plan { Plan, Step, Style, most_burns, spare_fuel_g }
import ./probe { Orbits, Probe }

// One gram can move a departure by minutes, and so step over a very short window. The search then
// tries another number of waits, up to this many times.
const most_tries = 64

// The speed of each of 50 burns, and of their total, is rounded by half a millionth at most.
const most_drift: Speed = 0.000_026

// Sound plans, with the one that we recommend first. No two have the same steps.
pub fn plans(mission: Mission, from: Probe) -> List<Plan> {
  claim every plan in result { plan.is_flyable(mission, from) }

  var search = Search { mission, from }
  search.find_plans(stop_within_steps: none)
}

// Whether `plans` has one of at most this many steps. Margins ask this thousands of times, and the
// first plan usually settles it.
pub fn Search.has_plan(edit self, most_steps: Int) -> Bool {
  @find_plans(stop_within_steps: most_steps).any(plan => plan.steps.size <= most_steps)
}

// If it's given a number of steps, it stops at the first plan that has no more than that.
fn Search.find_plans(edit self, stop_within_steps: Int?) -> List<Plan> {
  claim every plan in result { plan.is_flyable(@mission, @from) }

  if @from.phase is not :orbiting { return [] }
  @work += 3 * most_halvings * formula_work
  (least, most) = @fuel_range() else return @plans_by_drift()
  target = @mission.target
  middle_km = Km(target.min_apogee_km + target.max_apogee_km).div(2, :down)
  middle = min(@fuel_to_reach(middle_km), most)

  var found = List<Plan>()
  for style in [Style.direct, :phased, :lean] {
    new = @plan_in_style(style, least, middle, most) else continue
    if not found.any(earlier => earlier.steps == new.steps) {
      found.push(new)
      if stop_within_steps is some(most_steps) and new.steps.size <= most_steps { break }
    }
  }

  if found.is_empty() and @plan_in_style(:coasting, least, middle, most) is some(plan) {
    found.push(plan)
  }

  if found.is_empty() { @plans_by_drift() } else { found }
}

// The three amounts of fuel reach the bottom, the middle and the top of the target.
fn Search.plan_in_style(edit self, style: Style, least: Int, middle: Int, most: Int) -> Plan? {
  claim if result is some(plan) { plan.is_flyable(@mission, @from) }

  match style {
    :direct => @spread(style, middle, extra: 0).plan()
    :phased => @spread(style, middle, extra: 1).plan()
    :lean => @despite_drift(least, most, (search, low, _) => search.lean(low))
    :coasting => @despite_drift(least, most, (search, low, high) => search.coasting(low, high))
    :guarded => panic("guarded.stet looks for those")
  }
}

// Lean and coasting plans go to the edges of the target, where the drift can take them off it. If
// that loses one, this tries again with the range of fuel that allows for it.
fn Search.despite_drift(
  edit self,
  least: Int,
  most: Int,
  attempt: fn(edit Search, Int, Int) -> Fit,
) -> Plan? {
  var low = least, high = most
  loop {
    decreases high - low

    drift = match attempt(edit self, low, high) {
      :found(plan) => return plan
      :off_target(drift) => drift
      :missed => return none
    }

    raised = @fuel_to_reach(@target_floor(), drift).clamp(low, high)
    lowered = (@fuel_to_reach(@above_target(), drift) - 1).clamp(raised, high)
    if (raised, lowered) == (low, high) { return none }
    (low, high) = (raised, lowered)
  }
}

// The drift can also carry a gram less than the least onto the target. That only matters where the
// least takes too much fuel, too many burns or too long, or is itself above the target.
fn Search.plans_by_drift(edit self) -> List<Plan> {
  claim every plan in result { plan.is_flyable(@mission, @from) }

  grams = @fuel_to_reach(@target_floor()) - 1
  if grams < 0 or not @reaches(@target_floor(), grams, most_drift) { return [] }
  if @fuel_range() is not none and obstacle(@mission, @from) is :no_fit { return [] }
  if @lean(grams) is :found(plan) { [plan] } else { [] }
}

// Why `plans` found nothing for a probe that's still orbiting.
pub table Obstacle | explanation: Literal {
  not_enough_fuel  | "The target can't be reached without the reserve."
  too_many_burns   | "Reaching the target would take more than 50 burns."
  too_late         | "Even the quickest burns would reach the target after the window closes."
  no_fit           | "No way was found to be on target at a passage in the window."
}

pub fn obstacle(mission: Mission, from: Probe) -> Obstacle {
  search = Search { mission, from }
  least = search.fuel_to_reach(search.target_floor())
  if least > spare_fuel_g(mission, from) { return :not_enough_fuel }
  burns = search.fewest_burns(least)
  if burns > most_burns { return :too_many_burns }
  if search.fuel_range() is none { return :no_fit }
  speeds = search.nominal_speeds(search.split(least, least, burns).soonest)
  if search.last_passage_at(speeds) > mission.window.closes_at { :too_late } else { :no_fit }
}

// One search can cost a thousand times another, so `work` counts it for a caller that makes many.
// Its unit is a few instructions.
pub data Search { mission: Mission, from: Probe, work: Int = 0 }

// What came of trying to fit some burns to the window. They're `off_target` if they were in time,
// but this much drift took them off the target.
pub type Fit = found(Plan) | off_target(drift: Speed) | missed

pub fn Fit.plan(take self) -> Plan? {
  if self is :found(plan) { plan } else { none }
}

// What a try that failed and a later one come to. A plain miss says nothing new.
fn Fit.followed_by(take self, take later: Fit) -> Fit {
  if later is :missed { self } else { later }
}

// What it costs to work out an orbit, and the most of those that it takes to settle on a gram.
pub const formula_work = 25
const most_halvings = 24

// The two extremes of a family of plans. Each lists, for each passage that may have a burn, the
// total fuel that's been burned by the end of it. The last of those passages is the departure.
pub data Split { soonest: List<Int>, latest: List<Int> }

// Whole orbits that are added before the first of those passages, and before a later one. That one
// has `after` more passages after it.
pub data Waits { first: Int = 0, last: Int = 0, after: Int = 0 }

// The first number from 0 to `last` that passes the test, or else `last + 1`. Once a number
// passes, all larger ones have to.
fn first_that(last: Int, passes: fn(Int) -> Bool) -> Int {
  var low = 0, high = last + 1
  while low < high {
    middle = (low + high) / 2
    if passes(middle) { high = middle } else { low = middle + 1 }
  }

  low
}

pub fn Search.speed_after(self, grams: Int) -> Speed {
  @from.speed + @from.speed_gained(@mission, grams)
}

fn Search.mass_g(self) -> Int { @mission.craft.dry_mass_g + @from.fuel_g }

// The speed after each passage, if the totals are taken to have no drift.
pub fn Search.nominal_speeds(self, totals: [Int]) -> List<Speed> {
  burns = totals.map(total => (@mass_g(), total))
  orbit.delta_vs(@mission.craft.specific_impulse_s, burns).map(gain => @from.speed + gain)
}

// The speed after each passage, just as the burns would leave it.
fn Search.flown_speeds(self, totals: [Int]) -> List<Speed> {
  burns = List.filled_by(totals.size, i => {
    burned = if i == 0 { 0 } else { totals[i - 1] }
    (@mass_g() - burned, totals[i] - burned)
  })

  var speed = @from.speed
  orbit.delta_vs(@mission.craft.specific_impulse_s, burns).map(gain => {
    speed += gain
    speed
  })
}

pub fn Search.period_at(self, speed: Speed) -> Duration {
  orbit.ellipse(@mission.start.perigee_km, speed)?.period
    else panic("the search stays at or below the target")
}

// The lowest apogee that's on target, and the lowest that's above it.
fn Search.target_floor(self) -> Km { Km(@mission.target.min_apogee_km) }
fn Search.above_target(self) -> Km { Km(@mission.target.max_apogee_km) + 0.001 }

fn Search.reaches(self, apogee_km: Km, grams: Int, drift: Speed) -> Bool {
  path = orbit.ellipse(@mission.start.perigee_km, @speed_after(grams) + drift) else return true
  path.apogee_km >= apogee_km
}

fn Search.is_on_target(self, grams: Int, drift: Speed) -> Bool {
  @reaches(@target_floor(), grams, drift) and not @reaches(@above_target(), grams, drift)
}

// The least fuel that lifts the apogee this high, or a gram more than is spare if none does.
fn Search.fuel_to_reach(self, apogee_km: Km, drift: Speed = 0) -> Int {
  first_that(spare_fuel_g(@mission, @from), grams => @reaches(apogee_km, grams, drift))
}

// The least and the most spare fuel that put the apogee on target.
pub fn Search.fuel_range(self) -> (Int, Int)? {
  (least, most) = (@fuel_to_reach(@target_floor()), @fuel_to_reach(@above_target()) - 1)
  if least <= most { (least, most) } else { none }
}

fn Search.fewest_burns(self, grams: Int) -> Int {
  max(grams.ceil_div(@mission.craft.max_burn_g), 1)
}

// The soonest burns `least` as late as the engine allows, and the latest burns `most` as early.
fn Search.split(self, least: Int, most: Int, passages: Int) -> Split {
  full = @mission.craft.max_burn_g
  Split {
    soonest: List.filled_by(passages, i => max(least - (passages - 1 - i) * full, 0)),
    latest: List.filled_by(passages, i => min((i + 1) * full, most)),
  }
}

fn Search.spread(edit self, style: Style, grams: Int, extra: Int) -> Fit {
  claim if result is :found(plan) { plan.is_flyable(@mission, @from) }

  passages = @fewest_burns(grams) + extra
  if passages > most_burns { return :missed }
  @fit(style, @split(grams, grams, passages))
}

fn Search.lean(edit self, grams: Int) -> Fit {
  claim if result is :found(plan) { plan.is_flyable(@mission, @from) }

  fit = @spread(:lean, grams, extra: 0)
  if fit is :found(_) { fit } else { fit.followed_by(@spread(:lean, grams, extra: 1)) }
}

// Here it's the apogee, anywhere on target, that sets the time of departure.
fn Search.coasting(edit self, least: Int, most: Int) -> Fit {
  claim if result is :found(plan) { plan.is_flyable(@mission, @from) }

  (fewest, enough) = (@fewest_burns(least), min(@fewest_burns(most), most_burns))
  if fewest > enough { return :missed }
  var fit = @fit(:coasting, @split_then_coast(least, most, enough))

  // The window may come before there's time for enough burns to reach the top of the target. Then
  // there's no time to wait either.
  for burns in fewest..enough {
    if fit is :found(_) { break }
    split = @split_then_coast(least, most, burns)
    fit = fit.followed_by(@tune(:coasting, split, Waits {}, @middle_of_window()))
  }

  fit
}

// The burns are followed by a passage that has none.
fn Search.split_then_coast(self, least: Int, most: Int, burns: Int) -> Split {
  Split { soonest, latest } = @split(least, most, burns)
  Split { soonest: soonest + [least], latest: latest + [latest[burns - 1]] }
}

// The period of the orbit in which the later wait is made, by a probe that leaves each passage at
// these speeds.
pub fn Search.waiting_period(self, speeds: [Speed], waits: Waits = Waits {}) -> Duration {
  @period_at(speeds[..speeds.size - 1 - waits.after].last() else @from.speed)
}

// When that probe comes to the last of those passages.
pub fn Search.last_passage_at(self, speeds: [Speed], waits: Waits = Waits {}) -> Moment {
  @from.passage_at
    + @period_at(@from.speed) * waits.first
    + @waiting_period(speeds, waits) * waits.last
    + orbit.total_period(@mission.start.perigee_km, speeds[..speeds.size - 1])
}

// Waits as little as it can before the first burn, so that a fault shows while there's still time.
fn Search.fit(edit self, style: Style, split: Split) -> Fit {
  claim if result is :found(plan) { plan.is_flyable(@mission, @from) }

  window = @mission.window
  (soonest_speeds, latest_speeds) = (@flown_speeds(split.soonest), @flown_speeds(split.latest))
  soonest_period = @waiting_period(soonest_speeds)
  latest_period = @waiting_period(latest_speeds)
  var soonest = @last_passage_at(soonest_speeds), latest = @last_passage_at(latest_speeds)
  first_period = @period_at(@from.speed)
  var first = 0, tries = 0, fit = Fit.missed
  while soonest <= window.closes_at and tries < most_tries {
    last = max((window.opens_at - latest).micros().ceil_div(latest_period.micros()), 0)
    if soonest + soonest_period * last <= window.closes_at {
      fit = fit.followed_by(@tune(style, split, Waits { first, last }, @middle_of_window()))
      if fit is :found(_) { break }
      tries += 1
    }

    @work += 2
    first += 1
    soonest += first_period
    latest += first_period
  }

  fit
}

pub fn Search.middle_of_window(self) -> Moment {
  window = @mission.window
  window.opens_at + (window.closes_at - window.opens_at) / 2
}

// Slides between the two extremes, to depart as near to `aim` as it can.
pub fn Search.tune(edit self, style: Style, split: Split, waits: Waits, aim: Moment) -> Fit {
  claim if result is :found(plan) { plan.is_flyable(@mission, @from) }

  @work += 8 * split.soonest.size * formula_work
  notches = split.notches()
  crossing = @crossing(split, waits, aim)
  var losing_drift: Speed? = none
  for notch in reverse max(crossing - 1, 0)..=min(crossing, notches) {
    totals = split.blend(notch)
    speeds = @flown_speeds(totals)
    last_at = @last_passage_at(speeds, waits)
    if not @may_depart(last_at, @waiting_period(speeds, waits)) { continue }

    plan = Plan { style, steps: steps_for(totals, waits) }
    if plan.is_sound(@mission, @from) { return :found(plan) }
    if last_at <= @mission.window.closes_at {
      (grams, speed) = (totals[totals.size - 1], speeds[speeds.size - 1])
      drift = speed - @speed_after(grams)
      if not @is_on_target(grams, drift) { losing_drift = drift }
    }
  }

  if losing_drift is some(drift) { :off_target(drift) } else { :missed }
}

// Most tries miss a short window, and this rules them out far sooner than flying them would. A plan
// departs at its last passage, or if it ends in a wait, maybe some whole periods before that.
fn Search.may_depart(self, last_at: Moment, period: Duration) -> Bool {
  Window { opens_at, closes_at } = @mission.window
  last_at >= opens_at
    and (last_at - opens_at).micros() % period.micros() <= (closes_at - opens_at).micros()
}

fn Search.micros_late(self, totals: [Int], waits: Waits, aim: Moment) -> F64 {
  F64((@last_passage_at(@nominal_speeds(totals), waits) - aim).micros())
}

// Periods are whole milliseconds, so a row of notches can all depart exactly at the aim. With a
// lateness of 0, each guess would be the very next notch, and would creep along that row. So a late
// guess counts as half a millisecond later, which points the next at the row's start. That doesn't
// change which notch is found, but only the work that it takes.
const half_ms_in_micros = 500.0

// The first notch that departs at `aim` or later, or one past the last if none does. Each guess is
// on the line between the nearest notches on either side, which takes far fewer than halving.
fn Search.crossing(edit self, split: Split, waits: Waits, aim: Moment) -> Int {
  var low = 0, high = split.notches()
  var late = @micros_late(split.latest, waits, aim)
  if late < 0 { return high + 1 }
  var early = -@micros_late(split.soonest, waits, aim)
  if early <= 0 { return 0 }

  // An end that stays put counts for less each time, so that the guesses close in from both sides.
  var was_late: Bool? = none
  while high - low > 1 {
    @work += split.soonest.size * formula_work
    guess = low + (F64(high - low) * early / (early + late)).to_int_clamped(1, high - low - 1)
    lateness = @micros_late(split.blend(guess), waits, aim)
    if lateness >= 0 {
      (high, late) = (guess, lateness + half_ms_in_micros)
      if was_late == true { early /= 2 }
    } else {
      (low, early) = (guess, -lateness)
      if was_late == false { late /= 2 }
    }

    was_late = lateness >= 0
  }

  high
}

// Enough positions between the extremes that no total moves by over a gram from one to the next.
fn Split.notches(self) -> Int {
  var widest = 1
  for i, total in @soonest { widest = max(widest, @latest[i] - total) }
  widest
}

fn Split.blend(self, notch: Int) -> List<Int> {
  notches = @notches()
  List.filled_by(@soonest.size, i => @soonest[i] + (@latest[i] - @soonest[i]) * notch / notches)
}

fn steps_for(totals: [Int], waits: Waits) -> List<Step> {
  var steps = List<Step>(), burned = 0, orbits = waits.first
  for i, total in totals {
    if i == totals.size - 1 - waits.after { orbits += waits.last }
    if total == burned {
      orbits += 1
      continue
    }

    if orbits > 0 { steps.push(:wait(Orbits(orbits))) }
    steps.push(:burn(BurnGrams(total - burned)))
    burned = total
    orbits = 0
  }

  if orbits > 0 { steps.push(:wait(Orbits(orbits))) }
  steps
}
