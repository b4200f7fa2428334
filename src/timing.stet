// Chooses the waits, and the point between a split's two extremes, that depart in the window. This
// only proposes, and `Plan.is_sound` decides.
import ./mission { Window }
import ./orbit { Speed }
import ./plan { Plan, Style }
import ./search { Search, formula_work }
import ./split { Split, Waits, steps_for }

// One gram can move a departure by minutes, and so step over a very short window. The search then
// tries another number of waits, up to this many times.
const most_tries = 64

// What came of trying to fit some burns to the window. They're `off_target` if they were in time,
// but this much drift took them off the target.
pub type Fit = found(Plan) | off_target(drift: Speed) | missed

pub fn Fit.plan(take self) -> Plan? {
  if self is :found(plan) { plan } else { none }
}

// What a try that failed and a later one come to. A plain miss says nothing new.
pub fn Fit.followed_by(take self, take later: Fit) -> Fit {
  if later is :missed { self } else { later }
}

// The period of the orbit in which the later wait is made, by a probe that leaves each passage at
// these speeds.
pub fn waiting_period(search: Search, speeds: [Speed], waits: Waits = Waits {}) -> Duration {
  search.period_at(speeds[..speeds.size - 1 - waits.after].last() else search.from.speed)
}

// When that probe comes to the last of those passages.
pub fn last_passage_at(search: Search, speeds: [Speed], waits: Waits = Waits {}) -> Moment {
  search.from.passage_at
    + search.period_at(search.from.speed) * waits.first
    + waiting_period(search, speeds, waits) * waits.last
    + orbit.total_period(search.mission.start.perigee_km, speeds[..speeds.size - 1])
}

// Waits as little as it can before the first burn, so that a fault shows while there's still time.
pub fn fit_to_window(edit search: Search, style: Style, split: Split) -> Fit {
  claim if result is :found(plan) { plan.is_flyable(search.mission, search.from) }

  (window, aim) = (search.mission.window, middle_of_window(search))
  (soonest_speeds, latest_speeds) =
    (search.flown_speeds(split.soonest), search.flown_speeds(split.latest))
  soonest_period = waiting_period(search, soonest_speeds)
  latest_period = waiting_period(search, latest_speeds)
  var soonest = last_passage_at(search, soonest_speeds)
  var latest = last_passage_at(search, latest_speeds)
  first_period = search.period_at(search.from.speed)
  var first = 0, tries = 0, fit = Fit.missed
  while soonest <= window.closes_at and tries < most_tries {
    last = max((window.opens_at - latest).micros().ceil_div(latest_period.micros()), 0)
    if soonest + soonest_period * last <= window.closes_at {
      fit = fit.followed_by(tune(edit search, style, split, Waits { first, last }, aim))
      if fit is :found(_) { break }
      tries += 1
    }

    search.work += 2
    first += 1
    soonest += first_period
    latest += first_period
  }

  fit
}

pub fn middle_of_window(search: Search) -> Moment {
  window = search.mission.window
  window.opens_at + (window.closes_at - window.opens_at) / 2
}

// Slides between the two extremes, to depart as near to `aim` as it can.
pub fn tune(edit search: Search, style: Style, split: Split, waits: Waits, aim: Moment) -> Fit {
  claim if result is :found(plan) { plan.is_flyable(search.mission, search.from) }

  search.work += 8 * split.soonest.size * formula_work
  notches = split.notches()
  crossed_at = crossing(edit search, split, waits, aim)
  var losing_drift: Speed? = none
  for notch in reverse max(crossed_at - 1, 0)..=min(crossed_at, notches) {
    totals = split.blend(notch)
    speeds = search.flown_speeds(totals)
    last_at = last_passage_at(search, speeds, waits)
    if not may_depart(search, last_at, waiting_period(search, speeds, waits)) { continue }

    plan = Plan { style, steps: steps_for(totals, waits) }
    if plan.is_sound(search.mission, search.from) { return :found(plan) }
    if last_at <= search.mission.window.closes_at {
      (grams, speed) = (totals[totals.size - 1], speeds[speeds.size - 1])
      drift = speed - search.nominal_speed(grams)
      if not search.is_on_target(grams, drift) { losing_drift = drift }
    }
  }

  if losing_drift is some(drift) { :off_target(drift) } else { :missed }
}

// Most tries miss a short window, and this rules them out far sooner than flying them would. A plan
// departs at its last passage, or if it ends in a wait, maybe some whole periods before that.
fn may_depart(search: Search, last_at: Moment, period: Duration) -> Bool {
  Window { opens_at, closes_at } = search.mission.window
  last_at >= opens_at
    and (last_at - opens_at).micros() % period.micros() <= (closes_at - opens_at).micros()
}

fn micros_late(search: Search, totals: [Int], waits: Waits, aim: Moment) -> F64 {
  F64((last_passage_at(search, search.nominal_speeds(totals), waits) - aim).micros())
}

// Periods are whole milliseconds, so a row of notches can all depart exactly at the aim. With a
// lateness of 0, each guess would be the very next notch, and would creep along that row. So a late
// guess counts as half a millisecond later, which points the next at the row's start. That doesn't
// change which notch is found, but only the work that it takes.
const half_ms_in_micros = 500.0

// The first notch that departs at `aim` or later, or one past the last if none does. Each guess is
// on the line between the nearest notches on either side, which takes far fewer than halving.
fn crossing(edit search: Search, split: Split, waits: Waits, aim: Moment) -> Int {
  var low = 0, high = split.notches()
  var late = micros_late(search, split.latest, waits, aim)
  if late < 0 { return high + 1 }
  var early = -micros_late(search, split.soonest, waits, aim)
  if early <= 0 { return 0 }

  // An end that stays put counts for less each time, so that the guesses close in from both sides.
  var was_late: Bool? = none
  while high - low > 1 {
    search.work += split.soonest.size * formula_work
    guess = low + (F64(high - low) * early / (early + late)).to_int_clamped(1, high - low - 1)
    lateness = micros_late(search, split.blend(guess), waits, aim)
    if lateness >= 0 {
      (high, late) = (guess, lateness + half_ms_in_micros)
      if was_late == true { early /= 2 }
    } else {
      (low, early) = (guess, -lateness)
      if was_late == false { late /= 2 }
    }

    was_late = lateness >= 0
  }

  high
}
