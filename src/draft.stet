// Makes a guarded plan from a recipe, which is a setting for each of the choices that it involves.
//
// A strong burn mustn't overshoot, and a weak one has to be made up from the spare fuel. Those cap
// each burn, more tightly toward the end, so the burns are laid out from the last one backward.
//
// The caps follow from the rocket equation. The numbers that are marked as tuned follow from
// nothing, and only set which drafts are tried most often. Nearby values do about as well, by the
// count in guarded.tests, but they find different plans and so change the advice.
import random { Rng }
import ./mission { Mission }
import ./orbit { Speed }
import ./plan { Plan, most_burns, spare_fuel_g }
import ./probe { Probe }
import ./search { Search }
import ./split { Split, Waits }
import ./timing

// Each setting runs from 0 to 1.
pub data Recipe {
  fuel: F64,         // Where in the target it ends.
  pieces: F64,       // How finely the fuel is split, if that's finer than the engine needs.
  trims: List<F64>,  // How near each of the last burns is to its cap, starting from the very last.
  fixed: F64,        // How many of the last four burns stay as they are when the timing is set.
  aim: F64,          // When in the window it departs.
  wait_at: F64,      // Which of the last three burns the main wait comes before.
  first_wait: F64,   // How much of the time that's still idle goes by before the first burn.
}

const middling = Recipe {
  fuel: 0.5,
  pieces: 0.5,
  trims: [0.5, 0.5, 0.5, 0.5],
  fixed: 0.5,
  aim: 0.5,
  wait_at: 0.5,
  first_wait: 0.5,
}

// Each setting is as likely to be anywhere in its range.
pub fn Recipe.drawn(edit rng: Rng) -> Recipe { middling.nudged(edit rng, chance: 1, reach: 0.5) }

// Gives each setting this chance to move, by up to `reach` either way.
pub fn Recipe.nudged(self, edit rng: Rng, chance: F64, reach: F64) -> Recipe {
  Recipe {
    fuel: nudge(@fuel, edit rng, chance, reach),
    pieces: nudge(@pieces, edit rng, chance, reach),
    trims: @trims.map(trim => nudge(trim, edit rng, chance, reach)),
    fixed: nudge(@fixed, edit rng, chance, reach),
    aim: nudge(@aim, edit rng, chance, reach),
    wait_at: nudge(@wait_at, edit rng, chance, reach),
    first_wait: nudge(@first_wait, edit rng, chance, reach),
  }
}

fn nudge(setting: F64, edit rng: Rng, chance: F64, reach: F64) -> F64 {
  if rng.chance(chance) { (setting + reach * (2 * rng.float() - 1)).clamp(0, 1) } else { setting }
}

// The whole number that a setting stands for. One of 1 or more gives `high`.
fn pick(setting: F64, low: Int, high: Int) -> Int {
  low + (setting * F64(high - low + 1)).to_int_clamped(0, high - low)
}

// Gives most of a setting's range to values near the middle, which is usually the safest. The power
// has to be odd, to keep both sides. That it's 3 is tuned.
fn centered(setting: F64) -> F64 { 0.5 + (2 * setting - 1).powi(3) / 2 }

// Tuned. The fuel is split into as many as 30 pieces, but the cube gives half of all recipes four
// or fewer, since a plan with fewer burns is a better one.
fn Recipe.least_pieces(self) -> Int { pick(@pieces.powi(3), 1, 30) }

// Tuned. A trim is stretched, so that the top of its range all stands for the cap. The further a
// burn is from the end, the likelier it is to be as large as it can: 23% of drawn recipes have the
// last burn at its cap, and 60% the fourth from last.
const last_burn_stretch = 1.3
const stretch_per_later_burn = 0.4

// How much of its cap a burn uses, where 1 or more is all of it. The square is tuned, and favors
// small trims. A burn that's too early to have a trim is at its cap.
fn Recipe.share_of_cap(self, later_burns: Int) -> F64 {
  trim = @trims.get(later_burns) else return 1
  (trim * (last_burn_stretch + stretch_per_later_burn * F64(later_burns))).powi(2)
}

// Tuned. This stretch has two recipes in three wait for as long as they can before the first burn.
const first_wait_stretch = 3.0

// `lowest` and `highest` are the speeds at the two ends of the target, and `least_g` and `most_g`
// are the spare fuel that's on target. `headroom` is how far all of the spare fuel would go past
// `lowest`.
pub type Drafter {
  search: Search,
  can_track: Bool,
  least_g: Int,
  most_g: Int,
  lowest: Speed,
  highest: Speed,
  headroom: Speed,
}

// There's none if no burn can put the probe on target.
pub fn drafter(mission: Mission, from: Probe, can_track: Bool) -> Drafter? {
  search = Search { mission, from }
  (least_g, most_g) = try search.fuel_range()
  if most_g == 0 { return none }
  lowest = orbit.perigee_speed(mission.start.perigee_km, mission.target.min_apogee_km)
  highest = orbit.perigee_speed(mission.start.perigee_km, mission.target.max_apogee_km)
  headroom = search.nominal_speed(spare_fuel_g(mission, from)) - lowest
  Drafter { search, can_track, least_g: max(least_g, 1), most_g, lowest, highest, headroom }
}

pub fn Drafter.work(self) -> Int { @search.work }

// A sound plan whose burns are capped for an error of this many percent, if the recipe gives one.
pub fn Drafter.plan(edit self, recipe: Recipe, error: Int) -> Plan? {
  split = try @split(recipe, error)
  window = @search.mission.window
  speeds = @search.nominal_speeds(split.soonest)
  soonest = timing.last_passage_at(@search, speeds)
  if soonest > window.closes_at { return none }
  earliest = max(window.opens_at, @search.from.passage_at)
  aim = earliest + (window.closes_at - earliest) * pick(centered(recipe.aim), 0, 1000) / 1000

  // The main wait comes late, so that a fault shows while there's still time. The first wait takes
  // up some or all of the time that's left, and `tune` makes up the rest.
  idle = max((aim - soonest).micros(), 0)
  after = pick(recipe.wait_at, 0, min(split.soonest.size, 3) - 1)
  period = timing.waiting_period(@search, speeds, Waits { after }).micros()
  last = idle / period
  first_period = @search.period_at(@search.from.speed).micros()
  first = pick(first_wait_stretch * recipe.first_wait, 0, (idle - last * period) / first_period)
  timing.tune(edit @search, :guarded, split, Waits { first, last, after }, aim).plan()
}

// The recipe's burns are the soonest. The latest moves fuel forward among all but the fixed ones.
fn Drafter.split(self, recipe: Recipe, error: Int) -> Split? {
  fuel_g = pick(centered(recipe.fuel), @least_g, @most_g)
  full = min(@search.mission.craft.max_burn_g, fuel_g.ceil_div(recipe.least_pieces()))
  var soonest = List<Int>(), total = fuel_g
  while total > 0 {
    later_burns = soonest.size
    if later_burns == most_burns { return none }
    soonest.insert(0, total)
    cap = min(min(full, total), @cap_g(total, fuel_g, error))
    total -= pick(recipe.share_of_cap(later_burns), 1, cap)
  }

  first_fixed = soonest.size - pick(recipe.fixed, 1, min(soonest.size, 4))
  latest = List.filled_by(soonest.size, i => {
    if i < first_fixed { min((i + 1) * full, soonest[first_fixed] - 1) } else { soonest[i] }
  })

  Split { soonest, latest }
}

// The largest burn that brings the fuel used to `total`, and whose error the apogee has room for.
// One that can't be mended has to leave the end of the plan on target as it is.
fn Drafter.cap_g(self, total: Int, fuel_g: Int, error: Int) -> Int {
  room = if @can_track and total < fuel_g {
    min(@highest - @search.nominal_speed(total), @headroom)
  } else {
    end = @search.nominal_speed(fuel_g)
    min(@highest - end, end - @lowest)
  }

  craft = @search.mission.craft
  left_g = craft.dry_mass_g + @search.from.fuel_g - total
  orbit.fuel_for(craft.specific_impulse_s, left_g, (room * 100).div(error, :down))
    .to_int_clamped(1, craft.max_burn_g)
}
