// Ways to split fuel into burns, and the waits that go between them.
//
// The split is what sets the time of departure. Big burns first make the orbits on the way long,
// and big burns last make them short. Waiting adds whole orbits.
import ./mission { BurnGrams, Craft }
import ./plan { Step }
import ./probe { Orbits }

// The two extremes of a family of plans. Each lists, for each passage that may have a burn, the
// total fuel that's been burned by the end of it. The last of those passages is the departure.
pub data Split { soonest: List<Int>, latest: List<Int> }

// Whole orbits that are added before the first of those passages, and before a later one. That one
// has `after` more passages after it.
pub data Waits { first: Int = 0, last: Int = 0, after: Int = 0 }

// The soonest burns `least` as late as the engine allows, and the latest burns `most` as early.
pub fn Split.of(craft: Craft, least: Int, most: Int, passages: Int) -> Split {
  full = craft.max_burn_g
  Split {
    soonest: List.filled_by(passages, i => max(least - (passages - 1 - i) * full, 0)),
    latest: List.filled_by(passages, i => min((i + 1) * full, most)),
  }
}

// The same burns, followed by a passage that has none.
pub fn Split.then_coast(self) -> Split {
  last = @soonest.size - 1
  Split { soonest: @soonest + [@soonest[last]], latest: @latest + [@latest[last]] }
}

// Enough positions between the extremes that no total moves by over a gram from one to the next.
pub fn Split.notches(self) -> Int {
  var widest = 1
  for i, total in @soonest { widest = max(widest, @latest[i] - total) }
  widest
}

// The totals at one of those positions, from 0 for the soonest.
pub fn Split.blend(self, notch: Int) -> List<Int> {
  notches = @notches()
  List.filled_by(@soonest.size, i => @soonest[i] + (@latest[i] - @soonest[i]) * notch / notches)
}

pub fn steps_for(totals: [Int], waits: Waits) -> List<Step> {
  var steps = List<Step>(), burned = 0, orbits = waits.first
  for i, total in totals {
    if i == totals.size - 1 - waits.after { orbits += waits.last }
    if total == burned {
      orbits += 1
      continue
    }

    if orbits > 0 { steps.push(:wait(Orbits(orbits))) }
    steps.push(:burn(BurnGrams(total - burned)))
    burned = total
    orbits = 0
  }

  if orbits > 0 { steps.push(:wait(Orbits(orbits))) }
  steps
}
