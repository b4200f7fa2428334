// Where a search for plans starts from, and what an amount of fuel would do from there.
//
// A search goes by *nominal* speeds, which are what the fuel would give if it were all used in one
// burn. Split into several, it gives very nearly the same, but each burn's speed is rounded. The
// *drift* is how much faster than nominal a plan's own burns leave the probe.
import ./mission { Mission }
import ./orbit { Km, Speed }
import ./plan { spare_fuel_g }
import ./probe { Probe }

// One search can cost a thousand times another, so `work` counts it for a caller that makes many.
// Its unit is a few instructions.
pub data Search { mission: Mission, from: Probe, work: Int = 0 }

// What it costs to work out an orbit.
pub const formula_work = 25

pub fn Search.nominal_speed(self, grams: Int) -> Speed {
  @from.speed + @from.speed_gained(@mission, grams)
}

fn Search.mass_g(self) -> Int { @mission.craft.dry_mass_g + @from.fuel_g }

// The nominal speed after each passage, given the total fuel that's been burned by the end of each.
pub fn Search.nominal_speeds(self, totals: [Int]) -> List<Speed> {
  burns = totals.map(total => (@mass_g(), total))
  orbit.delta_vs(@mission.craft.specific_impulse_s, burns).map(gain => @from.speed + gain)
}

// The speed after each passage, just as the burns would leave it.
pub fn Search.flown_speeds(self, totals: [Int]) -> List<Speed> {
  burns = List.filled_by(totals.size, i => {
    burned = if i == 0 { 0 } else { totals[i - 1] }
    (@mass_g() - burned, totals[i] - burned)
  })

  var speed = @from.speed
  orbit.delta_vs(@mission.craft.specific_impulse_s, burns).map(gain => {
    speed += gain
    speed
  })
}

pub fn Search.period_at(self, speed: Speed) -> Duration {
  orbit.ellipse(@mission.start.perigee_km, speed)?.period
    else panic("the search stays at or below the target")
}

// The lowest apogee that's on target, and the lowest that's above it.
pub fn Search.target_floor(self) -> Km { Km(@mission.target.min_apogee_km) }
pub fn Search.above_target(self) -> Km { Km(@mission.target.max_apogee_km) + 0.001 }

pub fn Search.reaches(self, apogee_km: Km, grams: Int, drift: Speed) -> Bool {
  path = orbit.ellipse(@mission.start.perigee_km, @nominal_speed(grams) + drift) else return true
  path.apogee_km >= apogee_km
}

pub fn Search.is_on_target(self, grams: Int, drift: Speed) -> Bool {
  @reaches(@target_floor(), grams, drift) and not @reaches(@above_target(), grams, drift)
}

// The least fuel that lifts the apogee this high, or a gram more than is spare if none does.
pub fn Search.fuel_to_reach(self, apogee_km: Km, drift: Speed = 0) -> Int {
  first_that(spare_fuel_g(@mission, @from), grams => @reaches(apogee_km, grams, drift))
}

// The least and the most spare fuel that put the apogee on target.
pub fn Search.fuel_range(self) -> (Int, Int)? {
  (least, most) = (@fuel_to_reach(@target_floor()), @fuel_to_reach(@above_target()) - 1)
  if least <= most { (least, most) } else { none }
}

pub fn Search.fewest_burns(self, grams: Int) -> Int {
  max(grams.ceil_div(@mission.craft.max_burn_g), 1)
}

// The first number from 0 to `last` that passes the test, or else `last + 1`. Once a number
// passes, all larger ones have to.
pub fn first_that(last: Int, passes: fn(Int) -> Bool) -> Int {
  var low = 0, high = last + 1
  while low < high {
    middle = (low + high) / 2
    if passes(middle) { high = middle } else { low = middle + 1 }
  }

  low
}
