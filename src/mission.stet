// What the instructor sets. A Mission is shown to trainees, and a Fault never is.
import json { Json }

// The ranges are far wider than a small probe needs. They keep the arithmetic finite.
pub type Grams = Int where 0 <= it <= 10_000_000
pub type BurnGrams = Int where 1 <= it <= 10_000_000
type DryMass = Int where 1_000 <= it <= 10_000_000
type SpecificImpulse = Int where 1 <= it <= 10_000
type TrackingPasses = Int where 0 <= it <= 500
pub type Tolerance = Int where 1 <= it <= 10

// A height above the equator, from the edge of space to nearly the edge of Earth's influence.
pub type AltitudeKm = Int where 100 <= it <= 900_000

const year_1900 = Moment.from_seconds(-2_208_988_800)
const year_3000 = Moment.from_seconds(32_503_680_000)
const longest_mission = 366 * 24h

// `fuel_g` includes the reserve, and `max_burn_g` is the most that the engine can use in one burn.
// The tolerance is how far off a burn's thrust may be, as far as trainees are told.
pub data Craft {
  dry_mass_g: DryMass,
  fuel_g: Grams,
  reserve_g: Grams,
  specific_impulse_s: SpecificImpulse,
  max_burn_g: BurnGrams,
  thrust_tolerance_percent: Tolerance? = none,
} where reserve_g <= fuel_g, "has a reserve that's more than its fuel"

pub Craft is Json { null_is_none = false }

// The parking orbit, and the time of the first closest approach at which the engine can be fired.
pub data Start { perigee_km: AltitudeKm, apogee_km: AltitudeKm, passage_at: Moment }
  where perigee_km <= apogee_km, "has its apogee below its perigee",
    year_1900 <= passage_at < year_3000, "must be in the years 1900 to 2999"

// The band of apogees that reach the Moon. Like the window, it includes both of its ends.
pub data Target { min_apogee_km: AltitudeKm, max_apogee_km: AltitudeKm }
  where min_apogee_km < max_apogee_km, "must have its minimum below its maximum"

pub data Window { opens_at: Moment, closes_at: Moment }
  where opens_at <= closes_at, "closes before it opens"

pub data Mission {
  craft: Craft,
  start: Start,
  target: Target,
  window: Window,
  tracking_passes: TrackingPasses,
}
  where start.apogee_km < target.min_apogee_km, "must start below its target",
    start.passage_at <= window.closes_at, "has a window that closes before its first passage",
    window.closes_at - start.passage_at <= longest_mission, "can last at most 366 days"

pub Mission is Json

pub fn Mission.tolerance(self) -> Tolerance? { @craft.thrust_tolerance_percent }

type BurnNumber = Int where 1 <= it <= 500
pub type ThrustPercent = Int where 0 <= it <= 200
type DurationPercent = Int where 0 <= it <= 100

// What goes wrong in one burn, counting from 1. `thrust_percent` scales the push that each gram
// gives. `duration_percent` cuts the burn short, and at 0 the engine never lights. No fault uses
// more fuel than was ordered, and the safety of the reserve rests on that.
pub data Fault {
  burn: BurnNumber,
  thrust_percent: ThrustPercent = 100,
  duration_percent: DurationPercent = 100,
}

pub Fault is Json

pub type Faults = List<Fault> where has_one_per_burn(it), "can have only one fault for each burn"

fn has_one_per_burn(faults: [Fault]) -> Bool {
  Set.of(faults.map(fault => fault.burn)).size == faults.size
}
