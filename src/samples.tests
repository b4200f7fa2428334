// The missions and the faults that the tests share.
import random
import time
import ./mission { BurnGrams, Craft, Fault, Mission, Start, Target, Tolerance, Window }

pub fn at(text: Str) -> Moment { time.parse(text) else panic("that's not a time") }

// README.md's mission. It takes four burns, and about 74 kg of the 82 kg that's usable.
pub fn lunar_mission() -> Mission {
  Mission {
    craft: Craft {
      dry_mass_g: 180_000,
      fuel_g: 90_000,
      reserve_g: 8_000,
      specific_impulse_s: 310,
      max_burn_g: 20_000,
    },
    start: Start { perigee_km: 250, apogee_km: 23_000, passage_at: at("2027-03-01T00:00:00Z") },
    target: Target { min_apogee_km: 370_000, max_apogee_km: 400_000 },
    window: Window { opens_at: at("2027-03-14T00:00:00Z"), closes_at: at("2027-03-14T12:00:00Z") },
    tracking_passes: 5,
  }
}

// README.md's faults.
pub const weak_first_burn = Fault { burn: 1, thrust_percent: 87 }
pub const two_faults: List<Fault> = [weak_first_burn, Fault { burn: 3, duration_percent: 60 }]

pub fn with_tolerance(percent: Tolerance, mission: Mission = lunar_mission()) -> Mission {
  Mission { ..mission, craft: Craft { ..mission.craft, thrust_tolerance_percent: percent } }
}

pub fn with_craft(max_burn_g: BurnGrams = 20_000, reserve_g: Int = 8_000) -> Mission {
  Mission { ..lunar_mission(), craft: Craft { ..lunar_mission().craft, max_burn_g, reserve_g } }
}

pub fn with_passes(tracking_passes: Int) -> Mission {
  Mission { ..lunar_mission(), tracking_passes }
}

pub fn with_window_at(
  opens_at: Str,
  closes_at: Str,
  mission: Mission = lunar_mission(),
) -> Mission {
  Mission { ..mission, window: Window { opens_at: at(opens_at), closes_at: at(closes_at) } }
}

// There's time to wait for 500 orbits, and the direct plan from there has five steps.
pub fn low_orbit_mission() -> Mission {
  base = lunar_mission()
  Mission {
    ..base,
    craft: Craft { ..base.craft, fuel_g: 400_000, max_burn_g: 100_000 },
    start: Start { ..base.start, apogee_km: 250 },
    window: Window { opens_at: at("2027-04-20T00:00:00Z"), closes_at: at("2027-04-20T12:00:00Z") },
  }
}

// One burn of 52,610 g would just reach its target, but as three burns that falls 4 m short.
pub fn mission_at_an_edge(closes_at: Str = "2027-03-02T22:30:00Z") -> Mission {
  base = lunar_mission()
  Mission {
    ..base,
    start: Start { ..base.start, perigee_km: 200, apogee_km: 36_600 },
    target: Target { min_apogee_km: 359_000, max_apogee_km: 400_000 },
    window: Window { opens_at: at("2027-03-02T00:00:00Z"), closes_at: at(closes_at) },
  }
}

// A mission in the style of the first one, with a tolerance. Not all of them can be planned.
pub fn drawn_mission(edit rng: random.Rng) -> Mission {
  base = lunar_mission()
  opens_at = base.start.passage_at + 1h * rng.between(100, 900)
  hours_open = rng.between(1, if rng.chance(0.8) { 48 } else { 400 })
  half_band_km = rng.between(2_000, 25_000)
  Mission {
    craft: Craft {
      ..base.craft,
      reserve_g: rng.between(0, 15_000),
      max_burn_g: rng.between(10_000, 40_000),
      thrust_tolerance_percent: rng.between(1, 10),
    },
    start: Start { ..base.start, apogee_km: rng.between(20_000, 60_000) },
    target: Target { min_apogee_km: 385_000 - half_band_km, max_apogee_km: 385_000 + half_band_km },
    window: Window { opens_at, closes_at: opens_at + 1h * hours_open },
    tracking_passes: rng.between(0, 10),
  }
}
