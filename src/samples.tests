// A mission that the tests share. It takes four burns, and about 74 kg of the 82 kg that's usable.
import time
import ./mission { Craft, Mission, Start, Target, Tolerance, Window }

pub fn at(text: Str) -> Moment { time.parse(text) else panic("that's not a time") }

pub fn lunar_mission() -> Mission {
  Mission {
    craft: Craft {
      dry_mass_g: 180_000,
      fuel_g: 90_000,
      reserve_g: 8_000,
      specific_impulse_s: 310,
      max_burn_g: 20_000,
    },
    start: Start { perigee_km: 250, apogee_km: 23_000, passage_at: at("2027-03-01T00:00:00Z") },
    target: Target { min_apogee_km: 370_000, max_apogee_km: 400_000 },
    window: Window { opens_at: at("2027-03-14T00:00:00Z"), closes_at: at("2027-03-14T12:00:00Z") },
    tracking_passes: 5,
  }
}

pub fn with_tolerance(percent: Tolerance, mission: Mission = lunar_mission()) -> Mission {
  Mission { ..mission, craft: Craft { ..mission.craft, thrust_tolerance_percent: percent } }
}
