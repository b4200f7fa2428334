// Two-body motion around Earth, and the rocket equation.
//
// Every burn is along the path at perigee, so the perigee never moves, and the speed there says
// all there is to say about the orbit. Floats stay inside the formulas: what comes out is a whole
// number, so states compare exactly.
import math { tau }

const earth_gm = 3.986004418e14  // m³/s²
const earth_radius_m = 6_378_137.0
const standard_gravity = 9.80665  // m/s²

// Beyond this distance the Sun's pull matters more, and we no longer call it an orbit of Earth.
const sphere_of_influence_m = 925_000_000.0

pub type Speed = Decimal(6)  // m/s
pub type Km = Decimal(3)

fn radius_m(altitude_km: Int) -> F64 { earth_radius_m + F64(altitude_km) * 1000 }

fn to_speed(m_per_s: F64) -> Speed {
  Speed.from_float(m_per_s, :half_even) else panic("a mission's ranges keep speeds finite")
}

pub fn perigee_speed(perigee_km: Int, apogee_km: Int) -> Speed {
  (near, far) = (radius_m(perigee_km), radius_m(apogee_km))
  to_speed((2 * earth_gm * far / (near * (near + far))).sqrt())
}

// The periods run from an orbit that skims the ground to one at the edge of Earth's influence.
pub data Ellipse { apogee_km: Km, period: Duration } where 1h <= period <= 2500h

// The orbit that this speed at perigee gives, or none if it leaves Earth's influence.
pub fn ellipse(perigee_km: Int, speed: Speed) -> Ellipse? {
  near = radius_m(perigee_km)
  inverse_axis = 2 / near - F64(speed) * F64(speed) / earth_gm
  if inverse_axis < 2 / (near + sphere_of_influence_m) { return none }

  axis = 1 / inverse_axis
  apogee_m = (2 * axis - near - earth_radius_m).round().to_int()
  period_ms = (tau * axis * (axis / earth_gm).sqrt() * 1000).round().to_int()
  Ellipse {
    apogee_km: Km.units(apogee_m else panic("a bound orbit has a finite size")),
    period: Duration.from_ms(period_ms else panic("a bound orbit has a finite period")),
  }
}

// The speed that a craft of `mass_g` gains by burning `burned_g` of it.
pub fn delta_v(specific_impulse_s: Int, mass_g: Int, burned_g: Int, thrust_percent: Int) -> Speed {
  require 0 <= burned_g < mass_g

  exhaust = standard_gravity * F64(specific_impulse_s) * F64(thrust_percent) / 100
  to_speed(exhaust * (F64(burned_g) / F64(mass_g - burned_g)).log1p())
}
