// Two-body motion around Earth, and the rocket equation.
//
// Every burn is along the path at perigee, so the perigee never moves, and the speed there says
// all there is to say about the orbit. Floats stay inside the formulas: what comes out is a whole
// number, so states compare exactly.
import math { tau }
import ./mission { AltitudeKm }

const earth_gm = 3.986004418e14  // m³/s²
const earth_radius_m = 6_378_137.0
const standard_gravity = 9.80665  // m/s²

// Beyond this distance the Sun's pull matters more, and we no longer call it an orbit of Earth.
const sphere_of_influence_m = 925_000_000.0

pub type Speed = Decimal(6)          // m/s
pub type Gain = Speed where it >= 0  // The engine can't brake.
pub type Km = Decimal(3)

fn radius_m(altitude_km: Int) -> F64 { earth_radius_m + F64(altitude_km) * 1000 }

inline fn to_speed(value: F64) -> Speed {
  // `from_float` is slow, and only differs from plain rounding near a tie.
  nearest = (value * 1e6).round()
  if (value * 1e6 - nearest).abs() < 0.499 and nearest.to_int(0, 1 << 40) is some(units) {
    return Speed.units(units)
  }

  Speed.from_float(value, :half_even) else panic("a mission's ranges keep speeds finite")
}

// The prover can follow this, and can't follow `F64(speed)`.
fn m_per_s(speed: Speed) -> F64 { F64(speed.units) / 1e6 }

// Whether this is at least the speed of a circular orbit at that height, with room for rounding.
pub fn is_orbital(perigee_km: AltitudeKm, speed: Speed) -> Bool {
  claim if result { speed >= 600 }

  speed > 0 and m_per_s(speed) * m_per_s(speed) * radius_m(perigee_km) >= 0.999_999 * earth_gm
}

pub proof fn faster_is_orbital(perigee_km: AltitudeKm, slower: Speed, faster: Speed) {
  require slower <= faster

  claim if is_orbital(perigee_km, slower) { is_orbital(perigee_km, faster) }
}

pub fn perigee_speed(perigee_km: AltitudeKm, apogee_km: Int) -> Speed {
  claim is_orbital(perigee_km, result) and ellipse(perigee_km, result) is not none

  (near, far) = (radius_m(perigee_km), radius_m(apogee_km))
  speed = to_speed((2 * earth_gm * far / (near * (near + far))).sqrt())
  if not is_orbital(perigee_km, speed) or ellipse(perigee_km, speed) is none {
    panic("an apogee is between its perigee and the edge of Earth's influence")
  }

  speed
}

// The periods run from an orbit that skims the ground to one at the edge of Earth's influence.
pub data Ellipse { apogee_km: Km, period: Duration } where 1h <= period <= 2500h

// The orbit that this speed at perigee gives, or none if it leaves Earth's influence.
pub fn ellipse(perigee_km: AltitudeKm, speed: Speed) -> Ellipse? {
  require is_orbital(perigee_km, speed)
  claim never panics

  near = radius_m(perigee_km)
  inverse_axis = 2 / near - m_per_s(speed) * m_per_s(speed) / earth_gm
  if inverse_axis < 2 / (near + sphere_of_influence_m) { return none }

  prove 6.4e6 <= near <= 9.1e8
  prove inverse_axis >= 1.09e-9
  prove inverse_axis * near <= 1.03
  prove inverse_axis <= 1.7e-7
  axis = 1 / inverse_axis
  prove 5.8e6 <= axis <= 9.2e8
  prove 1.2e-4 <= (axis / earth_gm).sqrt() <= 1.52e-3
  prove 3.7e6 <= tau * axis * (axis / earth_gm).sqrt() * 1000 <= 8.9e9
  apogee_m = (2 * axis - near - earth_radius_m).round().to_int()
  period_ms = (tau * axis * (axis / earth_gm).sqrt() * 1000).round().to_int()
  Ellipse {
    apogee_km: Km.units(apogee_m else panic("a bound orbit has a finite size")),
    period: Duration.from_ms(period_ms else panic("a bound orbit has a finite period")),
  }
}

// The sum of the periods that `ellipse` gives for these speeds, each of which must have one.
//
// This and `delta_vs` are where the planner spends its time. Each has a short loop for each stage,
// which is several times as fast as a call of `ellipse` or `delta_v` for each item.
pub simd fn total_period(perigee_km: AltitudeKm, speeds: [Speed]) -> Duration {
  near = radius_m(perigee_km)
  periods = speeds.map(speed => {
    axis = 1 / (2 / near - m_per_s(speed) * m_per_s(speed) / earth_gm)
    (tau * axis * (axis / earth_gm).sqrt() * 1000).round()
  })

  Duration.from_ms(periods.sum(ms => ms.to_int() else panic("a bound orbit has a finite period")))
}

inline fn exact_gain(
  specific_impulse_s: Int,
  mass_g: Int,
  burned_g: Int,
  thrust_percent: Int,
) -> F64 {
  exhaust = standard_gravity * F64(specific_impulse_s) * F64(thrust_percent) / 100
  exhaust * (F64(burned_g) / F64(mass_g - burned_g)).log1p()
}

// The speed that a craft of `mass_g` gains by burning `burned_g` of it.
pub fn delta_v(specific_impulse_s: Int, mass_g: Int, burned_g: Int, thrust_percent: Int) -> Gain {
  require 0 <= burned_g < mass_g
  claim if burned_g == 0 or thrust_percent == 0 { result == 0 }

  if burned_g == 0 or thrust_percent == 0 { return 0 }
  to_speed(exact_gain(specific_impulse_s, mass_g, burned_g, thrust_percent))
}

// `delta_v` of a sound engine, for each pair of a mass and the grams of it that are burned.
pub simd fn delta_vs(specific_impulse_s: Int, burns: [(Int, Int)]) -> List<Speed> {
  burns
    .map(((mass_g, burned_g)) => exact_gain(specific_impulse_s, mass_g, burned_g, 100))
    .map(gain => to_speed(gain))
}

// The grams that gain this speed for a craft that's left with `mass_g`. It may be infinite.
pub fn fuel_for(specific_impulse_s: Int, mass_g: Int, gain: Speed) -> F64 {
  F64(mass_g) * (m_per_s(gain) / (standard_gravity * F64(specific_impulse_s))).expm1()
}
