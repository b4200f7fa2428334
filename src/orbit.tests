import random

fn ellipse_of(perigee_km: AltitudeKm, apogee_km: Int) -> Ellipse {
  ellipse(perigee_km, perigee_speed(perigee_km, apogee_km)) else panic("it's bound")
}

test "a geostationary orbit takes a sidereal day" {
  expect F64(perigee_speed(35_786, 35_786)).is_near(3074.66, 0.01)
  expect ellipse_of(35_786, 35_786).period.float_seconds().is_near(86_164, 0.1)
}

test "the slowest orbit that a mission can have is an ellipse" {
  expect ellipse_of(900_000, 918_000).period > 2_400h
}

test "a circular orbit at any height is orbital, and one a little slower isn't" {
  for km in 100..=900_000 {
    speed = perigee_speed(km, km)
    expect is_orbital(km, speed) and not is_orbital(km, speed - 0.01)
  }
}

test "every parking orbit has a speed" (low_km: AltitudeKm, high_km: AltitudeKm) {
  found = ellipse_of(min(low_km, high_km), max(low_km, high_km))
  expect F64(found.apogee_km).is_near(F64(max(low_km, high_km)), 0.1)
}

test "a probe that's too fast has no orbit" {
  expect ellipse(250, 10_900) is not none
  expect ellipse(250, each(10_950, 10_967.01, 20_000)) is none  // It escapes from 10,967 m/s.
}

test "burning half of the mass gains ln 2 times the exhaust speed" {
  expect F64(delta_v(300, 2_000, 1_000, 100)).is_near(2039.2357, 0.001)
  expect F64(delta_v(300, 2_000, 1_000, 50)).is_near(1019.6178, 0.001)
  expect delta_v(300, 2_000, 0, 100) == 0
}

// The claims about a burn take `delta_v` as it is, so this checks it without a logarithm.
test "the speed gained is the sum of each gram's push" {
  (mass_g, burned_g) = each((2_000, 1), (270_000, 20_000), (20_000_000, 1), (101_000, 100_000))
  (specific_impulse_s, thrust_percent) = each((1, 1), (310, 87), (310, 100), (10_000, 200))
  exhaust = 9.80665 * F64(specific_impulse_s * thrust_percent) / 100
  var pushed = 0.0
  for gram in 0..burned_g { pushed += exhaust / (F64(mass_g - gram) - 0.5) }
  gained = delta_v(specific_impulse_s, mass_g, burned_g, thrust_percent)
  expect F64(gained).is_near(pushed, 1e-6 + pushed * 1e-7)
}

// Follows Newton's law in small steps from perigee to apogee, using none of Kepler's results.
// Returns the altitude there in km, and the seconds that it took.
fn integrate_to_apogee(perigee_km: Int, speed: F64) -> (F64, F64) {
  (gm, earth) = (398_600.4418, 6_378.137)
  var x = earth + F64(perigee_km), y = 0.0, vx = 0.0, vy = speed / 1000, seconds = 0.0
  loop {
    step = x.hypot(y).pow(1.5) / gm.sqrt() / 20_000
    x += vx * step / 2
    y += vy * step / 2
    pull = gm / x.hypot(y).powi(3)
    vx -= pull * x * step
    vy -= pull * y * step
    x += vx * step / 2
    y += vy * step / 2
    seconds += step
    if y < 0 { return (x.hypot(y) - earth, seconds - y / vy) }
  }
}

test "the apogee and the period agree with Newton's law" {
  (perigee_km, apogee_km) = each((100, 100), (250, 23_000), (170, 384_000), (36_000, 900_000))
  speed = perigee_speed(perigee_km, apogee_km)
  (reached_km, seconds) = integrate_to_apogee(perigee_km, F64(speed))
  found = ellipse_of(perigee_km, apogee_km)
  expect F64(found.apogee_km).is_near(F64(apogee_km), 0.02)
  expect F64(found.apogee_km).is_near(reached_km, 1)
  expect found.period.float_seconds().is_near(2 * seconds, 1)
}

// Half of the values are within a few bits or a few thousandths of a tie.
test "a speed is rounded just as `from_float` would round it" {
  var rng = random.new(1)
  for _ in 0..100_000 {
    units = F64(1e13).pow(rng.float())
    near_tie = units.floor() + 0.5 + (rng.float() - 0.5) * F64(1e-12).pow(rng.float()) / 100
    for value in [units / 1e6, near_tie / 1e6] {
      expect to_speed(value) == Speed.from_float(value, :half_even)
    }
  }
}

test "the formulas for many items give what those for one do" {
  var rng = random.new(1)
  for _ in 0..2_000 {
    (count, impulse_s) = (rng.between(0, 51), rng.between(1, 10_000))
    burns = List.filled_by(count, _ => {
      mass_g = rng.between(1_000, 20_000_000)
      (mass_g, rng.below(if rng.chance(0.5) { 3 } else { mass_g }))
    })

    expect delta_vs(impulse_s, burns)
      == burns.map(((mass_g, burned_g)) => Speed(delta_v(impulse_s, mass_g, burned_g, 100)))

    perigee_km = rng.between(100, 50_000)
    speeds = List.filled_by(count, _ => perigee_speed(perigee_km, rng.between(perigee_km, 900_000)))
    expect total_period(perigee_km, speeds).ms()
      == speeds.sum(speed => ellipse(perigee_km, speed)?.period.ms() else panic("it's in orbit"))
  }
}
