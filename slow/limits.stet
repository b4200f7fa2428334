// Times the slowest decisions, which README.md says should take five seconds at most. It needs an
// optimized build and an idle machine, so it isn't in test/:
//
//     stet build slow/limits.stet && tmp/limits
import json
import random { Rng }
import /src/mission { Craft, Mission, Window }
import /src/navigator { Navigator }

// Nearly every error in each of 50 burns is survived, but only after dozens of tries to hit the
// window. The second is the slowest that's known.
const known: List<Text> = [
  `
    {
      "craft": {
        "dry_mass_g": 2140550, "fuel_g": 10000000, "reserve_g": 0,
        "specific_impulse_s": 34, "max_burn_g": 201537, "thrust_tolerance_percent": 10
      },
      "start": {"perigee_km": 100, "apogee_km": 100, "passage_at": "2027-03-01T00:00:00Z"},
      "target": {"min_apogee_km": 2145, "max_apogee_km": 2149},
      "window": {"opens_at": "2028-02-29T22:43:09.315Z", "closes_at": "2028-02-29T22:43:09.320Z"},
      "tracking_passes": 500
    }
    `,
  `
    {
      "craft": {
        "dry_mass_g": 209072, "fuel_g": 10000000, "reserve_g": 0,
        "specific_impulse_s": 65, "max_burn_g": 166376, "thrust_tolerance_percent": 10
      },
      "start": {"perigee_km": 1887, "apogee_km": 2732, "passage_at": "2027-03-01T00:00:00Z"},
      "target": {"min_apogee_km": 11377, "max_apogee_km": 11378},
      "window": {"opens_at": "2028-02-27T07:04:31.848Z", "closes_at": "2028-02-27T07:04:31.857Z"},
      "tracking_passes": 500
    }
    `,
]

// Slow missions have windows that few tries hit. This keeps that so, by making the window longer as
// it makes the craft lighter, and varies the time, the number of burns and the passes.
fn drawn_like(base: Mission, edit rng: Rng) -> Mission {
  (craft, window) = (base.craft, base.window)
  lighter = if rng.chance(0.5) { 1 } else { rng.between(2, 100) }
  length = (window.closes_at - window.opens_at) * lighter * rng.between(1, 6) / 2
  closes_at = window.closes_at - 1s * rng.between(0, 5_000_000)
  Mission {
    ..base,
    craft: Craft {
      ..craft,
      dry_mass_g: craft.dry_mass_g / lighter,
      fuel_g: craft.fuel_g / lighter,
      max_burn_g: craft.max_burn_g * rng.between(980, 1_050) / 1_000 / lighter,
    },
    window: Window { opens_at: closes_at - Duration.from_ms(length.ms()), closes_at },
    tracking_passes: if rng.chance(0.8) { 500 } else { rng.between(0, 50) },
  }
}

// How long it takes to plan after a wait of one orbit.
fn time_to_decide(mission: Mission) -> Duration {
  navigator = Navigator(mission)
  began = Clock.monotonic()
  plans = navigator.after_step(:wait(1)).offered()
  taken = Clock.monotonic() - began
  Console.print("{taken.ms()} ms for {plans.size} plans: {json.encode(mission)}")
  taken
}

fn main() -> u8 {
  var missions = known.map(text => json.decode<Mission>(text)), rng = random.new(1)
  for i in 0..60 {
    missions.push(drawn_like(missions[i % known.size], edit rng))
  }

  too_slow = missions.count(mission => time_to_decide(mission) > 5s)
  Console.print("{too_slow} of {missions.size} decisions took over five seconds")
  if too_slow == 0 { 0 } else { 1 }
}
