// Times the slowest decisions, which NOTES.md says take five seconds at most. It needs an optimized
// build and an idle machine, so it isn't in test/:
//
//     stet build slow/limits.stet && tmp/limits
import json
import /src/mission { Mission }
import /src/navigator { Navigator }

// Nearly every error in each of 50 burns is survived, but only after dozens of tries to hit the
// window. The second is the slowest that's known.
const known: List<Text> = [
  `
    {
      "craft": {
        "dry_mass_g": 2140550, "fuel_g": 10000000, "reserve_g": 0,
        "specific_impulse_s": 34, "max_burn_g": 201537, "thrust_tolerance_percent": 10
      },
      "start": {"perigee_km": 100, "apogee_km": 100, "passage_at": "2027-03-01T00:00:00Z"},
      "target": {"min_apogee_km": 2145, "max_apogee_km": 2149},
      "window": {"opens_at": "2028-02-29T22:43:09.315Z", "closes_at": "2028-02-29T22:43:09.320Z"},
      "tracking_passes": 500
    }
    `,
  `
    {
      "craft": {
        "dry_mass_g": 209072, "fuel_g": 10000000, "reserve_g": 0,
        "specific_impulse_s": 65, "max_burn_g": 166376, "thrust_tolerance_percent": 10
      },
      "start": {"perigee_km": 1887, "apogee_km": 2732, "passage_at": "2027-03-01T00:00:00Z"},
      "target": {"min_apogee_km": 11377, "max_apogee_km": 11378},
      "window": {"opens_at": "2028-02-27T07:04:31.848Z", "closes_at": "2028-02-27T07:04:31.857Z"},
      "tracking_passes": 500
    }
    `,
]

// How long it takes to plan after a wait of one orbit.
fn time_to_decide(mission: Mission) -> Duration {
  navigator = Navigator(mission)
  began = Clock.monotonic()
  plans = navigator.after_step(:wait(1)).offered()
  taken = Clock.monotonic() - began
  Console.print("{taken.ms()} ms for {plans.size} plans: {json.encode(mission)}")
  taken
}

fn main() -> u8 {
  missions = known.map(text => json.decode<Mission>(text))
  too_slow = missions.count(mission => time_to_decide(mission) > 5s)
  Console.print("{too_slow} of {missions.size} decisions took over five seconds")
  if too_slow == 0 { 0 } else { 1 }
}
