import random
import ./flights { burn, flown }
import ./mission { Craft, Fault }
import ./navigator { Decision }
import ./run { Run }
import ./samples { lunar_mission, weak_first_burn }

fn reports(run: Run) -> List<Achieved?> {
  (mission, log) = (run.navigator.mission, run.navigator.log)
  List.filled_by(log.size, i => achieved(mission, log, i))
}

// What a burn of 20,000 g does under `weak_first_burn`.
const weak_report = Achieved { fuel_g: 20_000, delta_v_m_s: 203.550679, percent_of_expected: 87 }

test "a burn is only reported once tracking or a finish has measured it" {
  unmeasured = [burn(20_000), :fly(:wait(2))]
  expect reports(flown([weak_first_burn], unmeasured)) == [none, none]
  expect reports(flown([weak_first_burn], [burn(20_000), :fly(:wait(2)), each(:track, :finish)]))
    == [weak_report, none, none]
}

test "burns that are measured together aren't reported, and those on either side are" {
  run = flown(
    [weak_first_burn],
    [burn(20_000), :track, burn(100), :fly(:wait(1)), burn(100), :track, burn(100), :finish],
  )

  shown = reports(run)
  expect shown[..6] == [weak_report, none, none, none, none, none]
  expect shown[6]?.fuel_g == 100 and shown[6]?.percent_of_expected == 100
}

test "a burn after the flight ended unseen shows zeros, and doesn't hide the one that ended it" {
  hot = [1, 2].map(number => Fault { burn: number, thrust_percent: 200 })
  full = burn(20_000)
  zeros = Achieved { fuel_g: 0, delta_v_m_s: 0, percent_of_expected: 0 }
  expect reports(flown(hot, [full, full, full])) == [none, none, none]
  expect reports(flown(hot, [full, full, full, :track])) == [none, none, zeros, none]

  shown = reports(flown(hot, [full, :track, full, full, :track]))
  expect shown[2]?.fuel_g == 20_000 and shown[2]?.percent_of_expected == 200 and shown[3] == zeros
}

test "a percentage is the nearest whole number, with a half rounded up" {
  expect percent_of(0.864999, 1) == 86 and percent_of(0.865, 1) == 87
  expect percent_of(0.875, 1) == 88 and percent_of(2.5, 1) == 250
  expect percent_of(each(0, 0.000001), 0) is none
}

// The model flies its own probe, and holds back each burn's figures until there's a measurement.
test "drawn runs report what a model of the real probe did, and every burn that can be told apart" {
  var rng = random.new(1), alone = 0, together = 0, ignored = 0
  base = lunar_mission()
  mission = Mission { ..base, craft: Craft { ..base.craft, max_burn_g: 50_000 } }
  for _ in 0..1_000 {
    faults = List.filled_by(rng.below(6), i => Fault {
      burn: i + 1,
      thrust_percent: rng.between(0, 200),
      duration_percent: if rng.chance(0.3) { rng.between(0, 100) } else { 100 },
    })

    var run = Run(mission, faults), real = Probe.parked(mission), wanted = List<Achieved?>()
    var held = List<(Int, Bool, Achieved)>()
    while not run.navigator.is_over() {
      decision: Decision = match rng.below(20) {
        0 => :finish
        1..=6 => :track
        7..=9 => :fly(:wait(rng.between(1, 15)))
        else => burn(rng.between(1, if rng.chance(0.2) { 10 } else { 50_000 }))
      }

      believed = run.navigator.estimate
      run = run.after(decision) catch _ { continue }
      if decision is :fly(step) {
        next = step.flown(mission, real, faults)
        if step is :burn(grams) {
          gain = next.speed - real.speed
          expected = believed.speed_gained(mission, grams).units
          held.push(
            (
              wanted.size,
              real.phase is :orbiting,
              Achieved {
                fuel_g: real.fuel_g - next.fuel_g,
                delta_v_m_s: gain,
                percent_of_expected: (200 * gain.units + expected) / (2 * expected),
              },
            )
          )
        }

        real = next
      } else {
        fired = held.count(((_, has_fired, _)) => has_fired)
        for (index, has_fired, truth) in held {
          if not has_fired or fired == 1 { wanted[index] = truth }
          if not has_fired { ignored += 1 } else if fired == 1 { alone += 1 } else { together += 1 }
        }

        held.clear()
      }

      wanted.push(none)
      expect reports(run) == wanted
    }
  }

  expect alone > 100 and together > 100 and ignored > 20
}
