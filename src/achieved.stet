// How a burn really did. It's worked out from the measurements in a run's log, so it can't tell a
// trainee anything that tracking hasn't.
import json { Json }
import ./mission { Mission }
import ./navigator { Entry }
import ./orbit { Speed }
import ./probe { Probe }

// There's no percentage if no gain was expected.
pub data Achieved { fuel_g: Int, delta_v_m_s: Speed, percent_of_expected: Int? }
pub Achieved is Json

// What the real probe did at this entry, if it's a burn and the log shows that. Of several burns
// between two measurements, only the total is known.
pub fn achieved(mission: Mission, log: [Entry], index: Size) -> Achieved? {
  entry = log[index]
  if entry.decision is not :fly(:burn(_)) { return none }
  measured = log[index + try log[index..].find_where(later => later.is_confirmed)].estimate
  before = if index == 0 { Probe.parked(mission) } else { log[index - 1].estimate }
  expected = entry.estimate.speed - before.speed

  // The flight had already ended, so the probe ignored the order.
  if measured.burns <= before.burns { return figures(0, 0, expected) }

  was_confirmed = index == 0 or log[index - 1].is_confirmed
  if not was_confirmed or measured.burns != before.burns + 1 { return none }
  figures(before.fuel_g - measured.fuel_g, measured.speed - before.speed, expected)
}

fn figures(fuel_g: Int, gain: Speed, expected: Speed) -> Achieved {
  Achieved { fuel_g, delta_v_m_s: gain, percent_of_expected: percent_of(gain, expected) }
}

fn percent_of(gain: Speed, expected: Speed) -> Int? {
  if expected == 0 { return none }
  gain.units.mul_div(100, expected.units, :half_up) else panic("a mission's ranges keep it small")
}
