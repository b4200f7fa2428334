// How a burn really did. It's worked out from the measurements in a run's log, so it can't tell a
// trainee anything that tracking hasn't.
import json { Json }
import ./mission { Fault, Mission }
import ./navigator { Entry }
import ./orbit { Speed }
import ./probe { Probe }
import ./replay

// There's no percentage if no gain was expected.
pub data Achieved { fuel_g: Int, delta_v_m_s: Speed, percent_of_expected: Int? }
pub Achieved is Json

// What the real probe did at this entry, if it's a burn and the log shows that. Of several burns
// between two measurements, only the total is known.
pub fn achieved(mission: Mission, log: [Entry], index: Size) -> Achieved? {
  entry = log[index]
  if entry.decision is not :fly(:burn(_)) { return none }
  measured = log[index + try log[index..].find_where(later => later.is_confirmed)].estimate
  before = if index == 0 { Probe.parked(mission) } else { log[index - 1].estimate }
  expected = entry.estimate.speed - before.speed

  // The flight had already ended, so the probe ignored the order.
  if measured.burns <= before.burns { return figures(0, 0, expected) }

  was_confirmed = index == 0 or log[index - 1].is_confirmed
  if not was_confirmed or measured.burns != before.burns + 1 { return none }
  figures(before.fuel_g - measured.fuel_g, measured.speed - before.speed, expected)
}

fn figures(fuel_g: Int, gain: Speed, expected: Speed) -> Achieved {
  Achieved { fuel_g, delta_v_m_s: gain, percent_of_expected: percent_of(gain, expected) }
}

fn percent_of(gain: Speed, expected: Speed) -> Int? {
  claim (result is none) == (expected == 0)
  claim if expected > 0 and gain >= 0 and result is some(percent) {
    (2 * percent - 1) * expected.units <= 200 * gain.units < (2 * percent + 1) * expected.units
  }

  if expected == 0 { return none }
  gain.units.mul_div(100, expected.units, :half_up) else panic("a mission's ranges keep it small")
}

// These are the fuel that the real probe lost at this entry, and the speed that it gained.
pub spec fn Achieved.is_real(
  self,
  log: [Entry],
  index: Int,
  mission: Mission,
  faults: [Fault],
) -> Bool {
  before = replay.probe_after(log[..index], mission, faults) else return false
  after = replay.probe_after(log[..index + 1], mission, faults) else return false
  @fuel_g == before.fuel_g - after.fuel_g
    and @delta_v_m_s.units == after.speed.units - before.speed.units
}

pub proof fn is_never_a_guess(log: [Entry], index: Size, mission: Mission, faults: [Fault]) {
  require index < log.size, replay.is_faithful(log, mission, faults)
  claim if achieved(mission, log, index) returns shown and shown is some(burn) {
    burn.is_real(log, index, mission, faults)
  }

  if log[index..].find_where(later => later.is_confirmed) is some(ahead) {
    measured = index + ahead + 1
    replay.was_faithful(log, index, mission, faults)
    replay.was_faithful(log, measured, mission, faults)
    replay.only_burns_count(log[..measured], index + 1, mission, faults)
  }
}
