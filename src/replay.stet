// Flies a run's log again, which tells whoever has the faults where the real probe has been.
//
// A finish counts as a coast only if it revealed a probe that had moved. The estimate before it
// can't say, since a saved run may be from a release in which no finish coasted.
import ./mission { Fault, Mission }
import ./navigator { Entry, Navigator }
import ./probe { Probe }

// Where these decisions leave a probe whose engine has these faults.
pub spec fn probe_after(log: [Entry], mission: Mission, faults: [Fault]) -> Probe? {
  last = log.last() else return parked_or_none(mission)
  before = try probe_after(log[..log.size - 1], mission, faults)
  match last.decision {
    :fly(step) => step.flown_or_none(mission, before, faults)
    :finish if last.estimate != before => coasted_or_none(mission, before)
    :track | :finish => before
  }
}

// Each confirmed entry has the real probe, and each entry counts its burns while it's orbiting.
pub spec fn is_faithful(log: [Entry], mission: Mission, faults: [Fault]) -> Bool {
  last = log.last() else return true
  real = probe_after(log, mission, faults) else return false
  (if last.is_confirmed { last.estimate == real })
    and (if real.phase is :orbiting { last.estimate.burns == real.burns })
    and is_faithful(log[..log.size - 1], mission, faults)
}

pub proof fn was_faithful(log: [Entry], count: Int, mission: Mission, faults: [Fault]) {
  require 0 <= count <= log.size, is_faithful(log, mission, faults)
  claim is_faithful(log[..count], mission, faults)

  if count < log.size { was_faithful(log[..log.size - 1], count, mission, faults) }
}

// From any entry on, the probe's fuel and speed only change with its count of burns.
pub proof fn only_burns_count(log: [Entry], count: Int, mission: Mission, faults: [Fault]) {
  require 0 <= count <= log.size
  claim if probe_after(log, mission, faults) is some(end) {
    probe_after(log[..count], mission, faults) is some(from)
      and end.burns >= from.burns
      and (if end.burns == from.burns { end.fuel_g == from.fuel_g and end.speed == from.speed })
      and if from.phase is not :orbiting { end == from }
  }

  if count < log.size {
    only_burns_count(log[..log.size - 1], count, mission, faults)
  }
}

// To a proof these are none if they panic, which lets `probe_after` call them.
fn parked_or_none(mission: Mission) -> Probe? { Probe.parked(mission) }
fn coasted_or_none(mission: Mission, from: Probe) -> Probe? { from.after_coast(mission) }

// The probe after each entry of the log.
pub fn history(navigator: Navigator, faults: [Fault]) -> List<Probe> {
  claim result.size == navigator.log.size
  claim every i, probe in result {
    probe_after(navigator.log[..i + 1], navigator.mission, faults) == probe
  }

  var probe = Probe.parked(navigator.mission), probes = List<Probe>()
  for done, entry in navigator.log {
    invariant probe_after(navigator.log[..done], navigator.mission, faults) == probe
    invariant probes.size == done
    invariant every i, seen in probes {
      probe_after(navigator.log[..i + 1], navigator.mission, faults) == seen
    }

    probe = match entry.decision {
      :fly(step) => step.flown(navigator.mission, probe, faults)
      :finish if entry.estimate != probe => probe.after_coast(navigator.mission)
      :track | :finish => probe
    }

    probes.push(probe)
  }

  probes
}
