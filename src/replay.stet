// Flies a run's log again, which tells whoever has the faults where the real probe has been.
import ./mission { Fault, Mission }
import ./navigator { Entry, Navigator }
import ./probe { Probe }

// Where these decisions leave a probe whose engine has these faults.
pub spec fn probe_after(log: [Entry], mission: Mission, faults: [Fault]) -> Probe? {
  last = log.last() else return known_start(mission)
  before = try probe_after(log[..log.size - 1], mission, faults)
  if last.decision is :fly(step) { step.known_flown(mission, before, faults) } else { before }
}

// To a proof this is none if it panics, which lets `probe_after` call it.
fn known_start(mission: Mission) -> Probe? { Probe.parked(mission) }

// The probe after each entry of the log.
pub fn history(navigator: Navigator, faults: [Fault]) -> List<Probe> {
  claim result.size == navigator.log.size
  claim every i, probe in result {
    probe_after(navigator.log[..i + 1], navigator.mission, faults) == probe
  }

  var probe = Probe.parked(navigator.mission), probes = List<Probe>()
  for done, entry in navigator.log {
    invariant probe_after(navigator.log[..done], navigator.mission, faults) == probe
    invariant probes.size == done
    invariant every i, seen in probes {
      probe_after(navigator.log[..i + 1], navigator.mission, faults) == seen
    }

    if entry.decision is :fly(step) { probe = step.flown(navigator.mission, probe, faults) }
    probes.push(probe)
  }

  probes
}
