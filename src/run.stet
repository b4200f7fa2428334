// One flight of a mission: the real probe and its faults, beside what the trainee knows.
//
// The real probe and the faults are private, and nothing here returns them. Keep it that way, and
// keep this module small.
part run_proofs

import server/store
import ./mission { Fault, Mission }
import ./navigator { Decision, Detail, Entry, Navigator, Opening }
import ./plan { Step }
import ./probe { Probe, most_orbits }
import ./replay

pub type Run { pub readonly navigator: Navigator, actual: Probe, faults: List<Fault> }
  // The trainee never counts on fuel that isn't there.
  claim @navigator.estimate.fuel_g <= @actual.fuel_g <= @navigator.mission.craft.fuel_g
  claim if @navigator.is_confirmed { @navigator.estimate == @actual }
  claim @actual.is_possible(@navigator.mission)
  claim @navigator.tracking_left >= 0

pub Run is store.Row

// The real probe is just where the log's decisions took it, the log's measurements are of that
// probe, and every plan on offer can be flown. These can't be the type's claims, which are tested
// whenever a saved run is read.
pub spec fn Run.is_valid(self) -> Bool {
  replay.probe_after(@navigator.log, @navigator.mission, @faults) == @actual
    and replay.is_faithful(@navigator.log, @navigator.mission, @faults)
    and (if @actual.phase is :orbiting { @navigator.estimate.burns == @actual.burns })
    and @navigator.plans_are_flyable_in_turns_left()
}

// For claims. Code can't call a spec function.
pub spec fn Run.real_probe(self) -> Probe { @actual }

pub fn Run.has_faults(self, faults: [Fault]) -> Bool { @faults == faults }

pub fn Run.new(mission: Mission, faults: [Fault], opening: Opening? = none) -> Run uses nothing {
  claim result.is_valid() and result.has_faults(faults)
  claim result.navigator == Navigator(mission)
  claim result.navigator.mission == mission and result.navigator.log.is_empty()

  navigator = if opening is some(made) and made.navigator.mission == mission {
    made.navigator
  } else {
    Navigator(mission)
  }

  Run { navigator, actual: Probe.parked(mission), faults }
}

// Fails with a Refusal. It can't read a clock or draw a random number, so it replays exactly.
pub fn Run.after(take self, decision: Decision, detail: Detail = :everything) -> Run uses nothing {
  claim fails == (@navigator.refusal(decision) is not none)
  claim if succeeds and @is_valid() { result.is_valid() }
  claim if succeeds and detail is :everything { result.navigator.has_current_margins() }
  claim if succeeds {
    result.faults == @faults
      and result.navigator.mission == @navigator.mission
      and result.navigator.log
        == @navigator.log + [
          Entry {
            decision,
            estimate: result.navigator.estimate,
            is_confirmed: result.navigator.is_confirmed,
          },
        ]
  }

  // A burn moves the real probe on by one passage, and a wait by the number asked. A finish moves
  // it to the end of its flight if the trainee thought that had come. Nothing else moves it.
  claim if succeeds {
    match (@actual.phase, decision) {
      (:orbiting, :fly(:burn(_))) => result.actual.has_coasted(@actual, @navigator.mission, 1)
      (:orbiting, :fly(:wait(orbits))) =>
        result.actual.has_coasted(@actual, @navigator.mission, orbits)
      (:orbiting, :finish) if @navigator.estimate.phase is not :orbiting =>
        result.actual.has_coasted(@actual, @navigator.mission, most_orbits)
      else => result.actual == @actual
    }
  }

  claim if succeeds and decision is :finish and @navigator.estimate.phase is not :orbiting {
    result.actual.phase is not :orbiting
  }

  claim if succeeds and @actual.phase is :orbiting and result.actual.phase is :departed {
    result.actual.has_met(@navigator.mission)
  }

  claim if succeeds and decision is not :fly(_) { result.navigator.estimate == result.actual }
  claim if succeeds and decision is not :track {
    result.navigator.tracking_left == @navigator.tracking_left
  }

  claim if succeeds {
    match decision {
      :fly(:burn(grams)) if @actual.phase is :orbiting =>
        result.actual.has_burned(@actual, @navigator.mission.craft, grams, @faults)
      else => result.actual.fuel_g == @actual.fuel_g
        and result.actual.speed == @actual.speed
        and result.actual.burns == @actual.burns
    }
  }

  // Whatever the fault, fuel never appears, no more goes than was ordered, and speed is never free.
  claim if succeeds {
    ordered_g = if decision is :fly(:burn(grams)) { Int(grams) } else { 0 }
    0 <= @actual.fuel_g - result.actual.fuel_g <= ordered_g
      and result.actual.speed >= @actual.speed
      and if result.actual.speed > @actual.speed { result.actual.fuel_g < @actual.fuel_g }
  }

  if @navigator.refusal(decision) is some(refusal) { fail refusal }
  actual = @moved(@actual, @navigator.estimate, decision)
  Run { navigator, faults, .. } = take self
  match decision {
    :fly(step) => Run { navigator: navigator.after_step(step, detail), actual, faults }
    :track | :finish => Run {
      navigator: navigator.after_fix(decision, actual, detail),
      actual,
      faults,
    }
  }
}

// Whether this is the earlier run, flown on: it has the same mission and faults, all of that log,
// and the real probe that the decisions since then lead to. A run that's over is only followed by
// itself.
pub fn Run.follows(self, earlier: Run) -> Bool {
  claim if earlier.navigator.is_over() { result == (self == earlier) }
  claim if result {
    @faults == earlier.faults and @navigator.follows(earlier.navigator)
  }

  claim if not earlier.navigator.is_over()
      and @faults == earlier.faults
      and @navigator.follows(earlier.navigator)
      and @navigator.turn() == earlier.navigator.turn() + 1 {
    decision = @navigator.log[earlier.navigator.log.size].decision
    result == (@actual == @moved(earlier.actual, earlier.navigator.estimate, decision))
  }

  if earlier.navigator.is_over() { return self == earlier }
  if @faults != earlier.faults or not @navigator.follows(earlier.navigator) { return false }
  since = @navigator.log[earlier.navigator.log.size..]
  var probe = earlier.actual, estimate = earlier.navigator.estimate
  for entry in since {
    probe = @moved(probe, estimate, entry.decision)
    estimate = entry.estimate
  }

  probe == @actual
}

// Where a decision leaves the real probe. `estimate` is what the trainee believed as they made it.
fn Run.moved(self, probe: Probe, estimate: Probe, decision: Decision) -> Probe {
  match decision {
    :fly(step) => step.flown(@navigator.mission, probe, @faults)
    :finish if estimate.phase is not :orbiting => probe.after_coast(@navigator.mission)
    :track | :finish => probe
  }
}
