// What's proved of a run, beyond its own claims. This is a part so that it can name the real probe
// and the faults. None of it runs.
part of run

import ./achieved
import ./advice
import ./debrief
import ./plan { Plan }

// Whatever the faults and the real probes are, trainees who knew the same still know the same after
// a burn or a wait.
pub proof fn flying_reveals_nothing(a: Run, b: Run, step: Step) {
  require a.navigator == b.navigator

  claim if a.after(:fly(step)) returns next_a and b.after(:fly(step)) returns next_b {
    next_a.navigator == next_b.navigator
  }
}

// Tracking reveals the probe as it is now, and nothing of the faults that are still to come.
pub proof fn tracking_reveals_only_the_probe(a: Run, b: Run, decision: Decision) {
  require a.navigator == b.navigator and a.actual == b.actual

  claim if a.after(decision) returns next_a and b.after(decision) returns next_b {
    next_a.navigator == next_b.navigator
  }
}

// A burn that's advised leaves the reserve in the real tank.
pub proof fn advice_spares_the_reserve(run: Run) {
  claim if advice.advice(run.navigator)?.decision is some(:fly(:burn(grams))) {
    if run.after(:fly(:burn(grams))) returns next {
      next.actual.fuel_g >= run.navigator.mission.craft.reserve_g
    }
  }
}

// So does all of any plan that's offered, since no burn uses more than was ordered.
pub proof fn plans_spare_the_reserve(run: Run) {
  claim every plan in run.navigator.offered() {
    plan.fuel_g() == 0 or run.actual.fuel_g - plan.fuel_g() >= run.navigator.mission.craft.reserve_g
  }
}

// There's a debrief once the run is over, and what it says was flown is true of the real probe.
pub proof fn debrief_is_of_the_real_probe(run: Run, reference: Plan) {
  claim if debrief.debrief(run.navigator, reference) returns report {
    (report is not none) == run.navigator.is_over()
      and (report is none or report?.flown == debrief.totals(run.navigator.mission, run.actual))
  }
}

// Whatever the faults, a burn's `achieved` is what the real probe did in that one burn.
pub proof fn achieved_is_of_the_real_probe(run: Run, index: Size) {
  require run.is_valid(), index < run.navigator.log.size

  claim if achieved.achieved(run.navigator.mission, run.navigator.log, index) returns shown
      and shown is some(burn) {
    burn.is_real(run.navigator.log, index, run.navigator.mission, run.faults)
  }

  achieved.is_never_a_guess(run.navigator.log, index, run.navigator.mission, run.faults)
}

// A trainee is only said to have given up if they finished while they thought it was still
// orbiting.
pub proof fn only_giving_up_is_abandoning(run: Run, decision: Decision, reference: Plan) {
  claim if run.after(decision) returns next
      and debrief.debrief(next.navigator, reference) returns report
      and report?.flown.outcome == :abandoned {
    decision is :finish and run.navigator.estimate.phase is :orbiting
  }
}

// In earlier releases, every finish revealed the probe where it was. Such a run's history leaves it
// there, whatever its trainee had believed.
pub proof fn finish_in_place_stays_in_place(run: Run, finished: Navigator) {
  require run.is_valid(), finished.mission == run.navigator.mission
  require finished.log
    == run.navigator.log + [Entry { decision: :finish, estimate: run.actual, is_confirmed: true }]

  claim if replay.history(finished, run.faults) returns probes { probes.last() == run.actual }
}

// However much longer a run goes on, its history has the real probe as it was at this turn.
pub proof fn history_is_of_the_real_probe(run: Run, later: Navigator) {
  require run.is_valid(), not run.navigator.log.is_empty(), later.follows(run.navigator)

  claim if replay.history(later, run.faults) returns probes {
    probes[run.navigator.log.size - 1] == run.actual
  }
}
