// Compares a finished run with the service's reference plan.
import json { Json }
import ./mission { Mission }
import ./navigator { Navigator }
import ./orbit { Km, Speed }
import ./plan { Plan }
import ./probe { Phase, Probe }
import ./views { PlanView }

pub type Outcome = departed | overshot | missed_window | abandoned

pub table outcome_of(phase: Phase) -> Outcome {
  :departed      => :departed
  :overshot      => :overshot
  :missed_window => :missed_window
  :orbiting      => :abandoned
}

pub data Totals {
  outcome: Outcome,
  departed_at: Moment?,
  apogee_km: Km?,
  burns: Int,
  delta_v_m_s: Speed,
  fuel_used_g: Int,
  reserve_used_g: Int,
}

pub Totals is Json

pub fn totals(mission: Mission, end: Probe) -> Totals {
  claim result.fuel_used_g + end.fuel_g == mission.craft.fuel_g and result.burns == end.burns
  claim (result.outcome is :departed) == (end.phase is :departed)
  claim (result.reserve_used_g > 0) == (end.fuel_g < mission.craft.reserve_g)

  Totals {
    outcome: outcome_of(end.phase),
    departed_at: if end.phase is :departed { end.passage_at } else { none },
    apogee_km: end.ellipse(mission)?.apogee_km,
    burns: end.burns,
    delta_v_m_s: end.speed - Probe.parked(mission).speed,
    fuel_used_g: mission.craft.fuel_g - end.fuel_g,
    reserve_used_g: max(mission.craft.reserve_g - end.fuel_g, 0),
  }
}

// What was flown, less the reference.
pub data Difference { fuel_g: Int, burns: Int, apogee_km: Km?, departure_ms: Int? }

pub data Debrief {
  flown: Totals,
  reference: Totals,
  difference: Difference,
  tracking_used: Int,
  reference_plan: PlanView,
}

pub Debrief is Json

// There's none until the run is over, and by then the estimate has been confirmed.
pub fn debrief(navigator: Navigator, reference_plan: Plan) -> Debrief? {
  claim (result is not none) == navigator.is_over()
  claim if result is some(report) {
    navigator.is_confirmed
      and report.flown == totals(navigator.mission, navigator.estimate)
      and (report.flown.outcome is :abandoned) == (navigator.estimate.phase is :orbiting)
      and report.tracking_used == navigator.log.count(entry => entry.decision is :track)
  }

  if not navigator.is_over() { return none }
  mission = navigator.mission
  var planned = Probe.parked(mission)
  for step in reference_plan.steps { planned = step.forecast(mission, planned) }

  (flown, reference) = (totals(mission, navigator.estimate), totals(mission, planned))
  Debrief {
    flown,
    reference,
    difference: Difference {
      fuel_g: flown.fuel_used_g - reference.fuel_used_g,
      burns: flown.burns - reference.burns,
      apogee_km: if (flown.apogee_km, reference.apogee_km) is (some(a), some(b)) {
        a - b
      } else {
        none
      },
      departure_ms: flown.departed_at.map(at => (at - planned.passage_at).ms()),
    },
    tracking_used: mission.tracking_passes - navigator.tracking_left,
    reference_plan: views.plan_view(mission, Probe.parked(mission), reference_plan),
  }
}
