// The JSON that both instructors and trainees are sent.
import json { Json }
import ./mission { Mission }
import ./orbit { Km, Speed }
import ./plan { Plan, Style, end_of }
import ./probe { Phase, Probe }

// There's no apogee or period once the probe has left Earth's influence.
pub data ProbeView {
  phase: Phase,
  passage: Int,
  passage_at: Moment,
  perigee_speed_m_s: Speed,
  apogee_km: Km?,
  period_ms: Int?,
  fuel_g: Int,
}

pub ProbeView is Json

pub fn probe_view(mission: Mission, probe: Probe) -> ProbeView {
  path = probe.ellipse(mission)
  ProbeView {
    phase: probe.phase,
    passage: probe.passage,
    passage_at: probe.passage_at,
    perigee_speed_m_s: probe.speed,
    apogee_km: path?.apogee_km,
    period_ms: path?.period.ms(),
    fuel_g: probe.fuel_g,
  }
}

// A step begins at `passage`, and `apogee_km` is what it leaves.
pub data StepView {
  action: Text,
  fuel_g: Int? = none,
  orbits: Int? = none,
  delta_v_m_s: Speed? = none,
  passage: Int,
  passage_at: Moment,
  apogee_km: Km?,
  margin_percent: Int? = none,
}

// There are only margins if the mission has a tolerance.
pub data PlanView {
  style: Style,
  fuel_g: Int,
  departs_at: Moment,
  margin_percent: Int?,
  steps: List<StepView>,
}

pub PlanView is Json

pub fn plan_view(mission: Mission, from: Probe, plan: Plan) -> PlanView {
  require from.is_possible(mission)
  claim result.steps.size == plan.steps.size
  claim if plan.departs(mission, from) {
    mission.window.opens_at <= result.departs_at <= mission.window.closes_at
  }

  var probe = from, steps = List<StepView>()
  for done, step in plan.steps {
    invariant if end_of(plan.steps[..done], mission, from) is some(end) { end == probe }

    next = step.forecast(mission, probe)
    (passage, passage_at) = (probe.passage, probe.passage_at)
    apogee_km = next.ellipse(mission)?.apogee_km
    steps.push(match step {
      :burn(fuel_g) => {
        delta_v_m_s = next.speed - probe.speed
        margin_percent = plan.margins.get(probe.burns - from.burns)
        StepView {
          action: "burn",
          fuel_g,
          delta_v_m_s,
          passage,
          passage_at,
          apogee_km,
          margin_percent,
        }
      }
      :wait(orbits) => StepView { action: "wait", orbits, passage, passage_at, apogee_km }
    })

    probe = next
  }

  PlanView {
    style: plan.style,
    fuel_g: plan.fuel_g(),
    departs_at: probe.passage_at,
    margin_percent: mission.tolerance().map(tolerance => plan.margin(tolerance)),
    steps,
  }
}
