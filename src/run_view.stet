// A run as its trainee is sent it. It's made from the Navigator, and never from the Run.
import json { Json }
import ./achieved { Achieved }
import ./advice
import ./debrief { Debrief }
import ./mission { BurnGrams, Mission }
import ./navigator { Decision, Navigator }
import ./orbit { Speed }
import ./plan { Plan }
import ./probe { Orbits }
import ./views { PlanView, ProbeView }

pub data BurnOrder { fuel_g: BurnGrams }
pub data WaitOrder { orbits: Orbits = 1 }

// A decision in JSON, as in {"action":"burn","fuel_g":20000}.
pub type Order = burn(BurnOrder) | wait(WaitOrder) | track | finish
pub Order is Json { tag = :member("action") }

pub fn Order.decision(self) -> Decision {
  match self {
    :burn(burn) => :fly(:burn(burn.fuel_g))
    :wait(wait) => :fly(:wait(wait.orbits))
    :track => :track
    :finish => :finish
  }
}

pub fn order_for(decision: Decision) -> Order {
  match decision {
    :fly(:burn(fuel_g)) => :burn(BurnOrder { fuel_g })
    :fly(:wait(orbits)) => :wait(WaitOrder { orbits })
    :track => :track
    :finish => :finish
  }
}

pub data AdviceView { decision: Order, reason: Text, is_risky: Bool? }

pub data EntryView {
  turn: Int,
  decision: Order,
  is_confirmed: Bool,
  estimate: ProbeView,
  achieved: Achieved?,
}

pub data RunView {
  id: Text,
  title: Text,
  mission: Mission,
  turn: Int,
  is_over: Bool,
  tracking_left: Int,
  is_confirmed: Bool,
  estimate: ProbeView,
  advice: AdviceView?,
  plans: List<PlanView>,
  debrief: Debrief?,
  log: List<EntryView>,
}

pub RunView is Json

pub fn run_view(id: Str, title: Str, reference: Plan, navigator: Navigator) -> RunView {
  mission = navigator.mission
  RunView {
    id,
    title,
    mission,
    turn: navigator.turn(),
    is_over: navigator.is_over(),
    tracking_left: navigator.tracking_left,
    is_confirmed: navigator.is_confirmed,
    estimate: views.probe_view(mission, navigator.estimate),
    advice: advice.advice(navigator).map(next => AdviceView {
      decision: order_for(next.decision),
      reason: next.reason,
      is_risky: advice.is_risky(navigator),
    }),
    plans: plan_views(navigator),
    debrief: debrief.debrief(navigator, reference),
    log: List.filled_by(navigator.log.size, i => entry_view(navigator, i)),
  }
}

fn plan_views(navigator: Navigator) -> List<PlanView> {
  // This supposes nothing of the run, so it holds whichever release saved it.
  claim every shown in result { shown.steps.size <= navigator.turns_left() }

  claim result.size == navigator.offered().size
  claim if navigator.plans_are_flyable_in_turns_left() {
    window = navigator.mission.window
    every shown in result { window.opens_at <= shown.departs_at <= window.closes_at }
  }

  navigator.offered().map(plan => views.plan_view(navigator.mission, navigator.estimate, plan))
}

fn entry_view(navigator: Navigator, index: Int) -> EntryView {
  entry = navigator.log[index]
  EntryView {
    turn: index + 1,
    decision: order_for(entry.decision),
    is_confirmed: entry.is_confirmed,
    estimate: views.probe_view(navigator.mission, entry.estimate),
    achieved: if navigator.shows_achieved() {
      achieved.achieved(navigator.mission, navigator.log, index)
    } else {
      none
    },
  }
}

// `if_weak` and `if_strong` are for the two ends of the tolerance, if there is one.
pub data Preview {
  delta_v_m_s: Speed,
  touches_reserve: Bool,
  estimate: ProbeView,
  if_weak: ProbeView?,
  if_strong: ProbeView?,
  plans: List<PlanView>,
}

pub Preview is Json

// What the trainee would be shown after this burn.
pub fn preview(navigator: Navigator, fuel_g: BurnGrams) -> Preview {
  (mission, from) = (navigator.mission, navigator.estimate)
  next = navigator.after_step(:burn(fuel_g))
  Preview {
    delta_v_m_s: next.estimate.speed - from.speed,
    touches_reserve: fuel_g > plan.spare_fuel_g(mission, from),
    estimate: views.probe_view(mission, next.estimate),
    if_weak: mission.tolerance()
      .map(most => views.probe_view(mission, from.after_error(mission, fuel_g, -most))),
    if_strong: mission.tolerance()
      .map(most => views.probe_view(mission, from.after_error(mission, fuel_g, most))),
    plans: plan_views(next),
  }
}
