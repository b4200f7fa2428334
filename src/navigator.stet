// All that a trainee knows about a run. This module can't see the faults or the real probe, and
// learns of them only through the measurement that `after_fix` is handed.
import server/store
import ./budget { Budget }
import ./margin { Outlook }
import ./mission { Mission }
import ./offer
import ./plan { Plan, Step, Style }
import ./planner
import ./probe { Probe }

// `finish` ends the run with one last tracking pass, which is free. If the estimate says that the
// flight has ended, the real probe first coasts on until it has.
pub type Decision = fly(Step) | track | finish

// A decision, and what the trainee knew once it was carried out.
pub data Entry { decision: Decision, estimate: Probe, is_confirmed: Bool }

// What has to be worked out after a decision. A demonstration takes all of the advice and is only
// shown at its end, so while it follows a plan it needs no margins and no guarded alternative.
pub type Detail = everything | next_decision

// This bounds the size of a stored run. The trainee can always finish.
const most_turns = 500

// The estimate is the last measurement, carried forward as if the engine were sound. It's
// confirmed if there's been no burn since. The plans start from it, and other modules only see
// those that are `offered`. `is_following` says that the first is the rest of a plan that the
// trainee has taken up.
// Each decision sets `has_achieved`, so it's false if the last was in a release without `achieved`.
pub type Navigator {
  pub readonly mission: Mission,
  pub readonly estimate: Probe,
  pub readonly is_confirmed: Bool = true,
  pub readonly tracking_left: Int,
  plans: List<Plan>,
  pub readonly log: List<Entry> = [],
  is_following: Bool = false,
  has_achieved: Bool = false,
}
  claim @estimate.is_possible(@mission)
  claim if @log.last()?.decision == :finish { @is_confirmed }
  claim @tracking_left == @mission.tracking_passes - @log.count(entry => entry.decision is :track)
  claim every plan in @plans {
    @estimate.phase is :orbiting and plan.is_within_limits(@mission, @estimate)
  }

pub Navigator is store.Row

// The type's claims have only a part of this, since they're tested whenever a saved run is read.
pub spec fn Navigator.plans_are_flyable_in_turns_left(self) -> Bool {
  every plan in @plans { plan.is_flyable_in(@turns_left(), @mission, @estimate) }
}

// No plan on offer has margins that were worked out for an earlier turn, and all but one that's
// being followed are listed by them.
pub spec fn Navigator.has_current_margins(self) -> Bool {
  outlook = @outlook() else return true
  if @is_over() { return true }
  offer.is_in_order(@plans, outlook.tolerance, @is_following)
    and every plan in @plans { outlook.has_rated(plan) }
}

spec fn Navigator.recommends(self, style: Style, steps: [Step]) -> Bool {
  @plans.first() is some(plan) and plan.style == style and plan.steps == steps
}

pub fn Navigator.new(mission: Mission) -> Navigator {
  claim result.plans_are_flyable_in_turns_left()
    and result.mission == mission
    and result.log.is_empty()
  claim result.has_current_margins()

  estimate = Probe.parked(mission)
  plans = planner.plans(mission, estimate)
  Navigator { mission, estimate, tracking_left: mission.tracking_passes, plans }.with_new_offer(
    :everything
  )
}

// A new run's navigator that was made ahead, since its plans can take seconds.
pub type Opening { pub readonly navigator: Navigator }
  claim navigator_or_none(@navigator.mission) == @navigator

// To a proof this is none if it panics, which lets a type's claim call it.
fn navigator_or_none(mission: Mission) -> Navigator? { Navigator(mission) }

pub fn Opening.new(mission: Mission) -> Opening { Opening { navigator: Navigator(mission) } }

// The number of the decision to come, counting from 1.
pub fn Navigator.turn(self) -> Int { @log.size + 1 }

// How many more decisions there can be, apart from a finish.
pub fn Navigator.turns_left(self) -> Int { max(most_turns - @log.size, 0) }

// The plans on offer, with the recommended one first. A run that an early release saved may hold
// others, which are too long for the turns that are left.
pub fn Navigator.offered(self) -> List<Plan> {
  claim every plan in result { plan.steps.size <= @turns_left() and @plans.has(plan) }
  claim if @plans_are_flyable_in_turns_left() { result == @plans }

  @plans.filter(plan => plan.steps.size <= @turns_left())
}

pub fn Navigator.budget(self) -> Budget {
  Budget { is_confirmed: @is_confirmed, tracking_left: @tracking_left, turns_left: @turns_left() }
}

// Whether all of the plan could still be flown after one more decision.
fn Navigator.has_turn_to_spare(self, plan: Plan) -> Bool { plan.steps.size < @turns_left() }

// A flight that has ended unseen doesn't end the run, since that would give it away.
pub fn Navigator.is_over(self) -> Bool {
  @log.last()?.decision == :finish or (@is_confirmed and @estimate.phase is not :orbiting)
}

// What a finished run shows never changes, so one that ended before there was `achieved` has none.
pub fn Navigator.shows_achieved(self) -> Bool { @has_achieved or not @is_over() }

// Whether this has all of the earlier log, unchanged.
pub fn Navigator.follows(self, earlier: Navigator) -> Bool {
  @mission == earlier.mission and @log.first_items(earlier.log.size) == earlier.log
}

pub table Refusal  | explanation: Literal {
  run_over         | "This run is over."
  out_of_turns     | "This run has had 500 decisions, so all that's left is to finish."
  nothing_to_track | "There's been no burn since the orbit was last known."
  no_tracking_left | "All of the tracking passes have been used."
  no_passage_ahead | "By the estimate, the flight has ended. Request tracking, or finish."
  burn_too_long    | "That's more fuel than the engine can use in one burn."
  not_enough_fuel  | "That's more fuel than the probe is known to have."
}

// The trainee may spend the reserve, though we never advise it.
pub fn Navigator.refusal(self, decision: Decision) -> Refusal? {
  if @is_over() { return :run_over }
  match decision {
    :finish => none
    _ if @turns_left() == 0 => :out_of_turns
    :track if @is_confirmed => :nothing_to_track
    :track if @tracking_left <= 0 => :no_tracking_left
    :track => none
    :fly(_) if @estimate.phase is not :orbiting => :no_passage_ahead
    :fly(step) if step.fuel_g() > @mission.craft.max_burn_g => :burn_too_long
    :fly(step) if step.fuel_g() > @estimate.fuel_g => :not_enough_fuel
    :fly(_) => none
  }
}

pub fn Navigator.after_step(take self, step: Step, detail: Detail = :everything) -> Navigator {
  claim result.plans_are_flyable_in_turns_left()
  claim if detail is :everything { result.has_current_margins() }

  // A plan's whole first step takes it up, unless one that's listed before it has the same.
  claim every i, chosen in @plans {
    if @plans_are_flyable_in_turns_left()
        and chosen.steps.size > 1
        and chosen.steps[0] == step
        and (every earlier in @plans[..i] { earlier.steps[0] != step }) {
      result.is_following and result.recommends(chosen.style, chosen.steps[1..])
    }
  }

  estimate = step.forecast(@mission, @estimate)
  is_confirmed = @is_confirmed and step is :wait(_)
  entry = Entry { decision: :fly(step), estimate, is_confirmed }
  (plans, is_following) = @plans_after(step, estimate)
  Navigator {
    ..self,
    estimate,
    is_confirmed,
    plans,
    is_following,
    has_achieved: true,
    log: @log + [entry],
  }.with_new_offer(detail)
}

// The plan that the trainee is following stays first, so that the advice doesn't drift. This also
// says whether there is one.
fn Navigator.plans_after(self, step: Step, estimate: Probe) -> (List<Plan>, Bool) {
  claim every plan in result.0 { plan.is_flyable_in(@turns_left() - 1, @mission, estimate) }

  claim if @plans_are_flyable_in_turns_left()
      and step.flown_or_none(@mission, @estimate, []) == estimate
      and @plans.first_where(plan => plan.steps[0] == step) is some(plan)
      and plan.steps.size > 1 {
    result.1 and result.0.first() == Plan { ..plan, steps: plan.steps[1..] }
  }

  // Part of a wait only keeps a plan if it's no plan's whole first step.
  offered = @offered()
  followed = match offered.first_where(plan => plan.steps[0] == step) {
    some(chosen) => {
      proof plan.the_rest_is_sound(chosen, @mission, @estimate, estimate)
      @rest_of(chosen, step, estimate)
    }
    none => offered.filter_map(plan => @rest_of(plan, step, estimate)).first()
  }

  fresh = @fresh_plans(estimate)
  rest = followed else return (fresh, false)
  ([rest] + fresh.filter(other => other.style != rest.style and other.steps != rest.steps), true)
}

// What's left of the plan once this step has led to `from`, if that can still be flown.
fn Navigator.rest_of(self, plan: Plan, step: Step, from: Probe) -> Plan? {
  rest = try plan.after(step)
  if @has_turn_to_spare(rest) and rest.is_sound(@mission, from) { rest } else { none }
}

// New plans, for when the decision that's being made has used a turn and led to `from`.
fn Navigator.fresh_plans(self, from: Probe) -> List<Plan> {
  claim every plan in result { plan.is_flyable_in(@turns_left() - 1, @mission, from) }

  planner.plans(@mission, from).filter(plan => @has_turn_to_spare(plan))
}

// Takes in what tracking measured, for a decision to track or to finish. Any surprise means that
// the plans are rebuilt.
pub fn Navigator.after_fix(
  take self,
  decision: Decision,
  measured: Probe,
  detail: Detail = :everything,
) -> Navigator {
  require measured.is_possible(@mission)
  claim if @plans_are_flyable_in_turns_left() { result.plans_are_flyable_in_turns_left() }
  claim if detail is :everything { result.has_current_margins() }

  plans: List<Plan> = match decision {
    :finish => []
    _ if measured == @estimate => @plans.filter(plan => @has_turn_to_spare(plan))
    _ => @fresh_plans(measured)
  }

  Navigator {
    ..self,
    estimate: measured,
    is_confirmed: true,
    tracking_left: @tracking_left - if decision is :track { 1 } else { 0 },
    plans,
    is_following: @is_following and measured == @estimate and plans.first() == @plans.first(),
    has_achieved: true,
    log: @log + [Entry { decision, estimate: measured, is_confirmed: true }],
  }.with_new_offer(detail)
}

// Works out the margins, the guarded plan and the order of the plans afresh. They depend on the
// passes and turns that are left, so every decision ends with this.
fn Navigator.with_new_offer(take self, detail: Detail) -> Navigator {
  claim result == Navigator { ..self, plans: result.plans }
  claim if @plans_are_flyable_in_turns_left() { result.plans_are_flyable_in_turns_left() }
  claim if @mission.tolerance() is none { result == self }
  claim if @is_following and @plans.first() is some(plan) {
    result.recommends(plan.style, plan.steps)
  }

  claim if detail is :everything { result.has_current_margins() }

  outlook = @outlook() else return self
  if @is_over() or (@is_following and detail is :next_decision) { return self }
  Navigator { ..self, plans: offer.make_offer(outlook, @plans, @is_following) }
}

fn Navigator.outlook(self) -> Outlook? {
  Outlook {
    mission: @mission,
    tolerance: try @mission.tolerance(),
    estimate: @estimate,
    budget: @budget(),
  }
}
