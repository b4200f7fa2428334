// How far off the thrust of one burn can be before a plan loses the flight.
import ./budget { Budget }
import ./mission { BurnGrams, Mission, Tolerance }
import ./plan { Plan, Step }
import ./planner
import ./probe { Probe }
import ./search { Search, formula_work }

// All that margins depend on. The trainee knows all of it.
pub data Outlook { mission: Mission, tolerance: Tolerance, estimate: Probe, budget: Budget }

// The rules of any plan on offer.
pub spec fn Outlook.can_offer(self, plan: Plan) -> Bool {
  plan.is_flyable_in(@budget.turns_left, @mission, @estimate)
}

// A tracking pass that's taken once this many of a plan's steps have been flown.
data Fix { steps_flown: Int, turns_left: Int }

// One burn of a plan. The steps in `unseen` are flown before the fix that would show an error in
// it. If there's no such fix they run to the plan's end, and the trainee finishes.
pub type PlannedBurn { from: Probe, fuel_g: BurnGrams, unseen: List<Step>, fix: Fix? }

// Where the advice would track, for as long as tracking brought no surprise.
fn Outlook.fixes(self, steps: [Step]) -> List<Fix> {
  var budget = @budget, fixes = List<Fix>()
  for steps_flown in 0..=steps.size {
    if budget.should_track(steps[steps_flown..]) {
      budget = budget.after_tracking()
      fixes.push(Fix { steps_flown, turns_left: budget.turns_left })
    }

    if steps.get(steps_flown) is some(step) { budget = budget.after_step(step) }
  }

  fixes
}

pub fn Outlook.burns(self, steps: [Step]) -> List<PlannedBurn> {
  fixes = @fixes(steps)
  var from = @estimate, burns = List<PlannedBurn>()
  for i, step in steps {
    if step is :burn(fuel_g) {
      fix = fixes.first_where(fix => fix.steps_flown > i)
      burns.push(PlannedBurn {
        from,
        fuel_g,
        unseen: steps[i + 1..(fix?.steps_flown else steps.size)],
        fix,
      })
    }

    from = step.forecast(@mission, from)
  }

  burns
}

// `work` is what it cost to find out, as the planner counts it.
pub data Trial { is_survived: Bool, work: Int = 0 }

// Whether the flight can still depart if this burn's thrust is off by this many percent.
pub fn PlannedBurn.trial(self, mission: Mission, error: Int) -> Trial {
  var probe = @from.after_error(mission, @fuel_g, error)

  // An error that's too small to change the speed is never seen, and the plan departs as it is.
  if probe == @from.after_burn(mission, @fuel_g, []) { return Trial { is_survived: true } }

  for step in @unseen { probe = step.forecast(mission, probe) }
  if @fix is none { probe = probe.after_coast(mission) }

  work = 2 * (@unseen.size + 2) * formula_work
  var search = Search { mission, from: probe, work }
  is_survived = probe.phase is :departed
    or (@fix is some(fix) and planner.has_plan(edit search, fix.turns_left))
  Trial { is_survived, work: search.work }
}

fn PlannedBurn.survives(self, mission: Mission, error: Int) -> Bool {
  @trial(mission, error).is_survived and @trial(mission, -error).is_survived
}

// Surviving an error says nothing about a smaller one, so this tries them all.
fn PlannedBurn.margin(self, mission: Mission, tolerance: Tolerance) -> Int {
  claim 0 <= result <= tolerance
  claim every error in 1..=result { @survives(mission, error) }
  claim result == tolerance or not @survives(mission, result + 1)

  var margin = 0
  while margin < tolerance and @survives(mission, margin + 1) { margin += 1 }
  margin
}

// To a proof this is none if it panics, which lets a claim about a list call it.
fn Outlook.margins_or_none(self, steps: [Step]) -> List<Int>? { @margins(steps) }

fn Outlook.margins(self, steps: [Step]) -> List<Int> {
  @burns(steps).map(burn => burn.margin(@mission, @tolerance))
}

pub spec fn Outlook.has_rated(self, plan: Plan) -> Bool {
  @margins_or_none(plan.steps) == plan.margins
}

// The plan with its margins. It has to be sound, and to fit in the turns that are left.
pub fn Outlook.rated(self, plan: Plan) -> Plan {
  claim result.steps == plan.steps and result.style == plan.style and @has_rated(result)

  Plan { ..plan, margins: @margins(plan.steps) }
}
