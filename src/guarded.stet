// Looks for the plan that survives the largest error in any one burn.
//
// Whether an error leaves a way into the window can't be worked out ahead, so this tries drafts.
// Each climb draws recipes, and then wanders among those near its best that do as well, until one
// does better. The seed is fixed, so the same outlook always gives the same plan.
import random { Rng }
import ./draft { Drafter, Recipe }
import ./margin { Outlook }
import ./plan { Plan }

// These are tuned, like those in draft.stet. Their exact values follow from nothing.
const climbs = 4
const draws_per_climb = 200
const drafts_per_climb = 1_000

// So are these. A step to a nearby recipe moves four of its ten settings, on average. Its reach is
// from this least one up to 1, and is as likely to be in one order of magnitude as in another, so
// that a climb both polishes a recipe and jumps away from it.
const chance_to_move = 0.4
const least_reach = 0.02

// The search stops once it has done this much, as the planner counts it, which takes about a
// quarter of a second. A limit on the time itself wouldn't replay.
const most_work = 60_000_000

// The best plan that's found, if its margin is at least `wanted`. It has no margins yet.
pub fn guarded(outlook: Outlook, wanted: Int, seed: Int = 1) -> Plan? {
  claim if result is some(plan) { outlook.can_offer(plan) }

  Outlook { mission, tolerance, estimate, budget } = outlook
  if estimate.phase is not :orbiting or wanted > tolerance { return none }
  drafter = try draft.drafter(mission, estimate, can_track: budget.tracking_left > 0)
  var hunt = Hunt { outlook, drafter, rng: random.new(seed) }
  for _ in 0..climbs {
    hunt.climb()
    if hunt.best?.margin == tolerance { break }
  }

  best = try hunt.best
  if not best.plan.is_sound(mission, estimate) or best.plan.steps.size > budget.turns_left {
    panic("only drafts that can be flown are kept")
  }

  if best.margin >= wanted { best.plan } else { none }
}

type Find { plan: Plan, margin: Int }
type Hunt { outlook: Outlook, drafter: Drafter, rng: Rng, best: Find? = none, trial_work: Int = 0 }

fn Hunt.is_spent(self) -> Bool { @drafter.work() + @trial_work >= most_work }

// The best has the largest margin, then the fewest burns, then the least fuel.
fn Hunt.would_be_best(self, plan: Plan, margin: Int) -> Bool {
  best = @best else return true
  (-margin, plan.burns(), plan.fuel_g()) < (-best.margin, best.plan.burns(), best.plan.fuel_g())
}

// `level` is the largest margin that this climb has found. `foothold` is the latest recipe whose
// plan survived an error of that size, and is where the next step is taken from.
fn Hunt.climb(edit self) {
  tolerance = @outlook.tolerance
  var foothold: Recipe? = none, level = 0
  for drafts in 0..drafts_per_climb {
    if @is_spent() { return }
    recipe = if drafts >= draws_per_climb and foothold is some(near) {
      reach = least_reach.pow(@rng.float())
      near.nudged(edit @rng, chance: chance_to_move, reach)
    } else {
      Recipe.drawn(edit @rng)
    }

    plan = @drafter.plan(recipe, min(level + 1, tolerance)) else continue
    if plan.steps.size > @outlook.budget.turns_left { continue }
    if level == tolerance and not @would_be_best(plan, level) { continue }

    // To survive one error is a quick sign of a margin that large.
    if not @survives(plan, level) { continue }
    foothold = recipe
    if @would_be_best(plan, level) or (level < tolerance and @survives(plan, level + 1)) {
      var margin = 0
      while margin < tolerance and @survives(plan, margin + 1) { margin += 1 }
      if @would_be_best(plan, margin) { @best = Find { plan, margin } }
      level = max(level, margin)
    }
  }
}

// Whether every burn is seen to survive just this error before the work runs out. The last burns
// are the likeliest to fail.
fn Hunt.survives(edit self, plan: Plan, error: Int) -> Bool {
  for burn in reverse @outlook.burns(plan.steps) {
    for signed_error in [error, -error] {
      trial = burn.trial(@outlook.mission, signed_error)
      @trial_work += trial.work
      if not trial.is_survived or @is_spent() { return false }
    }
  }

  true
}
