import random
import ./advice
import ./flights { advised_to_the_end, after_single_waits, burn, flown }
import ./mission { Fault }
import ./plan { Style }
import ./run { Run, saved_with }
import ./run_view { RunView }
import ./samples { at, drawn_mission, two_faults, weak_first_burn, with_tolerance }

fn listed(run: Run) -> List<(Style, Int)> {
  tolerance = run.navigator.mission.tolerance() else panic("it has one")
  run.navigator.plans.map(plan => (plan.style, plan.margin(tolerance)))
}

fn is_by_margin(plans: [(Style, Int)]) -> Bool {
  styles: List<Style> = [:direct, :phased, :lean, :coasting, :guarded]
  plans
    .map(((style, margin)) => (-margin, styles.find(style) else panic("it's listed")))
    .is_sorted()
}

test "a plan that's taken up stays first, whatever its margin, until tracking brings a surprise" {
  thrust_percent = each(100, 99)
  start = Run(with_tolerance(1), [Fault { burn: 1, thrust_percent }])
  expect listed(start) == [(:direct, 1), (:phased, 0), (:lean, 0)]

  flown = start.after(:fly(start.navigator.plans[1].steps[0]))
  expect listed(flown)[..2] == [(:phased, 0), (:direct, 1)]
  expect listed(flown.after(:track))[0]
    == if thrust_percent == 100 { (:phased, 0) } else { (:direct, 1) }
}

// What's left of the plan that this step takes up or keeps, in README.md's words.
fn slowly_followed(plans: [Plan], step: Step) -> Plan? {
  for plan in plans {
    if plan.steps[0] == step { return Plan { ..plan, steps: plan.steps[1..] } }
  }

  for plan in plans {
    if (plan.steps[0], step) is (:wait(planned), :wait(waited)) and waited < planned {
      return Plan { ..plan, steps: [Step.wait(planned - waited)] + plan.steps[1..] }
    }
  }

  none
}

// A strong engine makes plans begin with waits. Most of the missions have no tolerance, and the
// trainee never tracks, and changes plans at random.
test "whichever plan's first step is flown, or part of a wait, the advice is then along it" {
  set_time_limit(120s)
  var rng = random.new(2), shorter_waits = 0
  for _ in 0..10_000 {
    var mission = Mission { ..drawn_mission(edit rng), tracking_passes: 0 }
    mission.craft.max_burn_g = rng.between(20_000, 70_000)
    if rng.chance(0.99) { mission.craft.thrust_tolerance_percent = none }
    var navigator = Navigator(mission)
    while rng.choice(navigator.plans) is some(chosen) {
      var steps = navigator.plans.map(plan => plan.steps[0])
      if steps[0] is :wait(orbits) {
        shorter_waits += steps.count(step => step is :wait(fewer) and fewer < orbits)
        steps.push(:wait(rng.between(1, orbits)))
      }

      for step in steps {
        rest = slowly_followed(navigator.plans, step) else panic("it's a plan's step")
        next = rest.steps.first() else continue
        after = navigator.after_step(step)
        expect after.plans[0].style == rest.style and after.plans[0].steps == rest.steps
        expect advice.advice(after)?.decision == :fly(next)
      }

      navigator = navigator.after_step(chosen.steps[0])
    }
  }

  expect shorter_waits > 20
}

// A trainee who takes up any plan or none, and tracks when they like.
test "plans are listed by margin, after the one that's being followed" {
  set_time_limit(120s)
  var rng = random.new(1), reordered = 0
  for _ in 0..150 {
    fault = Fault { burn: rng.between(1, 4), thrust_percent: rng.between(90, 110) }
    var run = Run(drawn_mission(edit rng), [fault]), followed: Plan? = none
    while rng.choice(run.navigator.plans) is some(chosen) {
      before = copy run.navigator
      if followed is some(plan) {
        expect before.plans[0].style == plan.style and before.plans[0].steps == plan.steps
      }

      // There's one plan of a style, and a guarded one that isn't being followed beats the rest.
      expect Set.of(before.plans.map(plan => plan.style.name)).size == before.plans.size
      if listed(run).find_where(((style, _)) => style is :guarded) is some(place)
          and (place > 0 or followed is none) {
        expect listed(run).count(((_, margin)) => margin >= listed(run)[place].1) == 1
      }

      others = listed(run)[if followed is none { 0 } else { 1 }..]
      expect is_by_margin(others)
      if not others.map(((style, _)) => Int(style)).is_sorted() { reordered += 1 }

      if before.refusal(:track) is none and rng.chance(0.5) {
        run = run.after(:track)
        if run.navigator.estimate != before.estimate { followed = none }
      } else {
        step = if rng.chance(0.7) { chosen.steps[0] } else { Step.burn(rng.between(1, 5_000)) }
        run = run.after(:fly(step)) catch _ { break }
        followed = slowly_followed(before.plans, step)
      }
    }
  }

  expect reordered > 20
}

// README.md's exercise. The decisions are those of the release before tolerances, whose saved runs
// don't say whether a plan is being followed.
test "a run that an earlier release left open gets the advice that it would have, to its end" {
  open = flown(two_faults, [burn(19_674)])
  saved = saved_with(open, Navigator { ..open.navigator, is_following: false })
  navigator = advised_to_the_end(saved).navigator
  expect navigator.log[1..].map(entry => entry.decision) == [
    :track,
    :fly(:burn(20_000)),
    :track,
    :fly(:burn(20_000)),
    :track,
    :fly(:burn(18_248)),
    :track,
    :fly(:wait(2)),
    :fly(:burn(5_694)),
    :track,
  ]
  expect navigator.is_confirmed and navigator.estimate.phase == :departed
  expect navigator.estimate.passage_at == at("2027-03-14T06:00:59.512Z")
}

// The navigator as it's read from the data of a release that had no `achieved`.
fn saved_earlier(run: Run) -> Navigator { Navigator { ..run.navigator, has_achieved: false } }

fn shown(navigator: Navigator) -> RunView {
  run_view.run_view("id", "Drill", Navigator(navigator.mission).plans[0], navigator)
}

fn percents_shown(navigator: Navigator) -> List<Int?> {
  shown(navigator).log.map(entry => entry.achieved?.percent_of_expected)
}

test "a run that an earlier release ended has no `achieved`, and one that it left open does" {
  open = flown([weak_first_burn], [burn(20_000), :track])
  expect percents_shown(saved_earlier(open)) == [87, none]

  last: Decision = each(:finish, :fly(:wait(10_000)))
  ended = open.after(last)
  expect ended.navigator.is_over() and percents_shown(ended.navigator) == [87, none, none]
  expect percents_shown(saved_earlier(ended)) == [none, none, none]

  ended_now = match last {
    :fly(step) => saved_earlier(open).after_step(step)
    else => saved_earlier(open).after_fix(last, open.navigator.estimate)
  }

  expect ended_now == ended.navigator
}

// A run after this many waits of one orbit, as it's read from the data of a release whose plans
// took no account of the turns that were left.
fn saved_without_counting_turns(waits: Size) -> Run {
  run = after_single_waits(waits)
  plans = planner.plans(run.navigator.mission, run.navigator.estimate)
  expect plans.map(plan => (plan.style, plan.steps.size))
    == [(:direct, 5), (:phased, 6), (:lean, 5)]
  saved_with(run, Navigator { ..run.navigator, plans, is_following: false, has_achieved: false })
}

test "an early release's run that has too few turns for any plan is advised to finish" {
  view = shown(saved_without_counting_turns(497).navigator)
  expect view.turn == 498 and view.log.size == 497 and view.plans.is_empty()
  expect view.advice?.decision == :finish
  expect view.advice?.reason == "There are too few decisions left to fly a plan."
}

test "an early release's run is offered the plans that fit its turns, and departs by the advice" {
  run = saved_without_counting_turns(495)
  expect shown(run.navigator).plans.map(plan => (plan.style, plan.steps.size))
    == [(:direct, 5), (:lean, 5)]
  expect advice.advice(run.navigator)?.decision == burn(100_000)
  expect advised_to_the_end(run).navigator.estimate.phase == :departed
}
