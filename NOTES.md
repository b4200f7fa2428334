# Notes

## Open questions about the spec
None.

## Rules that must always hold
1. Every later passage time follows from the orbit that the probe actually achieved.
2. Fuel is accounted for in whole grams: none appears, and none goes except in a burn.
3. No recommended burn touches the reserve, whatever the hidden faults have done.
4. A trainee sees only what tracking has revealed.
5. Identical decisions replay identically.
6. A decision that was acknowledged is kept, is carried out once, and is never rewritten. A run keeps
   the exercise, mission, faults and reference plan that it started with.
7. Only its trainee can fly a run, and only they and its instructor can see it.
8. Every plan on offer can be flown in the turns that are left, whichever release saved the run. It
   departs in the window, if the estimate is right and the engine is sound.
9. A debrief, and the instructor's `actual`, are of the real probe.
10. An exercise's id is a private link, and never reaches the log, wherever it's sent.
11. A run is `abandoned` only if its trainee finished while their estimate said that the probe was
    still orbiting, or finished it under a release in which no finish coasted.
12. Every passage time in a finish's coast follows from the orbit that was actually achieved, and
    none of it shows before the finish.
13. What a finished run shows never changes afterwards, even if an earlier release finished it.
14. A margin is never overstated. From a confirmed estimate, if one burn's thrust is off by no more
    than the recommended plan's margin and the other burns are sound, a trainee who takes all of the
    advice departs.
15. Margins, previews and the choice of plan follow only from what the trainee knows.
16. A mission with no thrust tolerance has no margins, guarded plans or fields for them, and its
    plans are in the order of their styles.
17. The figures in a burn's `achieved` are exactly what the real probe did in that one burn. They're
    never a forecast or a guess.
18. A trainee who flies a plan's whole first step is then advised along that plan, unless one listed
    before it began with the very same step.

## Other rules that a user would notice
- There are no roles. Any member may set exercises, and may fly one as often as they like if they
  have its id.
- An exercise can't be edited, and its id can only be withdrawn by deleting it. Deleting it, or its
  instructor's account, stops new runs, but trainees keep theirs.
- The server's log says who called which route, but not on which run or exercise.
- This is a rehearsal, and isn't graded. A trainee may fly an exercise again and delete their runs,
  even to scout its faults. A run that they delete is gone for the instructor too.
- The window bounds the passage at which the probe departs. The Moon itself isn't modelled.
- A trainee may spend the reserve, and the debrief says how much of it they spent.
- The debrief doesn't list the instructor's faults. Its reference plan is for a sound engine, and
  only the instructor sees how the service itself fares against the faults.
- Mission time has nothing to do with the clock. Only burns, waits and a finish's coast move it,
  and tracking takes none.
- Tracking is exact. It's refused, and no pass is spent, if there's been no burn since the last.
- A burn always fires at the real passage, even if the estimate has its time wrong.
- A flight that ends unseen doesn't end the run. The probe ignores further orders and burns no fuel,
  until the trainee tracks or finishes.
- A burn is refused if it's over the engine's limit or the estimated fuel. Burns and waits are
  refused once the estimate says that the flight has ended.
- A burn that's cut short uses its share of the fuel, rounded down to a gram. One that never lights
  still counts as a burn.
- A burn's `achieved` appears with the tracking or finish that follows it, if the probe made no
  other burn since its orbit was last known. Burns that are measured together never get one.
- An instructor's view and a demonstration have the trainee's log, so no more `achieved` than that.
- A burn that the probe ignored, since its flight had ended unseen, has an `achieved` of zeros once
  tracking or a finish has shown that.
- A run that was over before there was `achieved` never has it. One that was still open has it for
  its earlier burns too.
- Plans other than `guarded` aim at the middle of the window, burn as early as they can, and assume
  a sound engine. So a fault in their departure burn can seldom be mended.
- A `thrust_tolerance_percent` of `null` gets 400. A tolerance doesn't limit the faults, and an
  exercise is only accepted if it has a plan of a style other than `guarded`.
- A plan's margins suppose that it's the recommended one, so its own steps decide when the advice
  would track. They're worked out again after each decision.
- A trainee is following a plan if their last burn or wait took it up or kept it, and tracking has
  brought no surprise since. If they aren't following one, all of the plans are listed by margin.
- There's one plan of each style at most, so no other guarded plan is looked for while the trainee
  is following one. In a run that has no other plan, a guarded one is offered whatever its margin,
  and the advice is to fly it.
- A decision or a preview answers within a second when plans have up to ten burns, and within five
  seconds at the limits. Those times are for one trainee at a time, on an idle server. A
  demonstration that takes over 20 minutes gets 504.
- The search for a plan may miss the few flights that README.md describes.
- The advice is to track after every burn, but to save the last pass for aiming the last burn, and
  never to track with a turn that the plan needs. If there's no plan, and nothing to track, it's to
  finish.
- Limits: a mission lasts 366 days, a plan has 50 burns, and a run has 500 decisions and then a
  finish. A member has 1,000 exercises and 200 runs.
  src/mission.stet has the range of each number.
