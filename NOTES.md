# Notes

## Open questions about the spec
None.

## Rules that must always hold
1. Every later passage time follows from the orbit that the probe actually achieved, and that
   includes those in a finish's coast.
2. Fuel is accounted for in whole grams: none appears, and none goes except in a burn.
3. No recommended burn touches the reserve, whatever the hidden faults have done.
4. A trainee sees only what tracking or a finish has revealed. Margins, previews and the choice of
   plan follow from that alone, and nothing of a coast shows before the finish.
5. Identical decisions replay identically.
6. A decision that was acknowledged is kept, is carried out once, and is never rewritten. A run keeps
   the exercise, mission, faults and reference plan that it started with. Once it's over, what it
   shows never changes, even if an earlier release finished it.
7. Only its trainee can fly a run, and only they and its instructor can see it.
8. An exercise's id is a private link, and never reaches the log, wherever it's sent.
9. Every plan on offer can be flown in the turns that are left, whichever release saved the run. It
   departs in the window, if the estimate is right and the engine is sound.
10. A trainee who flies a plan's whole first step is then advised along that plan, unless one listed
    before it began with the very same step.
11. A margin is never overstated. From a confirmed estimate, if one burn's thrust is off by no more
    than the recommended plan's margin and the other burns are sound, a trainee who takes all of the
    advice departs.
12. A debrief, the instructor's `actual` and a burn's `achieved` are exactly what the real probe did,
    and never a forecast or a guess. An `achieved` is of that one burn alone.
13. A run is `abandoned` only if its trainee finished while their estimate said that the probe was
    still orbiting, or finished it under a release in which no finish coasted.

## Other rules that a user would notice
These are the ones that neither SPEC.md nor README.md gives.

Members and exercises:
- This is a rehearsal, with no roles and no grades. A trainee may fly an exercise as often as they
  like and delete their runs, even to scout its faults. A deleted run is gone for the instructor too.
- An exercise's id can only be withdrawn by deleting the exercise. Deleting it, or its instructor's
  account, stops new runs, but trainees keep theirs.
- An exercise is only accepted if it has a plan of a style other than `guarded`.
- A tolerance doesn't limit the faults. A `thrust_tolerance_percent` of `null` gets 400.
- The server's log says who called which route, but not on which run or exercise.

Flying:
- The Moon itself isn't modelled. Mission time has nothing to do with the clock, and tracking takes
  none of it.
- Tracking is exact. It's refused, and no pass is spent, if there's been no burn since the last.
- A burn always fires at the real passage, even if the estimate has its time wrong.
- A flight that ends unseen doesn't end the run. The probe ignores further orders and burns no fuel,
  until the trainee tracks or finishes.
- A burn is refused if it's over the engine's limit or the estimated fuel. Burns and waits are
  refused once the estimate says that the flight has ended.
- A trainee may spend the reserve, and the debrief says how much of it they spent.
- The debrief doesn't list the instructor's faults, and its reference plan is for a sound engine.

Plans and advice:
- Plans other than `guarded` aim at the middle of the window, burn as early as they can, and assume
  a sound engine. So a fault in their departure burn can seldom be mended.
- A plan's margins suppose that it's the recommended one, so its own steps decide when the advice
  would track.
- There's one plan of each style at most, so no other guarded plan is looked for while the trainee
  is following one. In a run that has no other plan, a guarded one is offered whatever its margin,
  and the advice is to fly it.
- The advice is to track after every burn, but to save the last pass for aiming the last burn. If
  there's no plan, and nothing to track, it's to finish.
