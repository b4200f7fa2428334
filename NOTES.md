# Notes

## Open questions about the spec
- **What does the departure window bound?** We take it to bound the closest approach at which the
  probe leaves for the Moon, with its apogee in the instructor's target band. The Moon itself isn't
  modelled.
- **May a trainee spend the reserve?** The spec only forbids recommending it. So they may, and the
  debrief says how much of it they spent.
- **Does the debrief disclose the faults?** We say no, since the trainee may fly the exercise again.
  So the reference plan is the one for a faultless engine, and only the instructor sees how the
  service itself fares against the faults.

## Rules that must always hold
1. Every later passage time follows from the orbit that the probe actually achieved.
2. Fuel is accounted for in whole grams: none appears, and none goes except in a burn.
3. No recommended burn touches the reserve, whatever the hidden faults have done.
4. A trainee sees only what tracking has revealed.
5. Identical decisions replay identically.
6. A decision that was acknowledged is kept, is carried out once, and is never rewritten.
7. Only its trainee can fly a run, and only they and its instructor can see it.
