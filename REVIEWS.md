# Reviews

Each review says what was so at its commit. Bugs 1 to 4, and the gap about an early release's open
runs, have since been mended. The owner has accepted the other gaps, which README.md describes.

## 2027-01-09, at 3cd7d96

All of this was seen over HTTP, on the built server.

### Bugs, worst first

**1. A trainee who flies a safer plan's first step is kept on the riskier plan, and can lose the
flight.**
- Input: README.md's mission with a `thrust_tolerance_percent` of 3, and the one fault
  `{"burn": 4, "thrust_percent": 98}`. Burn 19,674 g, 20,000 g and 20,000 g, and track after each.
  The plans then begin with `direct` (margin 1: wait 6, burn 14,021 g) and `guarded` (margin 3:
  wait 1, burn 9,279 g, wait 1, burn 4,646 g). Send `{"action": "wait", "orbits": 1}`.
- Right answer: `guarded` is first, and the advice is to burn 9,279 g. README.md says "To take up a
  plan, fly its first step", and NOTES.md says that a trainee follows a plan if their last burn or
  wait was its next step. That wait is the next step of `guarded` alone, so the rule for two plans
  that begin alike doesn't apply.
- What it did: `direct` stays first, with a margin of 1, and the advice is to wait 5 orbits. Taking
  the advice from there ends in `missed_window`, as it does at 97% thrust, and in `overshot` at 102%
  and 103%. Burning the 9,279 g and then taking the advice departs in all four.
- It seems to happen whenever a plan's first wait is shorter than that of a plan listed before it.
  A wait that's only a part of one plan's step, and no other plan's whole step, should still keep
  that plan, as src/advice.tests asks.

**2. An exercise's id reaches the log if it's sent in place of a run's.**
- Input: a trainee who was handed an exercise's id sends `POST /runs/EXERCISE_ID/decisions` with
  `{"turn": 1, "decision": {"action": "track"}}`. The two kinds of id look alike.
- Right answer: 404, and no such id in the log. Rule 10 says that it "never reaches the log", since
  any member who reads it there can fly the exercise.
- What it did: 404, and it logged `audit: attempt … POST /runs/:id/decisions caller … on EXERCISE_ID`.

**3. A decision at the limits can take over ten seconds.** This is minor, as it takes a window of
5 ms.
- Input: start a run of this mission, with no faults, and wait 1 orbit.

      {"craft": {"dry_mass_g": 2140550, "fuel_g": 10000000, "reserve_g": 0, "specific_impulse_s": 34,
                 "max_burn_g": 201537, "thrust_tolerance_percent": 10},
       "start": {"perigee_km": 100, "apogee_km": 100, "passage_at": "2027-03-01T00:00:00Z"},
       "target": {"min_apogee_km": 2145, "max_apogee_km": 2149},
       "window": {"opens_at": "2028-02-29T22:43:09.315Z", "closes_at": "2028-02-29T22:43:09.320Z"},
       "tracking_passes": 500}

- Right answer: a reply within ten seconds, as NOTES.md says. README.md gives 4 s as the slowest.
- What it did: the right status, after 9.6, 9.8 and 11.2 s in three tries on an idle server. A
  similar mission took 10.2 and 10.3 s. With up to ten burns, the slowest start found took 0.7 s.

### Known gaps, for the owner to decide

- **The search can miss a short window for a light probe.** This mission gets 422 `no_fit`, though
  burns of 52, 76 and 68 g depart at 22:35:13 and leave the reserve: 7,893 g dry, 253 g of fuel, a
  reserve of 56 g, 565 s, a `max_burn_g` of 98, an orbit of 548 by 150,018 km from
  2027-03-01T00:00:00Z, a target of 378,629 to 382,974 km, and a window from 22:33 to 22:44 on
  2027-03-09. It was the only miss in 3,076 missions. The same search decides when to advise giving
  up a run.
- **A run that an early release left open can offer plans that it has no turns for.** One that
  a05062d saved at turn 471 is offered plans of 51 steps with 30 decisions left, and is advised to
  burn, against rule 8. The plans go at its next decision.
- **Burns that are measured together get no `achieved`,** even once the run is over. So a trainee who
  saves their last pass, as advised, doesn't learn which burn was weak. This is NOTES.md's first
  open question.

### What else was tried, with no bug found

- 3,076 missions that were built around a known flight, and 34,515 decisions on them, some advised
  and some not, against a separate model. Every estimate, plan, preview, `actual` and `achieved`
  agreed, demonstrations matched advised runs, and all 614 runs with an error of their margin
  departed.
- Misspelled, null, missing and huge fields, odd titles, dates from the year 0 to 9999, time zones,
  parts of a millisecond, paging, and the limit of 200 runs.
- Each kind of caller on the routes that show an exercise or a run, a repeated decision with and
  without a key, 16 burns for one turn, a kill while busy, and a deleted account's name used again.
- 24 trainees at once, and logging in and starting a run beside eight slow demonstrations.
- Data that a05062d wrote: 35 finished runs read byte for byte the same, and 25 open ones were flown
  to their end.

## 2027-01-09, at b67de4a

A second look at the same code, so the bugs above still stand, and their numbers go on here. All of
this was seen over HTTP, on the built server.

### Bugs

**4. An exercise that can be flown is refused, though its window is nearly a day long.** This is
minor, as it's very rare: 1 of about 100,000 orbits and targets that were modelled for README.md's
craft, and 3 of 20,000 for one that's ten times as heavy.
- Input: `POST /exercises` with this mission, which has README.md's craft.

      {"craft": {"dry_mass_g": 180000, "fuel_g": 90000, "reserve_g": 8000,
                 "specific_impulse_s": 310, "max_burn_g": 20000},
       "start": {"perigee_km": 200, "apogee_km": 36600, "passage_at": "2027-03-01T00:00:00Z"},
       "target": {"min_apogee_km": 359000, "max_apogee_km": 400000},
       "window": {"opens_at": "2027-03-02T00:00:00Z", "closes_at": "2027-03-02T22:30:00Z"},
       "tracking_passes": 5}

- Right answer: 201, with a plan. Burns of 12,611, 20,000 and 20,000 g depart at 21:58:15 with an
  apogee of 359,053 km, and leave the reserve. NOTES.md only lets the search miss the flights that
  README.md describes, and this is neither kind: it takes three burns, and a gram moves its
  departure by 7 s.
- What it did: 422 `no_fit`. It accepts the mission with a `min_apogee_km` of 358,999, and with the
  harder 359,001. It also accepts it if the window closes at 23:00, but then offers no `lean` plan.
  The three burns were flown in that exercise. With 12,610 g first, they fall 4 m short.

### Known gaps, for the owner to decide

- **The promised reply times are for one trainee at a time.** Take README.md's mission with a
  tolerance of 10, a `max_burn_g` of 2,500, a reserve of 14,000 g, a target of 380,000 to
  390,000 km, 100 passes, and a window from 21:00 to 21:01 on 2027-10-21. It has 30 burns, and a
  start or a decision takes 1 s alone. With 12 trainees who never pause, on four cores, it took up
  to 8 s. With 30, 4 of 30 starts and 8 of 130 decisions got 503, some after 30 s. On README.md's
  own mission, with a tolerance of 3 or 10, 100 trainees each got every reply within 0.5 s.

### What else was tried, with no bug found

- Data from four releases that the last review didn't try (62a6d91, 50daa2a, 104e5d4 and ee9b047),
  taken straight to this one, and through each in turn. Every exercise and finished run read byte
  for byte the same, for its instructor too, and the open runs were flown to their end.
- 11,736 decisions beside the builds from before tolerances and before `achieved`. The replies
  were the same, apart from ids and `achieved`.
- Rule 14 from the middle of a run, after faults and unadvised decisions, with an error within one
  burn's own margin. All 6,839 flights departed, and half were of a plan that wasn't recommended.
  Bug 1's case was left out. In 13,265 advised passes that brought no surprise, the recommended
  margin never fell.
- 21,466 exercises from the ends of every range, with their runs, previews and demonstrations.
  Nothing panicked, and no decision took over 0.7 s.
- Two gaps that README.md names. None of 790 missions that were built around a flight of 50 burns
  was missed. A probe that had overshot unseen made a wait of 5,000 orbits about 20 µs quicker, under
  110 µs of noise, so a trainee would learn more by scouting.
- A member with 200 runs of 500 decisions: lists, a restart through a link, a second server on the
  same data, and files cut short. It either kept everything or refused to start.
- Deleting an account, with a kill straight after. Its rows go about 10 ms after the reply, or at
  the restart. Until then, a run of its exercise can still be started.
- Setting an exercise and making slow decisions beside 16 slow demonstrations, which stop when their
  clients hang up.
- An exercise's id in mistyped paths, queries, headers and bodies, none of which logged it.
  Decisions with repeated or stray fields were refused.
