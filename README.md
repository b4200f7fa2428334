# Orbit Raising Rehearsal

An HTTP service in which trainee lunar navigators stretch a probe's orbit by firing its engine at
each closest approach, or *passage*. An instructor sets the craft, a departure window and hidden
engine faults. The trainee burns, waits and requests tracking. The service advises each decision,
rebuilds its plans after each surprise, and ends with a comparison against its reference plan.

## Running it

    stet build
    tmp/main

It listens on `HOST` (127.0.0.1) and `PORT` (8080), and keeps its data in `DATA` (data/).

    field() { python3 -c "import json, sys; print(json.load(sys.stdin)['$1'])"; }
    join() {
      curl -s 127.0.0.1:8080/join --json '{"name": "'$1'", "password": "a long password"}' | field token
    }
    call() { curl -s -H "Authorization: Bearer $1" "127.0.0.1:8080$2" ${3:+--json "$3"}; }
    ann=$(join ann); bo=$(join bo)

    # Ann sets an exercise whose first burn is weak, and gives its id to Bo.
    exercise=$(call $ann /exercises '{
      "title": "A weak start",
      "mission": {
        "craft": {"dry_mass_g": 180000, "fuel_g": 90000, "reserve_g": 8000,
                  "specific_impulse_s": 310, "max_burn_g": 20000},
        "start": {"perigee_km": 250, "apogee_km": 23000, "passage_at": "2027-03-01T00:00:00Z"},
        "target": {"min_apogee_km": 370000, "max_apogee_km": 400000},
        "window": {"opens_at": "2027-03-14T00:00:00Z", "closes_at": "2027-03-14T12:00:00Z"},
        "tracking_passes": 5
      },
      "faults": [{"burn": 1, "thrust_percent": 87}, {"burn": 3, "duration_percent": 60}]
    }' | field id)

    # Bo burns and expects an apogee of 32,678 km. Tracking then shows the real one, and new plans.
    run=$(call $bo /runs '{"exercise_id": "'$exercise'"}' | field id)
    call $bo /runs/$run/decisions '{"turn": 1, "decision": {"action": "burn", "fuel_g": 20000}}' | field estimate
    call $bo /runs/$run/decisions '{"turn": 2, "decision": {"action": "track"}}' | field estimate
    call $bo /runs/$run | field advice

    # The log now says that the burn gave 87% of its push. Turn 1 has
    # "achieved": {"fuel_g": 20000, "delta_v_m_s": 203.550679, "percent_of_expected": 87}
    call $bo /runs/$run | field log

## How a run goes

Orbits are two-body, and heights are above the equator. A burn is instantaneous, at perigee and
along the path, so it raises the apogee and can never lower it. The probe **departs** at the first
passage in the window that it leaves with its apogee in the target band. It has **overshot** once
its apogee is above the band, and has **missed the window** once its next passage is too late.

A fault strikes one burn, counting from 1. `thrust_percent` (0 to 200) scales the push that each
gram gives. `duration_percent` (0 to 100) cuts the burn short, and the unburned fuel stays aboard.

| Decision | What it does |
|-|-|
| `{"action": "burn", "fuel_g": 20000}` | Fires at the coming passage, and flies on to the next |
| `{"action": "wait", "orbits": 2}` | Lets passages go by, one by default |
| `{"action": "track"}` | Spends a tracking pass to learn the real orbit, passage time and fuel |
| `{"action": "finish"}` | Ends the run, with one last tracking pass that's free |

If the trainee finishes while the estimate says that the flight has ended, a probe that's really
still orbiting coasts on to its own end, and the finish reveals that. The coast takes no fuel,
tracking pass or further turn. If the estimate says `orbiting`, the probe stays where it is, and if
it's really orbiting the run is **abandoned**.

Each decision names its `turn`, so none can fire twice. The reply is the run, which has:
- `estimate`: the last measurement, carried forward as if the engine were sound. `is_confirmed` says
  that there's been no burn since.
- `advice`: the decision that the service would take, ready to send back, and the reason.
- `plans`: ways to depart from here without the reserve, with the recommended one first. `direct`
  has the fewest burns to the middle of the band, `phased` spreads that fuel over one more passage,
  and `lean` uses the least fuel. `coasting`, the last resort, departs with no last burn.
- `debrief`, once `is_over`: the outcome, fuel, burns, apogee and departure beside the reference's.
- `log`: each decision, what was known after it, and how a burn really did.

A burn or a wait that's the whole first step of a plan on offer takes up that plan, or the first
listed if several begin so. Only if there's none does part of a wait keep a plan, which is the first
listed that begins with a longer wait and has a turn to spare. What's left of the plan then comes
first, and the advice follows it. That's so on every mission, with or without a tolerance.

Once tracking or a finish has measured a burn, its entry in the log has `achieved`:
- `fuel_g`: the whole grams that it really used.
- `delta_v_m_s`: the speed that it really gained.
- `percent_of_expected`: that gain as a percentage of what the estimate expected when the burn was
  ordered, to the nearest whole number with a half rounded up. It can be over 100, and is left out
  if no gain was expected.

So a weak burn shows all of its fuel and less speed, and one that was cut short shows less of both.
One that never lit shows zeros, as does one that was ordered after the flight had ended unseen.
Tracking only gives the total of the burns since the orbit was last known, so if the probe made
several, none of them has `achieved`. Nor does any other kind of entry, or a run that was over
before the service had this field. An instructor's view of a run has the same log as its trainee's,
and a demonstration's log follows the same rules.

## An engine that's a few percent off

A mission's `craft` may have a `thrust_tolerance_percent`, from 1 to 10, which trainees see. All of
this section is only for missions that have one.

A plan *survives* an error in one burn's thrust if the probe still departs, or if the tracking that
reveals the error leaves a `direct`, `phased`, `lean` or `coasting` plan. That supposes that the
estimate is right, the other burns are sound, and the trainee tracks when the advice would.

- Each burn of each plan has a `margin_percent`. The plan survives every whole error up to that,
  weak or strong. It's at most the tolerance, and the plan's own is the least of its burns'.
- Plans are listed by margin, after the one that's being followed. The reference plan is the one
  that's first at the start.
- If no plan reaches the tolerance, the service looks for a `guarded` one, and offers it if it beats
  them all. With a tolerance of 3, the mission above has `guarded` with a margin of 3, `direct` with
  1, and `phased` and `lean` with 0.
- Advice to burn or wait gives the margin in its reason. `is_risky` says that the recommended plan
  falls short of the tolerance.
- A preview has `if_weak` and `if_strong`, for the two ends of the tolerance.

**What the search tries.** It lays burns out from the last one backward, capping each so that a
strong burn can't overshoot and the spare fuel can make up a weak one. It varies where in the target
and the window the plan ends, how finely the fuel is split, the sizes of the last four burns, a wait
before one of the last three, and a wait before the first. It draws 200 such plans from a fixed seed
and tries 800 more near its best. It does that up to four times, until it reaches the tolerance or
has done a set amount of work. A guarded plan always ends in a burn.

**How often it works.** Of 400 drawn missions that can be planned, the recommended plan reaches the
tolerance on 326, and would on 84 without a guarded plan. They have tolerances of 1 to 10, 0 to 10
tracking passes, and windows of 1 to 400 hours (`drawn_mission` in src/samples.tests). It isn't
known how many of the other 74 have a plan that would.

**How long it takes.** A decision on the mission above takes about 10 ms. The slowest that are known
take 0.3 s with plans of ten burns, and 2.1 s with 50. slow/limits.stet has that mission, and times
others like it. A demonstration plans again after each surprise, so hundreds of faults on a 50-burn
mission can take minutes, and it's stopped after 20.

Those times are for one trainee at a time. A class that flies a mission of dozens of burns with a
tolerance can get 503, as thirty trainees did.

## Routes

| Route | Who | What for |
|-|-|-|
| `POST /join`, `POST /login` | Anyone | A token, for the `Authorization: Bearer` header |
| `POST /logout`, `DELETE /me` | A member | Ending a session, or the account and its data |
| `POST /exercises` | A member, who becomes its instructor | Setting an exercise. It gets 422 if no plan is found |
| `GET /exercises`, `GET` or `DELETE /exercises/:id` | Its instructor | Exercises, with faults and the reference plan |
| `GET /exercises/:id/demonstration` | Its instructor | How taking all of the advice fares against the faults |
| `GET /exercises/:id/runs`, `GET /exercises/:id/runs/:run_id` | Its instructor | Trainees' runs, with the `actual` probe at each turn |
| `GET /briefings/:id` | A member who has the exercise's id | Its title and mission |
| `POST /runs` | The same, who becomes its trainee | Starting a run |
| `GET /runs`, `GET` or `DELETE /runs/:id` | Its trainee | Their runs |
| `GET /runs/:id/preview?fuel_g=N` | Its trainee | What a burn is expected to do |
| `POST /runs/:id/decisions` | Its trainee | The next decision. One that's refused gets 409 |
| `GET /healthz` | Anyone | Whether the server is up |

Lists take `limit`, and `from`, which is the last page's `next`. An error is
`{"error": code, "message": text}`.

## What's proved, and what isn't

Each proof is about the calls that don't panic, and takes the server library's word for the store.

**Proved of the real probe** (src/run.stet):
- A burn moves it on by one passage, and a wait by the number asked, each one period of the orbit
  that it achieved. It stops short only at the passage that ends its flight, and only departs in the
  window and on target.
- A finish, while the estimate says that the flight has ended, moves it in the same way to the first
  passage that ends its flight, and spends no tracking pass. That the coast reaches an end rests on
  a check as it runs, that the probe's passage isn't before the mission's first.
- Nothing else moves it, and nothing does once its flight has ended.
- A burn uses its fault's share of the order, rounded down to a gram, or all of it if there's no
  fault. It gains the speed that the rocket formula gives for those grams at the fault's thrust.
  No other fuel goes, none appears, and no speed is gained without fuel.
- It's never too slow to orbit, and the formula for its orbit can't panic. That rests on two checks
  as it runs: that the parking speed is orbital, and that a burn's gain isn't negative.

These take the formulas for period, apogee and speed gained as they are. Those are only tested.

**Proved of plans and advice:**
- On a sound engine, every plan on offer, new or kept, departs from the estimate at its last step,
  in the window and on target. So does the reference plan, from the parking orbit. The `departs_at`
  that's shown for a plan on offer is in the window.
- Every plan on offer fits in the turns that the run has left. While there's a plan, the advice is
  its next step, or to track with a turn that it can spare.
- After a plan's whole first step, the rest of that plan is the recommended one, unless a plan that
  was listed before it began with the same step.
- An advised burn, and the total of any plan on offer, leave the reserve in the real tank, whatever
  the faults, since the known fuel never exceeds the real. Advice is never refused.

These include guarded plans. They hold because each plan is flown and checked as it's made, or as a
step is taken off it, and that check is proved right. That the search finds a plan is only tested,
so "no way was found" doesn't prove that there's none.

**Proved of margins** (src/margin.stet, src/offer.stet, src/navigator.stet):
- The service finds a burn's margin by trying errors of 1%, 2% and so on. The margin stops just
  short of the first error that it judges would lose the flight, or else at the tolerance.
- After each of a trainee's decisions, the margins of the plans on offer are worked out afresh, and
  the plans after any that's being followed are in order of margin.
- With no tolerance, working out margins changes nothing about a run.

So it isn't proved that a margin is safe to rely on. That each error is judged rightly, both weak
and strong, and that a plan's margin is the least of its burns', are only tested.

**Proved of what's shown:**
- No reply or refusal depends on a fault that its caller didn't set, or on anything untracked about
  a real probe, unless the caller is that run's instructor. That includes margins and the choice of
  plan. Tracking or finishing reveals nothing but what follows from the probe as it is.

  src/privacy.stet proves this of the functions that make a briefing, that start, show, preview,
  decide and delete a run, that make each item in a trainee's list, and that open an exercise or an
  instructor's view of a run. The handlers that call them, which runs are on a page, and the
  instructor's lists and demonstration are only tested. Nothing checks whether the time that a reply
  takes gives anything away.
- A debrief's `flown` totals are worked out from the real probe. The instructor's `actual` is the
  real probe at each turn, and it's checked on every call that the replay has the run's own faults.
  A finish that didn't coast, as none did in earlier releases, doesn't coast in `actual` either.
- Whatever the faults, the grams and the speed in a burn's `achieved` are what the real probe used
  and gained in that one burn (src/achieved.stet). Of its percentage, only the rounding is proved.
  That it compares the right two gains, and which burns have an `achieved`, are only tested.
- A decision only leads to a debrief that says `abandoned` if it's a finish while the estimate says
  `orbiting`. That the instructor's list has the same outcome is only tested.
- The access checks give a whole exercise only to its instructor, and a run only to its trainee or
  to the instructor of its exercise.

What's said of plans on offer, `actual` and `achieved` is proved to hold when a run starts, and to
stay true after each decision. It isn't checked again when a saved run is read, so it doesn't cover
a run that an earlier release began. The exception is turns. Whatever a saved run holds, it's proved
that it's only shown plans that fit the turns left, and that any burn or wait that's advised is the
next step of one of those.

**Proved for every route, and also checked at each change** (src/state.stet):
- Only its instructor adds or removes an exercise, and nobody edits one. Only its trainee changes
  a run.
- A run starts with its exercise's title, mission, faults and reference plan. It keeps those, its
  exercise and its log, and its real probe moves only by the decisions that are added. Once it's
  over, it can be deleted but never changed.

The compiler checks that a decision uses no clock, source of chance or other input, so the same
decisions replay identically. It also keeps a run's faults and real probe private to src/run.stet,
and lets only `trainee.prepare_decision`, `trainee.decide` and the demonstration's `advice.follow`
carry out a decision. A start or a decision is planned before its change, so that other writers
needn't wait, and it's proved to lead to the same run as if it weren't.

**Only checked as it runs:** the limits of 1,000 exercises and 200 runs.

**Only tested:**
- The formulas, against known values and numerical integrations, and that the planner's quicker
  forms of them give the same answers.
- That a decision takes five seconds at most, by slow/limits.stet, which has to be run by hand.
- That a plan is found when there is one, on 3,000 missions and 5,000 recoveries that are built
  around a known flight, and 1,000 flights at the very edge of a target. It can miss a window that's
  shorter than one gram's effect on the timing, which is tens of minutes for a 10 kg probe, and a
  few flights that need all 50 burns. It can also miss one that ends so near the target's edge that
  the rounding of each burn's speed matters, if there's no fuel or time to aim further in.
- That a margin is never overstated. Margins are compared with a slow model on 500 drawn missions,
  and runs on drawn missions are flown by the advice with an error that's within the margin.
- Which plan is kept by part of a wait, and that tracking with no surprise keeps a plan first.
- When a guarded plan is offered, and that a demonstration, which skips the margins that it doesn't
  need, ends as a trainee's run would.
- That a mission with no tolerance has no fields for margins, and gets the advice that it did
  before.
- That a run that an earlier release ended has no `achieved`.
- That the JSON has the right figures, the rest of a debrief, that valid requests are accepted, and
  that each route uses the right access check.
- That every route sends a trainee the same bytes with an untracked fault as without it.
- That decisions survive crashes and disk faults, and that racing decisions fire once.
- That an exercise's id stays out of the log, on every route, whether it's sent in the path, the
  query, the body or a header.
