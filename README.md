# Orbit Raising Rehearsal

This is an HTTP service in which trainee lunar navigators practice stretching a probe's orbit until
it reaches the Moon. The probe can only fire its engine at each closest approach to Earth, which is
called a *passage*, so one weak burn changes the time of every later one.

An instructor sets an *exercise*, which has a craft, a target, a departure window and some hidden
engine faults. A trainee flies a *run* of it, by choosing when to burn, when to wait and when to ask
for tracking. The service advises each decision and rebuilds its plans after each surprise. It ends
with a *debrief*, which compares the run with the service's own reference plan.

## Flying a first run

Build the server and start it:

    stet build
    tmp/main

It listens on `HOST` and `PORT`, which are 127.0.0.1 and 8080 by default. It keeps its data in the
folder that `DATA` names, which is data/ by default.

Paste the following into bash in a second terminal. It needs Python 3, and curl 7.82 or later. To
try it again, choose two new names.

    # `field` prints one field of a JSON reply, and `call` sends a request as a member.
    field() {
      python3 -c "import json, sys; print(json.dumps(json.load(sys.stdin)['$1']).strip('\"'))"
    }
    call() { curl -s -H "Authorization: Bearer $1" "127.0.0.1:8080$2" ${3:+--json "$3"}; }
    join() {
      curl -s 127.0.0.1:8080/join --json '{"name": "'$1'", "password": "a long password"}' |
        field token
    }
    ann=$(join ann); bo=$(join bo)

    # Ann sets an exercise with a weak first burn and a short third one, and gives Bo its id.
    exercise=$(call $ann /exercises '{
      "title": "A weak start",
      "mission": {
        "craft": {"dry_mass_g": 180000, "fuel_g": 90000, "reserve_g": 8000,
                  "specific_impulse_s": 310, "max_burn_g": 20000},
        "start": {"perigee_km": 250, "apogee_km": 23000, "passage_at": "2027-03-01T00:00:00Z"},
        "target": {"min_apogee_km": 370000, "max_apogee_km": 400000},
        "window": {"opens_at": "2027-03-14T00:00:00Z", "closes_at": "2027-03-14T12:00:00Z"},
        "tracking_passes": 5
      },
      "faults": [{"burn": 1, "thrust_percent": 87}, {"burn": 3, "duration_percent": 60}]
    }' | field id)

    # Bo burns, and expects an apogee of 32,678 km. Tracking shows that it's really 31,120 km.
    run=/runs/$(call $bo /runs '{"exercise_id": "'$exercise'"}' | field id)
    decide() { call $bo $run/decisions '{"turn": '$1', "decision": '"$2"'}'; }
    decide 1 '{"action": "burn", "fuel_g": 20000}' | field estimate
    decide 2 '{"action": "track"}' | field estimate

    # The log now says that the burn gave 87% of its push.
    call $bo $run | field log

    # Bo takes the advice until the run is over, and then reads the debrief.
    while [ "$(call $bo $run | field is_over)" = false ]; do
      decision=$(call $bo $run | field advice | field decision)
      echo "$decision"
      decide $(call $bo $run | field turn) "$decision" > /dev/null
    done
    call $bo $run | field debrief | field flown
    call $bo $run | field debrief | field difference

The last two lines of its output say that Bo's probe `departed` after five burns, with its reserve
untouched. The faults cost it one more burn and 1,954 g more fuel than the reference plan takes.

## How a run goes

The probe follows two-body orbits, and heights are measured above the equator. A burn is
instantaneous, at perigee and along the path, so it raises the apogee and can never lower it. The
probe **departs** at the first passage in the window that it leaves with its apogee in the target
band. It has **overshot** once its apogee is above the band, and has **missed the window** once its
next passage is too late.

A fault strikes one burn, counting from 1. Its `thrust_percent` (0 to 200) scales the push that each
gram gives. Its `duration_percent` (0 to 100) cuts the burn short, so that it uses that share of its
fuel, rounded down to a gram, and the rest stays aboard. A burn that never lights still counts.

At each turn the trainee sends one of four decisions. It names its `turn`, so it can't fire twice.

| Decision | What it does |
|-|-|
| `{"action": "burn", "fuel_g": 20000}` | It fires at the coming passage, and flies on to the next. |
| `{"action": "wait", "orbits": 2}` | It lets passages go by, one by default. |
| `{"action": "track"}` | It spends a tracking pass to learn the real orbit, passage time and fuel. |
| `{"action": "finish"}` | It ends the run, with one last tracking pass that's free. |

The reply is the whole run, which has these fields among others.
- `estimate` is the last measurement, carried forward as if the engine were sound. `is_confirmed`
  says that there's been no burn since.
- `advice` has the decision that the service would take, ready to send back, and the reason.
- `plans` lists ways to depart from here without the reserve, with the recommended one first.
- `log` has each decision, what was known after it, and how each burn really did.
- `debrief` appears once the run `is_over`. It sets the outcome, fuel, burns, apogee and departure
  beside those of the reference plan.

### Plans

A plan has one of these styles. Unless the trainee is following one, or the mission has a tolerance,
they're listed in this order.
- `direct` takes the fewest burns to the middle of the band.
- `phased` spreads that fuel over one more passage.
- `lean` uses the least fuel.
- `coasting` is the last resort, and departs with no last burn.

A trainee takes up a plan by flying its whole first step. If several plans begin with that step,
they take up the first that's listed. If none does, a wait keeps the first listed plan that begins
with a longer wait and has a turn to spare. What's left of that plan then comes first, and the
advice follows it, until they fly something else or tracking brings a surprise.

### Finishing

If the trainee finishes while the estimate says that the flight has ended, a probe that's really
still orbiting coasts on to its own end, and the finish reveals that. The coast takes no fuel,
tracking pass or further turn. If the estimate says `orbiting`, the probe stays where it is, and if
it's really orbiting the run is **abandoned**.

### How a burn really did

Once tracking or a finish has measured a burn, its entry in the log has `achieved`.
- `fuel_g` is the whole grams that it really used.
- `delta_v_m_s` is the speed that it really gained.
- `percent_of_expected` is that gain as a percentage of what the estimate expected when the burn was
  ordered. It's the nearest whole number, with a half rounded up. It can be over 100, and is left
  out if no gain was expected.

So a weak burn shows all of its fuel and less speed, and one that was cut short shows less of both.
One that never lit shows zeros, as does one that was ordered after the flight had ended unseen.

Tracking only gives the total of the burns since the orbit was last known, so if the probe made
several, none of them ever has `achieved`. Nor does any other kind of entry. A run that was over
before the service had this field never has it, and one that was still open has it for its earlier
burns too. An instructor's view of a run has the same log as its trainee's, and a demonstration's
log follows the same rules.

## An engine that's a few percent off

A mission's `craft` may have a `thrust_tolerance_percent`, from 1 to 10, which trainees see. A
mission without one has none of the margins, plans or fields that this section describes.

A plan *survives* an error in one burn's thrust if the probe still departs, or if the tracking that
reveals the error leaves a `direct`, `phased`, `lean` or `coasting` plan. That supposes that the
estimate is right, the other burns are sound, and the trainee tracks when the advice would.

- Each burn of each plan has a `margin_percent`. The plan survives every whole error up to that,
  weak or strong. It's at most the tolerance, and the plan's own is the least of its burns'.
- Plans are listed by margin, after any that's being followed. The reference plan is the one that's
  first at the start.
- If no plan reaches the tolerance, the service looks for a `guarded` one, and offers it if it beats
  them all. With a tolerance of 3, the mission above has `guarded` with a margin of 3, `direct` with
  1, and `phased` and `lean` with 0.
- Advice to burn or wait gives the margin in its reason. `is_risky` says that the recommended plan
  falls short of the tolerance.
- A preview has `if_weak` and `if_strong`, for the two ends of the tolerance.

**What the search tries.** It lays burns out from the last one backward, capping each so that a
strong burn can't overshoot and the spare fuel can make up a weak one. It varies where in the target
and the window the plan ends, how finely the fuel is split, the sizes of the last four burns, a wait
before one of the last three, and a wait before the first. It draws 200 such plans from a fixed seed
and tries 800 more near its best. It does that up to four times, until it reaches the tolerance or
has done a set amount of work. A guarded plan always ends in a burn.

**How often it works.** Of 400 drawn missions that can be planned, the recommended plan reaches the
tolerance on 326, and would on 84 without a guarded plan. They have tolerances of 1 to 10, 0 to 10
tracking passes, and windows of 1 to 400 hours (`drawn_mission` in src/samples.tests). It isn't
known how many of the other 74 have a plan that would.

## Routes

| Route | Who may call it | What it does |
|-|-|-|
| `POST /join`, `POST /login` | Anyone | It begins a session, and gives its token. |
| `POST /logout` | A member | It ends this session, and leaves their others. |
| `DELETE /me` | A member | It deletes their account, exercises and runs. |
| `POST /exercises` | A member, who becomes its instructor | It sets an exercise, or answers 422 if no plan is found. |
| `GET /exercises` | An instructor | It lists their exercises. |
| `GET` or `DELETE /exercises/:id` | Its instructor | It shows the exercise with its faults and reference plan, or deletes it. |
| `GET /exercises/:id/demonstration` | Its instructor | It shows how taking all of the advice fares against the faults. |
| `GET /exercises/:id/runs` | Its instructor | It lists trainees' runs. |
| `GET /exercises/:id/runs/:run_id` | Its instructor | It shows a run, with the `actual` probe at each turn. |
| `GET /briefings/:id` | A member who has the exercise's id | It shows the title and the mission. |
| `POST /runs` | The same, who becomes its trainee | It starts a run. |
| `GET /runs` | A trainee | It lists their runs, in the order that they were started. |
| `GET` or `DELETE /runs/:id` | Its trainee | It shows the run, or deletes it. |
| `GET /runs/:id/preview?fuel_g=N` | Its trainee | It shows what a burn is expected to do. |
| `POST /runs/:id/decisions` | Its trainee | It carries out the next decision, or refuses it with 409. |
| `GET /healthz` | Anyone | It says whether the server is up. |

A member sends their token in the `Authorization: Bearer` header. A session ends after 30 days, and
they then have to log in again. Once ten minutes have passed since they logged in, `DELETE /me`
needs their password, as `{"password": "…"}` in its body.

A list takes a `limit` from 1 to 200, which is 50 by default, and `from`, which is the last page's
`next`. An error is `{"error": code, "message": text}`.

## Limits and reply times

A mission lasts at most 366 days, and a plan has at most 50 burns. A run can have 500 decisions and
then a finish. A member can have 1,000 exercises and 200 runs, and a title has 1 to 200 characters.
src/mission.stet gives the range of each number in a mission.

A decision or a preview has to answer within a second when plans have up to ten burns, and within
five seconds at the limits. It's margins that take the time, and **all of these times depend on the
machine**. With a tolerance, a decision on the mission above has taken about 10 ms, and the slowest
that's known with ten burns 0.3 s. The slowest with 50 took 2.1 s on one machine and about 3 s on
another. slow/limits.stet has that mission, and times it and others like it on yours.

Those times are for one trainee at a time, on an idle server. A class that flies a mission of dozens
of burns with a tolerance can get 503, as thirty trainees did. A demonstration plans again after
each surprise, so hundreds of faults on a 50-burn mission can take minutes. After 20 it gets 504.

## What you can rely on

Stet's prover has shown that these hold for every mission, fault and decision. The two lists after
this one say what's only tested, and where the proofs stop.

- **Passage times follow from the real orbit.** A burn moves the probe on by one passage, and a wait
  by the number asked, each one period of the orbit that it achieved. A finish's coast moves it in
  the same way, and nothing else does. It stops at the passage that ends its flight, and it only
  departs in the window and on target.
- **Every gram is accounted for.** A burn uses its fault's share of the order, or all of it if
  there's no fault, and gains the speed that the rocket formula gives for that. No other fuel goes,
  none appears, and no speed is gained without fuel.
- **Advice never touches the reserve.** An advised burn, and the total of any plan on offer, leave
  the reserve in the real tank, whatever the faults have done.
- **Every plan on offer works, if the estimate is right and the engine is sound.** It departs at its
  last step, in the window and on target, and it fits in the turns that are left. The `departs_at`
  that's shown for it is in the window. The reference plan departs too.
- **The advice follows the plan.** It's never a decision that would be refused. While there's a
  plan, it's that plan's next step, or to track with a turn to spare. After a plan's whole first
  step, the rest of it is recommended, unless a plan that was listed earlier began the same way.
- **A trainee learns only what tracking reveals.** No reply or refusal depends on a fault that its
  caller didn't set, or on anything untracked about a probe, unless the caller is that run's
  instructor. That includes margins and the choice of plan. Tracking shows the probe as it is, and
  nothing of the faults that are still to come.
- **What's reported really happened.** A debrief's `flown` totals, the instructor's `actual`, and
  the grams and the speed in a burn's `achieved` are those of the real probe. A decision only leads
  to `abandoned` if it's a finish while the estimate says `orbiting`.
- **Nobody can change another's work, or rewrite their own.** Only its instructor adds or removes an
  exercise, and nobody edits one. Only its trainee changes a run. It keeps the exercise, title,
  mission, faults and reference plan that it started with, and its log only grows. Once it's over,
  it can be deleted but never changed. The server also checks this at each change.

**The same decisions replay identically,** since the compiler checks that a decision uses no clock,
source of chance or other input.

### What's only tested

- **That the physics is right.** The proofs take the formulas for period, apogee and speed gained as
  they are. Those are tested against known values and numerical integrations, and the planner's
  quicker forms are tested against them.
- **That a plan is found when there is one.** So "no way was found" doesn't prove that there's none.
  The search is tested on 3,000 missions and 5,000 recoveries that are built around a known flight,
  and on 1,000 flights at the very edge of a target. It's known to miss three kinds of flight.
  - The window is shorter than one gram's effect on the timing, which is tens of minutes for a 10 kg
    probe.
  - The flight is one of a few that need all 50 burns.
  - The flight ends so near the target's edge that the rounding of each burn's speed matters, and
    there's no fuel or time to aim further in.
- **That a margin is safe to rely on.** It's proved that a burn's margin stops just short of the
  first error that the service judges would lose the flight, or else at the tolerance. It's also
  proved that margins are worked out afresh after each of a trainee's decisions, and that the plans
  after any that's being followed are listed by them. But that each error is judged rightly, and
  that a plan's margin is the least of its burns', are only tested. Margins are compared with a slow
  model on 500 drawn missions, and runs are flown by the advice with an error that's within the
  margin.
- **That decisions survive crashes and disk faults,** and that racing decisions fire once.
- **That each route checks who is calling.** The checks themselves are proved to give a whole
  exercise only to its instructor, and a run only to its trainee or its exercise's instructor.
- **That an exercise's id stays out of the log,** on every route and wherever in a request it's
  sent.
- **The finer points of advice.** These are which plan is kept by part of a wait, that tracking with
  no surprise keeps a plan first, when a guarded plan is offered, and that a demonstration ends as a
  trainee's run would.
- **The rest of each reply.** That covers the figures in the JSON, the rest of a debrief, the
  outcome in the instructor's list, which burns have `achieved` and which gains its percentage
  compares, and that a mission with no tolerance has no fields for margins.
- **Accounts, limits and times.** The tests cover sessions, and that valid requests are accepted.
  The limits of 1,000 exercises and 200 runs are checked at each change. The five seconds are timed
  by slow/limits.stet, which has to be run by hand.

### Where the proofs stop

- Each proof is about the calls that don't panic, and takes the server library's word for the store.
- Some rest on a check that's made on every call. The checks are that the parking speed is orbital,
  that a burn's gain isn't negative, that a coast doesn't begin before the mission does, and that an
  instructor's replay has the run's own faults. Each plan is also flown and checked before it's
  offered, and that check is proved right.
- What's said of plans, `actual` and `achieved` is proved when a run starts and after each decision.
  It isn't checked when a saved run is read, so it doesn't cover a run that an earlier release
  began. Even such a run is proved to be shown, and advised along, only plans that fit its turns.
  And a finish that didn't coast, as none did in early releases, doesn't coast in `actual` either.
- src/privacy.stet proves secrecy of the functions that make a trainee's replies, and of those that
  open an exercise or an instructor's view of a run. The handlers that call them, which runs are on
  a page, and the instructor's lists and demonstration are only tested, by checking that every route
  sends a trainee the same bytes with an untracked fault as without it. Nothing checks whether the
  time that a reply takes gives anything away.

## Working on it

`stet test` runs the tests, and `stet prove` checks the proofs. AGENTS.md says where things are in
the code, and NOTES.md lists the rules that must always hold.
