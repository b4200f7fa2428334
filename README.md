# Orbit Raising Rehearsal

An HTTP service in which trainee lunar navigators stretch a probe's orbit by firing its engine at
each closest approach, or *passage*. An instructor sets the craft, a departure window and hidden
engine faults. The trainee burns, waits and requests tracking. The service advises each decision,
rebuilds its plans after each surprise, and ends with a comparison against its reference plan.

## Running it

    stet build
    tmp/main

It listens on `HOST` (127.0.0.1) and `PORT` (8080), and keeps its data in `DATA` (data/).

    field() { python3 -c "import json, sys; print(json.load(sys.stdin)['$1'])"; }
    join() {
      curl -s 127.0.0.1:8080/join --json '{"name": "'$1'", "password": "a long password"}' | field token
    }
    call() { curl -s -H "Authorization: Bearer $1" "127.0.0.1:8080$2" ${3:+--json "$3"}; }
    ann=$(join ann); bo=$(join bo)

    # Ann sets an exercise whose first burn is weak, and gives its id to Bo.
    exercise=$(call $ann /exercises '{
      "title": "A weak start",
      "mission": {
        "craft": {"dry_mass_g": 180000, "fuel_g": 90000, "reserve_g": 8000,
                  "specific_impulse_s": 310, "max_burn_g": 20000},
        "start": {"perigee_km": 250, "apogee_km": 23000, "passage_at": "2027-03-01T00:00:00Z"},
        "target": {"min_apogee_km": 370000, "max_apogee_km": 400000},
        "window": {"opens_at": "2027-03-14T00:00:00Z", "closes_at": "2027-03-14T12:00:00Z"},
        "tracking_passes": 5
      },
      "faults": [{"burn": 1, "thrust_percent": 87}, {"burn": 3, "duration_percent": 60}]
    }' | field id)

    # Bo burns and expects an apogee of 32,678 km. Tracking then shows the real one, and new plans.
    run=$(call $bo /runs '{"exercise_id": "'$exercise'"}' | field id)
    call $bo /runs/$run/decisions '{"turn": 1, "decision": {"action": "burn", "fuel_g": 20000}}' | field estimate
    call $bo /runs/$run/decisions '{"turn": 2, "decision": {"action": "track"}}' | field estimate
    call $bo /runs/$run | field advice

## How a run goes

Orbits are two-body, and heights are above the equator. A burn is instantaneous, at perigee and
along the path, so it raises the apogee and can never lower it. The probe **departs** at the first
passage in the window that it leaves with its apogee in the target band. It has **overshot** once
its apogee is above the band, and has **missed the window** once its next passage is too late.

A fault strikes one burn, counting from 1. `thrust_percent` (0 to 200) scales the push that each
gram gives. `duration_percent` (0 to 100) cuts the burn short, and the unburned fuel stays aboard.

| Decision | What it does |
|-|-|
| `{"action": "burn", "fuel_g": 20000}` | Fires at the coming passage, and flies on to the next |
| `{"action": "wait", "orbits": 2}` | Lets passages go by, one by default |
| `{"action": "track"}` | Spends a tracking pass to learn the real orbit, passage time and fuel |
| `{"action": "finish"}` | Ends the run, with one last tracking pass that's free |

Each decision names its `turn`, so none can fire twice. The reply is the run, which has:
- `estimate`: the last measurement, carried forward as if the engine were sound. `is_confirmed` says
  that there's been no burn since.
- `advice`: the decision that the service would take, ready to send back, and the reason.
- `plans`: ways to depart from here without the reserve, with the recommended one first. `direct`
  has the fewest burns to the middle of the band, `phased` spreads that fuel over one more passage,
  and `lean` uses the least fuel. `coasting`, the last resort, departs with no last burn. To take
  up a plan, fly its first step.
- `debrief`, once `is_over`: the outcome, fuel, burns, apogee and departure beside the reference's.
- `log`: each decision, and what was known after it.

## Routes

| Route | Who | What for |
|-|-|-|
| `POST /join`, `POST /login` | Anyone | A token, for the `Authorization: Bearer` header |
| `POST /logout`, `DELETE /me` | A member | Ending a session, or the account and its data |
| `POST /exercises` | A member, who becomes its instructor | Setting an exercise. It gets 422 if no plan is found |
| `GET /exercises`, `GET` or `DELETE /exercises/:id` | Its instructor | Exercises, with faults and the reference plan |
| `GET /exercises/:id/demonstration` | Its instructor | How taking all of the advice fares against the faults |
| `GET /exercises/:id/runs`, `GET /exercises/:id/runs/:run_id` | Its instructor | Trainees' runs, with the `actual` probe at each turn |
| `GET /briefings/:id` | A member who has the exercise's id | Its title and mission |
| `POST /runs` | The same, who becomes its trainee | Starting a run |
| `GET /runs`, `GET` or `DELETE /runs/:id` | Its trainee | Their runs |
| `GET /runs/:id/preview?fuel_g=N` | Its trainee | What a burn is expected to do |
| `POST /runs/:id/decisions` | Its trainee | The next decision. One that's refused gets 409 |
| `GET /healthz` | Anyone | Whether the server is up |

Lists take `limit`, and `from`, which is the last page's `next`. An error is
`{"error": code, "message": text}`.

## What's proved, and what isn't

Proved, for every call that doesn't panic:
- After any decision, the real probe's passage is a whole number of its own new orbits after the
  one before. It only departs in the window and on target.
- The real fuel, in whole grams, never rises, falls only in a burn, and by no more than was ordered.
- An advised burn, and the total of any plan on offer, leave the reserve in the real tank, whatever
  the faults. That holds because each plan is checked against the known fuel before it's offered,
  and the known fuel is proved never to exceed the real. Advice is never refused.
- What a trainee knows after a burn or a wait, and whether it's refused, doesn't depend on the
  faults or the real probe. Tracking reveals the probe as it is, and nothing of later faults.
- The access checks give a whole exercise only to its instructor, and a run only to its trainee or
  to the instructor of its exercise.

The compiler checks that a decision uses no clock, random number or other input, so the same
decisions replay identically. It also keeps a run's faults and real probe inside src/run.stet.

Checked as it runs: each plan is flown on a sound engine before it's offered, and each change to
the data is refused if it's by the wrong member, edits an exercise or rewrites a run's log.

Only tested:
- The formulas for period, apogee and speed gained, against known values and a numerical
  integration, and just what each fault does.
- That a plan is found when there is one, on 3,000 missions that are built around a known flight.
  A window that's shorter than one gram's effect on the timing can be missed.
- The JSON of runs and debriefs, that briefings leave out the faults, and that each route uses the
  right access check.
- That decisions survive crashes and disk faults, and that racing decisions fire once.
