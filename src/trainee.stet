// The reply to each of a trainee's requests, as a function of the stored data and who is asking.
// privacy.stet proves that none of them gives away a fault, so put any new logic here.
import error
import json { Json }
import server/http { SignedIn }
import server/private_rows { Private }
import server/saved_state { Tx }
import ./access { Briefing, Viewer }
import ./mission { BurnGrams }
import ./navigator { Decision, Opening, Refusal }
import ./run { Run }
import ./run_view { Preview, RunView }
import ./state { Attempt, State }

pub fn briefing(state: State, exercise_id: Str) -> Briefing {
  access.briefing(error.found(state.exercises.get(exercise_id)))
}

fn view(id: Str, attempt: Attempt) -> RunView {
  run_view.run_view(id, attempt.title, attempt.reference, attempt.run.navigator)
}

// Planning can take seconds, and every other writer waits for a change. So a start or a decision is
// prepared in a read first. That only saves the change some work, and can't alter what it does.
pub fn prepare_start(state: State, exercise_id: Str) -> Opening? {
  Opening(access.briefing(try state.exercises.get(exercise_id)).mission)
}

pub fn start(
  edit state: State,
  tx: Tx,
  exercise_id: Str,
  new_id: Str,
  opening: Opening?,
) -> RunView {
  attempt = access.new_attempt(state, exercise_id, opening)
  state.runs.insert(new_id, Private(tx.user_id, attempt))
  view(new_id, attempt)
}

pub data RunSummary { id: Text, exercise_id: Text, title: Text, turn: Int, is_over: Bool }
pub RunSummary is Json

// One item in the list of runs.
pub fn summary(viewer: Viewer, id: Str, stored: Private<Attempt>) -> RunSummary? {
  Attempt { exercise_id, title, run, .. } = try access.read_attempt(viewer, stored)
  RunSummary {
    id,
    exercise_id,
    title,
    turn: run.navigator.turn(),
    is_over: run.navigator.is_over(),
  }
}

pub fn show(state: State, caller: SignedIn<Text>, id: Str) -> RunView {
  view(id, access.attempt(state, access.viewer_for(caller), id))
}

pub fn preview(state: State, caller: SignedIn<Text>, id: Str, fuel_g: BurnGrams) -> Preview {
  navigator = access.attempt(state, access.viewer_for(caller), id).run.navigator
  if navigator.refusal(:fly(:burn(fuel_g))) is some(refusal) { fail refused(refusal) }
  run_view.preview(navigator, fuel_g)
}

// Where a decision leads. It may have been to track, so keep the fields private.
pub type Prepared { from: Run, decision: Decision, next: Run }
  claim run_after_or_none(@from, @decision) == @next

// This is none if the decision is refused, and to a proof if it panics.
fn run_after_or_none(run: Run, decision: Decision) -> Run? {
  run.after(decision) catch _ { return none }
}

// It never fails, since a request that repeats an idempotency key has to reach the change.
pub fn prepare_decision(
  state: State,
  caller: SignedIn<Text>,
  id: Str,
  turn: Int,
  decision: Decision,
) -> Prepared? {
  from = (try access.read_attempt(access.viewer_for(caller), try state.runs.get(id))).run
  if turn != from.navigator.turn() { return none }
  Prepared { from, decision, next: try run_after_or_none(from, decision) }
}

pub fn decide(
  edit state: State,
  tx: Tx,
  id: Str,
  turn: Int,
  decision: Decision,
  prepared: Prepared?,
) -> RunView {
  // The run is flown on by this decision, and the reply only shows what its trainee then knows.
  claim if succeeds {
    saved_attempt(old state, tx, id) is some(was)
      and saved_attempt(state, tx, id) is some(now)
      and run_after_or_none(was.run, decision) == now.run
      and identical(now, Attempt { ..was, run: now.run })
      and identical(result, run_view.run_view(id, now.title, now.reference, now.run.navigator))
  }

  attempt = access.attempt(state, access.writer_for(tx), id)
  updated = after_decision(attempt, turn, decision, prepared)
  state.runs.put(id, Private(tx.user_id, updated))
  view(id, updated)
}

spec fn saved_attempt(state: State, tx: Tx, id: Str) -> Attempt? {
  access.read_attempt(access.writer_for(tx), try state.runs.row(id))
}

// A decision names its turn, so one that's sent twice, or from a stale screen, can't fire twice.
fn after_decision(
  take attempt: Attempt,
  turn: Int,
  decision: Decision,
  prepared: Prepared?,
) -> Attempt {
  claim succeeds
    == (turn == attempt.run.navigator.turn() and attempt.run.navigator.refusal(decision) is none)
  claim if succeeds { result.run.navigator.turn() == turn + 1 }
  claim if succeeds { identical(result, Attempt { ..attempt, run: result.run }) }
  claim if succeeds { run_after_or_none(attempt.run, decision) == result.run }

  due = attempt.run.navigator.turn()
  if turn != due {
    fail error.conflict("This run is at turn {due}.", code: "wrong_turn")
  }

  if prepared is some(ready) and ready.decision == decision and ready.from == attempt.run {
    return Attempt { ..attempt, run: ready.next }
  }

  run = attempt.run.after(decision) catch refusal { fail refused(refusal) }
  Attempt { ..attempt, run }
}

fn refused(refusal: Refusal) -> error.Error {
  error.conflict("{refusal.explanation}", code: "{refusal}")
}

pub fn delete(edit state: State, tx: Tx, id: Str) {
  _ = access.attempt(state, access.writer_for(tx), id)  // This fails unless it's theirs.
  state.runs.remove(id)
}
