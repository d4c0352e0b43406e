// The route by which a candidate starts a sitting. A start takes three steps:
// 1. It waits behind that candidate's other starts.
// 2. It searches for a paper, outside any change, since every other write would wait for that.
// 3. In one change, it saves the paper and starts the clock.
//
// Steps 2 and 3 both check that the sitting is the caller's, whether it's still waiting, and that
// none of their others is under way. Step 2 does so only to spare a search that would be wasted,
// and would take a turn from others. Step 3 decides, since much can be saved during a search.
import error
import server/http { Request, Response, SignedIn }
import server/rules
import server/saved_state { Tx }
import server/slots
import server/verbs { Verbs }
import ./access
import ./draw
import ./draw_queue { Attempt }
import ./no_fields { AsCandidate, NoFields }
import ./paper { Paper }
import ./settling
import ./sitting { Sitting }
import ./state { database, Exam, State }

pub fn add_routes(edit router: http.Router<Text>) {
  router.with(draw_queue.route_options, group => group.write("POST /sittings/:id/start", start))
}

// A client that isn't sure whether it has started can safely ask again.
fn start(candidate: AsCandidate, request: Request, id: Str, _: NoFields) -> Response {
  claim before draw_queue.ahead_of_change(_, _) { sitting_to_start returned _ }

  caller = candidate.caller
  one_start_at_a_time(caller.id, () => {
    seed = draw.fresh_seed()
    proposed = propose_paper(caller, request, id, seed)

    // A stored reply would show a stale time left.
    database.write(request, rules.caller(caller).ignore_idempotency_key(), (state, tx) => {
      start_sitting(edit state, tx, id, proposed, seed)
    })
  })
}

// ## 1. One candidate's line of starts

const longest_line = slots.Limit { name: "starts", max_per_key: 10 }

// Runs one candidate's starts one after another, whichever sittings they're for. So they take one
// place in the queue to draw, and each sees what the last one saved.
fn one_start_at_a_time(candidate: Str, work: fn() -> Response fails error.Error) -> Response {
  slots.try_run(longest_line, candidate, () => when_first_in_line(candidate, work))
    else fail error.new(429, "you have too many starts waiting", code: "too_many")
}

// A key that has one slot is a lock. The wait needs no timeout, since the route's time limit ends
// it.
fn when_first_in_line(candidate: Str, work: fn() -> Response fails error.Error) -> Response {
  slots.run_when_free(candidate, max_slots: () => 1, timeout: forever, work)
    else fail draw_queue.too_busy()
}

// ## 2. The search

// Returns none if the sitting has already started, and so needs no paper.
fn propose_paper(caller: SignedIn<Text>, request: Request, id: Str, seed: u64) -> Attempt? {
  now = settling.settled_now((other, row) => other != id and row.candidate == caller.id)
  sitting = sitting_to_start(database.state(), caller, id, now)
  if sitting.timer.pace is not :waiting { return none }
  draw_queue.ahead_of_change(request, state => state.draw_paper(state.exam_of(sitting), seed))
}

// A repeat isn't refused, since its sitting has started.
pub fn sitting_to_start(state: State, caller: SignedIn<Text>, id: Str, now: Moment) -> Sitting {
  claim succeeds
    == (state.sittings.row(id) is some(row)
      and row.candidate == caller.id
      and caller.role == 0
      and not (row.timer.pace is :waiting and is_busy(state, caller.id, now)))
  claim if state.sittings.row(id)?.candidate == caller.id and caller.role == 0 {
    succeeds or fails error.Error { status: 409, code: "another_sitting", .. }
  }

  sitting = access.own_sitting(state, caller, id)
  if sitting.timer.pace is :waiting { check_none_under_way(state, caller.id, now) }
  sitting
}

fn check_none_under_way(state: State, candidate: Str, now: Moment) {
  if not state.sittings_under_way(candidate, now).is_empty() {
    fail error.conflict("you have another sitting under way", code: "another_sitting")
  }
}

// ## 3. The change

pub fn start_sitting(
  edit state: State,
  tx: Tx,
  id: Str,
  proposed: Attempt?,
  seed: u64,
) -> Response {
  // Its candidate can always start a sitting again, and that changes nothing.
  claim if (old state).sittings.row(id) is some(row) and row.timer.pace is not :waiting {
    identical(state, old state) and succeeds == (row.candidate == tx.user_id and tx.role == 0)
  }

  // A start that's refused costs no time, and leaves no paper.
  claim if fails { identical(state, old state) }

  // While another is under way, that's the refusal, whatever the bank has.
  claim if is_waiting_for(old state, tx, id) and is_busy(old state, tx.user_id, tx.now) {
    fails error.Error { status: 409, code: "another_sitting", .. }
  }

  // Otherwise it's refused only for want of a paper, and never if the search found a sound one.
  claim if may_start(old state, tx, id) {
    succeeds or fails error.Error { status: 409, code: "no_paper", .. }
  }

  claim if may_start(old state, tx, id) and is_sound_for(old state, id, proposed) { succeeds }
  claim if may_start(old state, tx, id) and succeeds {
    state.sittings.row(id)?.timer.pace == :running(tx.now)
  }

  var sitting = access.own_sitting_to_change(state, tx, id)
  if sitting.timer.pace is :waiting {
    check_none_under_way(state, tx.user_id, tx.now)

    // Why there's no paper is for staff to know.
    drawn = paper_for(state, state.exam_of(sitting), proposed, seed) catch _ {
      fail error.conflict("no paper could be drawn, so please ask a proctor", code: "no_paper")
    }

    state.papers.insert(id, drawn)
    sitting.timer.start(tx.now)
    state.sittings.put(id, sitting)
  }

  http.json_of(200, state.view_of(id, sitting, tx.now))
}

fn paper_for(state: State, exam: Exam, proposed: Attempt?, seed: u64) -> Paper {
  // A question may have been marked or retired since the search.
  match proposed?.paper() {
    some(it) if it.is_sound(exam.plan, state.questions) => it
    else => state.draw_paper(exam, seed)
  }
}

// ## What the claims measure by

spec fn is_waiting_for(state: State, tx: Tx, id: Str) -> Bool {
  state.sittings.row(id) is some(row)
    and row.timer.pace is :waiting
    and row.candidate == tx.user_id
    and tx.role == 0
}

spec fn is_busy(state: State, candidate: Str, now: Moment) -> Bool {
  any id: Text { state.is_sitting(candidate, id, now) }
}

// Nothing stands in the way of this start, so long as a paper can be drawn.
pub spec fn may_start(state: State, tx: Tx, id: Str) -> Bool {
  is_waiting_for(state, tx, id) and not is_busy(state, tx.user_id, tx.now)
}

spec fn is_sound_for(state: State, id: Str, proposed: Attempt?) -> Bool {
  proposed is some(:found(drawn))
    and state.sittings.row(id) is some(row)
    and state.exams.row(row.exam) is some(exam)
    and drawn.is_sound(exam.plan, state.questions)
}
