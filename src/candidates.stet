// The routes by which a candidate sits an exam.
import error
import json { Json }
import server/http { Request, Response, SignedIn }
import server/rules
import server/saved_state { Tx }
import server/verbs { Verbs }
import ./access
import ./answering { SectionView }
import ./clocks
import ./draw
import ./drawing { Attempt }
import ./no_fields { AsCandidate, NoFields }
import ./paging { Page, Wanted }
import ./paper { Paper }
import ./settling
import ./sitting { Sitting, SittingView }
import ./state { database, Exam, State }

pub fn add_routes(edit router: http.Router<Text>) {
  router.read("GET /sittings", list)
  router.read("GET /sittings/:id", show)
  router.with(drawing.route_options, group => group.write("POST /sittings/:id/start", start))
  router.read("GET /sittings/:id/sections/:section", show_section)
  router.write("PUT /sittings/:id/sections/:section/answers/:place", answer)
  router.write("DELETE /sittings/:id/sections/:section/answers/:place", clear_answer)
  router.write("POST /sittings/:id/sections/:section/finish", finish_section)
  router.write("POST /sittings/:id/sections/:section/end-break", end_break)
}

fn list(caller: SignedIn<Text>, request: Request, wanted: Wanted) -> Page<SittingView> {
  now = settling.settled_now((_, row) => row.candidate == caller.id)
  database.read(request, state => own_sittings(state, caller, wanted, now))
}

pub fn own_sittings(
  state: State,
  caller: SignedIn<Text>,
  wanted: Wanted,
  now: Moment,
) -> Page<SittingView> {
  claim every view in result.items {
    state.sittings.row(view.id) is some(own)
      and own.candidate == caller.id
      and view.shows_clocks_of(own, now)
  }

  rows = state.sittings.all_with_key(it => it.candidate, caller.id)
  Page(rows.page(wanted.from, wanted.limit, (id, row) => listed_view(state, id, row, now)))
}

// The result is optional because a proof can then use it inside `page`, even though it may panic.
fn listed_view(state: State, id: Str, sitting: Sitting, now: Moment) -> SittingView? {
  state.view_of(id, sitting, now)
}

fn show(caller: SignedIn<Text>, id: Str) -> SittingView {
  now = settling.settled_now((shown, _) => shown == id)
  sitting_view(database.state(), caller, id, now)
}

pub fn sitting_view(state: State, caller: SignedIn<Text>, id: Str, now: Moment) -> SittingView {
  claim succeeds
    == (state.sittings.row(id) is some(row) and (row.candidate == caller.id or caller.role >= 1))
  claim if succeeds {
    state.sittings.row(id) is some(row) and result.shows_clocks_of(row, now)
  }

  state.view_of(id, access.visible_sitting(state, caller, id), now)
}

// Draws the paper and starts the first section. A client that isn't sure whether it has started can
// safely ask again.
fn start(candidate: AsCandidate, request: Request, id: Str, _: NoFields) -> Response {
  claim before drawing.ahead_of_change(_, _) { sitting_to_start returned _ }

  caller = candidate.caller
  drawing.one_start_at_a_time(caller.id, () => {
    now = settling.settled_now((other, row) => other != id and row.candidate == caller.id)
    (sitting, seed) = (sitting_to_start(database.state(), caller, id, now), draw.fresh_seed())
    proposed = if sitting.timer.pace is :waiting {
      some(drawing.ahead_of_change(request, state => {
        state.draw_paper(state.exam_of(sitting), seed)
      }))
    } else {
      none
    }

    // A stored reply would show a stale time left.
    database.write(request, rules.caller(caller).ignore_idempotency_key(), (state, tx) => {
      start_sitting(edit state, tx, id, proposed, seed)
    })
  })
}

// Refuses ahead of the search, so that a candidate who keeps asking takes no turn from others. A
// repeat isn't refused, since its sitting has started. The change checks again.
pub fn sitting_to_start(state: State, caller: SignedIn<Text>, id: Str, now: Moment) -> Sitting {
  claim succeeds
    == (state.sittings.row(id) is some(row)
      and row.candidate == caller.id
      and caller.role == 0
      and not (row.timer.pace is :waiting and is_busy(state, caller.id, now)))
  claim if state.sittings.row(id)?.candidate == caller.id and caller.role == 0 {
    succeeds or fails error.Error { status: 409, code: "another_sitting", .. }
  }

  sitting = access.own_sitting(state, caller, id)
  if sitting.timer.pace is :waiting { check_none_under_way(state, caller.id, now) }
  sitting
}

fn check_none_under_way(state: State, candidate: Str, now: Moment) {
  if not state.sittings_under_way(candidate, now).is_empty() {
    fail error.conflict("you have another sitting under way", code: "another_sitting")
  }
}

pub fn start_sitting(
  edit state: State,
  tx: Tx,
  id: Str,
  proposed: Attempt?,
  seed: u64,
) -> Response {
  // Its candidate can always start a sitting again, and that changes nothing.
  claim if (old state).sittings.row(id) is some(row) and row.timer.pace is not :waiting {
    identical(state, old state) and succeeds == (row.candidate == tx.user_id and tx.role == 0)
  }

  // A start that's refused costs no time, and leaves no paper.
  claim if fails { identical(state, old state) }

  // While another is under way, that's the refusal, whatever the bank has.
  claim if is_waiting_for(old state, tx, id) and is_busy(old state, tx.user_id, tx.now) {
    fails error.Error { status: 409, code: "another_sitting", .. }
  }

  // Otherwise it's refused only for want of a paper, and never if the search found a sound one.
  claim if may_start(old state, tx, id) {
    succeeds or fails error.Error { status: 409, code: "no_paper", .. }
  }

  claim if may_start(old state, tx, id) and is_sound_for(old state, id, proposed) { succeeds }
  claim if may_start(old state, tx, id) and succeeds {
    state.sittings.row(id)?.timer.pace == :running(tx.now)
  }

  var sitting = access.own_sitting_to_change(state, tx, id)
  if sitting.timer.pace is :waiting {
    check_none_under_way(state, tx.user_id, tx.now)

    // Why there's no paper is for staff to know.
    drawn = paper_for(state, state.exam_of(sitting), proposed, seed) catch _ {
      fail error.conflict("no paper could be drawn, so please ask a proctor", code: "no_paper")
    }

    state.papers.insert(id, drawn)
    sitting.timer.start(tx.now)
    state.sittings.put(id, sitting)
  }

  http.json_of(200, state.view_of(id, sitting, tx.now))
}

fn paper_for(state: State, exam: Exam, proposed: Attempt?, seed: u64) -> Paper {
  // A question may have been marked or retired since the search.
  match proposed?.paper() {
    some(it) if it.is_sound(exam.plan, state.questions) => it
    else => state.draw_paper(exam, seed)
  }
}

spec fn is_waiting_for(state: State, tx: Tx, id: Str) -> Bool {
  state.sittings.row(id) is some(row)
    and row.timer.pace is :waiting
    and row.candidate == tx.user_id
    and tx.role == 0
}

spec fn is_busy(state: State, candidate: Str, now: Moment) -> Bool {
  any id: Text { state.is_sitting(candidate, id, now) }
}

// Nothing stands in the way of this start, so long as a paper can be drawn.
pub spec fn may_start(state: State, tx: Tx, id: Str) -> Bool {
  is_waiting_for(state, tx, id) and not is_busy(state, tx.user_id, tx.now)
}

spec fn is_sound_for(state: State, id: Str, proposed: Attempt?) -> Bool {
  proposed is some(:found(drawn))
    and state.sittings.row(id) is some(row)
    and state.exams.row(row.exam) is some(exam)
    and drawn.is_sound(exam.plan, state.questions)
}

fn show_section(caller: SignedIn<Text>, request: Request, id: Str, section: Size) -> SectionView {
  claim if succeeds {
    any answering.show_section(_, viewer, sitting, at, _) returned view {
      identical(viewer, caller) and sitting == id and at == section and view == result
    }
  }

  now = settling.settled_now((shown, _) => shown == id)
  database.read(request, state => answering.show_section(state, caller, id, section, now))
}

data Answer is Json { choice: Size }

fn answer(
  caller: SignedIn<Text>,
  request: Request,
  id: Str,
  section: Size,
  place: Size,
  given: Answer,
) -> Response {
  claim before answering.answer(_, _, sitting, at, item, choice) {
    sitting == id and at == section and item == place and choice == given.choice
  }

  database.write(request, caller, (state, tx) => {
    answering.answer(edit state, tx, id, section, place, given.choice)
  })
}

fn clear_answer(
  candidate: AsCandidate,
  request: Request,
  id: Str,
  section: Size,
  place: Size,
  _: NoFields,
) -> Response {
  claim before answering.clear_answer(_, _, sitting, at, item) {
    sitting == id and at == section and item == place
  }

  database.write(request, candidate.caller, (state, tx) => {
    answering.clear_answer(edit state, tx, id, section, place)
  })
}

// The path names the section, so a request that's repeated or late can't end the next one.
fn finish_section(
  candidate: AsCandidate,
  request: Request,
  id: Str,
  section: Size,
  _: NoFields,
) -> Response {
  claim before clocks.finish_section(_, _, sitting, at) { sitting == id and at == section }

  database.write(
    request,
    candidate.caller,
    (state, tx) => clocks.finish_section(edit state, tx, id, section),
  )
}

fn end_break(
  candidate: AsCandidate,
  request: Request,
  id: Str,
  section: Size,
  _: NoFields,
) -> Response {
  claim before clocks.end_break(_, _, sitting, at) { sitting == id and at == section }

  database.write(
    request,
    candidate.caller,
    (state, tx) => clocks.end_break(edit state, tx, id, section),
  )
}
