// The changes that move a sitting's clocks. Each is the whole of one route's change, and
// claims when it's accepted, and what it leaves saved.
import server/http { Response }
import server/saved_state { Tx }
import ./access
import ./plan { Minutes }
import ./sitting { Sitting }
import ./state { State }
import ./timer { Pace }

pub fn pause(edit state: State, tx: Tx, id: Str) -> Response {
  claim succeeds
    == (may_proctor(old state, tx, id)
      and pace(old state, id) != :waiting
      and has_time_left(old state, id, tx.now))
  claim if succeeds {
    pace(state, id) == :paused and moves_no_clock(old state, state, id, tx.now)
  }

  var sitting = access.proctored_sitting(state, tx, id)
  sitting.timer.pause(tx.now)
  save_and_show(edit state, id, sitting, tx.now)
}

pub fn resume(edit state: State, tx: Tx, id: Str) -> Response {
  claim succeeds == (may_proctor(old state, tx, id) and pace(old state, id) != :waiting)
  claim if succeeds {
    pace(state, id) == :running(tx.now) and moves_no_clock(old state, state, id, tx.now)
  }

  var sitting = access.proctored_sitting(state, tx, id)
  sitting.timer.resume(tx.now)
  save_and_show(edit state, id, sitting, tx.now)
}

pub fn grant(edit state: State, tx: Tx, id: Str, section: Size, minutes: Minutes) -> Response {
  claim succeeds
    == (may_proctor(old state, tx, id)
      and 0 < time_left(old state, id, 2 * section, tx.now) <= (7 * 24 * 60 - minutes) * 60_000)
  claim if succeeds {
    adds(old state, state, id, tx.now, 2 * section, minutes * 60_000)
  }

  var sitting = access.proctored_sitting(state, tx, id)
  sitting.timer.extend(sitting.section_stage(section), minutes, tx.now)
  save_and_show(edit state, id, sitting, tx.now)
}

pub fn finish_section(edit state: State, tx: Tx, id: Str, section: Size) -> Response {
  claim succeeds == is_open_to(old state, tx.user_id, tx.role, id, 2 * section, tx.now)
  claim if succeeds { ends(old state, state, id, tx.now, 2 * section) }

  var sitting = access.own_sitting_to_change(state, tx, id)
  sitting.timer.end_early(sitting.section_stage(section), tx.now)
  save_and_show(edit state, id, sitting, tx.now)
}

pub fn end_break(edit state: State, tx: Tx, id: Str, section: Size) -> Response {
  claim succeeds == is_open_to(old state, tx.user_id, tx.role, id, 2 * section + 1, tx.now)
  claim if succeeds { ends(old state, state, id, tx.now, 2 * section + 1) }

  var sitting = access.own_sitting_to_change(state, tx, id)
  sitting.timer.end_early(sitting.break_stage(section), tx.now)
  save_and_show(edit state, id, sitting, tx.now)
}

fn save_and_show(edit state: State, id: Str, sitting: Sitting, now: Moment) -> Response {
  state.sittings.put(id, sitting)
  http.json_of(200, state.view_of(id, sitting, now))
}

// ## What the claims measure by
//
// These don't call access.stet, or a mistake there would be in the claims too.

spec fn may_proctor(state: State, tx: Tx, id: Str) -> Bool {
  state.sittings.row(id) is some(sitting) and tx.role >= 1 and tx.user_id != sitting.candidate
}

// The member is this sitting's candidate, isn't staff, and is in this section or break.
pub spec fn is_open_to(
  state: State,
  member: Str,
  role: Int,
  id: Str,
  stage: Int,
  now: Moment,
) -> Bool {
  state.sittings.row(id) is some(sitting)
    and sitting.candidate == member
    and role == 0
    and sitting.timer.runs(stage, now)
}

spec fn pace(state: State, id: Str) -> Pace? { state.sittings.row(id)?.timer.pace }

pub spec fn time_left(state: State, id: Str, stage: Int, now: Moment) -> Int {
  if state.sittings.row(id) is some(sitting) { sitting.timer.left_at(stage, now) } else { 0 }
}

spec fn has_time_left(state: State, id: Str, now: Moment) -> Bool {
  state.sittings.row(id) is some(sitting)
    and any stage in 0..sitting.timer.left.size { sitting.timer.left_at(stage, now) > 0 }
}

// One stage of one sitting has just `millis` more, and every other clock is as it was.
spec fn adds(before: State, after: State, id: Str, now: Moment, stage: Int, millis: Int) -> Bool {
  after.sittings.differs_only_at(before.sittings, id) and every other: Int {
    time_left(after, id, other, now)
      == time_left(before, id, other, now) + if other == stage { millis } else { 0 }
  }
}

spec fn moves_no_clock(before: State, after: State, id: Str, now: Moment) -> Bool {
  adds(before, after, id, now, 0, 0)
}

spec fn ends(before: State, after: State, id: Str, now: Moment, stage: Int) -> Bool {
  adds(before, after, id, now, stage, -time_left(before, id, stage, now))
}
