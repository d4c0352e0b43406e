// The routes by which staff release results, or hold them back.
import error
import json { Json }
import server/http { Request, Response }
import server/saved_state { Tx }
import server/verbs { Verbs }
import ./access { Examiner, Proctor }
import ./no_fields { NoFields, NoQuery }
import ./sitting { Sittings }
import ./stamps { Stamp }
import ./state { database, has_started, State }
import ./timer

pub fn add_routes(edit router: http.Router<Text>) {
  router.write("POST /exams/:id/release", release_exam)
  router.write("PUT /sittings/:id/hold", hold)
  router.write("DELETE /sittings/:id/hold", lift)
}

// `released` is how many this call released, and `held` counts only those that have finished.
data Counts is Json { released: Int = 0, held: Int = 0, unfinished: Int = 0 }

fn release_exam(
  examiner: Examiner,
  request: Request,
  id: Str,
  _: NoFields,
  _: NoQuery,
) -> Response {
  database.write(request, examiner.caller, (state, tx) => {
    http.json_of(200, release_finished(edit state, tx, id))
  })
}

// Every other write waits for this, so it marks no paper.
fn release_finished(edit state: State, tx: Tx, exam: Str) -> Counts {
  access.check_is_examiner(tx)
  _ = error.found(state.exams.get(exam))
  if not state.pass_marks.has(exam) {
    fail error.conflict("the exam has no pass mark", code: "no_pass_mark")
  }

  save_endings(edit state.sittings, exam, tx.now)
  stamp = Stamp { at: tx.now, revisions: state.revisions() }
  var counts = Counts {}
  for id in state.sittings.all_with_key(it => it.exam, exam).keys() {
    if state.releases.has((exam, id)) { continue }

    sitting = state.sittings.get(id) else panic("its id was just listed")
    if not has_started(sitting) or not sitting.timer.is_finished() {
      counts.unfinished += 1
    } else if state.holds.has(id) {
      counts.held += 1
    } else {
      state.releases.insert((exam, id), stamp)
      counts.released += 1
    }
  }

  counts
}

// Until a sitting that has just run out is saved as finished, a clock that's set back reopens it.
fn save_endings(edit sittings: Sittings, exam: Str, now: Moment) {
  for id in sittings.all_with_key(it => it.exam, exam).keys() {
    invariant every other: Text {
      has_started(sittings.row(other)) == has_started((old sittings).row(other))
    }

    var sitting = sittings.get(id) else panic("its id was just listed")
    if sitting.timer.pace is :running(_) and not sitting.timer.is_finished() {
      sitting.timer = sitting.timer.at(now)
      if sitting.timer.is_finished() { sittings.put(id, sitting) }
    }
  }
}

fn hold(proctor: Proctor, request: Request, id: Str, _: NoFields) -> Response {
  database.write(request, proctor.caller, (state, tx) => hold_sitting(edit state, tx, id))
}

pub fn hold_sitting(edit state: State, tx: Tx, id: Str) -> Response {
  sitting = access.proctored_sitting(state, tx, id)
  if sitting.timer.pace is :waiting { fail timer.not_started() }
  if state.releases.has((sitting.exam, id)) {
    fail error.conflict("the result has been released", code: "released")
  }

  state.holds.put(id, ())
  http.empty(204)
}

fn lift(examiner: Examiner, request: Request, id: Str, _: NoFields) -> Response {
  database.write(request, examiner.caller, (state, tx) => {
    access.check_is_examiner(tx)
    _ = access.proctored_sitting(state, tx, id)
    state.holds.remove(id)
    http.empty(204)
  })
}
