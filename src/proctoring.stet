// The routes by which proctors book and run sittings.
import error
import json { Json }
import server/http { Created, Reply, Request, Response }
import server/saved_state { Tx }
import server/verbs { Verbs }
import ./access { Proctor }
import ./clocks
import ./draw
import ./draw_queue
import ./no_fields { NoFields }
import ./paging { Page, Wanted }
import ./plan { Minutes }
import ./settling
import ./sitting { Sitting, SittingView }
import ./state { database, State }
import ./timer { Timer }

pub fn add_routes(edit router: http.Router<Text>) {
  router.read("GET /exams/:id/sittings", list)
  router.with(draw_queue.route_options, group => group.write("POST /exams/:id/sittings", book))
  router.write("DELETE /sittings/:id", cancel)
  router.write("POST /sittings/:id/pause", pause)
  router.write("POST /sittings/:id/resume", resume)
  router.write("POST /sittings/:id/sections/:section/extra-time", grant_extra_time)
}

fn list(_: Proctor, request: Request, id: Str, wanted: Wanted) -> Page<SittingView> {
  now = settling.settled_now((_, row) => row.exam == id)
  database.read(request, state => sittings_of(state, id, wanted, now))
}

pub fn sittings_of(state: State, exam: Str, wanted: Wanted, now: Moment) -> Page<SittingView> {
  _ = error.found(state.exams.get(exam))
  rows = state.sittings.all_with_key(it => it.exam, exam)
  Page(rows.page(wanted.from, wanted.limit, (id, row) => state.view_of(id, row, now)))
}

data Booking is Json { candidate: Text }

fn book(proctor: Proctor, request: Request, id: Str, booking: Booking) -> Response {
  // The bank may have changed since the exam was added. If it can no longer meet the plan, the
  // proctor should find out before the candidate does.
  seed = draw.fresh_seed()
  trial = draw_queue.ahead_of_change(request, state => {
    state.draw_paper(error.found(state.exams.get(id)), seed)
  })

  database.write(request, proctor.caller, (state, tx) => {
    _ = trial.paper()
    exam = error.found(state.exams.get(id))
    member =
      tx.members.any_by_name(booking.candidate) else fail error.not_found("no member has that name")

    access.check_may_sit(member.role)
    if has_unfinished_sitting(state, member.id, id, tx.now) {
      fail error.conflict("they have yet to finish a sitting of this exam", code: "already_booked")
    }

    sitting_id = tx.new_id()
    booked = Sitting {
      exam: id,
      candidate: member.id,
      candidate_name: member.name,
      timer: Timer(exam.plan),
    }

    state.sittings.insert(sitting_id, booked)
    Created(state.view_of(sitting_id, booked, tx.now)).respond()
  })
}

fn has_unfinished_sitting(state: State, candidate: Str, exam: Str, now: Moment) -> Bool {
  theirs = state.sittings.all_with_key(it => it.candidate, candidate).values()
  theirs.any(it => it.exam == exam and it.status(now) is not :finished)
}

fn cancel(proctor: Proctor, request: Request, id: Str, _: NoFields) -> Response {
  database.write(request, proctor.caller, (state, tx) => cancel_sitting(edit state, tx, id))
}

pub fn cancel_sitting(edit state: State, tx: Tx, id: Str) -> Response {
  if access.proctored_sitting(state, tx, id).timer.pace is not :waiting {
    fail error.conflict("the sitting has started", code: "started")
  }

  state.sittings.remove(id)
  http.empty(204)
}

fn pause(proctor: Proctor, request: Request, id: Str, _: NoFields) -> Response {
  claim before clocks.pause(_, _, sitting) { sitting == id }

  database.write(request, proctor.caller, (state, tx) => clocks.pause(edit state, tx, id))
}

fn resume(proctor: Proctor, request: Request, id: Str, _: NoFields) -> Response {
  claim before clocks.resume(_, _, sitting) { sitting == id }

  database.write(request, proctor.caller, (state, tx) => clocks.resume(edit state, tx, id))
}

data ExtraTime is Json { minutes: Minutes }

// The path names the section, so a grant that comes just too late can't land on the next one.
fn grant_extra_time(
  proctor: Proctor,
  request: Request,
  id: Str,
  section: Size,
  extra: ExtraTime,
) -> Response {
  claim before clocks.grant(_, _, sitting, at, minutes) {
    sitting == id and at == section and minutes == extra.minutes
  }

  database.write(request, proctor.caller, (state, tx) => {
    clocks.grant(edit state, tx, id, section, extra.minutes)
  })
}
