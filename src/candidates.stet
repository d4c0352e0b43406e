// The routes by which a candidate sits an exam, apart from the start, which is in starting.stet.
import json { Json }
import server/http { Request, Response, SignedIn }
import server/verbs { Verbs }
import ./access
import ./answering { SectionView }
import ./clocks
import ./no_fields { AsCandidate, NoFields }
import ./paging { Page, Wanted }
import ./settling
import ./sitting { Sitting, SittingView }
import ./state { database, State }

pub fn add_routes(edit router: http.Router<Text>) {
  router.read("GET /sittings", list)
  router.read("GET /sittings/:id", show)
  router.read("GET /sittings/:id/sections/:section", show_section)
  router.write("PUT /sittings/:id/sections/:section/answers/:place", answer)
  router.write("DELETE /sittings/:id/sections/:section/answers/:place", clear_answer)
  router.write("POST /sittings/:id/sections/:section/finish", finish_section)
  router.write("POST /sittings/:id/sections/:section/end-break", end_break)
}

fn list(caller: SignedIn<Text>, request: Request, wanted: Wanted) -> Page<SittingView> {
  now = settling.settled_now((_, row) => row.candidate == caller.id)
  database.read(request, state => own_sittings(state, caller, wanted, now))
}

pub fn own_sittings(
  state: State,
  caller: SignedIn<Text>,
  wanted: Wanted,
  now: Moment,
) -> Page<SittingView> {
  claim every view in result.items {
    state.sittings.row(view.id) is some(own)
      and own.candidate == caller.id
      and view.shows_clocks_of(own, now)
  }

  rows = state.sittings.all_with_key(it => it.candidate, caller.id)
  Page(rows.page(wanted.from, wanted.limit, (id, row) => listed_view(state, id, row, now)))
}

// The result is optional because a proof can then use it inside `page`, even though it may panic.
fn listed_view(state: State, id: Str, sitting: Sitting, now: Moment) -> SittingView? {
  state.view_of(id, sitting, now)
}

fn show(caller: SignedIn<Text>, id: Str) -> SittingView {
  now = settling.settled_now((shown, _) => shown == id)
  sitting_view(database.state(), caller, id, now)
}

pub fn sitting_view(state: State, caller: SignedIn<Text>, id: Str, now: Moment) -> SittingView {
  claim succeeds
    == (state.sittings.row(id) is some(row) and (row.candidate == caller.id or caller.role >= 1))
  claim if succeeds {
    state.sittings.row(id) is some(row) and result.shows_clocks_of(row, now)
  }

  state.view_of(id, access.visible_sitting(state, caller, id), now)
}

fn show_section(caller: SignedIn<Text>, request: Request, id: Str, section: Size) -> SectionView {
  claim if succeeds {
    any answering.show_section(_, viewer, sitting, at, _) returned view {
      identical(viewer, caller) and sitting == id and at == section and view == result
    }
  }

  now = settling.settled_now((shown, _) => shown == id)
  database.read(request, state => answering.show_section(state, caller, id, section, now))
}

data Answer is Json { choice: Size }

fn answer(
  caller: SignedIn<Text>,
  request: Request,
  id: Str,
  section: Size,
  place: Size,
  given: Answer,
) -> Response {
  claim before answering.answer(_, _, sitting, at, item, choice) {
    sitting == id and at == section and item == place and choice == given.choice
  }

  database.write(request, caller, (state, tx) => {
    answering.answer(edit state, tx, id, section, place, given.choice)
  })
}

fn clear_answer(
  candidate: AsCandidate,
  request: Request,
  id: Str,
  section: Size,
  place: Size,
  _: NoFields,
) -> Response {
  claim before answering.clear_answer(_, _, sitting, at, item) {
    sitting == id and at == section and item == place
  }

  database.write(request, candidate.caller, (state, tx) => {
    answering.clear_answer(edit state, tx, id, section, place)
  })
}

// The path names the section, so a request that's repeated or late can't end the next one.
fn finish_section(
  candidate: AsCandidate,
  request: Request,
  id: Str,
  section: Size,
  _: NoFields,
) -> Response {
  claim before clocks.finish_section(_, _, sitting, at) { sitting == id and at == section }

  database.write(request, candidate.caller, (state, tx) => {
    clocks.finish_section(edit state, tx, id, section)
  })
}

fn end_break(
  candidate: AsCandidate,
  request: Request,
  id: Str,
  section: Size,
  _: NoFields,
) -> Response {
  claim before clocks.end_break(_, _, sitting, at) { sitting == id and at == section }

  database.write(request, candidate.caller, (state, tx) => {
    clocks.end_break(edit state, tx, id, section)
  })
}
