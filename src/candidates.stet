// The routes by which a candidate sits an exam.
import error
import json { Json }
import server/http { Request, Response, SignedIn }
import server/rules
import server/saved_state { Tx }
import server/verbs { Verbs }
import ./access
import ./bank
import ./clocks
import ./draw
import ./paging { Page, Wanted }
import ./paper { Item }
import ./sitting { Sitting, SittingView }
import ./state { database, State }
import ./timer

pub fn add_routes(edit router: http.Router<Text>) {
  router.read("GET /sittings", list)
  router.read("GET /sittings/:id", show)
  router.write("POST /sittings/:id/start", start)
  router.read("GET /sittings/:id/sections/:section", show_section)
  router.write("PUT /sittings/:id/sections/:section/answers/:place", answer)
  router.write("DELETE /sittings/:id/sections/:section/answers/:place", clear_answer)
  router.write("POST /sittings/:id/sections/:section/finish", finish_section)
  router.write("POST /sittings/:id/sections/:section/end-break", end_break)
}

fn list(caller: SignedIn<Text>, request: Request, wanted: Wanted) -> Page<SittingView> {
  now = Clock.now()
  database.read(request, state => {
    rows = state.sittings.all_with_key(it => it.candidate, caller.id)
    Page(rows.page(wanted.from, wanted.limit, (id, row) => state.view_of(id, row, now)))
  })
}

fn show(caller: SignedIn<Text>, id: Str) -> SittingView {
  state = database.state()
  state.view_of(id, access.visible_sitting(state, caller, id), Clock.now())
}

// Draws the paper and starts the first section. A client that isn't sure whether it has started can
// safely ask again.
fn start(caller: SignedIn<Text>, request: Request, id: Str) -> Response {
  // Every other write waits for a change, so the search is done first.
  seed = draw.fresh_seed()
  proposed = database.read(request, state => {
    sitting = access.own_sitting(state, caller, id)
    if sitting.timer.pace is :waiting {
      some(state.draw_paper(state.exam_of(sitting), seed))
    } else {
      none
    }
  })

  // A stored reply would show a stale time left.
  database.write(request, rules.caller(caller).ignore_idempotency_key(), (state, tx) => {
    var sitting = access.own_sitting_to_change(state, tx, id)
    if sitting.timer.pace is :waiting {
      // A question may have been marked or retired since the search.
      exam = state.exam_of(sitting)
      drawn = match proposed {
        some(it) if it.is_sound(exam.plan, state.questions) => it
        else => state.draw_paper(exam, seed)
      }

      state.papers.insert(id, drawn)
      sitting.timer.start(tx.now)
      state.sittings.put(id, sitting)
    }

    http.json_of(200, state.view_of(id, sitting, tx.now))
  })
}

// This leaves out the question's id, which would let candidates match up their papers.
data ItemView { prompt: Text, choices: List<Text>, answer: Int? }
ItemView is Json { writes_null = true }

data SectionView is Json { title: Text, left_ms: Int, questions: List<ItemView> }

// The questions are hidden in a pause too, or it would be extra time.
fn show_section(caller: SignedIn<Text>, request: Request, id: Str, section: Size) -> SectionView {
  now = Clock.now()
  database.read(request, state => {
    sitting = access.own_sitting(state, caller, id)
    stage = sitting.section_stage(section)
    sitting.timer.check_open(stage, now)

    var questions = List<ItemView>()
    for place, item in state.paper_of(id).sections[section] {
      content = bank.known(state.questions, item.question).content
      questions.push(ItemView {
        prompt: content.prompt,
        choices: item.order.map(at => content.choices[at]),
        answer: state.answers.get((id, section, place)),
      })
    }

    title = state.exam_of(sitting).plan[section].title
    SectionView { title, left_ms: sitting.timer.at(now).left[stage], questions }
  })
}

data Answer is Json { choice: Size }

fn answer(
  caller: SignedIn<Text>,
  request: Request,
  id: Str,
  section: Size,
  place: Size,
  given: Answer,
) -> Response {
  database.write(request, caller, (state, tx) => {
    item = item_to_answer(state, tx, id, section, place)
    error.check(given.choice < item.order.size, "the question has no such choice")
    state.answers.put((id, section, place), given.choice)
    http.empty(204)
  })
}

fn clear_answer(
  caller: SignedIn<Text>,
  request: Request,
  id: Str,
  section: Size,
  place: Size,
) -> Response {
  database.write(request, caller, (state, tx) => {
    _ = item_to_answer(state, tx, id, section, place)
    state.answers.remove((id, section, place))
    http.empty(204)
  })
}

// An answer is timed as it's saved, which is after all of it has arrived. So a client gains nothing
// by opening a request in time and sending its body late.
fn item_to_answer(state: State, tx: Tx, id: Str, section: Size, place: Size) -> Item {
  sitting = access.own_sitting_to_change(state, tx, id)
  sitting.timer.check_open(sitting.section_stage(section), tx.now)
  state.paper_of(id).sections[section].get(place)
    else fail error.not_found("there's no such question")
}

// The path names the section, so a request that's repeated or late can't end the next one.
fn finish_section(caller: SignedIn<Text>, request: Request, id: Str, section: Size) -> Response {
  claim before clocks.finish_section(_, _, sitting, at) { sitting == id and at == section }

  database.write(request, caller, (state, tx) => clocks.finish_section(edit state, tx, id, section))
}

fn end_break(caller: SignedIn<Text>, request: Request, id: Str, section: Size) -> Response {
  claim before clocks.end_break(_, _, sitting, at) { sitting == id and at == section }

  database.write(request, caller, (state, tx) => clocks.end_break(edit state, tx, id, section))
}
