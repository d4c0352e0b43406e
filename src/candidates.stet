// The routes by which a candidate sits an exam.
import json { Json }
import server/http { Request, Response, SignedIn }
import server/rules
import server/verbs { Verbs }
import ./access
import ./bank
import ./draw
import ./paging { Page, Wanted }
import ./sitting { Sitting, SittingView }
import ./state { database, State }
import ./timer

pub fn add_routes(edit router: http.Router<Text>) {
  router.read("GET /sittings", list)
  router.read("GET /sittings/:id", show)
  router.write("POST /sittings/:id/start", start)
  router.read("GET /sittings/:id/sections/:section", show_section)
}

fn list(caller: SignedIn<Text>, request: Request, wanted: Wanted) -> Page<SittingView> {
  now = Clock.now()
  database.read(request, state => {
    rows = state.sittings.all_with_key(it => it.candidate, caller.id)
    Page(rows.page(wanted.from, wanted.limit, (id, row) => state.view_of(id, row, now)))
  })
}

fn show(caller: SignedIn<Text>, id: Str) -> SittingView {
  state = database.state()
  state.view_of(id, access.visible_sitting(state, caller, id), Clock.now())
}

// Draws the paper and starts the first section. A client that isn't sure whether it has started can
// safely ask again.
fn start(caller: SignedIn<Text>, request: Request, id: Str) -> Response {
  // Every other write waits for a change, so the search is done first.
  seed = draw.fresh_seed()
  proposed = database.read(request, state => {
    sitting = access.own_sitting(state, caller, id)
    if sitting.timer.pace is :waiting {
      some(state.draw_paper(state.exam_of(sitting), seed))
    } else {
      none
    }
  })

  // A stored reply would show a stale time left.
  database.write(request, rules.caller(caller).ignore_idempotency_key(), (state, tx) => {
    var sitting = access.own_sitting_to_change(state, tx, id)
    if sitting.timer.pace is :waiting {
      // A question may have been marked or retired since the search.
      exam = state.exam_of(sitting)
      drawn = match proposed {
        some(it) if it.is_sound(exam.plan, state.questions) => it
        else => state.draw_paper(exam, seed)
      }

      state.papers.insert(id, drawn)
      sitting.timer.start(tx.now)
      state.sittings.put(id, sitting)
    }

    http.json_of(200, state.view_of(id, sitting, tx.now))
  })
}

// This leaves out the question's id, which would let candidates match up their papers.
data ItemView is Json { prompt: Text, choices: List<Text> }
data SectionView is Json { title: Text, left_ms: Int, questions: List<ItemView> }

// The questions are hidden in a pause too, or it would be extra time.
fn show_section(caller: SignedIn<Text>, request: Request, id: Str, section: Size) -> SectionView {
  now = Clock.now()
  database.read(request, state => {
    sitting = access.own_sitting(state, caller, id)
    stage = sitting.section_stage(section)
    sitting.timer.check_open(stage, now)

    questions = state.paper_of(id).sections[section].map(item => {
      content = bank.known(state.questions, item.question).content
      ItemView { prompt: content.prompt, choices: item.order.map(at => content.choices[at]) }
    })

    title = state.exam_of(sitting).plan[section].title
    SectionView { title, left_ms: sitting.timer.at(now).left[stage], questions }
  })
}
