// The routes for examiners.
import error
import json { Json }
import server/http { Request, Response }
import server/verbs { Verbs }
import ./access { Examiner }
import ./bank
import ./marking { Outcome, Score }
import ./paging { Page, Wanted }
import ./sitting { Sitting }
import ./state { database, State }

pub fn add_routes(edit router: http.Router<Text>) {
  router.read("GET /exams/:id/scores", list)
  router.read("GET /sittings/:id/score", show)
  router.write("POST /questions/:id/withdraw", withdraw)
}

// `answer` is the chosen choice's index in the bank, and not its place on this paper.
data MarkedItem { question: Text, answer: Int?, outcome: Outcome }
MarkedItem is Json { writes_null = true }

fn mark_paper(state: State, id: Str) -> List<List<MarkedItem>> {
  var marked = List<List<MarkedItem>>()
  for section, items in state.paper_of(id).sections {
    var in_section = List<MarkedItem>()
    for place, item in items {
      answer = state.answers.get((id, section, place))
      in_section.push(MarkedItem {
        question: item.question,
        answer: answer.map(choice => Int(item.order[choice])),
        outcome: marking.outcome(item, answer, state.questions),
      })
    }

    marked.push(in_section)
  }

  marked
}

fn score_of(items: [MarkedItem]) -> Score { marking.score(items.map(item => item.outcome)) }

data ScoreView is Json { sitting: Text, candidate: Text, points: Int, out_of: Int }

fn total(id: Str, sitting: Sitting, marked: [List<MarkedItem>]) -> ScoreView {
  Score { points, out_of } = score_of(marked.flat_map(items => items))
  ScoreView { sitting: id, candidate: sitting.candidate_name, points, out_of }
}

// Only finished sittings are scored, or a score would tell which answers are right while they can
// still be changed.
fn list(_: Examiner, request: Request, id: Str, wanted: Wanted) -> Page<ScoreView> {
  now = Clock.now()
  database.read(request, state => {
    _ = error.found(state.exams.get(id))
    rows = state.sittings.all_with_key(it => it.exam, id)
    Page(rows.page(wanted.from, wanted.limit, (key, row) => {
      if row.status(now) is :finished { total(key, row, mark_paper(state, key)) } else { none }
    }))
  })
}

data SectionScore is Json { points: Int, out_of: Int, questions: List<MarkedItem> }
data MarkedPaper is Json { score: ScoreView, sections: List<SectionScore> }

fn show(_: Examiner, request: Request, id: Str) -> MarkedPaper {
  now = Clock.now()
  database.read(request, state => {
    sitting = error.found(state.sittings.get(id))
    if sitting.status(now) is not :finished {
      fail error.conflict("the sitting hasn't finished", code: "not_finished")
    }

    marked = mark_paper(state, id)
    sections = marked.map(questions => {
      Score { points, out_of } = score_of(questions)
      SectionScore { points, out_of, questions }
    })

    MarkedPaper { score: total(id, sitting, marked), sections }
  })
}

fn withdraw(examiner: Examiner, request: Request, id: Str) -> Response {
  database.write(request, examiner.caller, (state, _) => {
    bank.withdraw(edit state.questions, id)
    http.empty(204)
  })
}
