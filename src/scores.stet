// The routes for examiners.
part score_terms

import error
import json { Json }
import server/http { Request, Response }
import server/verbs { Verbs }
import ./access { Examiner }
import ./bank
import ./history
import ./marking { Outcome, Score }
import ./no_fields { NoFields, NoQuery }
import ./paging { Page, Wanted }
import ./paper { Item }
import ./release { ReleaseStatus, Stamp }
import ./result_terms { is_a_pass, meets_now, tallies_now, tallies_of }
import ./settling
import ./sitting { Sitting }
import ./state { database, State }

pub fn add_routes(edit router: http.Router<Text>) {
  router.read("GET /exams/:id/scores", list)
  router.read("GET /sittings/:id/score", show)
  router.write("POST /questions/:id/withdraw", withdraw)
}

// `answer` is the chosen choice's index in the bank, and not its place on this paper.
pub data MarkedItem { question: Text, answer: Int?, outcome: Outcome }
MarkedItem is Json { writes_null = true }

fn mark_paper(state: State, id: Str) -> List<List<MarkedItem>> {
  claim state.papers.row(id)?.sections.size == result.size
  claim every section, questions in result { marks_section(questions, state, id, section) }

  var marked = List<List<MarkedItem>>()
  for section, items in state.paper_of(id).sections {
    var in_section = List<MarkedItem>()
    for place, item in items {
      invariant in_section.size == place
      invariant every done, question in in_section {
        marks_item(question, state, id, section, done)
      }

      answer = state.answers.get((id, section, place))
      in_section.push(MarkedItem {
        question: item.question,
        answer: answer.map(choice => Int(item.order[choice])),
        outcome: marking.outcome(item, answer, state.questions),
      })
    }

    marked.push(in_section)
  }

  marked
}

fn score_of(items: [MarkedItem]) -> Score {
  claim result.points == points_in(items) and result.out_of == counted_in(items)

  marking.score(items.map(item => item.outcome))
}

pub data SectionScore { points: Int, out_of: Int, percent: Int?, questions: List<MarkedItem> }
SectionScore is Json { writes_null = true }

// `passed` is none if the exam has no pass mark. `pass_kept` is true while a released result that
// has been a pass doesn't meet the mark.
pub data ScoreView {
  sitting: Text,
  candidate: Text,
  points: Int,
  out_of: Int,
  percent: Int?,
  passed: Bool?,
  pass_kept: Bool,
  release: ReleaseStatus,
}

ScoreView is Json { writes_null = true }

pub data MarkedPaper is Json { score: ScoreView, sections: List<SectionScore> }

fn section_score(questions: [MarkedItem]) -> SectionScore {
  claim result.questions == questions
  claim result.points == points_in(questions) and result.out_of == counted_in(questions)
  claim marking.is_percent(result.percent, result.points, result.out_of)

  score = score_of(questions)
  SectionScore { points: score.points, out_of: score.out_of, percent: score.percent(), questions }
}

fn total(state: State, id: Str, sitting: Sitting, marked: [List<MarkedItem>]) -> ScoreView {
  claim result.sitting == id and result.candidate == sitting.candidate_name
  claim result.points == marked.sum(items => points_in(items))
  claim result.out_of == marked.sum(items => counted_in(items))
  claim if marks_paper(marked, state, id) { is_judged(result, state, id, sitting.exam) }

  sections = marked.map(items => score_of(items))
  prove if marks_paper(marked, state, id) { tallies_of(sections) == tallies_now(state, id) } by {
    marks_add_up(marked, state, id)
  }

  score = marking.total(sections)
  meets_mark = state.pass_marks.get(sitting.exam).map(mark => mark.is_met_by(sections))
  pass_kept = meets_mark == false and history.entries(state, sitting.exam, id).any(it => it.passed)
  ScoreView {
    sitting: id,
    candidate: sitting.candidate_name,
    points: score.points,
    out_of: score.out_of,
    percent: score.percent(),
    passed: if pass_kept { true } else { meets_mark },
    pass_kept,
    release: state.release_status(sitting.exam, id),
  }
}

// Only finished sittings are scored, or a score would tell which answers are right while they can
// still be changed.
fn final_score(state: State, id: Str, sitting: Sitting, now: Moment) -> ScoreView? {
  claim (result is not none) == has_run_out(sitting, now)
  claim if result is some(score) { is_score_of(score, state, id, sitting) }

  if sitting.status(now) is not :finished { return none }
  marked = mark_paper(state, id)
  proof marks_add_up(marked, state, id)
  total(state, id, sitting, marked)
}

fn final_scores(state: State, exam: Str, wanted: Wanted, now: Moment) -> Page<ScoreView> {
  claim succeeds == (state.exams.row(exam) is not none)
  claim if succeeds {
    every score in result.items {
      state.sittings.row(score.sitting) is some(sitting)
        and sitting.exam == exam
        and has_run_out(sitting, now)
        and is_score_of(score, state, score.sitting, sitting)
    }
  }

  _ = error.found(state.exams.get(exam))
  rows = state.sittings.all_with_key(it => it.exam, exam)
  Page(rows.page(wanted.from, wanted.limit, (id, sitting) => final_score(state, id, sitting, now)))
}

fn marked_paper(state: State, id: Str, now: Moment) -> MarkedPaper {
  claim succeeds == (state.sittings.row(id) is some(row) and has_run_out(row, now))
  claim if succeeds {
    state.sittings.row(id) is some(row) and is_score_of(result.score, state, id, row)
  }

  claim if succeeds {
    result.sections.size == section_count(state, id) and every section, score in result.sections {
      marks_section(score.questions, state, id, section)
        and score.points == points_in(score.questions)
        and score.out_of == counted_in(score.questions)
        and marking.is_percent(score.percent, score.points, score.out_of)
    }
  }

  sitting = error.found(state.sittings.get(id))
  if sitting.status(now) is not :finished {
    fail error.conflict("the sitting hasn't finished", code: "not_finished")
  }

  score_paper(state, id, sitting)
}

// The caller has to know that the sitting has finished.
pub fn score_paper(state: State, id: Str, sitting: Sitting) -> MarkedPaper {
  claim is_score_of(result.score, state, id, sitting)
  claim result.sections.size == section_count(state, id)
  claim every section, score in result.sections {
    marks_section(score.questions, state, id, section)
      and score.points == points_in(score.questions)
      and score.out_of == counted_in(score.questions)
      and score.points == points_earned(state, id, section)
      and score.out_of == points_possible(state, id, section)
      and marking.is_percent(score.percent, score.points, score.out_of)
  }

  marked = mark_paper(state, id)
  proof marks_add_up(marked, state, id)
  MarkedPaper {
    score: total(state, id, sitting, marked),
    sections: marked.map(it => section_score(it)),
  }
}

fn list(_: Examiner, request: Request, id: Str, wanted: Wanted) -> Page<ScoreView> {
  claim if succeeds {
    any final_scores(_, exam, _, _) returned page { exam == id and identical(page, result) }
  }

  now = settling.settled_now((_, row) => row.exam == id)
  database.read(request, state => final_scores(state, id, wanted, now))
}

fn show(_: Examiner, request: Request, id: Str) -> MarkedPaper {
  claim if succeeds {
    any marked_paper(_, sitting, _) returned marked { sitting == id and identical(marked, result) }
  }

  now = settling.settled_now((shown, _) => shown == id)
  database.read(request, state => marked_paper(state, id, now))
}

fn withdraw(examiner: Examiner, request: Request, id: Str, _: NoFields, _: NoQuery) -> Response {
  database.write(request, examiner.caller, (state, tx) => {
    withdraw_question(edit state, id, tx.now)
    http.empty(204)
  })
}

fn withdraw_question(edit state: State, id: Str, now: Moment) {
  if state.questions.get(id)?.status == :withdrawn { return }
  bank.withdraw(edit state.questions, id)
  state.withdrawals.insert(id, Stamp { at: now, revisions: state.revisions() + 1 })
}
