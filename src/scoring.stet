// Scores a sitting: marks its answers, adds them up, and judges whether it's a pass. No score is
// stored. Each comes from the answers and the bank as they are when it's asked for, so a revision
// reaches every score at once. Only a finished sitting may be scored, which its caller checks.
import json { Json }
import ./history
import ./marking { Outcome, Score }
import ./result_terms { is_a_pass, meets_now, tallies_now, tallies_of }
import ./score_terms {
  chosen, earns_a_point, is_withdrawn, points_earned, points_possible, section_count,
}
import ./sitting { Sitting }
import ./state { State }

// `answer` is the chosen choice's index in the bank, and not its place on this paper.
pub data MarkedItem { question: Text, answer: Int?, outcome: Outcome }
MarkedItem is Json { writes_null = true }

pub data SectionScore { points: Int, out_of: Int, percent: Int?, questions: List<MarkedItem> }
SectionScore is Json { writes_null = true }

pub type ReleaseStatus = pending | held | released
pub ReleaseStatus is Json

// `passed` is none if the exam has no pass mark. `pass_kept` is true while a released result that
// has been a pass doesn't meet the mark.
pub data ScoreView {
  sitting: Text,
  candidate: Text,
  points: Int,
  out_of: Int,
  percent: Int?,
  passed: Bool?,
  pass_kept: Bool,
  release: ReleaseStatus,
}

pub ScoreView is Json { writes_null = true }

pub data DetailedScore is Json { score: ScoreView, sections: List<SectionScore> }

pub fn overall_score(state: State, id: Str, sitting: Sitting) -> ScoreView {
  claim is_score_of(result, state, id, sitting)

  marked = mark_answers(state, id)
  proof marks_add_up(marked, state, id)
  judge(state, id, sitting, marked)
}

pub fn detailed_score(state: State, id: Str, sitting: Sitting) -> DetailedScore {
  claim is_score_of(result.score, state, id, sitting)
  claim result.sections.size == section_count(state, id)
  claim every section, score in result.sections {
    marks_section(score.questions, state, id, section)
      and score.points == points_in(score.questions)
      and score.out_of == counted_in(score.questions)
      and score.points == points_earned(state, id, section)
      and score.out_of == points_possible(state, id, section)
      and marking.is_percent(score.percent, score.points, score.out_of)
  }

  marked = mark_answers(state, id)
  proof marks_add_up(marked, state, id)
  DetailedScore {
    score: judge(state, id, sitting, marked),
    sections: marked.map(it => section_score(it)),
  }
}

fn mark_answers(state: State, id: Str) -> List<List<MarkedItem>> {
  claim state.papers.row(id)?.sections.size == result.size
  claim every section, questions in result { marks_section(questions, state, id, section) }

  var marked = List<List<MarkedItem>>()
  for section, items in state.paper_of(id).sections {
    var in_section = List<MarkedItem>()
    for place, item in items {
      invariant in_section.size == place
      invariant every done, question in in_section {
        marks_item(question, state, id, section, done)
      }

      answer = state.answers.get((id, section, place))
      in_section.push(MarkedItem {
        question: item.question,
        answer: answer.map(choice => Int(item.order[choice])),
        outcome: marking.outcome(item, answer, state.questions),
      })
    }

    marked.push(in_section)
  }

  marked
}

fn score_of(items: [MarkedItem]) -> Score {
  claim result.points == points_in(items) and result.out_of == counted_in(items)

  marking.score(items.map(item => item.outcome))
}

fn section_score(questions: [MarkedItem]) -> SectionScore {
  claim result.questions == questions
  claim result.points == points_in(questions) and result.out_of == counted_in(questions)
  claim marking.is_percent(result.percent, result.points, result.out_of)

  score = score_of(questions)
  SectionScore { points: score.points, out_of: score.out_of, percent: score.percent(), questions }
}

// Adds up the marked answers, and decides `passed` and `pass_kept`.
fn judge(state: State, id: Str, sitting: Sitting, marked: [List<MarkedItem>]) -> ScoreView {
  claim result.sitting == id and result.candidate == sitting.candidate_name
  claim result.points == marked.sum(items => points_in(items))
  claim result.out_of == marked.sum(items => counted_in(items))
  claim if marks_paper(marked, state, id) { is_judged(result, state, id, sitting.exam) }

  sections = marked.map(items => score_of(items))
  prove if marks_paper(marked, state, id) { tallies_of(sections) == tallies_now(state, id) } by {
    marks_add_up(marked, state, id)
  }

  score = marking.total(sections)
  meets_mark = state.pass_marks.get(sitting.exam).map(mark => mark.is_met_by(sections))
  pass_kept = meets_mark == false and history.entries(state, sitting.exam, id).any(it => it.passed)
  ScoreView {
    sitting: id,
    candidate: sitting.candidate_name,
    points: score.points,
    out_of: score.out_of,
    percent: score.percent(),
    passed: if pass_kept { true } else { meets_mark },
    pass_kept,
    release: release_status(state, sitting.exam, id),
  }
}

fn release_status(state: State, exam: Str, id: Str) -> ReleaseStatus {
  if state.releases.has((exam, id)) { return :released }
  if state.holds.has(id) { :held } else { :pending }
}

// ## What the claims measure by

// A point for each place on the paper that earned one, out of all the places that count.
pub spec fn is_score_of(score: ScoreView, state: State, id: Str, sitting: Sitting) -> Bool {
  sections = range_list(0, section_count(state, id))
  score.sitting == id
    and score.candidate == sitting.candidate_name
    and score.points == sections.sum(section => points_earned(state, id, section))
    and score.out_of == sections.sum(section => points_possible(state, id, section))
    and is_judged(score, state, id, sitting.exam)
}

spec fn is_judged(score: ScoreView, state: State, id: Str, exam: Str) -> Bool {
  opaque
  is_released = state.releases.row((exam, id)) is not none
  marking.is_percent(score.percent, score.points, score.out_of)
    and (score.release is :released) == is_released
    and (score.release is :held) == (state.holds.row(id) is not none and not is_released)
    and (score.passed is none) == (state.pass_marks.row(exam) is none)
    and if score.passed is some(passed) {
      passed == is_a_pass(state, exam, id)
        and score.pass_kept == (passed and not meets_now(state, exam, id))
    } else {
      not score.pass_kept
    }
}

spec fn marks_paper(marked: [List<MarkedItem>], state: State, id: Str) -> Bool {
  marked.size == section_count(state, id)
    and every section, items in marked { marks_section(items, state, id, section) }
}

// It has each of the section's questions once, in the paper's order.
pub spec fn marks_section(marked: [MarkedItem], state: State, id: Str, section: Int) -> Bool {
  marked.size == state.items_of(id, section).size
    and every place, question in marked { marks_item(question, state, id, section, place) }
}

spec fn marks_item(marked: MarkedItem, state: State, id: Str, section: Int, place: Int) -> Bool {
  state.items_of(id, section).get(place) is some(item)
    and marked.question == item.question
    and marked.answer == chosen(state, id, section, place)
    and (marked.outcome is :right) == earns_a_point(state, id, section, place)
    and (marked.outcome is :withdrawn) == is_withdrawn(state, item)
    and (marked.outcome is :unanswered) == (marked.answer is none and not is_withdrawn(state, item))
}

pub spec fn points_in(marked: [MarkedItem]) -> Int { marked.count(it => it.outcome is :right) }

pub spec fn counted_in(marked: [MarkedItem]) -> Int {
  marked.count(it => it.outcome is not :withdrawn)
}

// ## Why adding up the marked answers gives that score

proof fn marks_add_up(marked: [List<MarkedItem>], state: State, id: Str) {
  require every section, items in marked { marks_section(items, state, id, section) }
  claim marked.sum(items => points_in(items))
    == range_list(0, marked.size).sum(section => points_earned(state, id, section))
  claim marked.sum(items => counted_in(items))
    == range_list(0, marked.size).sum(section => points_possible(state, id, section))
  claim every section in 0..marked.size {
    points_in(marked[section]) == points_earned(state, id, section)
      and counted_in(marked[section]) == points_possible(state, id, section)
  }
}
