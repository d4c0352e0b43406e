// What the claims in scores.stet mean by a score. It's defined from the saved rows alone, without
// the code that marks a paper.
part of scores

// A point for each place on the paper that earned one, out of all the places that count.
pub spec fn is_score_of(score: ScoreView, state: State, id: Str, sitting: Sitting) -> Bool {
  sections = range_list(0, section_count(state, id))
  score.sitting == id
    and score.candidate == sitting.candidate_name
    and score.points == sections.sum(section => points_earned(state, id, section))
    and score.out_of == sections.sum(section => points_possible(state, id, section))
    and is_judged(score, state, id, sitting.exam)
}

spec fn is_judged(score: ScoreView, state: State, id: Str, exam: Str) -> Bool {
  opaque
  is_released = state.releases.row((exam, id)) is not none
  marking.is_percent(score.percent, score.points, score.out_of)
    and (score.release is :released) == is_released
    and (score.release is :held) == (state.holds.row(id) is not none and not is_released)
    and (score.passed is none) == (state.pass_marks.row(exam) is none)
    and if score.passed is some(passed) {
      passed == is_a_pass(state, exam, id)
        and score.pass_kept == (passed and not meets_now(state, exam, id))
    } else {
      not score.pass_kept
    }
}

pub spec fn points_earned(state: State, id: Str, section: Int) -> Int {
  range_list(0, state.items_of(id, section).size)
    .count(place => earns_a_point(state, id, section, place))
}

pub spec fn points_possible(state: State, id: Str, section: Int) -> Int {
  state.items_of(id, section).count(item => not is_withdrawn(state, item))
}

// This sitting's answer at this place is the right choice, in the order that this paper has them.
spec fn earns_a_point(state: State, id: Str, section: Int, place: Int) -> Bool {
  state.items_of(id, section).get(place) is some(item)
    and state.questions.row(item.question) is some(question)
    and question.status is not :withdrawn
    and chosen(state, id, section, place) == question.content.correct
}

// The index in the bank of the choice that the candidate picked.
pub spec fn chosen(state: State, id: Str, section: Int, place: Int) -> Int? {
  item = try state.items_of(id, section).get(place)
  answer = try state.answer_at(id, section, place)
  Int(try item.order.get(answer))
}

spec fn is_withdrawn(state: State, item: Item) -> Bool {
  state.questions.row(item.question)?.status == :withdrawn
}

pub spec fn section_count(state: State, id: Str) -> Int {
  state.papers.row(id)?.sections.size else 0
}

spec fn has_run_out(sitting: Sitting, now: Moment) -> Bool {
  every stage in 0..sitting.timer.left.size { sitting.timer.left_at(stage, now) == 0 }
}

// ## A marked paper

spec fn marks_paper(marked: [List<MarkedItem>], state: State, id: Str) -> Bool {
  marked.size == section_count(state, id)
    and every section, items in marked { marks_section(items, state, id, section) }
}

// It has each of the section's questions once, in the paper's order.
spec fn marks_section(marked: [MarkedItem], state: State, id: Str, section: Int) -> Bool {
  marked.size == state.items_of(id, section).size
    and every place, question in marked { marks_item(question, state, id, section, place) }
}

spec fn marks_item(marked: MarkedItem, state: State, id: Str, section: Int, place: Int) -> Bool {
  state.items_of(id, section).get(place) is some(item)
    and marked.question == item.question
    and marked.answer == chosen(state, id, section, place)
    and (marked.outcome is :right) == earns_a_point(state, id, section, place)
    and (marked.outcome is :withdrawn) == is_withdrawn(state, item)
    and (marked.outcome is :unanswered) == (marked.answer is none and not is_withdrawn(state, item))
}

spec fn points_in(marked: [MarkedItem]) -> Int { marked.count(it => it.outcome is :right) }
spec fn counted_in(marked: [MarkedItem]) -> Int { marked.count(it => it.outcome is not :withdrawn) }

// ## Why adding up a marked paper gives that score

proof fn marks_add_up(marked: [List<MarkedItem>], state: State, id: Str) {
  require every section, items in marked { marks_section(items, state, id, section) }
  claim marked.sum(items => points_in(items))
    == range_list(0, marked.size).sum(section => points_earned(state, id, section))
  claim marked.sum(items => counted_in(items))
    == range_list(0, marked.size).sum(section => points_possible(state, id, section))
  claim every section in 0..marked.size {
    points_in(marked[section]) == points_earned(state, id, section)
      and counted_in(marked[section]) == points_possible(state, id, section)
  }
}
