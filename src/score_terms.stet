// What the claims mean by a paper's points. They're defined from the saved rows alone, without the
// code that marks a paper. result_terms.stet goes on to passes and histories.
import ./paper { Item }
import ./state { State }

pub spec fn points_earned(state: State, id: Str, section: Int) -> Int {
  range_list(0, state.items_of(id, section).size)
    .count(place => earns_a_point(state, id, section, place))
}

pub spec fn points_possible(state: State, id: Str, section: Int) -> Int {
  state.items_of(id, section).count(item => not is_withdrawn(state, item))
}

// This sitting's answer at this place is the right choice, in the order that this paper has them.
pub spec fn earns_a_point(state: State, id: Str, section: Int, place: Int) -> Bool {
  state.items_of(id, section).get(place) is some(item)
    and state.questions.row(item.question) is some(question)
    and question.status is not :withdrawn
    and chosen(state, id, section, place) == question.content.correct
}

// The index in the bank of the choice that the candidate picked.
pub spec fn chosen(state: State, id: Str, section: Int, place: Int) -> Int? {
  item = try state.items_of(id, section).get(place)
  answer = try state.answer_at(id, section, place)
  Int(try item.order.get(answer))
}

pub spec fn is_withdrawn(state: State, item: Item) -> Bool {
  state.questions.row(item.question)?.status == :withdrawn
}

pub spec fn section_count(state: State, id: Str) -> Int {
  state.papers.row(id)?.sections.size else 0
}
