// Reading and answering the open section. Each pub function is the whole of one route's work.
import error
import json { Json }
import server/http { Response, SignedIn }
import server/saved_state { Tx }
import ./access
import ./bank
import ./clocks { is_open_to }
import ./paper { Item }
import ./state { State }

// This leaves out the question's id, which would let candidates match up their papers.
pub data ItemView { prompt: Text, choices: List<Text>, answer: Int? }
pub ItemView is Json { writes_null = true }

pub data SectionView is Json { title: Text, left_ms: Int, questions: List<ItemView> }

// The questions are hidden in a pause too, or it would be extra time.
pub fn show_section(
  state: State,
  caller: SignedIn<Text>,
  id: Str,
  section: Size,
  now: Moment,
) -> SectionView {
  claim succeeds == is_open_to(state, caller.id, caller.role, id, 2 * section, now)
  claim if succeeds {
    result.left_ms == clocks.time_left(state, id, 2 * section, now)
  }

  claim if succeeds { shows_section(result.questions, state, id, section) }

  sitting = access.own_sitting(state, caller, id)
  stage = sitting.section_stage(section)
  sitting.timer.check_open(stage, now)
  SectionView {
    title: state.exam_of(sitting).plan[section].title,
    left_ms: sitting.timer.at(now).left[stage],
    questions: item_views(state, id, section),
  }
}

fn item_views(state: State, id: Str, section: Size) -> List<ItemView> {
  claim shows_section(result, state, id, section)

  var views = List<ItemView>()
  for place, item in state.paper_of(id).sections[section] {
    invariant views.size == place

    content = bank.known(state.questions, item.question).content
    views.push(ItemView {
      prompt: content.prompt,
      choices: item.order.map(at => content.choices[at]),
      answer: state.answers.get((id, section, place)),
    })
  }

  views
}

pub fn answer(
  edit state: State,
  tx: Tx,
  id: Str,
  section: Size,
  place: Size,
  choice: Size,
) -> Response {
  claim succeeds
    == (is_open_to(old state, tx.user_id, tx.role, id, 2 * section, tx.now)
      and (old state).items_of(id, section).get(place) is some(asked)
      and choice < asked.order.size)
  claim if succeeds { sets_answer(old state, state, id, section, place, choice) }

  item = item_to_answer(state, tx, id, section, place)
  error.check(choice < item.order.size, "the question has no such choice")
  state.answers.put((id, section, place), choice)
  http.empty(204)
}

pub fn clear_answer(edit state: State, tx: Tx, id: Str, section: Size, place: Size) -> Response {
  claim succeeds
    == (is_open_to(old state, tx.user_id, tx.role, id, 2 * section, tx.now)
      and place < (old state).items_of(id, section).size)
  claim if succeeds { sets_answer(old state, state, id, section, place, none) }

  _ = item_to_answer(state, tx, id, section, place)
  state.answers.remove((id, section, place))
  http.empty(204)
}

// An answer is timed as it's saved, which is after all of it has arrived. So a client gains nothing
// by opening a request in time and sending its body late.
fn item_to_answer(state: State, tx: Tx, id: Str, section: Size, place: Size) -> Item {
  sitting = access.own_sitting_to_change(state, tx, id)
  sitting.timer.check_open(sitting.section_stage(section), tx.now)
  state.paper_of(id).sections[section].get(place)
    else fail error.not_found("there's no such question")
}

// ## What the claims measure by

pub spec fn shows_section(views: [ItemView], state: State, id: Str, section: Size) -> Bool {
  views.size == state.items_of(id, section).size
    and every place, view in views { shows_item(view, state, id, section, place) }
}

// The choices are in the paper's order, which is the one that the answer is marked by.
spec fn shows_item(view: ItemView, state: State, id: Str, section: Size, place: Int) -> Bool {
  state.items_of(id, section).get(place) is some(item)
    and state.questions.row(item.question) is some(question)
    and view.prompt == question.content.prompt
    and view.choices.size == item.order.size
    and every at, choice in view.choices { question.content.choices.get(item.order[at]) == choice }
    and view.answer == state.answer_at(id, section, place)
}

spec fn sets_answer(
  before: State,
  after: State,
  id: Str,
  section: Size,
  place: Size,
  choice: Size?,
) -> Bool {
  after.answers.row((id, section, place)) == choice
    and after.answers.differs_only_at(before.answers, (id, section, place))
}
