// How a released result has stood, from its release on. Nothing here is stored. A finished paper's
// answers never change, so each entry follows from the order of the withdrawals, and neither a
// release nor a withdrawal has to mark a paper.
import json { Json }
import ./marking { Score }
import ./paper { Item }
import ./release { Stamp }
import ./state { State }
import ./bank

// `passed` is whether the paper met the mark at this entry or an earlier one.
pub data Entry { at_ms: Int, points: Int, out_of: Int, percent: Int?, passed: Bool }
pub Entry is Json { writes_null = true }

// Oldest first. There are none until the result is released.
pub fn entries(state: State, exam: Str, id: Str) -> List<Entry> {
  release = state.releases.get((exam, id)) else return []
  mark = state.released_mark(exam)
  places = places_of(state, id)

  var history = List<Entry>(), passed = false
  for stamp in stamps_of(state, id, release) {
    sections = places.map(section => score_as_of(section, stamp.withdrawals))
    total = marking.total(sections)
    passed = passed or mark.is_met_by(sections)
    history.push(Entry {
      at_ms: stamp.at.ms(),
      points: total.points,
      out_of: total.out_of,
      percent: total.percent(),
      passed,
    })
  }

  history
}

// The release, and each later withdrawal of a question on the paper.
fn stamps_of(state: State, id: Str, release: Stamp) -> List<Stamp> {
  on_paper =
    state.paper_of(id).question_ids().filter_map(question => state.withdrawals.get(question))
  later = on_paper.filter(stamp => stamp.withdrawals > release.withdrawals)
  [release] + later.sorted_by(stamp => stamp.withdrawals)
}

// One question on a paper. `withdrawal` is its number among all the withdrawals, if it has had one.
data Place { is_right: Bool, withdrawal: Size? }

fn places_of(state: State, id: Str) -> List<List<Place>> {
  sections = state.paper_of(id).sections
  List.filled_by(sections.size, section => List.filled_by(sections[section].size, place => {
    place_of(state, sections[section][place], state.answers.get((id, section, place)))
  }))
}

fn place_of(state: State, item: Item, answer: Size?) -> Place {
  question = bank.known(state.questions, item.question)

  // In older data a withdrawal has no stamp, and came before every release.
  number = state.withdrawals.get(item.question)?.withdrawals else 0
  Place {
    is_right: answer is some(choice) and item.order[choice] == question.content.correct,
    withdrawal: if question.status is :withdrawn { number } else { none },
  }
}

// The section's score when there had been that many withdrawals.
fn score_as_of(section: [Place], withdrawals: Size) -> Score {
  Score {
    points: section.count(it => it.counts_as_of(withdrawals) and it.is_right),
    out_of: section.count(it => it.counts_as_of(withdrawals)),
  }
}

fn Place.counts_as_of(self, withdrawals: Size) -> Bool {
  not (@withdrawal is some(number) and number <= withdrawals)
}
