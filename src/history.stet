// How a released result has stood, from its release on. Nothing here is stored. A finished paper's
// answers never change, so each entry follows from the order of the revisions, and neither a
// release nor a revision has to mark a paper.
import json { Json }
import ./bank
import ./marking { Score }
import ./paper { Item }
import ./result_terms {
  corrected_in, corrections_at, has_passed, is_in_history, met_then, tallies_of, tallies_then,
  tally_then,
}
import ./score_terms { chosen, section_count }
import ./stamps { Correction, Stamp }
import ./state { State }

// `passed` is whether the paper met the mark at this entry or an earlier one.
pub data Entry { at_ms: Int, points: Int, out_of: Int, percent: Int?, passed: Bool }
pub Entry is Json { writes_null = true }

// Oldest first. There are none until the result is released.
pub fn entries(state: State, exam: Str, id: Str) -> List<Entry> {
  claim is_history_of(result, state, exam, id)
  claim result.any(it => it.passed) == has_passed(state, exam, id)

  release = state.releases.get((exam, id)) else return []
  mark = state.released_mark(exam)
  places = places_of(state, id)

  stamps = stamps_of(state, id, places, release)
  var history = List<Entry>(), passed = false
  for done, stamp in stamps {
    invariant history.size == done
    invariant passed == stamps[..done].any(it => met_then(state, exam, id, it.revisions))
    invariant passed == history.any(it => it.passed)
    invariant every at, entry in history { is_entry_of(entry, state, exam, id, stamps, at) }

    sections = places.map(section => score_as_of(section, stamp.revisions))
    proof places_add_up(places, state, id, stamp.revisions)
    prove tallies_of(sections) == tallies_then(state, id, stamp.revisions)
    total = marking.total(sections)
    passed = passed or mark.is_met_by(sections)
    history.push(Entry {
      at_ms: stamp.at.ms(),
      points: total.points,
      out_of: total.out_of,
      percent: total.percent(),
      passed,
    })
  }

  history
}

// The release, and each later revision that changed the paper's score. An entry for any other
// correction would tell the candidate more than their totals.
fn stamps_of(state: State, id: Str, places: [List<Place>], release: Stamp) -> List<Stamp> {
  claim every exam: Text {
    if are_places_of(places, state, id) and state.releases.row((exam, id)) == release {
      lists_history(result, state, exam, id)
    }
  }

  questions = state.paper_of(id).question_ids()
  withdrawals = questions.filter_map(question => state.withdrawals.get(question))
  on_paper = withdrawals + correction_stamps(places)
  prove every stamp: Stamp {
    if are_places_of(places, state, id) {
      has_correction(places, stamp) == corrected_in(state, id, stamp)
    }
  } by {
    places_have_the_corrections(places, state, id, stamp)
  }

  later = on_paper.filter(stamp => stamp.revisions > release.revisions)
  in_order = later.sorted_by(stamp => stamp.revisions)
  prove every stamp: Stamp {
    in_order.has(stamp) == (on_paper.has(stamp) and stamp.revisions > release.revisions)
  }

  [release] + in_order
}

fn correction_stamps(places: [List<Place>]) -> List<Stamp> {
  claim every stamp: Stamp { result.has(stamp) == has_correction(places, stamp) }

  places.flat_map(section => section.flat_map(place => place.corrections.map(it => it.stamp)))
}

// One question on a paper. `choice` is the answer's index in the bank. `withdrawal` is its number
// among all the revisions, if it has had one, and `corrections` are those that affect this answer.
data Place { choice: Int?, is_right: Bool, withdrawal: Size?, corrections: List<Correction> }

fn places_of(state: State, id: Str) -> List<List<Place>> {
  claim are_places_of(result, state, id)

  sections = state.paper_of(id).sections
  List.filled_by(sections.size, section => List.filled_by(sections[section].size, place => {
    place_of(state, sections[section][place], state.answers.get((id, section, place)))
  }))
}

fn place_of(state: State, item: Item, answer: Size?) -> Place {
  question = bank.known(state.questions, item.question)

  // In older data a withdrawal has no stamp, and came before every release.
  number = state.withdrawals.get(item.question)?.revisions else 0
  choice = answer.map(at => Int(item.order[at]))
  Place {
    choice,
    is_right: choice == question.content.correct,
    withdrawal: if question.status is :withdrawn { number } else { none },
    corrections: state.corrections_of(item.question).filter(it => it.affects(choice)),
  }
}

// The section's score when there had been that many revisions.
fn score_as_of(section: [Place], revisions: Size) -> Score {
  Score {
    points: section.count(it => it.counts_as_of(revisions) and it.is_right_as_of(revisions)),
    out_of: section.count(it => it.counts_as_of(revisions)),
  }
}

fn Place.counts_as_of(self, revisions: Size) -> Bool {
  not (@withdrawal is some(number) and number <= revisions)
}

fn Place.is_right_as_of(self, revisions: Size) -> Bool {
  next = @corrections.first_where(it => it.stamp.revisions > revisions) else return @is_right
  @choice == next.from
}

// ## What the claims measure by

pub spec fn is_history_of(history: [Entry], state: State, exam: Str, id: Str) -> Bool {
  if state.releases.row((exam, id)) is none { return history.size == 0 }
  any stamps: List<Stamp> {
    lists_history(stamps, state, exam, id)
      and history.size == stamps.size
      and every at, entry in history { is_entry_of(entry, state, exam, id, stamps, at) }
  }
}

spec fn lists_history(stamps: [Stamp], state: State, exam: Str, id: Str) -> Bool {
  every stamp: Stamp { stamps.has(stamp) == is_in_history(state, exam, id, stamp) }
    and every at in 1..stamps.size { stamps[at - 1].revisions <= stamps[at].revisions }
}

spec fn is_entry_of(
  entry: Entry,
  state: State,
  exam: Str,
  id: Str,
  stamps: [Stamp],
  at: Int,
) -> Bool {
  stamps.get(at) is some(stamp)
    and entry.at_ms == stamp.at.ms()
    and entry.points == tallies_then(state, id, stamp.revisions).sum(it => it.points)
    and entry.out_of == tallies_then(state, id, stamp.revisions).sum(it => it.out_of)
    and marking.is_percent(entry.percent, entry.points, entry.out_of)
    and entry.passed == stamps[..at + 1].any(it => met_then(state, exam, id, it.revisions))
}

spec fn are_places_of(places: [List<Place>], state: State, id: Str) -> Bool {
  places.size == section_count(state, id) and every section, in_section in places {
    in_section.size == state.items_of(id, section).size
      and every at, place in in_section { is_place_of(place, state, id, section, at) }
  }
}

spec fn is_place_of(place: Place, state: State, id: Str, section: Int, at: Int) -> Bool {
  state.items_of(id, section).get(at) is some(item)
    and state.questions.row(item.question) is some(question)
    and place.choice == chosen(state, id, section, at)
    and place.is_right == (place.choice == question.content.correct)
    and place.corrections == corrections_at(state, id, section, at)
    and (place.withdrawal is not none) == (question.status is :withdrawn)
    and if place.withdrawal is some(number) {
      number == (state.withdrawals.row(item.question)?.revisions else 0)
    }
}

spec fn has_correction(places: [List<Place>], stamp: Stamp) -> Bool {
  any section in 0..places.size {
    any at in 0..places[section].size {
      places[section][at].corrections.any(it => it.stamp == stamp)
    }
  }
}

proof fn places_have_the_corrections(places: [List<Place>], state: State, id: Str, stamp: Stamp) {
  require are_places_of(places, state, id)
  claim has_correction(places, stamp) == corrected_in(state, id, stamp)
}

proof fn places_add_up(places: [List<Place>], state: State, id: Str, revisions: Size) {
  require are_places_of(places, state, id)
  claim every section, in_section in places {
    tally = tally_then(state, id, section, revisions)
    tally.points
        == in_section.count(it => it.counts_as_of(revisions) and it.is_right_as_of(revisions))
      and tally.out_of == in_section.count(it => it.counts_as_of(revisions))
  }
}
