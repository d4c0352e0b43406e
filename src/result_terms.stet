// What the claims about passes and results measure by. It's defined from the saved rows alone,
// without the code that marks a paper or judges it.
import ./marking { Score }
import ./paper { Item }
import ./pass_mark { PassMark }
import ./score_terms { chosen, points_earned, points_possible, section_count }
import ./stamps { Correction, Stamp }
import ./state { State }

// One section's score.
pub spec data Tally { points: Int, out_of: Int }

pub spec fn tallies_of(sections: [Score]) -> [Tally] {
  sections.map(it => Tally { points: it.points, out_of: it.out_of })
}

pub spec fn meets(tallies: [Tally], mark: PassMark) -> Bool {
  out_of = tallies.sum(it => it.out_of)
  out_of > 0
    and 100 * tallies.sum(it => it.points) >= mark.percent * out_of
    and every at, tally in tallies {
      mark.sections.get(at) is some(minimum) and 100 * tally.points >= minimum * tally.out_of
    }
}

// ## The paper as it stands

pub spec fn tallies_now(state: State, id: Str) -> [Tally] {
  range_list(0, section_count(state, id)).map(section => Tally {
    points: points_earned(state, id, section),
    out_of: points_possible(state, id, section),
  })
}

pub spec fn meets_now(state: State, exam: Str, id: Str) -> Bool {
  state.pass_marks.row(exam) is some(mark) and meets(tallies_now(state, id), mark)
}

// ## The paper as it stood when there had been so many revisions

pub spec fn counted(state: State, item: Item, revisions: Int) -> Bool {
  state.questions.row(item.question)?.status != :withdrawn
    or (state.withdrawals.row(item.question) is some(stamp) and stamp.revisions > revisions)
}

pub spec fn scored(state: State, id: Str, section: Int, place: Int, revisions: Int) -> Bool {
  state.items_of(id, section).get(place) is some(item)
    and state.questions.row(item.question) is some(question)
    and counted(state, item, revisions)
    and was_right(
      chosen(state, id, section, place),
      question.content.correct,
      corrections_at(state, id, section, place),
      revisions,
    )
}

// The corrections that gave or took this place's point, oldest first.
pub spec fn corrections_at(state: State, id: Str, section: Int, place: Int) -> [Correction] {
  item = state.items_of(id, section).get(place) else return []
  affecting(corrections_to(state, item.question), chosen(state, id, section, place))
}

pub spec fn corrections_to(state: State, question: Str) -> [Correction] {
  if state.corrections.row(question) is some(corrections) { corrections } else { [] }
}

pub spec fn affecting(corrections: [Correction], choice: Int?) -> [Correction] {
  corrections.filter(it => choice == it.from or choice == it.to)
}

// An answer was right if it's the key that the next correction to affect it replaced. If there has
// been none since, it stood as it does now.
pub spec fn was_right(choice: Int?, key: Int, corrections: [Correction], revisions: Int) -> Bool {
  next = corrections.first_where(it => it.stamp.revisions > revisions) else return choice == key
  choice == next.from
}

pub spec fn tally_then(state: State, id: Str, section: Int, revisions: Int) -> Tally {
  items = state.items_of(id, section)
  Tally {
    points: range_list(0, items.size).count(at => scored(state, id, section, at, revisions)),
    out_of: items.count(item => counted(state, item, revisions)),
  }
}

pub spec fn tallies_then(state: State, id: Str, revisions: Int) -> [Tally] {
  range_list(0, section_count(state, id)).map(section => tally_then(state, id, section, revisions))
}

pub spec fn met_then(state: State, exam: Str, id: Str, revisions: Int) -> Bool {
  state.pass_marks.row(exam) is some(mark) and meets(tallies_then(state, id, revisions), mark)
}

// ## A released result

// The stamp is the release's, or that of a later revision that changed the paper's score.
pub spec fn is_in_history(state: State, exam: Str, id: Str, stamp: Stamp) -> Bool {
  state.releases.row((exam, id)) is some(release)
    and (stamp == release
      or (stamp.revisions > release.revisions
        and (withdrew_from(state, id, stamp) or corrected_in(state, id, stamp))))
}

pub spec fn withdrew_from(state: State, id: Str, stamp: Stamp) -> Bool {
  any question: Text {
    state.papers.row(id) is some(paper)
      and paper.asks(question)
      and state.withdrawals.row(question) == stamp
  }
}

pub spec fn corrected_in(state: State, id: Str, stamp: Stamp) -> Bool {
  any section in 0..section_count(state, id) {
    any place in 0..state.items_of(id, section).size {
      corrections_at(state, id, section, place).any(it => it.stamp == stamp)
    }
  }
}

pub spec fn has_passed(state: State, exam: Str, id: Str) -> Bool {
  any stamp: Stamp {
    is_in_history(state, exam, id, stamp) and met_then(state, exam, id, stamp.revisions)
  }
}

// What a score or a result has as `passed`.
pub spec fn is_a_pass(state: State, exam: Str, id: Str) -> Bool {
  meets_now(state, exam, id) or has_passed(state, exam, id)
}
