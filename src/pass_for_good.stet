// Proves that no change takes back a released pass, or alters how a released result once stood.
// `State.rules` shows that every change meets these lemmas' conditions. Nothing here runs.
import ./result_terms {
  affecting, corrections_at, corrections_to, has_passed, is_a_pass, is_in_history, meets_now,
  met_then, scored, tallies_now, tallies_then, tally_then, was_right,
}
import ./score_terms { chosen, points_earned, points_possible, section_count }
import ./stamps { Correction, Stamp }
import ./state { State }

// A new server starts with this, and every change keeps it true.
pub spec fn are_results_in_order(state: State) -> Bool {
  state.has_a_paper_for_each_start()
    and has_no_future_stamp(state)
    and has_no_future_correction(state)
    and has_no_open_release(state)
    and knows_its_questions(state)
}

pub spec fn has_no_future_stamp(state: State) -> Bool {
  every question: Text {
    if state.withdrawals.row(question) is some(stamp) {
      stamp.revisions <= state.revisions() and state.questions.row(question)?.status == :withdrawn
    }
  }
}

pub spec fn has_no_future_correction(state: State) -> Bool {
  every question: Text {
    every correction in corrections_to(state, question) {
      correction.stamp.revisions <= state.revisions()
    }
  }
}

pub spec fn has_no_open_release(state: State) -> Bool {
  every exam: Text {
    every id: Text {
      if state.releases.row((exam, id)) is some(stamp) {
        stamp.revisions <= state.revisions()
          and state.sittings.row(id) is some(sitting)
          and sitting.timer.is_finished()
          and sitting.timer.pace is not :waiting
      }
    }
  }
}

pub spec fn knows_its_questions(state: State) -> Bool {
  every id: Text {
    if state.papers.row(id) is some(paper) { paper.is_drawn_from(state.questions) }
  }
}

// ## What the rules let a change do

// It may add questions, and withdraw them or correct their keys under stamps that come after all
// the earlier ones.
pub spec fn only_revises(before: State, after: State) -> Bool {
  before.revisions() <= after.revisions() and every id: Text {
    if before.questions.row(id) is some(old_row) {
      after.questions.row(id) is some(new_row)
        and records_its_key(before, after, id, old_row.content.correct, new_row.content.correct)
        and if old_row.status is :withdrawn {
          new_row.status is :withdrawn and after.withdrawals.row(id) == before.withdrawals.row(id)
        } else {
          new_row.status is not :withdrawn
            or (after.withdrawals.row(id) is some(stamp) and stamp.revisions > before.revisions())
        }
    }
  }
}

spec fn records_its_key(before: State, after: State, id: Str, from: Size, to: Size) -> Bool {
  (earlier, later) = (corrections_to(before, id), corrections_to(after, id))
  if from == to { return later == earlier }
  later.last() is some(last)
    and later == earlier + [last]
    and last.from == from
    and last.to == to
    and last.stamp.revisions > before.revisions()
}

pub spec fn keeps_released_papers(before: State, after: State) -> Bool {
  every exam: Text {
    every id: Text {
      if before.releases.row((exam, id)) is not none { keeps_paper(before, after, exam, id) }
    }
  }
}

spec fn keeps_paper(before: State, after: State, exam: Str, id: Str) -> Bool {
  after.releases.row((exam, id)) == before.releases.row((exam, id))
    and after.pass_marks.row(exam) == before.pass_marks.row(exam)
    and after.papers.row(id) == before.papers.row(id)
    and every section: Size {
      every place: Size {
        after.answers.row((id, section, place)) == before.answers.row((id, section, place))
      }
    }
}

// ## What follows

pub spec fn takes_nothing_back(before: State, after: State) -> Bool {
  every exam: Text {
    every id: Text {
      if before.releases.row((exam, id)) is not none { stands(before, after, exam, id) }
    }
  }
}

// It's still released, a pass is still a pass, and each entry of its history has the same scores.
spec fn stands(before: State, after: State, exam: Str, id: Str) -> Bool {
  after.releases.row((exam, id)) is not none
    and (is_a_pass(after, exam, id) or not is_a_pass(before, exam, id))
    and every stamp: Stamp {
      if is_in_history(before, exam, id, stamp) {
        is_in_history(after, exam, id, stamp)
          and tallies_then(after, id, stamp.revisions) == tallies_then(before, id, stamp.revisions)
      }
    }
}

pub proof fn results_stand(before: State, after: State) {
  claim if are_results_in_order(before)
      and only_revises(before, after)
      and keeps_released_papers(before, after) {
    takes_nothing_back(before, after)
  }

  if not (are_results_in_order(before)
      and only_revises(before, after)
      and keeps_released_papers(before, after)) {
    return
  }

  prove every exam: Text {
    every id: Text {
      if before.releases.row((exam, id)) is not none { stands(before, after, exam, id) }
    }
  } by {
    one_result_stands(before, after, exam, id)
  }
}

proof fn one_result_stands(before: State, after: State, exam: Str, id: Str) {
  require are_results_in_order(before), before.releases.row((exam, id)) is not none
  require only_revises(before, after), keeps_paper(before, after, exam, id)
  claim stands(before, after, exam, id)

  prove every stamp: Stamp {
    if is_in_history(before, exam, id, stamp) {
      is_in_history(after, exam, id, stamp)
        and tallies_then(after, id, stamp.revisions) == tallies_then(before, id, stamp.revisions)
    }
  } by {
    the_past_is_fixed(before, after, exam, id, stamp.revisions)
  }

  if meets_now(before, exam, id) {
    the_present_is_the_latest(before, id)
    a_pass_is_in_the_history(before, exam, id, before.revisions())
  }
}

proof fn the_past_is_fixed(before: State, after: State, exam: Str, id: Str, revisions: Int) {
  require knows_its_questions(before), revisions <= before.revisions()
  require only_revises(before, after), keeps_paper(before, after, exam, id)
  claim tallies_then(after, id, revisions) == tallies_then(before, id, revisions)

  prove every section in 0..section_count(before, id) {
    every place in 0..before.items_of(id, section).size {
      scored(after, id, section, place, revisions) == scored(before, id, section, place, revisions)
    }
  } by {
    a_place_keeps_its_past(before, after, exam, id, section, place, revisions)
  }

  prove every section in 0..section_count(before, id) {
    tally_then(after, id, section, revisions) == tally_then(before, id, section, revisions)
  }
}

proof fn a_place_keeps_its_past(
  before: State,
  after: State,
  exam: Str,
  id: Str,
  section: Int,
  place: Int,
  revisions: Int,
) {
  require knows_its_questions(before), revisions <= before.revisions()
  require only_revises(before, after), keeps_paper(before, after, exam, id)
  claim scored(after, id, section, place, revisions)
    == scored(before, id, section, place, revisions)
  claim every correction in corrections_at(before, id, section, place) {
    corrections_at(after, id, section, place).has(correction)
  }

  item = before.items_of(id, section).get(place) else return
  choice = chosen(before, id, section, place)
  prove chosen(after, id, section, place) == choice
  old_row = before.questions.row(item.question) else return
  new_row = after.questions.row(item.question) else return
  if old_row.content.correct == new_row.content.correct { return }
  last = corrections_to(after, item.question).last() else return
  a_correction_keeps_the_past(corrections_to(before, item.question), last, choice, revisions)
}

proof fn a_correction_keeps_the_past(
  earlier: [Correction],
  last: Correction,
  choice: Int?,
  revisions: Int,
) {
  require last.stamp.revisions > revisions
  claim was_right(choice, last.to, affecting(earlier + [last], choice), revisions)
    == was_right(choice, last.from, affecting(earlier, choice), revisions)
  claim every correction in affecting(earlier, choice) {
    affecting(earlier + [last], choice).has(correction)
  }
}

proof fn the_present_is_the_latest(state: State, id: Str) {
  require has_no_future_stamp(state), has_no_future_correction(state)
  claim tallies_now(state, id) == tallies_then(state, id, state.revisions())

  prove every section in 0..section_count(state, id) {
    tally = tally_then(state, id, section, state.revisions())
    tally.points == points_earned(state, id, section)
      and tally.out_of == points_possible(state, id, section)
  }
}

// A score changes only at a revision that's in its history, so no pass falls between two entries.
proof fn a_pass_is_in_the_history(state: State, exam: Str, id: Str, revisions: Int) {
  require state.releases.row((exam, id)) is some(it) and it.revisions <= revisions
  require met_then(state, exam, id, revisions)
  claim has_passed(state, exam, id)
  decreases revisions

  release = state.releases.row((exam, id)) else return
  if revisions > release.revisions and not has_entry(state, exam, id, revisions) {
    no_entry_no_change(state, exam, id, revisions)
    a_pass_is_in_the_history(state, exam, id, revisions - 1)
  }
}

spec fn has_entry(state: State, exam: Str, id: Str, revisions: Int) -> Bool {
  any stamp: Stamp {
    is_in_history(state, exam, id, stamp) and stamp.revisions == revisions
  }
}

proof fn no_entry_no_change(state: State, exam: Str, id: Str, revisions: Int) {
  require state.releases.row((exam, id)) is some(it) and it.revisions < revisions
  require not has_entry(state, exam, id, revisions)
  claim tallies_then(state, id, revisions) == tallies_then(state, id, revisions - 1)

  prove every section in 0..section_count(state, id) {
    every item in state.items_of(id, section) {
      if state.withdrawals.row(item.question) is some(stamp) {
        stamp.revisions != revisions or is_in_history(state, exam, id, stamp)
      }
    }
  }

  prove every section in 0..section_count(state, id) {
    every place in 0..state.items_of(id, section).size {
      scored(state, id, section, place, revisions)
        == scored(state, id, section, place, revisions - 1)
    }
  } by {
    prove every correction in corrections_at(state, id, section, place) {
      is_in_history(state, exam, id, correction.stamp) or correction.stamp.revisions != revisions
    }
  }

  prove every section in 0..section_count(state, id) {
    tally_then(state, id, section, revisions) == tally_then(state, id, section, revisions - 1)
  }
}
