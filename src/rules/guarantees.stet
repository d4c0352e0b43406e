// The terms in which `State.rules` says what its rules add up to, and the proofs that a new server
// meets them. Nothing here runs.
part of state

// A sitting has a paper exactly when it has started, and there are no other papers.
pub spec fn State.has_a_paper_for_each_start(self) -> Bool {
  every id: Text {
    (@papers.row(id) is not none)
      == (@sittings.row(id) is some(sitting) and sitting.timer.pace is not :waiting)
  }
}

// No candidate has two sittings under way.
spec fn State.has_no_overlap(self, now: Moment) -> Bool {
  every id: Text {
    every other: Text {
      if @sittings.row(id) is some(sitting) and sitting.timer.is_mid_exam(now) {
        other == id or not @is_sitting(sitting.candidate, other, now)
      }
    }
  }
}

pub proof fn waiting_makes_no_overlap(state: State, earlier: Moment, now: Moment) {
  require earlier <= now, state.has_no_overlap(earlier)
  claim state.has_no_overlap(now)
}

pub proof fn a_new_server_is_in_order(now: Moment) {
  claim State {}.has_no_giveaway() and State {}.has_a_paper_for_each_start()
  claim State {}.has_no_overlap(now) and are_results_in_order(State {})
}
