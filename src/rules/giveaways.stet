// The two checks that keep marked questions apart, one for a new mark and one for a new paper, and
// the proof that they're enough.
part of state

fn are_new_marks_in_time(before: State, after: State) -> Bool {
  claim if result and after.questions.has_same_origin(before.questions) {
    adds_no_mark_within_a_paper(before, after)
  }

  for id in changed_keys(before.questions, after.questions) {
    for other in marks_only_in(after.questions.get(id), before.questions.get(id)) {
      if paper.any_has_both(after.papers, id, other) { return false }
    }
  }

  true
}

fn are_new_papers_sound(before: State, after: State) -> Bool {
  claim if result and after.papers.has_same_origin(before.papers) {
    adds_no_paper_with_a_mark(before, after)
  }

  claim if result and after.papers.has_same_origin(before.papers) {
    every id: Text {
      if after.papers.row(id) is some(saved) {
        before.papers.row(id) == saved or saved.is_drawn_from(after.questions)
      }
    }
  }

  for id in changed_keys(before.papers, after.papers) {
    drawn = after.papers.get(id) else return false
    sitting = after.sittings.get(id) else return false
    if not drawn.is_sound(after.exam_of(sitting).plan, after.questions) { return false }
  }

  true
}

// The marks that one version of a question has, and the other lacks.
fn marks_only_in(version: Question?, other_version: Question?) -> List<Text> {
  claim every id: Text {
    result.has(id) == (has_mark(version, id) and not has_mark(other_version, id))
  }

  in_other = Set.of(other_version?.gives_away else [])
  (version?.gives_away else []).filter(id => not in_other.has(id))
}

// A proof learns nothing from an `all_changes` whose test uses an index or builds a Set. So those
// tests loop over these keys, and the second pass is what tells a proof that none is missing.
fn changed_keys<V: Copy + Owned + Equal, By: store.Indexes<Text, V>>(
  before: store.Table<Text, V, store.InMemory, By>,
  after: store.Table<Text, V, store.InMemory, By>,
) -> Set<Text> {
  claim if after.has_same_origin(before) {
    every id: Text { result.has(id) or after.row(id) == before.row(id) }
  }

  var keys = Set<Text>()
  _ = after.all_changes(before, (id, _, _) => {
    keys.add(id)
    true
  })

  if not after.all_changes(before, (id, _, _) => keys.has(id)) { panic("each key was just added") }
  keys
}

// ## What the checks are proved to mean

// No paper has two questions that are marked as giving each other away, whichever came first.
spec fn State.has_no_giveaway(self) -> Bool {
  every id: Text {
    if @papers.row(id) is some(saved) { saved.is_free_of_giveaways(@questions) }
  }
}

spec fn has_mark(version: Question?, other: Text) -> Bool {
  version is some(question) and question.gives_away.has(other)
}

spec fn adds_no_mark_within_a_paper(before: State, after: State) -> Bool {
  every id: Text {
    every other: Text {
      if has_mark(after.questions.row(id), other)
          and not has_mark(before.questions.row(id), other) {
        every sitting: Text {
          not (after.papers.row(sitting) is some(saved) and saved.asks(id) and saved.asks(other))
        }
      }
    }
  }
}

spec fn adds_no_paper_with_a_mark(before: State, after: State) -> Bool {
  every id: Text {
    if after.papers.row(id) is some(saved) {
      before.papers.row(id) == saved or saved.is_free_of_giveaways(after.questions)
    }
  }
}

proof fn no_giveaway_gets_in(before: State, after: State) {
  require adds_no_mark_within_a_paper(before, after), adds_no_paper_with_a_mark(before, after)
  claim if before.has_no_giveaway() { after.has_no_giveaway() }
}
