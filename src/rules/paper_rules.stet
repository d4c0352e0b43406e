// The rules for papers and the answers on them.
part of state

// Returns whether every new paper is sound.
fn paper_rules(before: State, after: State, edit tx: Tx) -> Bool {
  is_paper_fixed = after.papers.all_old_rows(before.papers, _ => false)
  kept_papers = tx.keeps_rule("a paper is never changed or removed", is_paper_fixed)
  proved require kept_papers

  is_paper_sound = are_new_papers_sound(before, after)
  tx.guard_rule("a new paper matches its plan, and has no giveaway", is_paper_sound)

  is_paper_due =
    after.papers.all_changes(before.papers, (id, _, _) => has_started(after.sittings.get(id)))
  is_paper_given = after.sittings.all_changes(before.sittings, (id, old_row, new_row) => {
    has_started(old_row) or not has_started(new_row) or after.papers.has(id)
  })

  kept_handouts =
    tx.keeps_rule("a sitting gets its paper as it starts", is_paper_due and is_paper_given)
  proved require kept_handouts

  is_answer_in_time = after.answers.all_changes(before.answers, ((id, section, _), _, _) => {
    before.sittings.get(id) is some(sitting)
      and sitting.candidate == tx.user_id
      and sitting.timer.is_open(timer.section_stage(section), tx.now)
  })

  kept_answers = tx.keeps_rule(
    "only its candidate changes an answer, while its section is open",
    is_answer_in_time,
  )
  proved require kept_answers

  // Marking would panic at any other, and take a whole page of scores with it.
  is_a_choice = after.answers.all_changes(before.answers, ((id, section, place), _, new_row) => {
    choice = new_row else return true
    after.papers.read(id, saved => saved.has_choice(section, place, choice)) else false
  })

  kept_choices = tx.keeps_rule("an answer is a choice that's on the paper", is_a_choice)
  proved require kept_choices

  is_paper_sound
}
