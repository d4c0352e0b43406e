// The rules for a question's wording, its giveaway marks and the size of the bank.
part of state

// Returns whether every new mark came before any paper that has both of its questions.
fn bank_rules(before: State, after: State, edit tx: Tx) -> Bool {
  // Papers refer to questions by id, so an edit would change every paper that has the question.
  is_question_fixed = after.questions.all_changes(before.questions, (_, old_row, new_row) => {
    earlier = old_row else return true
    new_row is some(later) and later.content.is_worded_like(earlier.content)
  })

  kept_questions = tx.keeps_rule("a question is never reworded or removed", is_question_fixed)
  proved require kept_questions

  // The search for a paper relies on this.
  are_marks_mutual = after.questions.all_changes(before.questions, (id, old_row, new_row) => {
    (gained, lost) = (marks_only_in(new_row, old_row), marks_only_in(old_row, new_row))
    gained.all(other => bank.is_marked(after.questions, other, id))
      and lost.all(other => not bank.is_marked(after.questions, other, id))
  })

  tx.guard_rule("a mark is on both of its questions", are_marks_mutual)

  // A request may break this rule and the next, so each has a message, which is sent with a 409.
  is_mark_in_time = are_new_marks_in_time(before, after)
  tx.guard_rule(
    "no paper has both questions of a new mark",
    is_mark_in_time,
    message: "A paper already has both questions. Retire one, and add it again with the mark.",
  )

  tx.guard_rule(
    "the bank has at most 50,000 questions",
    after.questions.size() <= bank.max_questions,
    message: "The question bank is full.",
  )

  is_mark_in_time
}
