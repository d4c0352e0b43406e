// The rules for withdrawing a question and correcting its key, and for the stamps that record both.
part of state

fn revision_rules(before: State, after: State, edit tx: Tx) {
  stays_withdrawn = after.questions.all_changes(before.questions, (_, old_row, new_row) => {
    old_row?.status != :withdrawn or new_row?.status == :withdrawn
  })

  kept_withdrawals = tx.keeps_rule("a withdrawn question stays withdrawn", stays_withdrawn)
  proved require kept_withdrawals

  // A result's history is worked out from the stamps, so these three rules keep its past as it was.
  is_stamp_fixed = after.withdrawals.all_old_rows(before.withdrawals, _ => false)
    and after.withdrawals.size() >= before.withdrawals.size()
  kept_stamps = tx.keeps_rule("a withdrawal's stamp is never changed or removed", is_stamp_fixed)
  proved require kept_stamps

  is_stamp_given = after.questions.all_changes(before.questions, (id, old_row, new_row) => {
    old_row?.status == :withdrawn or new_row?.status != :withdrawn or after.withdrawals.has(id)
  })

  is_stamp_due = after.withdrawals.all_changes(before.withdrawals, (id, _, new_row) => {
    before.questions.get(id)?.status != :withdrawn
      and after.questions.get(id)?.status == :withdrawn
      and new_row == Stamp { at: tx.now, revisions: after.revisions() }
      and after.revisions() > before.revisions()
  })

  kept_order = tx.keeps_rule(
    "a question gets the next stamp as it's withdrawn",
    is_stamp_given and is_stamp_due,
  )
  proved require kept_order

  is_correction_given = after.questions.all_changes(before.questions, (id, old_row, new_row) => {
    not is_key_changed(old_row, new_row) or records_correction(before, after, id, tx.now)
  })

  is_correction_due = after.corrections.all_changes(before.corrections, (id, _, _) => {
    records_correction(before, after, id, tx.now)
  })

  kept_corrections = tx.keeps_rule(
    "each change of a key is recorded for good, with the next stamp",
    is_correction_given and is_correction_due and after.correction_count >= before.correction_count,
  )
  proved require kept_corrections

  is_correction_allowed = after.questions.all_changes(before.questions, (_, old_row, new_row) => {
    not is_key_changed(old_row, new_row)
      or (access.is_examiner(tx.role) and new_row?.status != :withdrawn)
  })

  kept_keys = tx.keeps_rule(
    "only an examiner corrects a key, and not a withdrawn question's",
    is_correction_allowed,
  )
  proved require kept_keys
}

fn is_key_changed(old_row: Question?, new_row: Question?) -> Bool {
  old_row is some(earlier)
    and new_row is some(later)
    and later.content.correct != earlier.content.correct
}

// The change gives the question another key, and adds just that to its corrections.
fn records_correction(before: State, after: State, id: Str, now: Moment) -> Bool {
  from = before.questions.get(id)?.content.correct else return false
  to = after.questions.get(id)?.content.correct else return false
  stamp = Stamp { at: now, revisions: after.revisions() }
  from != to
    and after.revisions() > before.revisions()
    and after.corrections_of(id) == before.corrections_of(id) + [Correction { stamp, from, to }]
}
