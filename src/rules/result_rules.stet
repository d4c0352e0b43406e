// The rules for pass marks, holds and releases.
part of state

fn result_rules(before: State, after: State, edit tx: Tx) {
  is_pass_mark_valid = after.pass_marks.all_changes(before.pass_marks, (id, _, new_row) => {
    access.is_examiner(tx.role)
      and new_row is some(mark)
      and after.exams.get(id)?.plan.size == mark.sections.size
  })

  kept_pass_marks = tx.keeps_rule(
    "a pass mark is set by an examiner, fits its exam and is never removed",
    is_pass_mark_valid,
  )
  proved require kept_pass_marks

  is_pass_mark_final = after.pass_marks.all_changes(before.pass_marks, (id, old_row, new_row) => {
    old_row == new_row or before.releases.count_under(id) == 0
  })

  kept_final_marks =
    tx.keeps_rule("a pass mark is fixed once a result is released", is_pass_mark_final)
  proved require kept_final_marks

  is_hold_by_staff = after.holds.all_changes(before.holds, (id, _, new_row) => {
    after.sittings.get(id) is some(sitting)
      and access.is_proctor_of(tx, sitting)
      and if new_row is none { access.is_examiner(tx.role) } else { has_started(sitting) }
  })

  kept_holds = tx.keeps_rule(
    "a proctor holds another's sitting once it has started, and an examiner lifts the hold",
    is_hold_by_staff,
  )
  proved require kept_holds

  is_hold_in_time = after.holds.all_changes(before.holds, (id, _, new_row) => {
    new_row is none
      or (after.sittings.get(id) is some(sitting) and not after.releases.has((sitting.exam, id)))
  })

  kept_hold_times = tx.keeps_rule("a released result is never held", is_hold_in_time)
  proved require kept_hold_times

  is_release_fixed = after.releases.all_old_rows(before.releases, _ => false)
  kept_releases = tx.keeps_rule("a release is never changed or removed", is_release_fixed)
  proved require kept_releases

  // The sitting has to be saved as finished, so that no answer can follow, whatever the clock does.
  is_release_due = after.releases.all_changes(before.releases, ((exam, id), _, new_row) => {
    access.is_examiner(tx.role)
      and new_row == Stamp { at: tx.now, revisions: after.revisions() }
      and after.pass_marks.has(exam)
      and not after.holds.has(id)
      and after.sittings.get(id) is some(sitting)
      and sitting.exam == exam
      and has_started(sitting)
      and sitting.timer.is_finished()
  })

  kept_due_releases = tx.keeps_rule(
    "an examiner releases only a finished sitting that has a pass mark and no hold",
    is_release_due,
  )
  proved require kept_due_releases
}
