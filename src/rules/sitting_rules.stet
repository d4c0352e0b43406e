// The rules for exams, and for booking and starting a sitting.
part of state

fn sitting_rules(before: State, after: State, edit tx: Tx) {
  is_exam_fixed = after.exams.all_old_rows(before.exams, _ => false)
  kept_exams = tx.keeps_rule("an exam is never changed or removed", is_exam_fixed)
  proved require kept_exams

  is_sitting_kept = after.sittings.all_changes(
    before.sittings,
    (_, old_row, new_row) => match (old_row, new_row) {
      (some(earlier), some(later)) =>
        later.exam == earlier.exam and later.candidate == earlier.candidate
      (some(earlier), none) => earlier.timer.pace is :waiting
      (none, _) => true
    },
  )

  kept_sittings = tx.keeps_rule(
    "a sitting keeps its exam and candidate, and stays once it starts",
    is_sitting_kept,
  )
  proved require kept_sittings

  is_booked_afresh = after.sittings.all_changes(
    before.sittings,
    (_, old_row, new_row) => match (old_row, new_row) {
      (none, some(booked)) =>
        after.exams.get(booked.exam) is some(exam) and booked.timer == Timer(exam.plan)
      else => true
    },
  )

  kept_bookings = tx.keeps_rule("a new sitting is waiting, with its plan's times", is_booked_afresh)
  proved require kept_bookings

  is_started_once = all_timer_edits(before, after, tx.now, (sitting, due, saved) => {
    match (due.pace, saved.pace) {
      (:waiting, :waiting) => true
      (:waiting, _) => sitting.candidate == tx.user_id and saved.pace == :running(tx.now)
      (_, _) => saved.pace is not :waiting
    }
  })

  kept_starts = tx.keeps_rule("only its candidate starts a sitting, and only once", is_started_once)
  proved require kept_starts

  // This looks only at a start, so two that are under way in older data can both carry on.
  is_started_alone = after.sittings.all_changes(before.sittings, (id, old_row, new_row) => {
    sitting = new_row else return true
    has_started(old_row)
      or not has_started(new_row)
      or after.sittings_under_way(sitting.candidate, tx.now).all(it => it == id)
  })

  kept_alone =
    tx.keeps_rule("a sitting starts only if its candidate has no other under way", is_started_alone)
  proved require kept_alone
}
