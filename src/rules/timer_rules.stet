// The rules for who may move a sitting's clocks, and by how much.
part of state

fn timer_rules(before: State, after: State, edit tx: Tx) {
  stays_closed = all_timer_edits(before, after, tx.now, (_, due, saved) => saved.keeps_closed(due))
  kept_closed = tx.keeps_rule("a closed section never reopens", stays_closed)
  proved require kept_closed

  is_gain_granted = all_timer_edits(before, after, tx.now, (sitting, due, saved) => {
    is_starting = due.pace is :waiting and saved.pace == :running(tx.now)
    access.is_proctor_of(tx, sitting)
      or (saved.has_no_more_than(due) and (saved.pace == due.pace or is_starting))
  })

  kept_gains = tx.keeps_rule("only a proctor adds time, pauses or resumes", is_gain_granted)
  proved require kept_gains

  is_loss_chosen = all_timer_edits(before, after, tx.now, (sitting, due, saved) => {
    is_backdated = saved.pace is :running(since) and since != tx.now
    sitting.candidate == tx.user_id or (due.has_no_more_than(saved) and not is_backdated)
  })

  kept_losses = tx.keeps_rule("only its candidate gives up a sitting's time", is_loss_chosen)
  proved require kept_losses

  is_pace_free = all_timer_edits(before, after, tx.now, (_, due, saved) => {
    saved.pace == due.pace or saved.left == due.left
  })

  kept_pauses = tx.keeps_rule("starting, pausing and resuming change no clock", is_pace_free)
  proved require kept_pauses

  is_gain_a_grant =
    all_timer_edits(before, after, tx.now, (_, due, saved) => saved.gains_only_a_grant(due))
  kept_grants =
    tx.keeps_rule("extra time is up to 1,440 whole minutes, for one section", is_gain_a_grant)
  proved require kept_grants

  is_loss_an_ending = all_timer_edits(before, after, tx.now, (_, due, saved) => {
    saved.loses_only_the_open_stage(due)
  })

  kept_endings =
    tx.keeps_rule("only the rest of the open section or break is given up", is_loss_an_ending)
  proved require kept_endings
}

// Tests each timer that a change edits. `rule` is given its sitting, the timer as it would stand at
// `now` if it had been left alone, and the timer as it's being saved.
fn all_timer_edits(
  before: State,
  after: State,
  now: Moment,
  rule: fn(Sitting, Timer, Timer) -> Bool,
) -> Bool {
  after.sittings.all_changes(before.sittings, (_, old_row, new_row) => match (old_row, new_row) {
    (some(earlier), some(later)) => rule(earlier, earlier.timer.at(now), later.timer)
    else => true
  })
}
