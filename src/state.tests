// These tests break each rule in `State.rules` on purpose. The routes never do, so nothing else
// would notice if a rule were weakened or removed.
import ./pass_mark { PassMark }
import ./samples { bank_of, paper_of, question, section }
import ./timer { Timer }

const start: Moment = Moment.epoch()

// Ann's sitting began at `start`, and Bo's is waiting.
fn sample() -> State {
  var state = State { questions: bank_of("k1 k2 k3 s1 s2", marks: "k2-s2") }
  state.questions.put("k3", Question { ..question("k3"), status: :withdrawn })
  two_sections = [section([("k", 1)]), section([("s", 1)])]
  state.exams.insert("exam", Exam { title: "Sea", plan: two_sections, spare: paper_of("k1 | s1") })
  for name in ["ann", "bo"] {
    var clocks = Timer(two_sections)
    if name == "ann" { clocks.start(start) }
    state.sittings.insert(name, Sitting {
      exam: "exam",
      candidate: name,
      candidate_name: name,
      timer: clocks,
    })
  }

  state.papers.insert("ann", paper_of("k1 | s1"))
  state.answers.insert(("ann", 0, 0), 1)
  state
}

// Returns the name or the message of the rule that this edit of the sample breaks, or "" if none.
fn broken_rule(
  user_id: Str,
  now: Moment,
  make_edit: fn(edit State),
  role: Int = 0,
  before: State = sample(),
) -> Text {
  var after = copy before, tx = saved_state.fake_tx(user_id, now, role: role)
  make_edit(edit after)
  saved_state.run_rules(before, after, edit tx)
  if tx.broken_rule is some(broken) { "{broken.text()}" } else { "" }
}

fn timer_of(minutes: [u8], pace: timer.Pace) -> Timer {
  Timer { left: minutes.map(it => timer.Millis(Int(it) * 60_000)), pace }
}

fn add_mark(edit state: State, first: Str, second: Str) {
  bank.mark(edit state.questions, first, second) catch _ { panic("both are in the sample") }
}

test "a question is never reworded or removed" {
  rule = "a question is never reworded or removed"
  expect broken_rule("author", start, state => state.questions.put("k4", question("k4"))) == ""
  expect broken_rule("author", start, state => state.questions.put("k1", question("k4"))) == rule
  expect broken_rule("author", start, state => state.questions.remove("k1")) == rule

  Question { content, .. } = question("k1")
  for edited in [
    bank.Content { ..content, kind: samples.kind_of("k1!") },
    bank.Content { ..content, prompt: "Which?" },
    bank.Content { ..content, choices: ["b", "a", "c"] },
  ] {
    expect broken_rule("author", start, state => {
      state.questions.put("k1", Question { content: edited })
    }) == rule
  }
}

test "the bank has at most 50,000 questions" {
  set_time_limit(120s)
  size = each(50_000, 50_001)
  broken = broken_rule("author", start, state => {
    for i in 5..size { state.questions.insert("{i}", question("more")) }
  })

  expect broken == if size == 50_000 { "" } else { "The question bank is full." }
}

test "a mark is on both of its questions" {
  rule = "a mark is on both of its questions"
  expect broken_rule("author", start, state => {
    _ = state.questions.update("k1", row => row.gives_away.push("s2"))
  }) == rule

  expect broken_rule("author", start, state => state.questions.put("k2", question("k2"))) == rule
}

test "no paper has both questions of a new mark" {
  expect broken_rule("author", start, state => add_mark(edit state, "k1", "s2")) == ""
  expect broken_rule("author", start, state => add_mark(edit state, "k1", "s1"))
    == "A paper already has both questions. Retire one, and add it again with the mark."
}

test "an exam is never changed or removed" {
  rule = "an exam is never changed or removed"
  expect broken_rule("author", start, state => state.exams.remove("exam")) == rule
  expect broken_rule("author", start, state => {
    _ = state.exams.update("exam", exam => { exam.title = "Land" })
  }) == rule
}

test "a sitting keeps its exam and candidate, and stays once it starts" {
  rule = "a sitting keeps its exam and candidate, and stays once it starts"
  expect broken_rule("pat", start, state => state.sittings.remove("bo")) == ""
  expect broken_rule("pat", start, state => state.sittings.remove("ann")) == rule
  expect broken_rule("pat", start, state => {
    _ = state.sittings.update("ann", row => { row.candidate = "bo" })
  }) == rule

  expect broken_rule("pat", start, state => {
    _ = state.sittings.update("ann", row => { row.exam = "other" })
  }) == rule
}

fn booking_rule(exam: Str, minutes: [u8], pace: timer.Pace) -> Text {
  booked = Sitting { exam, candidate: "cy", candidate_name: "cy", timer: timer_of(minutes, pace) }
  broken_rule("pat", start, state => state.sittings.put("cy", booked))
}

test "a new sitting is waiting, with its plan's times" {
  rule = "a new sitting is waiting, with its plan's times"
  expect booking_rule("exam", [10, 5, 10, 5], :waiting) == ""
  expect booking_rule("other", [10, 5, 10, 5], :waiting) == rule
  expect booking_rule("exam", [10, 5, 10, 5], :running(start)) == rule
  expect booking_rule("exam", [10, 5, 10, 5], :paused) == rule
  expect booking_rule("exam", [10, 5, 11, 5], :waiting) == rule
  expect booking_rule("exam", [10, 0, 10, 5], :waiting) == rule
  expect booking_rule("exam", [10, 5], :waiting) == rule
}

fn start_bo(edit state: State, drawn: Paper?) {
  _ = state.sittings.update("bo", row => row.timer.start(start))
  if drawn is some(it) { state.papers.put("bo", it) }
}

test "only its candidate starts a sitting, and only once" {
  rule = "only its candidate starts a sitting, and only once"
  (user_id, role) = each(("ann", 0), ("", 0), ("pat", 1))
  expect broken_rule(user_id, start, role: role, state => start_bo(edit state, paper_of("k2 | s1")))
    == rule
  expect timer_rule(user_id, access.Role.all[role], [0, 3, 10, 5], :waiting) == rule
}

// The rule that's broken if Bo starts at `now`, and has another sitting with this timer.
fn second_start_rule(other: Timer, now: Moment) -> Text {
  var before = sample()
  before.sittings.insert("other", Sitting {
    exam: "exam",
    candidate: "bo",
    candidate_name: "bo",
    timer: other,
  })

  broken_rule("bo", now, before: before, state => {
    _ = state.sittings.update("bo", row => row.timer.start(now))
    state.papers.put("bo", paper_of("k2 | s1"))
  })
}

test "a sitting starts only if its candidate has no other under way" {
  rule = "a sitting starts only if its candidate has no other under way"
  running = timer_of([10, 5, 10, 0], :running(start))
  for passed in [0m, 12m, 25m - 1ms] { expect second_start_rule(running, start + passed) == rule }
  expect second_start_rule(running, start + 25m) == ""
  expect second_start_rule(timer_of([0, 0, 1, 0], :paused), start + 48h) == rule
  expect second_start_rule(timer_of([10, 5, 10, 0], :waiting), start) == ""
}

test "nor do two start in one change" {
  var before = sample()
  before.sittings.insert("other", before.sittings.get("bo") else panic("it's in the sample"))
  expect broken_rule("bo", start, before: before, state => {
    start_bo(edit state, paper_of("k2 | s1"))
    _ = state.sittings.update("other", row => row.timer.start(start))
    state.papers.put("other", paper_of("k2 | s1"))
  }) == "a sitting starts only if its candidate has no other under way"
}

test "a paper is never changed or removed" {
  rule = "a paper is never changed or removed"
  expect broken_rule("ann", start, state => state.papers.put("ann", paper_of("k3 | s1"))) == rule
  expect broken_rule("ann", start, state => state.papers.remove("ann")) == rule
}

test "a new paper matches its plan, and has no giveaway" {
  rule = "a new paper matches its plan, and has no giveaway"
  expect broken_rule("bo", start, state => start_bo(edit state, paper_of("k2 | s1"))) == ""
  expect broken_rule("bo", start, state => start_bo(edit state, paper_of("k2 | s2"))) == rule
  expect broken_rule("bo", start, state => start_bo(edit state, paper_of("s1 | k2"))) == rule
  expect broken_rule("bo", start, state => state.papers.put("cy", paper_of("k2 | s1"))) == rule

  var without_right_choice = paper_of("k2 | s1")
  without_right_choice.sections[1][0].order = [1, 1, 2]
  expect broken_rule("bo", start, state => start_bo(edit state, without_right_choice)) == rule
}

test "a sitting gets its paper as it starts" {
  rule = "a sitting gets its paper as it starts"
  expect broken_rule("bo", start, state => start_bo(edit state, none)) == rule
  expect broken_rule("bo", start, state => state.papers.put("bo", paper_of("k2 | s1"))) == rule
}

test "only its candidate changes an answer, while its section is open" {
  rule = "only its candidate changes an answer, while its section is open"
  expect broken_rule("ann", start + 9m, state => state.answers.put(("ann", 0, 0), 0)) == ""
  expect broken_rule("ann", start + 10m, state => state.answers.put(("ann", 0, 0), 0)) == rule
  expect broken_rule("ann", start + 10m, state => state.answers.remove(("ann", 0, 0))) == rule
  expect broken_rule("ann", start + 14m, state => state.answers.put(("ann", 1, 0), 0)) == rule
  expect broken_rule("ann", start + 15m, state => state.answers.put(("ann", 1, 0), 0)) == ""
  expect broken_rule("bo", start, state => state.answers.put(("ann", 0, 0), 0)) == rule
  expect broken_rule("bo", start, state => state.answers.put(("bo", 0, 0), 0)) == rule
}

test "an answer is a choice that's on the paper" {
  rule = "an answer is a choice that's on the paper"
  expect broken_rule("ann", start, state => state.answers.put(("ann", 0, 0), 2)) == ""
  expect broken_rule("ann", start, state => state.answers.put(("ann", 0, 0), 3)) == rule
  expect broken_rule("ann", start, state => state.answers.put(("ann", 0, 1), 0)) == rule
}

// The rule that's broken if Ann's timer is saved like this, 12 minutes in. Left alone, it would be
// running, with [0, 3, 10, 5] minutes left.
fn timer_rule(
  user_id: Str,
  role: access.Role,
  minutes: [u8],
  pace: timer.Pace = :running(start + 12m),
) -> Text {
  saved = timer_of(minutes, pace)
  broken_rule(user_id, start + 12m, role: role.level, state => {
    _ = state.sittings.update("ann", row => { row.timer = saved })
  })
}

test "a closed section never reopens" {
  expect timer_rule("pat", :proctor, [1, 3, 10, 5]) == "a closed section never reopens"
}

test "only a proctor adds time, pauses or resumes" {
  rule = "only a proctor adds time, pauses or resumes"
  expect timer_rule("pat", :proctor, [0, 3, 11, 5]) == ""
  expect timer_rule("pat", :proctor, [0, 3, 10, 5], :paused) == ""
  expect timer_rule("", :candidate, [0, 3, 10, 5]) == ""
  (user_id, role) = each(("ann", access.Role.candidate), ("ann", :proctor), ("bo", :candidate))
  expect timer_rule(user_id, role, [0, 3, 11, 5]) == rule
  expect timer_rule(user_id, role, [0, 3, 10, 5], :paused) == rule
  expect timer_rule(user_id, role, [0, 3, 10, 5], :running(start + 13m)) == rule
}

test "only its candidate gives up a sitting's time" {
  rule = "only its candidate gives up a sitting's time"
  expect timer_rule("ann", :candidate, [0, 0, 10, 5]) == ""
  expect timer_rule("pat", :proctor, [0, 0, 10, 5]) == rule
  expect timer_rule("pat", :proctor, [0, 3, 10, 5], :running(start)) == rule
}

test "starting, pausing and resuming change no clock" {
  rule = "starting, pausing and resuming change no clock"
  expect timer_rule("pat", :proctor, [0, 3, 11, 5], :paused) == rule
  expect broken_rule("bo", start, state => {
    start_bo(edit state, paper_of("k2 | s1"))
    _ = state.sittings.update("bo", row => { row.timer.left[0] = 0 })
  }) == rule
}

test "extra time is up to 1,440 whole minutes, for one section" {
  rule = "extra time is up to 1,440 whole minutes, for one section"
  for (gains, expected) in [
    ([60_000, 0, 0, 0], ""),
    ([0, 0, 1_440 * 60_000, 0], ""),
    ([0, 0, 1_441 * 60_000, 0], rule),
    ([60_001, 0, 0, 0], rule),
    ([0, 60_000, 0, 0], rule),
    ([60_000, 0, 60_000, 0], rule),
  ] {
    expect broken_rule("pat", start, role: 1, state => {
      _ = state.sittings.update(
        "bo",
        row => for stage, gain in gains { row.timer.left[stage] += gain },
      )
    }) == expected
  }
}

test "only the rest of the open section or break is given up" {
  rule = "only the rest of the open section or break is given up"
  expect timer_rule("ann", :candidate, [0, 2, 10, 5]) == rule
  expect timer_rule("ann", :candidate, [0, 3, 0, 5]) == rule
  expect timer_rule("ann", :candidate, [0, 0, 0, 5]) == rule
  expect timer_rule("ann", :candidate, [0, 0, 9, 5]) == rule
  expect broken_rule("bo", start, state => {
    _ = state.sittings.update("bo", row => { row.timer.left[0] = 0 })
  }) == rule
}

test "a withdrawn question stays withdrawn" {
  rule = "a withdrawn question stays withdrawn"
  expect broken_rule("eve", start, state => state.questions.put("k3", question("k3"))) == rule
}

const half = PassMark { percent: 50, sections: [0, 0] }

test "a pass mark is set by an examiner, fits its exam and is never removed" {
  rule = "a pass mark is set by an examiner, fits its exam and is never removed"
  expect broken_rule("eve", start, role: 2, state => state.pass_marks.put("exam", half)) == ""
  expect broken_rule("pat", start, role: 1, state => state.pass_marks.put("exam", half)) == rule
  expect broken_rule("eve", start, role: 2, state => state.pass_marks.put("other", half)) == rule
  expect broken_rule("eve", start, role: 2, state => {
    state.pass_marks.put("exam", PassMark { percent: 50, sections: [0] })
  }) == rule

  var before = sample()
  before.pass_marks.put("exam", half)
  expect broken_rule("eve", start, role: 2, before: before, state => {
    state.pass_marks.remove("exam")
  }) == rule
}

test "a proctor holds another's sitting once it has started, and an examiner lifts the hold" {
  rule = "a proctor holds another's sitting once it has started, and an examiner lifts the hold"
  for (user_id, role, sitting, expected) in [
    ("pat", 1, "ann", ""),
    ("pat", 1, "bo", rule),
    ("pat", 1, "other", rule),
    ("bo", 0, "ann", rule),
    ("ann", 2, "ann", rule),
  ] {
    expect broken_rule(user_id, start, role: role, state => state.holds.put(sitting, ()))
      == expected
  }

  var held = sample()
  held.holds.put("ann", ())
  for (user_id, role, expected) in [("eve", 2, ""), ("pat", 1, rule), ("ann", 2, rule)] {
    expect broken_rule(user_id, start, role: role, before: held, state => state.holds.remove("ann"))
      == expected
  }
}

// The sample with a pass mark, and with Ann's sitting saved as finished.
fn finished_sample() -> State {
  var state = sample()
  state.pass_marks.put("exam", half)
  _ = state.sittings.update("ann", row => { row.timer = row.timer.at(start + 1h) })
  state
}

fn released_sample() -> State {
  var state = finished_sample()
  state.releases.put(("exam", "ann"), Stamp { at: start + 1h, revisions: 0 })
  state
}

// The rule that an examiner breaks by this edit, two hours in.
fn examiner_rule(before: State, make_edit: fn(edit State)) -> Text {
  broken_rule("eve", start + 2h, role: 2, before: before, make_edit)
}

fn release_ann(edit state: State) {
  state.releases.put(("exam", "ann"), Stamp { at: start + 2h, revisions: 0 })
}

test "a pass mark is fixed once a result is released" {
  lower = PassMark { ..half, percent: 40 }
  expect examiner_rule(finished_sample(), state => state.pass_marks.put("exam", lower)) == ""
  expect examiner_rule(released_sample(), state => state.pass_marks.put("exam", half)) == ""
  expect examiner_rule(released_sample(), state => state.pass_marks.put("exam", lower))
    == "a pass mark is fixed once a result is released"
}

test "a released result is never held" {
  expect examiner_rule(released_sample(), state => state.holds.put("ann", ()))
    == "a released result is never held"
}

test "a release is never changed or removed" {
  rule = "a release is never changed or removed"
  expect examiner_rule(released_sample(), release_ann) == rule
  expect examiner_rule(released_sample(), state => state.releases.remove(("exam", "ann"))) == rule
}

test "an examiner releases only a finished sitting that has a pass mark and no hold" {
  rule = "an examiner releases only a finished sitting that has a pass mark and no hold"
  expect examiner_rule(finished_sample(), release_ann) == ""
  expect broken_rule("pat", start + 2h, role: 1, before: finished_sample(), release_ann) == rule

  var held = finished_sample(), unmarked = finished_sample(), unsaved = sample()
  held.holds.put("ann", ())
  unmarked.pass_marks.remove("exam")
  unsaved.pass_marks.put("exam", half)
  for before in [held, unmarked, unsaved] { expect examiner_rule(before, release_ann) == rule }

  var two_marks = finished_sample()
  two_marks.pass_marks.put("other", half)
  for (exam, id, at) in [("exam", "bo", 2h), ("other", "ann", 2h), ("exam", "ann", 1h)] {
    expect examiner_rule(two_marks, state => state.releases.put((exam, id), Stamp {
      at: start + at,
      revisions: 0,
    })) == rule
  }
}

// Withdraws a question, with a stamp that has this number.
fn withdraw(edit state: State, id: Str, revisions: Size, at: Moment = start + 2h) {
  state.questions.put(id, Question { ..question(id), status: :withdrawn })
  state.withdrawals.put(id, Stamp { at, revisions })
}

test "a withdrawal's stamp is never changed or removed" {
  rule = "a withdrawal's stamp is never changed or removed"
  var before = sample()
  withdraw(edit before, "k1", 1)
  expect examiner_rule(before, state => withdraw(edit state, "k1", 2)) == rule
  expect examiner_rule(before, state => state.withdrawals.remove("k1")) == rule
}

test "a question gets the next stamp as it's withdrawn" {
  rule = "a question gets the next stamp as it's withdrawn"
  expect examiner_rule(sample(), state => withdraw(edit state, "k1", 1)) == ""
  for number in [0, 2] {
    expect examiner_rule(sample(), state => withdraw(edit state, "k1", number)) == rule
  }

  expect examiner_rule(sample(), state => withdraw(edit state, "k1", 1, at: start)) == rule
  expect examiner_rule(sample(), state => withdraw(edit state, "k3", 1)) == rule
  expect examiner_rule(sample(), state => {
    state.questions.put("k1", Question { ..question("k1"), status: :withdrawn })
  }) == rule

  expect examiner_rule(sample(), state => {
    state.withdrawals.put("k1", Stamp { at: start + 2h, revisions: 1 })
  }) == rule
}

test "nor can a release be dated before a withdrawal that has been made" {
  var before = finished_sample()
  withdraw(edit before, "k1", 1)
  expect examiner_rule(before, release_ann).starts_with("an examiner releases only")
}

fn set_key(edit state: State, id: Str, correct: Size) {
  _ = state.questions.update(id, row => { row.content = bank.Content { ..row.content, correct } })
}

fn correction(from: Size, to: Size, revisions: Size, at: Moment = start + 2h) -> Correction {
  Correction { stamp: Stamp { at, revisions }, from, to }
}

// Sets a question's key, saves these as its corrections, and counts one more.
fn correct(edit state: State, id: Str, key: Size, corrections: [Correction]) {
  set_key(edit state, id, key)
  state.corrections.put(id, copy corrections)
  state.correction_count += 1
}

// The sample after k1's key has gone from 0 to 1.
fn corrected_sample() -> State {
  var state = finished_sample()
  correct(edit state, "k1", 1, [correction(0, 1, 1)])
  state
}

test "each change of a key is recorded for good, with the next stamp" {
  rule = "each change of a key is recorded for good, with the next stamp"
  (before, first, second) = (corrected_sample(), correction(0, 1, 1), correction(1, 2, 2))
  expect examiner_rule(before, state => correct(edit state, "k1", 2, [first, second])) == ""
  expect examiner_rule(before, state => correct(edit state, "k1", 2, [second])) == rule
  for bad in [
    correction(0, 2, 2),
    correction(1, 0, 2),
    correction(1, 2, 1),
    correction(1, 2, 3),
    correction(1, 2, 2, at: start),
  ] {
    expect examiner_rule(before, state => correct(edit state, "k1", 2, [first, bad])) == rule
  }

  expect examiner_rule(before, state => correct(edit state, "k1", 1, [first, correction(1, 1, 2)]))
    == rule
  expect examiner_rule(before, state => set_key(edit state, "k1", 2)) == rule
  expect examiner_rule(before, state => state.corrections.remove("k1")) == rule
  expect examiner_rule(before, state => { state.correction_count = 0 }) == rule
  expect examiner_rule(before, state => {
    correct(edit state, "k1", 2, [first, correction(1, 2, 1)])
    state.correction_count = 1
  }) == rule
}

test "only an examiner corrects a key, and not a withdrawn question's" {
  rule = "only an examiner corrects a key, and not a withdrawn question's"
  for (role, id, expected) in [(2, "k1", ""), (1, "k1", rule), (2, "k3", rule)] {
    expect broken_rule("eve", start + 2h, role: role, state => {
      correct(edit state, id, 1, [correction(0, 1, 1)])
    }) == expected
  }
}

test "neither a release nor a withdrawal can be dated before a correction that has been made" {
  before = corrected_sample()
  expect examiner_rule(before, release_ann).starts_with("an examiner releases only")
  expect examiner_rule(before, state => withdraw(edit state, "s1", 2)) == ""
  expect examiner_rule(before, state => withdraw(edit state, "s1", 1))
    == "a question gets the next stamp as it's withdrawn"
}
