// These tests break each rule in `State.rules` on purpose. The routes never do, so nothing else
// would notice if a rule were weakened or removed.
import ./bank { Content, Kind, Question }

fn question(prompt: bank.Prompt) -> Question {
  kind = Kind { topic: "knots", difficulty: :easy }
  Question { content: Content { kind, prompt, choices: ["yes", "no"], correct: 0 } }
}

fn sample() -> State {
  var state = State {}
  for id in ["a", "b", "c"] { state.questions.insert(id, question(id)) }
  for (id, other) in [("b", "c"), ("c", "b")] {
    _ = state.questions.update(id, row => row.gives_away.push(other))
  }

  state
}

// Returns the name or the message of the rule that this edit of the sample breaks, or "" if none.
fn broken_rule(user_id: Str, now: Moment, make_edit: fn(edit State)) -> Text {
  before = sample()
  var after = copy before, tx = saved_state.fake_tx(user_id, now)
  make_edit(edit after)
  saved_state.run_rules(before, after, edit tx)
  if tx.broken_rule is some(broken) { "{broken.text()}" } else { "" }
}

const start: Moment = Moment.epoch()

test "a question is never reworded or removed" {
  rule = "a question is never reworded or removed"
  expect broken_rule("author", start, state => state.questions.put("d", question("d"))) == ""
  expect broken_rule("author", start, state => state.questions.put("a", question("d"))) == rule
  expect broken_rule("author", start, state => state.questions.remove("a")) == rule
}

test "the bank has at most 50,000 questions" {
  set_time_limit(120s)
  size = each(50_000, 50_001)
  broken = broken_rule("author", start, state => {
    for i in 3..size { state.questions.insert("{i}", question("more")) }
  })

  expect broken == if size == 50_000 { "" } else { "The question bank is full." }
}

test "a mark is on both of its questions" {
  rule = "a mark is on both of its questions"
  expect broken_rule("author", start, state => {
    _ = state.questions.update("a", row => row.gives_away.push("c"))
  }) == rule

  expect broken_rule("author", start, state => state.questions.put("b", question("b"))) == rule
}
