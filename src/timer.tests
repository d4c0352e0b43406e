import ./samples { section }

const nine: Moment = Moment.from_seconds(1_800_000_000)

// Two sections of ten minutes, each with a break of five, started at nine.
fn started() -> Timer {
  var timer = Timer([section([("k", 1)]), section([("s", 1)])])
  timer.start(nine)
  timer
}

fn minutes_left(timer: Timer, now: Moment) -> List<Int> {
  timer.at(now).left.map(time => time / minute)
}

fn refusal(timer: Timer, stage: Int, now: Moment) -> Text {
  timer.check_open(stage, now) catch e { return e.client_code() }
  "none"
}

test "one stage runs down at a time, whether or not anyone is looking" {
  expect minutes_left(started(), nine + 3m) == [7, 5, 10, 5]
  expect minutes_left(started(), nine + 12m) == [0, 3, 10, 5]
  expect minutes_left(started(), nine + 16m) == [0, 0, 9, 5]
  expect started().at(nine + 16m).current() == 2
  expect started().at(nine + 24h * 365 * 1000).is_finished()
}

test "a section is open from its first millisecond to its last" {
  expect refusal(started(), 0, nine) == "none"
  expect refusal(started(), 0, nine + 10m - 1ms) == "none"
  expect refusal(started(), 0, nine + 10m) == "closed"
  expect refusal(started(), 2, nine + 15m - 1ms) == "not_open"
  expect refusal(started(), 2, nine + 15m) == "none"
}

test "nothing runs before the start" {
  timer = Timer([section([("k", 1)])])
  expect minutes_left(timer, nine) == [10, 5] and refusal(timer, 0, nine) == "not_started"
}

test "setting the clock back doesn't reopen a section that was saved as closed" {
  saved = started().at(nine + 11m)
  expect minutes_left(saved, nine) == [0, 4, 10, 5] and refusal(saved, 0, nine) == "closed"
}
