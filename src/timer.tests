import ./samples { section }

const nine: Moment = Moment.from_seconds(1_800_000_000)

// Two sections of ten minutes, each with a break of five, started at nine.
fn started() -> Timer {
  var timer = Timer([section([("k", 1)]), section([("s", 1)])])
  timer.start(nine)
  timer
}

fn minutes_left(timer: Timer, now: Moment) -> List<Int> {
  timer.at(now).left.map(time => time / minute)
}

fn refusal(timer: Timer, stage: Int, now: Moment) -> Text {
  timer.check_open(stage, now) catch e { return e.client_code() }
  "none"
}

test "one stage runs down at a time, whether or not anyone is looking" {
  expect minutes_left(started(), nine + 3m) == [7, 5, 10, 5]
  expect minutes_left(started(), nine + 12m) == [0, 3, 10, 5]
  expect minutes_left(started(), nine + 16m) == [0, 0, 9, 5]
  expect started().at(nine + 16m).current() == 2
  expect started().at(nine + 24h * 365 * 1000).is_finished()
}

test "a section is open from its first millisecond to its last" {
  expect refusal(started(), 0, nine) == "none"
  expect refusal(started(), 0, nine + 10m - 1ms) == "none"
  expect refusal(started(), 0, nine + 10m) == "closed"
  expect refusal(started(), 2, nine + 15m - 1ms) == "not_open"
  expect refusal(started(), 2, nine + 15m) == "none"
}

test "nothing runs before the start" {
  timer = Timer([section([("k", 1)])])
  expect minutes_left(timer, nine) == [10, 5] and refusal(timer, 0, nine) == "not_started"
}

test "setting the clock back doesn't reopen a section that was saved as closed" {
  saved = started().at(nine + 11m)
  expect minutes_left(saved, nine) == [0, 4, 10, 5] and refusal(saved, 0, nine) == "closed"
}

type Stage = Int where 0 <= it < 4
type Few = Int where 1 <= it <= 6
type Step = pass(Few) | pause | resume | extend(Stage, Few) | end_early(Stage) | save

// The model is an egg timer for each stage, which is turned down one minute at a time.
test "a timer agrees with a model that ticks" (steps: List<Step>) {
  var timer = started(), now = nine
  var eggs = [10, 5, 10, 5], is_paused = false
  for step in steps {
    running = if is_paused { none } else { eggs.find_where(egg => egg > 0) }
    for stage in 0..4 { expect timer.is_open(stage, now) == (running == stage) }

    match step {
      :pass(minutes) => for _ in 0..minutes {
        now += 1m
        if not is_paused and eggs.find_where(egg => egg > 0) is some(first) { eggs[first] -= 1 }
      }
      :pause => if eggs.sum() > 0 {
        timer.pause(now)
        is_paused = true
      } else {
        expect timer.pause(now) fails _
      }
      :resume => {
        timer.resume(now)
        is_paused = false
      }
      :extend(stage, minutes) => if eggs[stage] > 0 {
        timer.extend(stage, minutes, now)
        eggs[stage] += minutes
      } else {
        expect timer.extend(stage, minutes, now) fails _
      }
      :end_early(stage) => if running == stage {
        timer.end_early(stage, now)
        eggs[stage] = 0
      } else {
        expect timer.end_early(stage, now) fails _
      }
      :save => timer = timer.at(now)
    }

    for stage, egg in eggs { expect timer.at(now).left[stage] == egg * 60_000 }
  }
}
