// Compares results with a plain model, which rescores every released paper at each withdrawal or
// correction, and keeps what it found. No result is read until the last step.
import server/scenarios { kill, start }
import ./class { Class, Student, picks_of, with_class }
import ./scenes { fields, is_conflict }

const prompts: List<Text> = ["K1", "K2", "K3", "K4", "K5", "T1", "T2", "T3", "T4", "T5"]
const choices: List<Text> = ["wrong", "right", "worse"]

type Choice = Int where 0 <= it < 3
type Prompt = Int where 0 <= it < 10
type Tenths = Int where 0 <= it <= 7
data Mark { percent: Tenths, knots: Tenths, tides: Tenths }

// A sitting is picked by its number, modulo how many there are.
type Step =
  | withdraw(Prompt)
  | set_key(Prompt, Choice)
  | release
  | set_mark(Mark)
  | hold(u8)
  | lift(u8)
  | retake([Choice?; 10])
  | restart

data Attempt {
  student: Student,
  picks: Map<Text, Text>,
  is_held: Bool = false,
  has_passed: Bool = false,
  history: List<Text> = [],
}

// `keys` has the right choice's words, by the prompt.
data Model {
  attempts: List<Attempt>,
  mark: Mark,
  keys: Map<Text, Text>,
  counted: List<Text> = prompts,
}

fn Mark.overall(self) -> Int { 10 * (@percent + 1) }

fn Mark.json(self) -> Text {
  "\{\"percent\":{@overall()},\"sections\":[{10 * @knots},{10 * @tides}]}"
}

// The points and the total, in the questions whose prompts start with `topic`.
fn Model.score(self, attempt: Attempt, topic: Str) -> (Int, Int) {
  counted = @counted.filter(prompt => prompt.starts_with(topic))
  (counted.count(prompt => attempt.picks.get(prompt) == @keys.get(prompt)), counted.size)
}

fn Model.reaches(self, attempt: Attempt, topic: Str, percent: Int) -> Bool {
  (points, out_of) = @score(attempt, topic)
  100 * points >= percent * out_of
}

fn Model.meets_mark(self, attempt: Attempt) -> Bool {
  not @counted.is_empty()
    and @reaches(attempt, "", @mark.overall())
    and @reaches(attempt, "K", 10 * @mark.knots)
    and @reaches(attempt, "T", 10 * @mark.tides)
}

fn Model.standing(self, attempt: Attempt) -> Text {
  (points, out_of) = @score(attempt, "")
  percent = if out_of == 0 { "null" } else { "{100 * points / out_of}" }
  "{points} {out_of} {percent} {attempt.has_passed or @meets_mark(attempt)}"
}

fn Model.add_entry(edit self, at: Size) {
  @attempts[at].history.push(@standing(@attempts[at]))
  if @meets_mark(@attempts[at]) { @attempts[at].has_passed = true }
}

fn Attempt.is_released(self) -> Bool { not @history.is_empty() }

fn Model.take_step(edit self, class: Class, step: Step) {
  match step {
    :withdraw(prompt) => {
      class.withdraw(prompts[prompt])
      if not @counted.has(prompts[prompt]) { return }
      @counted.retain(it => it != prompts[prompt])
      for at in 0..@attempts.size {
        if @attempts[at].is_released() { @add_entry(at) }
      }
    }
    :set_key(prompt, choice) => {
      is_withdrawn = not @counted.has(prompts[prompt])
      expect class.set_key(prompts[prompt], choice) == if is_withdrawn { 409 } else { 200 }
      if is_withdrawn { return }
      earlier = @attempts.map(it => @score(it, ""))
      @keys[prompts[prompt]] = choices[choice]
      for at in 0..@attempts.size {
        if @attempts[at].is_released() and @score(@attempts[at], "") != earlier[at] {
          @add_entry(at)
        }
      }
    }
    :release => {
      due = @attempts.count(it => not it.is_released() and not it.is_held)
      expect class.release() == "{due} {@attempts.count(it => it.is_held)} 1"
      for at in 0..@attempts.size {
        if not @attempts[at].is_released() and not @attempts[at].is_held { @add_entry(at) }
      }
    }
    :set_mark(mark) => {
      if not @attempts.any(it => it.is_released()) { @mark = mark }
      expect class.set_mark(mark.json()).status() == if mark == @mark { 200 } else { 409 }
    }
    :hold(number) => {
      edit attempt = @attempts[number % @attempts.size]
      attempt.is_held = not attempt.is_released()
      reply = class.proctor.put("{attempt.student.sitting}/hold", "")
      expect reply.status() == if attempt.is_held { 204 } else { 409 }
    }
    :lift(number) => {
      edit attempt = @attempts[number % @attempts.size]
      attempt.is_held = false
      expect class.examiner.delete("{attempt.student.sitting}/hold").status() == 204
    }
    :retake(chosen) => {
      // The bank has no spare questions.
      if @counted.size < prompts.size { return }
      var picks = Map<Text, Text>()
      for at, prompt in prompts {
        if chosen[at] is some(choice) { picks[prompt] = choices[choice] }
      }

      student = class.retake(class.ann)
      student.sit_with(picks)
      @attempts.push(Attempt { student, picks })
    }
    :restart => {
      kill()
      start([])
    }
  }
}

fn Model.check(self, class: Class, attempt: Attempt) {
  names = "points out_of percent passed"
  expected = "{@standing(attempt)} {attempt.has_passed and not @meets_mark(attempt)}"
  expect class.score(attempt.student, "{names} pass_kept") == expected

  reply = attempt.student.client.get("{attempt.student.sitting}/result")
  if not attempt.is_released() {
    expect is_conflict(reply, "not_released")
    return
  }

  expect fields(reply, "", "{names} pass_kept") == expected
  history =
    List.filled_by(reply.int_at("history.size"), at => fields(reply, "history.{at}.", names))
  expect history == attempt.history
}

// Every run releases, and then corrects keys and withdraws, whatever its other steps are.
test "results agree with a plain model" (
  mark: Mark,
  early: List<Step>,
  mistyped: [(Prompt, Choice); 6],
  faulty: [Prompt; 4],
  late: List<Step>,
) with scenarios {
  set_time_limit(120s)
  with_class(class => {
    var model = Model {
      mark,
      keys: picks_of(prompts.join(" ")),
      attempts: [
        Attempt { student: class.ann, picks: picks_of("K1 K2 K3 K4 T1 T2") },
        Attempt { student: class.bob, picks: picks_of("K1 K2 K3 K4 K5 T1") },
        Attempt { student: class.cy, picks: picks_of("K1 K2 K3 T1 T2") },
        Attempt { student: class.dee, picks: picks_of("K1 K2 K3 K4 T1 T2") },
      ],
    }

    first: List<Step> = [:set_mark(mark)]
    revisions = mistyped.map(((prompt, choice)) => Step.set_key(prompt, choice))
      + faulty.map(it => Step.withdraw(it))
    for step in first + early + [Step.release] + revisions + late { model.take_step(class, step) }

    for attempt in model.attempts { model.check(class, attempt) }
  })
}
