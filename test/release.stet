// Releases 2,000 papers of 60 questions, and then corrects one that they share and withdraws it,
// while a candidate keeps answering. No answer may take over a second.
import json { Json }
import tasks
import web
import ./built {
  add_exam, add_question, answer, book, finish, put, set_key, signed_in, start, stop,
}

const paper_size = 60

// Joining is slow, so a few candidates take the exam many times.
const seats = 40
const retakes = 50

data Counts is Json { released: Int, held: Int, unfinished: Int }
data Entry is Json { out_of: Int }
data Result is Json { out_of: Int, history: List<Entry> }

// Returns the sitting's id.
fn book_and_start(admin: web.Client, exam: Str, name: Str, candidate: web.Client) -> Text {
  id = book(admin, exam, name)
  _ = candidate.post("/sittings/{id}/start", :empty)
  id
}

// Answers for two seconds, and returns the longest that an answer took.
fn keep_answering(candidate: web.Client, id: Str) -> Duration {
  began = Clock.monotonic()
  var slowest = 0s, choice = 0
  while Clock.monotonic() - began < 2s {
    sent = Clock.monotonic()
    choice = 1 - choice
    answer(candidate, id, 0, choice)
    slowest = max(slowest, Clock.monotonic() - sent)
  }

  slowest
}

fn main() {
  server = start()
  admin = signed_in("admin", is_new: false)
  questions = List.filled_by(paper_size, _ => add_question(admin, "knots"))
  exam = add_exam(admin, [("knots", paper_size)])
  put(admin, "/exams/{exam}/pass-mark", `{"percent":50}`)

  candidates = tasks.map_index(seats, max_tasks: 2, at => signed_in("seat{at}", is_new: true))
  sittings = tasks.map_index(seats, at => List.filled_by(retakes, _ => {
    id = book_and_start(admin, exam, "seat{at}", candidates[at])
    for place in 0..paper_size { answer(candidates[at], id, place, 0) }
    finish(candidates[at], id)
    id
  }))

  live = book_and_start(admin, exam, "seat0", candidates[0])
  (in_release, counts) = tasks.all(
    () => keep_answering(candidates[0], live),
    () => admin.post_json<Counts>("/exams/{exam}/release", "\{}"),
  )

  // Whichever choice a paper has, this gives it the point or takes it.
  (in_correction, _) =
    tasks.all(() => keep_answering(candidates[0], live), () => set_key(admin, questions[0], 1))

  (in_withdrawal, _) = tasks.all(
    () => keep_answering(candidates[0], live),
    () => admin.post("/questions/{questions[0]}/withdraw", :empty),
  )

  for (step, slowest) in [
    ("release", in_release),
    ("correction", in_correction),
    ("withdrawal", in_withdrawal),
  ] {
    Console.print("slowest answer in the {step}: {slowest}")
    if slowest > 1s { panic("an answer was held up") }
  }

  if counts != Counts { released: seats * retakes, held: 0, unfinished: 1 } { panic("bad counts") }

  expected = Result {
    out_of: paper_size - 1,
    history: [paper_size, paper_size, paper_size - 1].map(out_of => Entry { out_of }),
  }

  for at, ids in sittings {
    for id in ids {
      shown = candidates[at].get_json<Result>("/sittings/{id}/result")
      if shown != expected { panic("a wrong result") }
    }
  }

  stop(server)
}
