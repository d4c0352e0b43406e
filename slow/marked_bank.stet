// Draws the largest paper from the largest bank, in which every question has all 100 marks. Loading
// it takes minutes, so the gate doesn't run this. README.md says how to.
import json { Json }
import random
import tasks
import ../test/built { add_exam, add_question, book, finish, signed_in, start, stop }

const half = 25_000
const seats = 60

data Marked is Json { question: Text }
data MarkedSection is Json { questions: List<Marked> }
data Score is Json { sections: List<MarkedSection> }

fn main() {
  server = start()
  admin = signed_in("admin", is_new: false)
  free = tasks.map_index(half, max_tasks: 64, _ => add_question(admin, "knots"))
  var rng = random.new(Random.below(1 << 32))
  offsets = rng.sample(List.filled_by(half, i => i), 100)
  _ = tasks.map_index(half, max_tasks: 8, i => {
    add_question(admin, "knots", offsets.map(offset => free[(i + offset) % half]))
  })

  exams = tasks.map_index(40, _ => add_exam(admin, [("knots", 500)]))
  candidates = tasks.map_index(seats, max_tasks: 2, at => signed_in("seat{at}", is_new: true))
  papers = tasks.map_index(seats, at => {
    id = book(admin, exams[0], "seat{at}")
    _ = candidates[at].post("/sittings/{id}/start", :empty)
    finish(candidates[at], id)
    score = admin.get_json<Score>("/sittings/{id}/score")
    score.sections[0].questions.map(it => it.question).sorted()
  })

  if Set.of(papers).size != seats { panic("two candidates had the same questions") }

  retakes = tasks.map_index(seats, at => book(admin, exams[0], "seat{at}"))
  _ = admin.post("/questions/{papers[0][0]}/withdraw", :empty)
  began = Clock.monotonic()
  _ = tasks.map_index(seats, at => candidates[at].post("/sittings/{retakes[at]}/start", :empty))
  Console.print("{seats} started in {Clock.monotonic() - began}")
  stop(server)
}
