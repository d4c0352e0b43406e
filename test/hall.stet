// Sends each route that draws a paper a whole hall's requests at the same moment, on the largest
// bank. None may be turned away.
import tasks
import ./built { add_exam, add_question, book, signed_in, start, stop }

const bank_size = 50_000
const hall_size = 400

fn main() {
  server = start()
  admin = signed_in("admin", is_new: false)
  _ = tasks.map_index(bank_size / 2, max_tasks: 64, _ => {
    add_question(admin, "knots", [add_question(admin, "knots")])
  })

  candidates = tasks.map_index(hall_size, max_tasks: 2, at => signed_in("seat{at}", is_new: true))
  exams = tasks.map_index(hall_size, _ => add_exam(admin, [("knots", 100)]))
  sittings = tasks.map_index(hall_size, at => book(admin, exams[0], "seat{at}"))
  _ = tasks.map_index(
    hall_size,
    at => candidates[at].post("/sittings/{sittings[at]}/start", :empty),
  )
  stop(server)
}
