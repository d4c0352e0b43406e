// Sends each route that draws a paper a whole hall's requests at the same moment, on the largest
// bank. None may be turned away.
import exec
import json
import tasks
import web
import ./built { Added, Exam, Need, Question, Section, signed_in, start }

const bank_size = 50_000
const hall_size = 400

fn add_question(admin: web.Client, gives_away: [Text]) -> Text {
  question = Question {
    topic: "knots",
    difficulty: "hard",
    prompt: "Which knot?",
    choices: ["Bowline", "Reef knot"],
    correct: 0,
    gives_away: copy gives_away,
  }

  admin.post_json<Added>("/questions", json.encode(question)).id
}

fn main() {
  server = start()
  admin = signed_in("admin", is_new: false)
  _ = tasks.map_index(bank_size / 2, max_tasks: 64, _ => add_question(admin, [
    add_question(admin, []),
  ]))
  candidates = tasks.map_index(hall_size, max_tasks: 2, at => signed_in("seat{at}", is_new: true))

  needs: List<Need> = [Need { topic: "knots", difficulty: "hard", count: 100 }]
  plan =
    json.encode(Exam { title: "Knots", sections: [Section { title: "All", minutes: 60, needs }] })
  exams = tasks.map_index(hall_size, _ => admin.post_json<Added>("/exams", plan).id)
  sittings = tasks.map_index(hall_size, at => {
    booking = json.object().put("candidate", "seat{at}").finish()
    admin.post_json<Added>("/exams/{exams[0]}/sittings", booking).id
  })

  _ = tasks.map_index(
    hall_size,
    at => candidates[at].post("/sittings/{sittings[at]}/start", :empty),
  )
  if exec.stop(server, :term, 10s) is not :exited(0) { panic("the server didn't stop cleanly") }
}
