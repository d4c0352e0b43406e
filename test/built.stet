// What the scripts here share. Each runs in an empty folder, with the built server's path in
// PROGRAM, a free port in PORT, and its address in URL.
import exec
import json { Json }
import settings
import web

data Login is Json { name: Text, password: Text }
data Joined is Json { token: Text }
pub data Added is Json { id: Text }

pub data Question is Json {
  topic: Text,
  difficulty: Text,
  prompt: Text,
  choices: List<Text>,
  correct: Int,
  gives_away: List<Text>,
}

pub data Need is Json { topic: Text, difficulty: Text, count: Int }
pub data Section is Json { title: Text, minutes: Int, needs: List<Need> }
pub data Exam is Json { title: Text, sections: List<Section> }

// Starts the server on the folder `data`, and waits until it says that it's ready.
pub fn start(data: Setting = "data") -> exec.Child {
  program = settings.program("PROGRAM") else panic("PROGRAM isn't set")
  options = exec.Start {
    output: :pipe,
    error: :inherit,
    overrides: exec.any_environment(),
    settings: [
      exec.EnvVar { name: "ADMIN_NAME", value: "admin" },
      exec.EnvVar { name: "ADMIN_PASSWORD", value: "a long password" },
      exec.EnvVar { name: "DATA", value: data },
    ],
  }

  :started(server) = exec.start(program, options) else panic("the server didn't start")
  if Exec.stream(server, :output)?.next() is none { panic("the server didn't start") }
  server
}

pub fn stop(take server: exec.Child) {
  if exec.stop(server, :term, 10s) is not :exited(0) { panic("the server didn't stop cleanly") }
}

pub fn signed_in(name: Str, is_new: Bool) -> web.Client {
  url = settings.url("URL") else panic("URL isn't set")
  var api = web.Client { site: web.site(url), timeout: 2m }  // as long as a draw may wait its turn
  login = json.encode(Login { name, password: "a long password" })
  token = api.post_json<Joined>(if is_new { "/join" } else { "/login" }, login).token
  api.auth = web.bearer_from_secret(copy token, url)
  api
}

// Adds a short, hard question. This and the next two return the new id.
pub fn add_question(admin: web.Client, topic: Str, gives_away: [Text] = []) -> Text {
  question = Question {
    topic,
    difficulty: "hard",
    prompt: "Which knot?",
    choices: ["Bowline", "Reef knot"],
    correct: 0,
    gives_away: copy gives_away,
  }

  admin.post_json<Added>("/questions", json.encode(question)).id
}

// Adds an exam of one section, which needs that many hard questions on each topic.
pub fn add_exam(admin: web.Client, counts: [(Str, Int)]) -> Text {
  needs = counts.map(((topic, count)) => Need { topic, difficulty: "hard", count })
  plan = Exam { title: "Knots", sections: [Section { title: "All", minutes: 60, needs }] }
  admin.post_json<Added>("/exams", json.encode(plan)).id
}

pub fn book(admin: web.Client, exam: Str, name: Str) -> Text {
  booking = json.object().put("candidate", name).finish()
  admin.post_json<Added>("/exams/{exam}/sittings", booking).id
}
