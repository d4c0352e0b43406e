// What the scripts here share. Each runs in an empty folder, with the built server's path in
// PROGRAM, a free port in PORT, and its address in URL.
import exec
import json { Json }
import settings
import web

data Login is Json { name: Text, password: Text }
data Joined is Json { token: Text }
data Added is Json { id: Text }

data Question is Json {
  topic: Text,
  difficulty: Text,
  prompt: Text,
  choices: List<Text>,
  correct: Int,
  gives_away: List<Text>,
}

data Need is Json { topic: Text, difficulty: Text, count: Int }
data Section is Json { title: Text, minutes: Int, needs: List<Need> }
data Exam is Json { title: Text, sections: List<Section> }

// Starts the server on the folder `data`, and waits until it says that it's ready.
pub fn start(data: Setting = "data") -> exec.Child {
  program = settings.program("PROGRAM") else panic("PROGRAM isn't set")
  options = exec.Start {
    output: :pipe,
    error: :inherit,
    overrides: exec.any_environment(),
    settings: [
      exec.EnvVar { name: "ADMIN_NAME", value: "admin" },
      exec.EnvVar { name: "ADMIN_PASSWORD", value: "a long password" },
      exec.EnvVar { name: "DATA", value: data },
    ],
  }

  :started(server) = exec.start(program, options) else panic("the server didn't start")
  if Exec.stream(server, :output)?.next() is none { panic("the server didn't start") }
  server
}

pub fn stop(take server: exec.Child) {
  if exec.stop(server, :term, 10s) is not :exited(0) { panic("the server didn't stop cleanly") }
}

pub fn signed_in(name: Str, is_new: Bool) -> web.Client {
  url = settings.url("URL") else panic("URL isn't set")
  var api = web.Client { site: web.site(url), timeout: 2m }  // as long as a draw may wait its turn
  login = json.encode(Login { name, password: "a long password" })
  token = api.post_json<Joined>(if is_new { "/join" } else { "/login" }, login).token
  api.auth = web.bearer_from_secret(copy token, url)
  api
}

pub fn put(client: web.Client, path: Url, body: Text = "\{}") {
  _ = client.request(path, web.Request { method: "PUT", body: :json(body) })
}

pub fn delete(client: web.Client, path: Url) {
  _ = client.request(path, web.Request { method: "DELETE" })
}

pub data Wording {
  prompt: Text = "Which knot?",
  choices: List<Text> = ["Bowline", "Reef knot"],
  correct: Int = 0,
}

// Adds a hard question. This and the next two return the new id.
pub fn add_question(
  admin: web.Client,
  topic: Str,
  gives_away: [Text] = [],
  wording: Wording = Wording {},
) -> Text {
  Wording { prompt, choices, correct } = wording
  question = Question { topic, difficulty: "hard", prompt, choices, correct, gives_away }
  admin.post_json<Added>("/questions", json.encode(question)).id
}

// Adds an exam of one section, which needs that many hard questions on each topic.
pub fn add_exam(admin: web.Client, counts: [(Str, Int)]) -> Text {
  needs = counts.map(((topic, count)) => Need { topic, difficulty: "hard", count })
  plan = Exam { title: "Knots", sections: [Section { title: "All", minutes: 60, needs }] }
  admin.post_json<Added>("/exams", json.encode(plan)).id
}

pub fn book(admin: web.Client, exam: Str, name: Str) -> Text {
  booking = json.object().put("candidate", name).finish()
  admin.post_json<Added>("/exams/{exam}/sittings", booking).id
}

pub fn answer(candidate: web.Client, sitting: Str, place: Int, choice: Int) {
  body = json.object().put("choice", choice).finish()
  put(candidate, "/sittings/{sitting}/sections/0/answers/{place}", body)
}

// This fails unless the sitting has started.
pub fn finish(candidate: web.Client, sitting: Str) {
  _ = candidate.post("/sittings/{sitting}/sections/0/finish", :empty)
}

pub fn set_key(admin: web.Client, question: Str, correct: Int) {
  put(admin, "/questions/{question}/key", json.object().put("correct", correct).finish())
}
