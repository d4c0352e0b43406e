// Helpers for the tests that run the real server on a simulated network, disk and clock.
import json
import server/scenarios { Reply, TestClient, anonymous, as_user }
import ./main

pub const admin_settings = ["ADMIN_NAME=admin", "ADMIN_PASSWORD=admin password"]

pub fn with_server(scene: fn()) { scenarios.run(main.main, settings: admin_settings, scene) }

pub fn sign_up(name: Str) -> TestClient {
  as_user(name).with_login(anonymous().post("/join", "name={name}&password={name}+password", :form))
}

pub fn log_in(name: Str) -> TestClient {
  as_user(name)
    .with_login(anonymous().post("/login", "name={name}&password={name}+password", :form))
}

pub fn hire(name: Str, role: Str) -> TestClient {
  member = sign_up(name)
  body = json.object().put("role", role).finish()
  expect log_in("admin").put("/members/{name}/role", body).status() == 204
  member
}

// The right choice is always the one that says so.
pub fn question_json(topic: Str, difficulty: Str, prompt: Str) -> Text {
  choices: List<Text> = ["wrong", "right", "worse"]
  json.object()
    .put("topic", topic)
    .put("difficulty", difficulty)
    .put("prompt", prompt)
    .put("choices", choices)
    .put("correct", 1)
    .finish()
}

// Adds an easy question, and returns its id.
pub fn add_question(author: TestClient, topic: Str, prompt: Str) -> Text {
  author.post("/questions", question_json(topic, "easy", prompt)).text_at("id")
}

pub fn set_key(examiner: TestClient, question: Str, correct: Int) -> Reply {
  examiner.put("/questions/{question}/key", json.object().put("correct", correct).finish())
}

// Ten minutes for two questions on knots, a break of five, and twenty for one on sails.
pub const exam_json = """
  \{"title": "Seamanship", "sections": [
    \{"title": "Knots", "minutes": 10, "break_minutes": 5,
      "needs": [\{"topic": "knots", "difficulty": "easy", "count": 2}]},
    \{"title": "Sails", "minutes": 20,
      "needs": [\{"topic": "sails", "difficulty": "easy", "count": 1}]}]}
  """

// One section of one minute, for that many easy questions on the topic.
pub fn short_exam_json(topic: Str, count: Int) -> Text {
  """
    \{"title": "Short", "sections": [\{"title": "All", "minutes": 1,
      "needs": [\{"topic": "{topic}", "difficulty": "easy", "count": {count}}]}]}
    """
}

// Adds just enough questions for that exam, and returns their ids.
pub fn fill_bank(author: TestClient) -> List<Text> {
  [
    add_question(author, "knots", "Knot A?"),
    add_question(author, "knots", "Knot B?"),
    add_question(author, "sails", "Sail A?"),
  ]
}

pub fn book(proctor: TestClient, exam: Str, name: Str) -> Reply {
  proctor.post("/exams/{exam}/sittings", json.object().put("candidate", name).finish())
}

// Adds an exam, books the candidate for it, and returns their sitting's path.
pub fn book_new_exam(author: TestClient, name: Str, plan: Str = exam_json) -> Text {
  exam = author.post("/exams", plan).text_at("id")
  "/sittings/{book(author, exam, name).text_at("id")}"
}

// That exam, with Ann booked for it by Pat. `sitting` is her sitting's path.
pub data Hall {
  admin: TestClient,
  pat: TestClient,
  ann: TestClient,
  questions: List<Text>,
  exam: Text,
  sitting: Text,
}

pub fn with_hall(scene: fn(Hall)) {
  with_server(() => {
    (admin, pat, ann) = (log_in("admin"), hire("pat", "proctor"), sign_up("ann"))
    questions = fill_bank(admin)
    exam = admin.post("/exams", exam_json).text_at("id")
    sitting = "/sittings/{book(pat, exam, "ann").text_at("id")}"
    scene(Hall { admin, pat, ann, questions, exam, sitting })
  })
}

// When the section that's running in this view of a sitting will close.
pub fn closing_time(view: Reply, section: Int) -> Int {
  view.int_at("as_of_ms") + view.int_at("sections.{section}.left_ms")
}

pub fn choose(client: TestClient, sitting: Str, section: Int, place: Int, choice: Int) -> Reply {
  body = json.object().put("choice", choice).finish()
  client.put("{sitting}/sections/{section}/answers/{place}", body)
}

// Finds the question and the choice by their words, wherever they are on this paper.
pub fn pick(client: TestClient, sitting: Str, section: Int, prompt: Str, choice: Str) {
  seen = client.get("{sitting}/sections/{section}")
  for place in 0..seen.int_at("questions.size") {
    for at in 0..3 {
      if seen.text_at("questions.{place}.prompt") == prompt
          and seen.text_at("questions.{place}.choices.{at}") == choice {
        expect choose(client, sitting, section, place, at).status() == 204
        return
      }
    }
  }

  panic("the paper doesn't have it")
}
