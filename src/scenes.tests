// Helpers for the tests that run the real server on a simulated network, disk and clock.
//
// A `send_` helper returns the reply, for a test that looks at it. All of them refer to a question
// or an exam by its id, and to a sitting by its path.
import json
import server/scenarios { Reply, TestClient, anonymous, as_user }
import ./bodies { ExamBody, QuestionBody, usual_bank, usual_exam }
import ./main

pub const admin_settings = ["ADMIN_NAME=admin", "ADMIN_PASSWORD=admin password"]

pub fn with_server(scene: fn()) { scenarios.run(main.main, settings: admin_settings, scene) }

// ## Members

pub fn sign_up(name: Str) -> TestClient {
  as_user(name).with_login(anonymous().post("/join", "name={name}&password={name}+password", :form))
}

pub fn log_in(name: Str) -> TestClient {
  as_user(name)
    .with_login(anonymous().post("/login", "name={name}&password={name}+password", :form))
}

pub fn hire(name: Str, role: Str) -> TestClient {
  member = sign_up(name)
  body = json.object().put("role", role).finish()
  expect log_in("admin").put("/members/{name}/role", body).status() == 204
  member
}

// ## Questions, exams and bookings

pub fn send_question(author: TestClient, question: QuestionBody) -> Reply {
  author.post("/questions", question.json())
}

// Adds an easy question, and returns its id.
pub fn add_question(author: TestClient, topic: Str, prompt: Str) -> Text {
  send_question(author, QuestionBody { topic, prompt }).text_at("id")
}

// Adds the questions, and returns their ids.
pub fn fill_bank(author: TestClient, bank: [QuestionBody] = usual_bank) -> List<Text> {
  bank.map(question => send_question(author, question).text_at("id"))
}

pub fn set_key(examiner: TestClient, question: Str, correct: Int) -> Reply {
  examiner.put("/questions/{question}/key", json.object().put("correct", correct).finish())
}

pub fn send_exam(author: TestClient, plan: ExamBody) -> Reply { author.post("/exams", plan.json()) }

// Returns the new exam's id.
pub fn add_exam(author: TestClient, plan: ExamBody = usual_exam()) -> Text {
  send_exam(author, plan).text_at("id")
}

pub fn send_booking(proctor: TestClient, exam: Str, name: Str) -> Reply {
  proctor.post("/exams/{exam}/sittings", json.object().put("candidate", name).finish())
}

pub fn sitting_path(id: Str) -> Text { "/sittings/{id}" }

// Returns the new sitting's path.
pub fn book(proctor: TestClient, exam: Str, name: Str) -> Text {
  sitting_path(send_booking(proctor, exam, name).text_at("id"))
}

// Adds an exam, books the candidate for it, and returns their sitting's path.
pub fn book_new_exam(author: TestClient, name: Str, plan: ExamBody = usual_exam()) -> Text {
  book(author, add_exam(author, plan), name)
}

// ## Answers

pub fn choose(client: TestClient, sitting: Str, section: Int, place: Int, choice: Int) -> Reply {
  body = json.object().put("choice", choice).finish()
  client.put("{sitting}/sections/{section}/answers/{place}", body)
}

// Finds the question and the choice by their words, wherever they are on this paper.
pub fn pick(client: TestClient, sitting: Str, section: Int, prompt: Str, choice: Str) {
  seen = client.get("{sitting}/sections/{section}")
  for place in 0..seen.int_at("questions.size") {
    for at in 0..3 {
      if seen.text_at("questions.{place}.prompt") == prompt
          and seen.text_at("questions.{place}.choices.{at}") == choice {
        expect choose(client, sitting, section, place, at).status() == 204
        return
      }
    }
  }

  panic("the paper doesn't have it")
}

// ## Reading replies

pub fn is_conflict(reply: Reply, code: Str) -> Bool {
  reply.status() == 409 and reply.text_at("error") == code
}

// Those fields of the object at `prefix`, as JSON, with spaces between them.
pub fn fields(reply: Reply, prefix: Str, names: Str) -> Text {
  names.words().map(name => reply.json_at("{prefix}{name}")).join(" ")
}

// The points and the total of the score at `path`, as in "2/5".
pub fn fraction(reply: Reply, path: Str) -> Text {
  "{reply.int_at("{path}.points")}/{reply.int_at("{path}.out_of")}"
}

// When the section that's running in this view of a sitting will close.
pub fn closing_time(view: Reply, section: Int) -> Int {
  view.int_at("as_of_ms") + view.int_at("sections.{section}.left_ms")
}

// ## A server that has an exam

// Pat is a proctor, and has booked Ann for the exam. `questions` are in the order of the bank.
pub data Hall {
  admin: TestClient,
  pat: TestClient,
  ann: TestClient,
  questions: List<Text>,
  exam: Text,
  sitting: Text,
}

pub fn with_hall(
  bank: [QuestionBody] = usual_bank,
  plan: ExamBody = usual_exam(),
  scene: fn(Hall),
) {
  with_server(() => {
    (admin, pat, ann) = (log_in("admin"), hire("pat", "proctor"), sign_up("ann"))
    questions = fill_bank(admin, bank)
    exam = add_exam(admin, plan)
    scene(Hall { admin, pat, ann, questions, exam, sitting: book(pat, exam, "ann") })
  })
}
