// The class that the tests of pass marks and results follow.
import server/scenarios { Reply, TestClient }
import ./bodies { ExamBody, NeedBody, SectionBody }
import ./scenes {
  add_exam, add_question, book, fields, hire, log_in, pick, set_key, sign_up, with_server,
}

// `sitting` is the path of their sitting.
pub data Student { client: TestClient, sitting: Text }

// Eve is in her first section, and answers nothing. The others have finished. `exam` is its path,
// and `questions` has the id of each by its prompt.
pub data Class {
  admin: TestClient,
  examiner: TestClient,
  proctor: TestClient,
  exam: Text,
  questions: Map<Text, Text>,
  ann: Student,
  bob: Student,
  cy: Student,
  dee: Student,
  eve: Student,
}

const class_exam = ExamBody {
  sections: [
    SectionBody { title: "Knots", minutes: 60, needs: [NeedBody { topic: "K", count: 5 }] },
    SectionBody { title: "Tides", minutes: 60, needs: [NeedBody { topic: "T", count: 5 }] },
  ],
}

pub fn with_class(scene: fn(Class)) {
  with_server(() => {
    (admin, examiner, proctor) = (log_in("admin"), hire("xi", "examiner"), hire("pat", "proctor"))
    var questions = Map<Text, Text>()
    for prompt in "K1 K2 K3 K4 K5 T1 T2 T3 T4 T5".words() {
      questions[prompt] = add_question(admin, prompt.first_bytes(1), prompt)
    }

    id = add_exam(admin, class_exam)
    [ann, bob, cy, dee, eve] = ["ann", "bob", "cy", "dee", "eve"].map(
      name => seat(proctor, id, name, sign_up(name))
    ) else panic("there are five")

    ann.sit("K1 K2 K3 K4 T1 T2")
    bob.sit("K1 K2 K3 K4 K5 T1")
    cy.sit("K1 K2 K3 T1 T2")
    dee.sit("K1 K2 K3 K4 T1 T2")
    exam = "/exams/{id}"
    scene(Class { admin, examiner, proctor, exam, questions, ann, bob, cy, dee, eve })
  })
}

// Books the candidate, who starts.
pub fn seat(proctor: TestClient, exam: Str, name: Str, client: TestClient) -> Student {
  sitting = book(proctor, exam, name)
  expect client.post("{sitting}/start", "").status() == 200
  Student { client, sitting }
}

// Gets just these questions right, and finishes.
pub fn Student.sit(self, right: Str) { @sit_with(picks_of(right)) }

pub fn picks_of(right: Str) -> Map<Text, Text> {
  Map.of(right.words().list(), prompt => (copy prompt, "right"))
}

// Picks these choices, by their questions' prompts, and finishes.
pub fn Student.sit_with(self, picks: Map<Text, Text>) {
  for section, topic in ["K", "T"] {
    for prompt, choice in picks {
      if prompt.starts_with(topic) { pick(@client, @sitting, section, prompt, choice) }
    }

    expect @client.post("{@sitting}/sections/{section}/finish", "").status() == 200
  }
}

pub const usual_mark = `{"percent":60,"sections":[0,40]}`

pub fn Class.set_mark(self, mark: Str) -> Reply { @examiner.put("{@exam}/pass-mark", mark) }

// Returns how many were released, held and unfinished.
pub fn Class.release(self) -> Text {
  fields(@examiner.post("{@exam}/release", ""), "", "released held unfinished")
}

pub fn Class.question(self, prompt: Str) -> Text {
  @questions.get(prompt) else panic("there's no such question")
}

pub fn Class.withdraw(self, prompts: Str) {
  for prompt in prompts.words() {
    expect @examiner.post("/questions/{@question(prompt)}/withdraw", "").status() == 204
  }
}

// Each question is added with 1 as its key.
pub fn Class.set_key(self, prompt: Str, correct: Int) -> Int {
  set_key(@examiner, @question(prompt), correct).status()
}

// Those fields of the examiner's score, which the exam's list has to agree with.
pub fn Class.score(self, student: Student, names: Str) -> Text {
  marked = @examiner.get("{student.sitting}/score")
  var page = @examiner.get("{@exam}/scores")
  while not page.body.contains(marked.json_at("score")) {
    expect page.json_at("next") != "null"
    page = @examiner.get("{@exam}/scores?from={page.text_at("next")}")
  }

  fields(marked, "score.", names)
}
