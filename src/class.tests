// A hall with an examiner and five candidates, for the tests of keys, pass marks and results.
import server/scenarios { Reply, TestClient }
import ./bodies { ExamBody, NeedBody, QuestionBody, SectionBody }
import ./scenes { Hall, book, fields, hire, pick, set_key, sign_up, with_hall }

pub data Student { client: TestClient, sitting: Text }

// `questions` has the id of each by its prompt.
pub data Class {
  admin: TestClient,
  examiner: TestClient,
  proctor: TestClient,
  exam: Text,
  questions: Map<Text, Text>,
  ann: Student,
  bob: Student,
  cy: Student,
  dee: Student,
  eve: Student,
}

// All five are booked, and nobody has started.
pub fn with_booked_class(bank: [QuestionBody], plan: ExamBody, scene: fn(Class)) {
  with_hall(bank, plan, Hall { admin, pat, ann, questions, exam, sitting } => {
    [bob, cy, dee, eve] = ["bob", "cy", "dee", "eve"].map(name => {
      Student { client: sign_up(name), sitting: book(pat, exam, name) }
    }) else panic("there are four")

    scene(Class {
      admin,
      examiner: hire("xi", "examiner"),
      proctor: pat,
      exam,
      questions: Map.of_pairs(List.filled_by(bank.size, at => (bank[at].prompt, questions[at]))),
      ann: Student { client: ann, sitting },
      bob,
      cy,
      dee,
      eve,
    })
  })
}

// A prompt's first letter is its topic, as in "K1".
pub fn bank_with(prompts: Str) -> List<QuestionBody> {
  prompts.words().map(prompt => QuestionBody { topic: prompt.first_bytes(1), prompt })
}

const knots_and_tides = ExamBody {
  sections: [
    SectionBody { title: "Knots", minutes: 60, needs: [NeedBody { topic: "K", count: 5 }] },
    SectionBody { title: "Tides", minutes: 60, needs: [NeedBody { topic: "T", count: 5 }] },
  ],
}

pub const usual_mark = `{"percent":60,"sections":[0,40]}`

// Eve is in her first section, and answers nothing. The others have finished.
pub fn with_class(scene: fn(Class)) {
  with_booked_class(bank_with("K1 K2 K3 K4 K5 T1 T2 T3 T4 T5"), knots_and_tides, class => {
    Class { ann, bob, cy, dee, eve, .. } = class
    for student in [ann, bob, cy, dee, eve] { student.start() }
    ann.sit("K1 K2 K3 K4 T1 T2")
    bob.sit("K1 K2 K3 K4 K5 T1")
    cy.sit("K1 K2 K3 T1 T2")
    dee.sit("K1 K2 K3 K4 T1 T2")
    scene(class)
  })
}

// ## What the students do

pub fn Student.start(self) { expect @client.post("{@sitting}/start", "").status() == 200 }

pub fn Student.finish(self, section: Int) {
  expect @client.post("{@sitting}/sections/{section}/finish", "").status() == 200
}

// Gets just these questions right, and finishes.
pub fn Student.sit(self, right: Str) { @sit_with(picks_of(right)) }

pub fn picks_of(right: Str) -> Map<Text, Text> {
  Map.of(right.words().list(), prompt => (copy prompt, "right"))
}

// Picks these choices, by their questions' prompts, and finishes.
pub fn Student.sit_with(self, picks: Map<Text, Text>) {
  for section, topic in ["K", "T"] {
    for prompt, choice in picks {
      if prompt.starts_with(topic) { pick(@client, @sitting, section, prompt, choice) }
    }

    @finish(section)
  }
}

// Books the student again, who starts.
pub fn Class.retake(self, student: Student) -> Student {
  again = Student { ..student, sitting: book(@proctor, @exam, student.client.name) }
  again.start()
  again
}

// ## What the examiner does

pub fn Class.set_mark(self, mark: Str) -> Reply { @examiner.put("/exams/{@exam}/pass-mark", mark) }

// Returns how many were released, held and unfinished.
pub fn Class.release(self) -> Text {
  fields(@examiner.post("/exams/{@exam}/release", ""), "", "released held unfinished")
}

pub fn Class.question(self, prompt: Str) -> Text {
  @questions.get(prompt) else panic("there's no such question")
}

pub fn Class.withdraw(self, prompts: Str) {
  for prompt in prompts.words() {
    expect @examiner.post("/questions/{@question(prompt)}/withdraw", "").status() == 204
  }
}

// A question from `bank_with` starts with 1 as its key.
pub fn Class.set_key(self, prompt: Str, correct: Int) -> Int {
  set_key(@examiner, @question(prompt), correct).status()
}

// The student's score with its sections, which the exam's list has to agree with.
pub fn Class.detailed_score(self, student: Student) -> Reply {
  detailed = @examiner.get("{student.sitting}/score")
  var page = @examiner.get("/exams/{@exam}/scores")
  while not page.body.contains(detailed.json_at("score")) {
    expect page.json_at("next") != "null"
    page = @examiner.get("/exams/{@exam}/scores?from={page.text_at("next")}")
  }

  detailed
}

// Those fields of their overall score.
pub fn Class.score(self, student: Student, names: Str) -> Text {
  fields(@detailed_score(student), "score.", names)
}
