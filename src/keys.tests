// Correcting a question's key, before any result is released.
import server/scenarios { TestClient, anonymous, kill, start, wait }
import ./bodies { QuestionBody, short_exam }
import ./class { Student, seat }
import ./scenes {
  add_exam, add_question, book, fields, hire, is_conflict, log_in, pick, send_question, set_key,
  sign_up, with_server,
}

// K1 was added with Reef knot as its key. Ann chose Bowline, Bob chose Clove hitch and Cy chose
// nothing, and they've finished. Dee chose Bowline, and is paused. Eve hasn't started.
data Group {
  admin: TestClient,
  examiner: TestClient,
  proctor: TestClient,
  exam: Text,
  k1: Text,
  ann: Student,
  bob: Student,
  cy: Student,
  dee: Student,
  eve: Student,
  shown_to_dee: Text,
}

fn with_group(scene: fn(Group)) {
  with_server(() => {
    (admin, examiner, proctor) = (log_in("admin"), hire("xi", "examiner"), hire("pat", "proctor"))
    mistyped = QuestionBody {
      topic: "K",
      prompt: "K1",
      choices: ["Reef knot", "Bowline", "Clove hitch"],
      correct: 0,
    }

    k1 = send_question(admin, mistyped).text_at("id")
    for prompt in "K2 K3 K4 K5".words() { _ = add_question(admin, "K", prompt) }
    _ = admin.put("/questions/{k1}/gives-away/{add_question(admin, "T", "T1")}", "")
    plan = short_exam("K", 5, minutes: 60)
    exam = add_exam(admin, plan)
    expect examiner.put("/exams/{exam}/pass-mark", `{"percent":60}`).status() == 200

    [ann, bob, cy, dee] = ["ann", "bob", "cy", "dee"].map(
      name => seat(proctor, exam, name, sign_up(name))
    ) else panic("there are four")

    answer(ann, "Bowline")
    answer(bob, "Clove hitch")
    answer(cy, none)
    answer(dee, "Bowline")
    for student in [ann, bob, cy] { finish(student) }
    shown_to_dee = questions_of(dee)
    expect proctor.post("{dee.sitting}/pause", "").status() == 200

    client = sign_up("eve")
    eve = Student { client, sitting: book(proctor, exam, "eve") }
    scene(Group { admin, examiner, proctor, exam, k1, ann, bob, cy, dee, eve, shown_to_dee })
  })
}

// Everyone gets K2 and K3 right, and K4 and K5 wrong.
fn answer(student: Student, for_k1: Str?) {
  if for_k1 is some(choice) { pick(student.client, student.sitting, 0, "K1", choice) }
  for (prompt, choice) in [("K2", "right"), ("K3", "right"), ("K4", "wrong"), ("K5", "wrong")] {
    pick(student.client, student.sitting, 0, prompt, choice)
  }
}

fn finish(student: Student) {
  expect student.client.post("{student.sitting}/sections/0/finish", "").status() == 200
}

fn questions_of(student: Student) -> Text {
  student.client.get("{student.sitting}/sections/0").json_at("questions")
}

// Each one's points and total, which their lone section and the exam's list have to agree with.
fn Group.scores(self, students: [Student]) -> Text {
  listed = @examiner.get("/exams/{@exam}/scores")
  students
    .map(student => {
      marked = @examiner.get("{student.sitting}/score")
      names = "points out_of percent"
      expect listed.body.contains(marked.json_at("score"))
      expect fields(marked, "sections.0.", names) == fields(marked, "score.", names)
      "{marked.int_at("score.points")}/{marked.int_at("score.out_of")}"
    })
    .join(" ")
}

// The student's `answer` to K1, and its `outcome`.
fn Group.k1_for(self, student: Student) -> Text {
  marked = @examiner.get("{student.sitting}/score")
  for place in 0..5 {
    item = "sections.0.questions.{place}."
    if marked.text_at("{item}question") == @k1 { return fields(marked, item, "answer outcome") }
  }

  panic("every paper has it")
}

test "a key that's refused, or is the one that it has, changes nothing" with scenarios {
  with_group(group => {
    Group { examiner, proctor, k1, ann, bob, cy, .. } = group
    expect group.scores([ann, bob, cy]) == "2/5 2/5 2/5"
    shown = examiner.get("/questions/{k1}").body
    for bad in [
      `{"correct":3}`,
      `{"correct":-1}`,
      `{"correct":0.5}`,
      `{}`,
      `{"correct":null}`,
      `{"correct":"1"}`,
      `{"correct":1,"prompt":"Which?"}`,
    ] {
      expect examiner.put("/questions/{k1}/key", bad).status() == 400
    }

    for client in [proctor, ann.client] { expect set_key(client, k1, 1).status() == 403 }
    expect set_key(anonymous(), k1, 1).status() == 401
    expect set_key(examiner, "other", 1).status() == 404

    same = set_key(examiner, k1, 0)
    expect same.status() == 200 and same.body == shown
    expect group.scores([ann, bob, cy]) == "2/5 2/5 2/5"
  })
}

test "a corrected key marks every paper, whether it's finished, under way or drawn later"
    with scenarios {
  with_group(group => {
    Group { admin, examiner, proctor, k1, ann, bob, cy, dee, eve, .. } = group
    expected = examiner.get("/questions/{k1}").body.replace(`"correct":0`, `"correct":1`)
    clocks = proctor.get(dee.sitting).json_at("sections")
    wait(5m)

    corrected = set_key(examiner, k1, 1)
    expect corrected.status() == 200 and corrected.body == expected
    expect group.scores([ann, bob, cy]) == "3/5 2/5 2/5"
    expect fields(examiner.get("{ann.sitting}/score"), "score.", "percent passed") == "60 true"
    expect [ann, bob, cy].map(it => group.k1_for(it))
      == [`1 "right"`, `2 "wrong"`, `null "unanswered"`]

    expect proctor.get(dee.sitting).json_at("sections") == clocks
    expect proctor.post("{dee.sitting}/resume", "").status() == 200
    expect questions_of(dee) == group.shown_to_dee
    finish(dee)
    expect eve.client.post("{eve.sitting}/start", "").status() == 200
    answer(eve, "Bowline")
    finish(eve)
    everyone = [ann, bob, cy, dee, eve]
    expect group.scores(everyone) == "3/5 2/5 2/5 3/5 3/5"

    kill()
    start([])
    expect examiner.get("/questions/{k1}").body == expected
    expect group.scores(everyone) == "3/5 2/5 2/5 3/5 3/5"

    // Nobody has been released, so no pass is kept.
    expect admin.post("/questions/{k1}/retire", "").status() == 204
    expect fields(set_key(examiner, k1, 2), "", "correct status") == `2 "retired"`
    expect group.scores([ann, bob]) == "2/5 3/5"
    expect fields(examiner.get("{ann.sitting}/score"), "score.", "passed pass_kept")
      == "false false"
    expect set_key(examiner, k1, 1).status() == 200
    expect group.scores([ann, bob]) == "3/5 2/5"

    expect examiner.post("/questions/{k1}/withdraw", "").status() == 204
    for correct in [2, 1] {
      expect is_conflict(set_key(examiner, k1, correct), "withdrawn")
    }

    expect set_key(examiner, k1, 3).status() == 400
    expect examiner.get("/questions/{k1}").int_at("correct") == 1
    expect group.scores(everyone) == "2/4 2/4 2/4 2/4 2/4"
  })
}
