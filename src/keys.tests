// Correcting a question's key, before any result is released.
import server/scenarios { anonymous, kill, start, wait }
import ./bodies { QuestionBody, short_exam }
import ./class { Class, Student, bank_with, with_booked_class }
import ./scenes { fields, fraction, is_conflict, pick, set_key }

const mistyped = QuestionBody {
  topic: "K",
  prompt: "K1",
  choices: ["Reef knot", "Bowline", "Clove hitch"],
  correct: 0,
}

// K1 was added with Reef knot as its key. Ann chose Bowline, Bob chose Clove hitch and Cy chose
// nothing, and they've finished. Dee chose Bowline, and is still in her section. Eve hasn't
// started.
fn with_mistyped_key(scene: fn(Class)) {
  bank = [mistyped] + bank_with("K2 K3 K4 K5 T1")
  with_booked_class(bank, short_exam("K", 5, minutes: 60), class => {
    Class { admin, ann, bob, cy, dee, .. } = class
    _ = admin.put("/questions/{class.question("K1")}/gives-away/{class.question("T1")}", "")
    expect class.set_mark(`{"percent":60}`).status() == 200

    for student in [ann, bob, cy, dee] { student.start() }
    answer(ann, "Bowline")
    answer(bob, "Clove hitch")
    answer(cy, none)
    answer(dee, "Bowline")
    for student in [ann, bob, cy] { student.finish(0) }
    scene(class)
  })
}

// Everyone gets K2 and K3 right, and K4 and K5 wrong.
fn answer(student: Student, for_k1: Str?) {
  if for_k1 is some(choice) { pick(student.client, student.sitting, 0, "K1", choice) }
  for (prompt, choice) in [("K2", "right"), ("K3", "right"), ("K4", "wrong"), ("K5", "wrong")] {
    pick(student.client, student.sitting, 0, prompt, choice)
  }
}

fn questions_of(student: Student) -> Text {
  student.client.get("{student.sitting}/sections/0").json_at("questions")
}

// Each one's points and total, which their lone section has to agree with.
fn fractions(class: Class, students: [Student]) -> Text {
  students
    .map(student => {
      (marked, names) = (class.detailed_score(student), "points out_of percent")
      expect fields(marked, "sections.0.", names) == fields(marked, "score.", names)
      fraction(marked, "score")
    })
    .join(" ")
}

// The student's `answer` to K1, and its `outcome`.
fn k1_for(class: Class, student: Student) -> Text {
  (marked, k1) = (class.detailed_score(student), class.question("K1"))
  for place in 0..5 {
    item = "sections.0.questions.{place}."
    if marked.text_at("{item}question") == k1 { return fields(marked, item, "answer outcome") }
  }

  panic("every paper has it")
}

test "a key that's refused, or is the one that it has, changes nothing" with scenarios {
  with_mistyped_key(class => {
    Class { examiner, proctor, ann, bob, cy, .. } = class
    k1 = class.question("K1")
    expect fractions(class, [ann, bob, cy]) == "2/5 2/5 2/5"
    shown = examiner.get("/questions/{k1}").body
    for bad in [
      `{"correct":3}`,
      `{"correct":-1}`,
      `{"correct":0.5}`,
      `{}`,
      `{"correct":null}`,
      `{"correct":"1"}`,
      `{"correct":1,"prompt":"Which?"}`,
    ] {
      expect examiner.put("/questions/{k1}/key", bad).status() == 400
    }

    for client in [proctor, ann.client] { expect set_key(client, k1, 1).status() == 403 }
    expect set_key(anonymous(), k1, 1).status() == 401
    expect set_key(examiner, "other", 1).status() == 404

    same = set_key(examiner, k1, 0)
    expect same.status() == 200 and same.body == shown
    expect fractions(class, [ann, bob, cy]) == "2/5 2/5 2/5"
  })
}

test "a corrected key marks every paper, whether it's finished, under way or drawn later"
    with scenarios {
  with_mistyped_key(class => {
    Class { admin, examiner, proctor, ann, bob, cy, dee, eve, .. } = class
    (k1, shown_to_dee) = (class.question("K1"), questions_of(dee))
    expect proctor.post("{dee.sitting}/pause", "").status() == 200
    expected = examiner.get("/questions/{k1}").body.replace(`"correct":0`, `"correct":1`)
    clocks = proctor.get(dee.sitting).json_at("sections")
    wait(5m)

    corrected = set_key(examiner, k1, 1)
    expect corrected.status() == 200 and corrected.body == expected
    expect fractions(class, [ann, bob, cy]) == "3/5 2/5 2/5"
    expect class.score(ann, "percent passed") == "60 true"
    expect [ann, bob, cy].map(it => k1_for(class, it))
      == [`1 "right"`, `2 "wrong"`, `null "unanswered"`]

    expect proctor.get(dee.sitting).json_at("sections") == clocks
    expect proctor.post("{dee.sitting}/resume", "").status() == 200
    expect questions_of(dee) == shown_to_dee
    dee.finish(0)
    eve.start()
    answer(eve, "Bowline")
    eve.finish(0)
    everyone = [ann, bob, cy, dee, eve]
    expect fractions(class, everyone) == "3/5 2/5 2/5 3/5 3/5"

    kill()
    start([])
    expect examiner.get("/questions/{k1}").body == expected
    expect fractions(class, everyone) == "3/5 2/5 2/5 3/5 3/5"

    // Nobody has been released, so no pass is kept.
    expect admin.post("/questions/{k1}/retire", "").status() == 204
    expect fields(set_key(examiner, k1, 2), "", "correct status") == `2 "retired"`
    expect fractions(class, [ann, bob]) == "2/5 3/5"
    expect class.score(ann, "passed pass_kept") == "false false"
    expect set_key(examiner, k1, 1).status() == 200
    expect fractions(class, [ann, bob]) == "3/5 2/5"

    expect examiner.post("/questions/{k1}/withdraw", "").status() == 204
    for correct in [2, 1] {
      expect is_conflict(set_key(examiner, k1, correct), "withdrawn")
    }

    expect set_key(examiner, k1, 3).status() == 400
    expect examiner.get("/questions/{k1}").int_at("correct") == 1
    expect fractions(class, everyone) == "2/4 2/4 2/4 2/4 2/4"
  })
}
