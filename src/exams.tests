import server/scenarios
import ./bodies { ExamBody, NeedBody, SectionBody, short_exam, usual_exam }
import ./scenes {
  Hall, add_exam, add_question, book, fill_bank, hire, is_conflict, log_in, send_exam, sign_up,
  with_hall, with_server,
}

test "an author adds an exam, which staff can read" with scenarios {
  with_server(() => {
    (ada, pat) = (hire("ada", "author"), hire("pat", "proctor"))
    _ = fill_bank(ada)
    expect send_exam(hire("eve", "examiner"), usual_exam()).status() == 403
    id = add_exam(ada)

    exam = pat.get("/exams/{id}")
    expect exam.int_at("sections.0.break_minutes") == 5
    expect exam.json_at("sections.1.needs") == `[{"topic":"sails","difficulty":"easy","count":1}]`
    expect pat.get("/exams").text_at("items.0.id") == id
    expect sign_up("ann").get("/exams/{id}").status() == 403
  })
}

test "a plan that the bank can't meet is refused, with the reason" with scenarios {
  with_server(() => {
    admin = log_in("admin")
    ids = fill_bank(admin)

    // Each section could be met alone, but they can't share a question.
    short = send_exam(admin, usual_exam(sails: "knots"))
    expect is_conflict(short, "too_few_questions")
    expect short.text_at("field") == "sections[0].needs[0]"
    expect short.contains("needs 3 of this topic and difficulty, and the bank has 2")

    expect admin.put("/questions/{ids[0]}/gives-away/{ids[2]}", "").status() == 204
    expect send_exam(admin, usual_exam()).text_at("error") == "no_paper"
    expect admin.get("/exams").int_at("items.size") == 0
  })
}

test "a malformed plan is refused" with scenarios {
  with_server(() => {
    admin = log_in("admin")
    _ = fill_bank(admin)
    [knots, sails] = usual_exam().sections else panic("it has two sections")
    malformed: List<List<SectionBody>> = [
      [SectionBody { ..knots, needs: [NeedBody { count: 0 }] }, sails],
      [SectionBody { ..knots, needs: [NeedBody { count: 500 }] }, sails],
      [SectionBody { ..knots, minutes: 0 }, sails],
      [knots, SectionBody { ..sails, break_minutes: 1 }],
      [],
      [SectionBody { needs: [] }],
    ]

    for sections in malformed {
      expect send_exam(admin, ExamBody { sections }).status() == 400
    }
  })
}

test "an examiner sets a pass mark, which the exam shows" with scenarios {
  with_hall(Hall { pat, ann, exam, .. } => {
    (eve, path) = (hire("eve", "examiner"), "/exams/{exam}/pass-mark")
    for client in [pat, ann] { expect client.put(path, `{"percent":50}`).status() == 403 }
    expect eve.put("/exams/other/pass-mark", `{"percent":50}`).status() == 404
    expect pat.get("/exams/{exam}").json_at("pass_mark") == "null"

    for (sent, shown) in [
      (`{"percent":1}`, `{"percent":1,"sections":[0,0]}`),
      (`{"percent":100,"sections":[100,0]}`, `{"percent":100,"sections":[100,0]}`),
    ] {
      reply = eve.put(path, sent)
      expect reply.status() == 200 and reply.body == shown
      expect pat.get("/exams/{exam}").json_at("pass_mark") == shown
      expect pat.get("/exams").json_at("items.0.pass_mark") == shown
    }
  })
}

test "a malformed pass mark is refused" with scenarios {
  with_hall(Hall { admin, exam, .. } => {
    for bad in [
      `{}`,
      `{"percent":0}`,
      `{"percent":101}`,
      `{"percent":59.5}`,
      `{"percent":"60"}`,
      `{"percent":60,"sections":null}`,
      `{"percent":60,"sections":[]}`,
      `{"percent":60,"sections":[40]}`,
      `{"percent":60,"sections":[0,0,0]}`,
      `{"percent":60,"sections":[0,-1]}`,
      `{"percent":60,"sections":[0,101]}`,
      `{"percent":60,"sections":[0,39.5]}`,
      `{"percent":60,"section":[0,40]}`,
    ] {
      expect (bad, admin.put("/exams/{exam}/pass-mark", bad).status()) == (bad, 400)
    }

    expect admin.get("/exams/{exam}").json_at("pass_mark") == "null"
  })
}

fn exam_needing(counts: [Int]) -> ExamBody {
  ExamBody { sections: [SectionBody { needs: counts.map(count => NeedBody { count }) }] }
}

test "a section's needs of one kind add up, and a topic has to match exactly" with scenarios {
  with_server(() => {
    (admin, ann) = (log_in("admin"), sign_up("ann"))
    for i in 0..3 { _ = add_question(admin, "knots", "Knot {i}?") }
    added = send_exam(admin, exam_needing([1, 2]))
    expect added.status() == 201
    sitting = book(admin, added.text_at("id"), "ann")
    _ = ann.post("{sitting}/start", "")
    expect ann.get("{sitting}/sections/0").int_at("questions.size") == 3

    for plan in [exam_needing([2, 2]), short_exam("Knots", 1)] {
      expect is_conflict(send_exam(admin, plan), "too_few_questions")
    }
  })
}

test "a plan has at most 50 sections" with scenarios {
  with_server(() => {
    admin = log_in("admin")
    for i in 0..51 { _ = add_question(admin, "knots", "Knot {i}?") }
    for (count, status) in [(50, 201), (51, 400)] {
      plan = ExamBody { sections: List.filled(count, SectionBody {}) }
      expect send_exam(admin, plan).status() == status
    }
  })
}
