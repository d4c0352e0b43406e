import server/scenarios { anonymous }
import ./bodies { QuestionBody }
import ./scenes { add_question, hire, log_in, send_question, sign_up, with_server }

test "only staff add questions" with scenarios {
  with_server(() => {
    question = QuestionBody {}
    expect send_question(anonymous(), question).status() == 401
    expect send_question(sign_up("ann"), question).status() == 403

    added = send_question(log_in("admin"), question)
    expect added.status() == 201 and added.text_at("choices.1") == "right"
  })
}

test "a question that can't be marked fairly is refused" with scenarios {
  with_server(() => {
    admin = log_in("admin")
    for bad in [
      QuestionBody { correct: 3 },
      QuestionBody { correct: -1 },
      QuestionBody { choices: ["wrong", "right", "right"] },
      QuestionBody { choices: ["right"] },
      QuestionBody { difficulty: "trivial" },
      QuestionBody { topic: " " },
    ] {
      expect send_question(admin, bad).status() == 400
    }
  })
}

test "choices that differ only in outer white space or in composition are repeats" with scenarios {
  with_server(() => {
    admin = log_in("admin")
    repeats: List<List<Text>> = [
      ["a", "a "],
      ["a", "b", "\ta"],
      ["\u{e9}", "e\u{301}"],
      ["a", "\u{a0}a\u{3000}"],
      [" \u{212b}", "A\u{30a}\n"],
      ["q\u{307}\u{323}", "q\u{323}\u{307}"],
    ]

    for choices in repeats {
      expect (choices, send_question(admin, QuestionBody { choices }).status()) == (choices, 400)
    }

    expect admin.get("/questions").int_at("items.size") == 0
  })
}

test "any other difference counts, and choices are saved as they were typed" with scenarios {
  with_server(() => {
    admin = log_in("admin")
    for (first, second) in [
      ("Co", "CO"),
      ("a b", "a  b"),
      ("a ", "b"),
      ("e\u{301}", "e"),
      ("x²", "x2"),
    ] {
      added = send_question(admin, QuestionBody { choices: [first, second] })
      expect added.status() == 201
      saved = admin.get("/questions/{added.text_at("id")}")
      expect saved.text_at("choices.0") == first and saved.text_at("choices.1") == second
    }
  })
}

test "a mark goes on both questions, and comes off both" with scenarios {
  with_server(() => {
    admin = log_in("admin")
    (a, b) = (add_question(admin, "knots", "A?"), add_question(admin, "sails", "B?"))
    for _ in 0..2 {
      expect admin.put("/questions/{a}/gives-away/{b}", "").status() == 204
    }

    expect admin.get("/questions/{a}").json_at("gives_away") == "[\"{b}\"]"
    expect admin.get("/questions/{b}").json_at("gives_away") == "[\"{a}\"]"

    expect admin.delete("/questions/{b}/gives-away/{a}").status() == 204
    expect admin.put("/questions/{a}/gives-away/{a}", "").status() == 400
    expect admin.put("/questions/{a}/gives-away/missing", "").status() == 404
    for id in [a, b] {
      expect admin.get("/questions/{id}").int_at("gives_away.size") == 0
    }
  })
}

test "a question can be added with its marks, up to 100" with scenarios {
  with_server(() => {
    admin = log_in("admin")
    hub = add_question(admin, "knots", "Hub?")
    body = QuestionBody { prompt: "Spoke?", gives_away: [hub] }
    for _ in 0..100 {
      expect send_question(admin, body).text_at("gives_away.0") == hub
    }

    expect send_question(admin, body).text_at("error") == "too_many_marks"
    expect admin.get("/questions?limit=200").int_at("items.size") == 101
  })
}

test "examiners read the bank in pages, retired questions too, and proctors don't" with scenarios {
  with_server(() => {
    (admin, eve, pat) = (log_in("admin"), hire("eve", "examiner"), hire("pat", "proctor"))
    ids = ["A?", "B?", "C?"].map(prompt => add_question(admin, "knots", prompt))
    expect eve.post("/questions/{ids[0]}/retire", "").status() == 403
    expect admin.post("/questions/{ids[0]}/retire", "").status() == 204

    first = eve.get("/questions?limit=2")
    expect first.text_at("items.0.status") == "retired"
    expect first.text_at("items.1.status") == "active"
    last = eve.get("/questions?limit=2&from={first.text_at("next")}")
    expect last.text_at("items.0.id") == ids[2] and last.json_at("next") == "null"

    expect pat.get("/questions").status() == 403 and pat.get("/questions/{ids[0]}").status() == 403
  })
}

test "a new question's marks are saved all or none, and each once" with scenarios {
  with_server(() => {
    admin = log_in("admin")
    a = add_question(admin, "knots", "A?")
    expect send_question(admin, QuestionBody { gives_away: [a, "missing"] }).status() == 404
    listed = admin.get("/questions")
    expect listed.int_at("items.size") == 1 and listed.json_at("items.0.gives_away") == "[]"

    added = send_question(admin, QuestionBody { gives_away: [a, a] })
    expect added.status() == 201
    b = added.text_at("id")
    expect admin.get("/questions/{a}").json_at("gives_away") == "[\"{b}\"]"
    expect admin.get("/questions/{b}").json_at("gives_away") == "[\"{a}\"]"
  })
}

test "limits on text count bytes, and a question has at most ten choices" with scenarios {
  with_server(() => {
    (admin, two_bytes) = (log_in("admin"), "\u{e9}")
    for (more, count, status) in [("", 10, 201), ("a", 11, 400)] {
      for question in [
        QuestionBody { prompt: two_bytes.repeat(5_000) + more },
        QuestionBody { topic: two_bytes.repeat(100) + more },
        QuestionBody { choices: [two_bytes.repeat(500) + more, "right"] },
        QuestionBody { choices: List.filled_by(count, i => "{i}") },
      ] {
        expect send_question(admin, question).status() == status
      }
    }
  })
}
