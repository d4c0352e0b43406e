import server/scenarios { anonymous }
import ./scenes { add_question, hire, log_in, question_json, sign_up, with_server }

test "only staff add questions" with scenarios {
  with_server(() => {
    question = question_json("knots", "easy", "Which knot?")
    expect anonymous().post("/questions", question).status() == 401
    expect sign_up("ann").post("/questions", question).status() == 403

    added = log_in("admin").post("/questions", question)
    expect added.status() == 201 and added.text_at("choices.1") == "right"
  })
}

test "a question that can't be marked fairly is refused" with scenarios {
  with_server(() => {
    admin = log_in("admin")
    good = question_json("knots", "easy", "Which knot?")
    for bad in [
      good.replace(`"correct":1`, `"correct":3`),
      good.replace(`"correct":1`, `"correct":-1`),
      good.replace("worse", "right"),
      good.replace(`"wrong","right","worse"`, `"right"`),
      good.replace("easy", "trivial"),
      good.replace("knots", " "),
    ] {
      expect admin.post("/questions", bad).status() == 400
    }
  })
}

// `choices` is JSON.
fn question_with(choices: Str) -> Text {
  question_json("knots", "easy", "Which knot?").replace(`["wrong","right","worse"]`, choices)
}

test "choices that differ only in outer white space or in composition are repeats" with scenarios {
  with_server(() => {
    admin = log_in("admin")
    for choices in [
      `["a","a "]`,
      `["a","b","\ta"]`,
      `["\u00e9","e\u0301"]`,
      `["a","\u00a0a\u3000"]`,
      `[" \u212b","A\u030a\n"]`,
      `["q\u0307\u0323","q\u0323\u0307"]`,
    ] {
      expect (choices, admin.post("/questions", question_with(choices)).status()) == (choices, 400)
    }

    expect admin.get("/questions").int_at("items.size") == 0
  })
}

test "any other difference counts, and choices are saved as they were typed" with scenarios {
  with_server(() => {
    admin = log_in("admin")
    for (first, second) in [
      ("Co", "CO"),
      ("a b", "a  b"),
      ("a ", "b"),
      ("e\u{301}", "e"),
      ("x²", "x2"),
    ] {
      added = admin.post("/questions", question_with("[\"{first}\",\"{second}\"]"))
      expect added.status() == 201
      saved = admin.get("/questions/{added.text_at("id")}")
      expect saved.text_at("choices.0") == first and saved.text_at("choices.1") == second
    }
  })
}

test "a mark goes on both questions, and comes off both" with scenarios {
  with_server(() => {
    admin = log_in("admin")
    (a, b) = (add_question(admin, "knots", "A?"), add_question(admin, "sails", "B?"))
    for _ in 0..2 {
      expect admin.put("/questions/{a}/gives-away/{b}", "").status() == 204
    }

    expect admin.get("/questions/{a}").json_at("gives_away") == "[\"{b}\"]"
    expect admin.get("/questions/{b}").json_at("gives_away") == "[\"{a}\"]"

    expect admin.delete("/questions/{b}/gives-away/{a}").status() == 204
    expect admin.put("/questions/{a}/gives-away/{a}", "").status() == 400
    expect admin.put("/questions/{a}/gives-away/missing", "").status() == 404
    for id in [a, b] {
      expect admin.get("/questions/{id}").int_at("gives_away.size") == 0
    }
  })
}

test "a question can be added with its marks, up to 100" with scenarios {
  with_server(() => {
    admin = log_in("admin")
    hub = add_question(admin, "knots", "Hub?")
    body = question_json("knots", "easy", "Spoke?").replace("\{", "\{\"gives_away\":[\"{hub}\"],")
    for _ in 0..100 {
      expect admin.post("/questions", body).text_at("gives_away.0") == hub
    }

    expect admin.post("/questions", body).text_at("error") == "too_many_marks"
    expect admin.get("/questions?limit=200").int_at("items.size") == 101
  })
}

test "examiners read the bank in pages, retired questions too, and proctors don't" with scenarios {
  with_server(() => {
    (admin, eve, pat) = (log_in("admin"), hire("eve", "examiner"), hire("pat", "proctor"))
    ids = ["A?", "B?", "C?"].map(prompt => add_question(admin, "knots", prompt))
    expect eve.post("/questions/{ids[0]}/retire", "").status() == 403
    expect admin.post("/questions/{ids[0]}/retire", "").status() == 204

    first = eve.get("/questions?limit=2")
    expect first.text_at("items.0.status") == "retired"
    expect first.text_at("items.1.status") == "active"
    last = eve.get("/questions?limit=2&from={first.text_at("next")}")
    expect last.text_at("items.0.id") == ids[2] and last.json_at("next") == "null"

    expect pat.get("/questions").status() == 403 and pat.get("/questions/{ids[0]}").status() == 403
  })
}
