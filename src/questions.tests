import server/scenarios { anonymous }
import ./scenes { log_in, question_json, sign_up, with_server }

test "only staff add questions" with scenarios {
  with_server(() => {
    question = question_json("knots", "easy", "Which knot?")
    expect anonymous().post("/questions", question).status() == 401
    expect sign_up("ann").post("/questions", question).status() == 403

    added = log_in("admin").post("/questions", question)
    expect added.status() == 201 and added.text_at("choices.1") == "right"
  })
}

test "a question that can't be marked fairly is refused" with scenarios {
  with_server(() => {
    admin = log_in("admin")
    good = question_json("knots", "easy", "Which knot?")
    for bad in [
      good.replace(`"correct":1`, `"correct":3`),
      good.replace(`"correct":1`, `"correct":-1`),
      good.replace("worse", "right"),
      good.replace(`"wrong","right","worse"`, `"right"`),
      good.replace("easy", "trivial"),
      good.replace("knots", " "),
    ] {
      expect admin.post("/questions", bad).status() == 400
    }
  })
}
