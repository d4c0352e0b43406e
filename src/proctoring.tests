import tasks
import server/scenarios
import ./scenes { Hall, sign_up, with_hall }

test "a booked sitting waits, and only its candidate and staff see it" with scenarios {
  with_hall(Hall { pat, ann, exam, sitting, .. } => {
    seen = ann.get(sitting)
    expect seen.text_at("status") == "waiting" and seen.json_at("section") == "null"
    expect seen.json_at("sections.0") == `{"title":"Knots","left_ms":600000,"break_left_ms":300000}`
    expect pat.get(sitting).json_at("sections") == seen.json_at("sections")
    expect ann.get("/sittings").text_at("items.0.id") == seen.text_at("id")
    expect pat.get("/exams/{exam}/sittings").text_at("items.0.id") == seen.text_at("id")

    bo = sign_up("bo")
    expect bo.get(sitting).status() == 404 and bo.get("/sittings").int_at("items.size") == 0
    expect bo.get("/exams/{exam}/sittings").status() == 403
  })
}

test "a proctor books candidates, one sitting of an exam at a time" with scenarios {
  with_hall(Hall { pat, ann, exam, sitting, .. } => {
    expect scenes.book(ann, exam, "ann").status() == 403
    expect scenes.book(pat, exam, "pat").text_at("error") == "is_staff"
    expect scenes.book(pat, exam, "nobody").status() == 404
    expect scenes.book(pat, "missing", "ann").status() == 404
    expect scenes.book(pat, exam, "ANN").text_at("error") == "already_booked"

    expect ann.delete(sitting).status() == 403 and pat.delete(sitting).status() == 204
    statuses =
      simulate(only: [], () => tasks.map_index(2, _ => scenes.book(pat, exam, "ann").status()))
    expect statuses.sorted() == [201, 409]
  })
}

test "nobody is booked for a plan that the bank can no longer meet" with scenarios {
  with_hall(Hall { admin, pat, questions, exam, .. } => {
    _ = sign_up("bo")
    expect admin.post("/questions/{questions[2]}/retire", "").status() == 204
    expect scenes.book(pat, exam, "bo").text_at("error") == "too_few_questions"
  })
}
