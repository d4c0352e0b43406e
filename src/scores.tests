import server/scenarios { wait }
import ./class { usual_mark, with_class }
import ./scenes {
  Hall, add_exam, add_question, book, fields, fraction, hire, pick, send_booking, sign_up,
  sitting_path, with_hall,
}

test "scores follow the shuffled choices, and are recalculated at each withdrawal" with scenarios {
  with_hall(Hall { admin, pat, ann, questions, exam, sitting } => {
    (eve, bo) = (hire("eve", "examiner"), sign_up("bo"))
    his = book(pat, exam, "bo")
    _ = (ann.post("{sitting}/start", ""), bo.post("{his}/start", ""))
    pick(ann, sitting, 0, "Knot A?", "right")
    pick(ann, sitting, 0, "Knot B?", "right")
    pick(bo, his, 0, "Knot A?", "worse")
    pick(bo, his, 0, "Knot B?", "right")
    wait(15m)
    pick(ann, sitting, 1, "Sail A?", "right")
    wait(20m)

    scores = eve.get("/exams/{exam}/scores")
    expect scores.text_at("items.0.candidate") == "ann" and fraction(scores, "items.0") == "3/3"
    expect scores.text_at("items.1.candidate") == "bo" and fraction(scores, "items.1") == "1/3"
    marked = eve.get("{his}/score")
    expect fraction(marked, "score") == "1/3" and fraction(marked, "sections.0") == "1/2"
    expect marked.contains("\"question\":\"{questions[0]}\",\"answer\":2,\"outcome\":\"wrong\"")
    expect marked.text_at("sections.1.questions.0.outcome") == "unanswered"

    for (at, hers, bos) in [
      (0, "2/2", "1/2"),
      (0, "2/2", "1/2"),
      (1, "1/1", "0/1"),
      (2, "0/0", "0/0"),
    ] {
      // Retiring a question changes no score, before its withdrawal or after.
      expect eve.post("/questions/{questions[at]}/withdraw", "").status() == 204
      for id in questions {
        expect admin.post("/questions/{id}/retire", "").status() == 204
      }

      later = eve.get("/exams/{exam}/scores")
      expect fraction(later, "items.0") == hers and fraction(later, "items.1") == bos
    }
  })
}

test "a withdrawal leaves a paper that's under way alone, and keeps the question off new ones"
    with scenarios {
  with_hall(Hall { admin, pat, ann, questions, exam, sitting } => {
    bo = sign_up("bo")
    his = book(pat, exam, "bo")
    _ = ann.post("{sitting}/start", "")
    paper = ann.get("{sitting}/sections/0").json_at("questions")
    expect admin.post("/questions/{questions[0]}/withdraw", "").status() == 204
    expect ann.get("{sitting}/sections/0").json_at("questions") == paper

    // Bo gets no short paper, and loses no time while he waits for a replacement.
    expect bo.post("{his}/start", "").text_at("error") == "no_paper"
    wait(1m)
    _ = add_question(admin, "knots", "Knot C?")
    expect bo.post("{his}/start", "").int_at("sections.0.left_ms") == 600_000
    expect not bo.get("{his}/sections/0").contains("Knot A?")
  })
}

test "only examiners withdraw or get scores, and only of finished sittings" with scenarios {
  with_hall(Hall { admin, pat, ann, questions, exam, sitting } => {
    _ = ann.post("{sitting}/start", "")
    expect admin.get("{sitting}/score").text_at("error") == "not_finished"
    expect admin.get("/exams/{exam}/scores").int_at("items.size") == 0
    wait(35m)
    for client in [pat, ann] {
      expect client.get("{sitting}/score").status() == 403
      expect client.get("/exams/{exam}/scores").status() == 403
      expect client.post("/questions/{questions[0]}/withdraw", "").status() == 403
    }
  })
}

test "the pages of scores have each finished sitting once, and a retake is scored apart"
    with scenarios {
  with_hall(Hall { admin, pat, ann, exam, sitting, .. } => {
    _ = ann.post("{sitting}/start", "")
    pick(ann, sitting, 0, "Knot A?", "right")
    wait(35m)

    // Neither a sitting that's waiting nor one of another exam belongs in the list.
    _ = sign_up("bo")
    expect send_booking(pat, exam, "bo").status() == 201
    other_exam = add_exam(admin)
    later = [other_exam, exam].map(it => book(pat, it, "ann"))
    for next in later {
      expect ann.post("{next}/start", "").status() == 200
      wait(35m)
    }

    first = admin.get("/exams/{exam}/scores?limit=1")
    expect sitting_path(first.text_at("items.0.sitting")) == sitting
    expect fraction(first, "items.0") == "1/3"
    second = admin.get("/exams/{exam}/scores?limit=1&from={first.text_at("next")}")
    expect sitting_path(second.text_at("items.0.sitting")) == later[1]
    expect fraction(second, "items.0") == "0/3"
    expect second.json_at("next") == "null"
  })
}

test "a score has its percent, and says whether the paper meets the mark now" with scenarios {
  with_class(class => {
    four = [class.ann, class.bob, class.cy, class.dee]
    expect class.score(class.ann, "percent passed") == "60 null"
    expect class.set_mark(`{"percent":50}`).status() == 200
    expect four.all(it => class.score(it, "passed") == "true")

    expect class.set_mark(usual_mark).status() == 200
    expect four.map(it => class.score(it, "percent passed"))
      == ["60 true", "60 false", "50 false", "60 true"]
    bobs = class.examiner.get("{class.bob.sitting}/score")
    expect fields(bobs, "sections.", "0.percent 1.percent") == "100 20"

    class.withdraw("K1")
    expect class.score(class.ann, "percent passed") == "55 false"
  })
}
