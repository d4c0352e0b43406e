import tasks
import server/scenarios { kill, stored_rows, wait }
import ./scenes { Hall, add_question, book, choose, closing_time, log_in, sign_up, with_hall }

test "a section can be read only while it's open, and shows no right answer" with scenarios {
  with_hall(Hall { ann, questions, sitting, .. } => {
    expect ann.get("{sitting}/sections/0").text_at("error") == "not_started"
    expect ann.post("{sitting}/start", "").text_at("status") == "in_section"

    first = ann.get("{sitting}/sections/0")
    expect first.contains("Knot A?") and first.contains("Knot B?") and not first.contains("Sail")
    expect not first.contains("correct") and not questions.any(id => first.contains(id))
    expect ann.get("{sitting}/sections/1").text_at("error") == "not_open"
    expect ann.get("{sitting}/sections/2").status() == 404

    wait(11m)
    expect ann.get(sitting).text_at("status") == "on_break"
    expect ann.get("{sitting}/sections/0").text_at("error") == "closed"
    expect ann.get("{sitting}/sections/1").text_at("error") == "not_open"

    wait(5m)
    expect ann.get(sitting).int_at("section") == 1
    expect ann.get("{sitting}/sections/1").text_at("questions.0.prompt") == "Sail A?"

    wait(20m)
    expect ann.get(sitting).text_at("status") == "finished"
  })
}

test "only its candidate starts a sitting or reads its paper" with scenarios {
  with_hall(Hall { admin, pat, ann, sitting, .. } => {
    bo = sign_up("bo")
    expect bo.post("{sitting}/start", "").status() == 404
    expect pat.post("{sitting}/start", "").status() == 403
    expect ann.post("{sitting}/start", "").status() == 200
    expect bo.get("{sitting}/sections/0").status() == 404
    expect pat.get("{sitting}/sections/0").status() == 403
    expect pat.delete(sitting).text_at("error") == "started"

    expect admin.put("/members/ann/role", `{"role":"examiner"}`).status() == 204
    expect ann.get("{sitting}/sections/0").text_at("error") == "is_staff"
  })
}

test "reconnecting changes neither the paper nor the time left" with scenarios {
  with_hall(Hall { admin, ann, sitting, .. } => {
    for i in 0..10 { _ = add_question(admin, "knots", "Knot {i}?") }
    with_key = ann.with_header("idempotency-key", "start")
    closes_at = with_key.post("{sitting}/start", "").int_at("as_of_ms") + 600_000
    questions = ann.get("{sitting}/sections/0").json_at("questions")

    wait(2m)
    kill()
    wait(1m)
    scenarios.start([])
    for client in [with_key, log_in("ann")] {
      sent_at = Clock.now().ms()
      restarted = client.post("{sitting}/start", "")
      expect sent_at <= restarted.int_at("as_of_ms") <= Clock.now().ms()
      expect closing_time(restarted, 0) == closes_at
      expect closing_time(client.get(sitting), 0) == closes_at
      expect client.get("{sitting}/sections/0").json_at("questions") == questions
    }
  })
}

test "a mark is refused once a paper has both questions, and the way round it works"
    with scenarios {
  with_hall(Hall { admin, pat, ann, questions, exam, sitting } => {
    _ = ann.post("{sitting}/start", "")
    refused = admin.put("/questions/{questions[0]}/gives-away/{questions[2]}", "")
    expect refused.status() == 409 and refused.contains("already has both")

    expect admin.post("/questions/{questions[0]}/retire", "").status() == 204
    again = add_question(admin, "knots", "Knot A?")
    expect admin.put("/questions/{again}/gives-away/{questions[2]}", "").status() == 204
    _ = add_question(admin, "knots", "Knot C?")
    expect ann.get("{sitting}/sections/0").contains("Knot A?")

    bo = sign_up("bo")
    his = book(pat, exam, "bo")
    _ = bo.post("{his}/start", "")
    seen = bo.get("{his}/sections/0")
    expect seen.contains("Knot C?") and not seen.contains("Knot A?")
  })
}

test "when two starts and a mark race, there's one paper, and it or the mark gives way"
    with scenarios {
  with_hall(Hall { admin, ann, questions, sitting, .. } => {
    _ = add_question(admin, "knots", "Knot C?")
    (first, second, marked) = simulate(
      only: [],
      () => tasks.all(
        () => ann.post("{sitting}/start", "").status(),
        () => ann.post("{sitting}/start", "").status(),
        () => admin.put("/questions/{questions[0]}/gives-away/{questions[1]}", "").status(),
      ),
    )

    seen = ann.get("{sitting}/sections/0")
    expect first == 200 and second == 200
    expect marked == if seen.contains("Knot A?") and seen.contains("Knot B?") { 409 } else { 204 }
  })
}

test "a candidate answers in any order, and can change or clear an answer" with scenarios {
  with_hall(Hall { pat, ann, sitting, .. } => {
    expect choose(ann, sitting, 0, 0, 0).text_at("error") == "not_started"
    _ = ann.post("{sitting}/start", "")
    for (place, choice) in [(1, 2), (0, 0), (1, 1)] {
      expect choose(ann, sitting, 0, place, choice).status() == 204
    }

    expect ann.delete("{sitting}/sections/0/answers/0").status() == 204
    expect choose(ann, sitting, 0, 1, 3).status() == 400
    expect choose(ann, sitting, 0, 2, 0).status() == 404
    expect choose(ann, sitting, 2, 0, 0).status() == 404
    expect choose(ann, sitting, 1, 0, 0).text_at("error") == "not_open"
    expect choose(sign_up("bo"), sitting, 0, 1, 0).status() == 404
    expect choose(pat, sitting, 0, 1, 0).status() == 403

    seen = ann.get("{sitting}/sections/0")
    expect seen.json_at("questions.0.answer") == "null" and seen.int_at("questions.1.answer") == 1
  })
}

test "a late answer isn't saved, even if its request began in time" with scenarios {
  with_hall(Hall { ann, sitting, .. } => {
    _ = ann.post("{sitting}/start", "")
    wait(10m - 5s)
    expect choose(ann, sitting, 0, 0, 1).status() == 204
    saved = stored_rows("answers")

    expect choose(ann.with_slow_body(10s), sitting, 0, 1, 1).text_at("error") == "closed"
    expect choose(ann, sitting, 0, 0, 2).text_at("error") == "closed"
    expect ann.delete("{sitting}/sections/0/answers/0").text_at("error") == "closed"
    expect saved.size == 1 and stored_rows("answers") == saved
  })
}

// This runs many times, with a crash, a power loss or a disk fault at each write in turn.
test "whatever fails, a start and the answers that were acknowledged are kept" with scenarios {
  set_time_limit(120s)
  with_hall(Hall { ann, sitting, .. } => {
    (started, answered) = simulate(() => {
      (
        ann.post("{sitting}/start", ""),
        tasks.map_index(2, place => choose(ann, sitting, 0, place, 2)),
      )
    })

    again = ann.post("{sitting}/start", "")
    if started.end is :status(200) { expect closing_time(again, 0) == closing_time(started, 0) }
    seen = ann.get("{sitting}/sections/0")
    for place, reply in answered {
      if reply.end is :status(204) { expect seen.int_at("questions.{place}.answer") == 2 }
    }
  })
}

test "a section or a break can be ended early, and its time isn't carried over" with scenarios {
  with_hall(Hall { ann, sitting, .. } => {
    _ = ann.post("{sitting}/start", "")
    expect ann.post("{sitting}/sections/0/end-break", "").text_at("error") == "not_open"
    on_break = ann.post("{sitting}/sections/0/finish", "")
    expect on_break.text_at("status") == "on_break"
    expect on_break.int_at("sections.0.break_left_ms") == 5 * 60_000
    expect choose(ann, sitting, 0, 0, 0).text_at("error") == "closed"

    expect ann.post("{sitting}/sections/0/end-break", "").int_at("sections.1.left_ms")
      == 20 * 60_000
    expect ann.post("{sitting}/sections/0/finish", "").text_at("error") == "closed"
    expect ann.post("{sitting}/sections/1/finish", "").text_at("status") == "finished"
  })
}
