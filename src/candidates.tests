import tasks
import server/scenarios { kill, wait }
import ./scenes { Hall, add_question, book, closing_time, log_in, sign_up, with_hall }

test "a section can be read only while it's open, and shows no right answer" with scenarios {
  with_hall(Hall { ann, questions, sitting, .. } => {
    expect ann.get("{sitting}/sections/0").text_at("error") == "not_started"
    expect ann.post("{sitting}/start", "").text_at("status") == "in_section"

    first = ann.get("{sitting}/sections/0")
    expect first.contains("Knot A?") and first.contains("Knot B?") and not first.contains("Sail")
    expect not first.contains("correct") and not questions.any(id => first.contains(id))
    expect ann.get("{sitting}/sections/1").text_at("error") == "not_open"
    expect ann.get("{sitting}/sections/2").status() == 404

    wait(11m)
    expect ann.get(sitting).text_at("status") == "on_break"
    expect ann.get("{sitting}/sections/0").text_at("error") == "closed"
    expect ann.get("{sitting}/sections/1").text_at("error") == "not_open"

    wait(5m)
    expect ann.get(sitting).int_at("section") == 1
    expect ann.get("{sitting}/sections/1").text_at("questions.0.prompt") == "Sail A?"

    wait(20m)
    expect ann.get(sitting).text_at("status") == "finished"
  })
}

test "only its candidate starts a sitting or reads its paper" with scenarios {
  with_hall(Hall { admin, pat, ann, sitting, .. } => {
    bo = sign_up("bo")
    expect bo.post("{sitting}/start", "").status() == 404
    expect pat.post("{sitting}/start", "").status() == 403
    expect ann.post("{sitting}/start", "").status() == 200
    expect bo.get("{sitting}/sections/0").status() == 404
    expect pat.get("{sitting}/sections/0").status() == 403
    expect pat.delete(sitting).text_at("error") == "started"

    expect admin.put("/members/ann/role", `{"role":"examiner"}`).status() == 204
    expect ann.get("{sitting}/sections/0").text_at("error") == "is_staff"
  })
}

test "reconnecting changes neither the paper nor the time left" with scenarios {
  with_hall(Hall { admin, ann, sitting, .. } => {
    for i in 0..10 { _ = add_question(admin, "knots", "Knot {i}?") }
    with_key = ann.with_header("idempotency-key", "start")
    closes_at = with_key.post("{sitting}/start", "").int_at("as_of_ms") + 600_000
    questions = ann.get("{sitting}/sections/0").json_at("questions")

    wait(2m)
    kill()
    wait(1m)
    scenarios.start([])
    for client in [with_key, log_in("ann")] {
      sent_at = Clock.now().ms()
      restarted = client.post("{sitting}/start", "")
      expect sent_at <= restarted.int_at("as_of_ms") <= Clock.now().ms()
      expect closing_time(restarted, 0) == closes_at
      expect closing_time(client.get(sitting), 0) == closes_at
      expect client.get("{sitting}/sections/0").json_at("questions") == questions
    }
  })
}

test "a mark is refused once a paper has both questions, and the way round it works"
    with scenarios {
  with_hall(Hall { admin, pat, ann, questions, exam, sitting } => {
    _ = ann.post("{sitting}/start", "")
    refused = admin.put("/questions/{questions[0]}/gives-away/{questions[2]}", "")
    expect refused.status() == 409 and refused.contains("already has both")

    expect admin.post("/questions/{questions[0]}/retire", "").status() == 204
    again = add_question(admin, "knots", "Knot A?")
    expect admin.put("/questions/{again}/gives-away/{questions[2]}", "").status() == 204
    _ = add_question(admin, "knots", "Knot C?")
    expect ann.get("{sitting}/sections/0").contains("Knot A?")

    bo = sign_up("bo")
    his = "/sittings/{book(pat, exam, "bo").text_at("id")}"
    _ = bo.post("{his}/start", "")
    seen = bo.get("{his}/sections/0")
    expect seen.contains("Knot C?") and not seen.contains("Knot A?")
  })
}

test "when two starts and a mark race, there's one paper, and it or the mark gives way"
    with scenarios {
  with_hall(Hall { admin, ann, questions, sitting, .. } => {
    _ = add_question(admin, "knots", "Knot C?")
    (first, second, marked) = simulate(
      only: [],
      () => tasks.all(
        () => ann.post("{sitting}/start", "").status(),
        () => ann.post("{sitting}/start", "").status(),
        () => admin.put("/questions/{questions[0]}/gives-away/{questions[1]}", "").status(),
      ),
    )

    seen = ann.get("{sitting}/sections/0")
    expect first == 200 and second == 200
    expect marked == if seen.contains("Knot A?") and seen.contains("Knot B?") { 409 } else { 204 }
  })
}
