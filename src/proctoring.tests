import tasks
import server/scenarios { kill, start, wait }
import ./bodies { ExamBody, QuestionBody, SectionBody, short_exam }
import ./scenes {
  Hall, choose, closing_time, fields, hire, is_conflict, send_booking, sign_up, with_hall,
}

test "a booked sitting waits, and only its candidate and staff see it" with scenarios {
  with_hall(Hall { pat, ann, exam, sitting, .. } => {
    seen = ann.get(sitting)
    expect seen.text_at("status") == "waiting" and seen.json_at("section") == "null"
    expect seen.json_at("sections.0") == `{"title":"Knots","left_ms":600000,"break_left_ms":300000}`
    expect pat.get(sitting).json_at("sections") == seen.json_at("sections")
    expect ann.get("/sittings").text_at("items.0.id") == seen.text_at("id")
    expect pat.get("/exams/{exam}/sittings").text_at("items.0.id") == seen.text_at("id")

    bo = sign_up("bo")
    expect bo.get(sitting).status() == 404 and bo.get("/sittings").int_at("items.size") == 0
    expect bo.get("/exams/{exam}/sittings").status() == 403
  })
}

test "a proctor books candidates, one sitting of an exam at a time" with scenarios {
  with_hall(Hall { pat, ann, exam, sitting, .. } => {
    expect send_booking(ann, exam, "ann").status() == 403
    expect send_booking(pat, exam, "pat").text_at("error") == "is_staff"
    expect send_booking(pat, exam, "nobody").status() == 404
    expect send_booking(pat, "missing", "ann").status() == 404
    expect send_booking(pat, exam, "ANN").text_at("error") == "already_booked"

    expect ann.delete(sitting).status() == 403 and pat.delete(sitting).status() == 204
    statuses =
      simulate(only: [], () => tasks.map_index(2, _ => send_booking(pat, exam, "ann").status()))
    expect statuses.sorted() == [201, 409]
  })
}

test "nobody is booked for a plan that the bank can no longer meet" with scenarios {
  with_hall(Hall { admin, pat, questions, exam, .. } => {
    _ = sign_up("bo")
    expect admin.post("/questions/{questions[2]}/retire", "").status() == 204
    expect send_booking(pat, exam, "bo").text_at("error") == "too_few_questions"
  })
}

test "a pause hides the questions and costs no time, even across a restart" with scenarios {
  with_hall(Hall { pat, ann, sitting, .. } => {
    expect pat.post("{sitting}/pause", "").text_at("error") == "not_started"
    closes_at = closing_time(ann.post("{sitting}/start", ""), 0)
    wait(4m)
    expect ann.post("{sitting}/pause", "").status() == 403
    paused = pat.post("{sitting}/pause", "")
    expect paused.text_at("status") == "paused" and closing_time(paused, 0) == closes_at

    kill()
    wait(2h)
    start([])
    expect ann.post("{sitting}/start", "").text_at("status") == "paused"
    expect ann.get("{sitting}/sections/0").text_at("error") == "paused"
    expect choose(ann, sitting, 0, 0, 0).text_at("error") == "paused"

    expect pat.post("{sitting}/resume", "").json_at("sections") == paused.json_at("sections")
    expect choose(ann, sitting, 0, 0, 0).status() == 204
    wait(31m)
    expect pat.post("{sitting}/pause", "").text_at("error") == "finished"
  })
}

test "extra time goes to the named section, and never reopens one" with scenarios {
  with_hall(Hall { pat, ann, sitting, .. } => {
    five = `{"minutes":5}`
    expect pat.post("{sitting}/sections/1/extra-time", five).status() == 200
    expect pat.post("{sitting}/sections/2/extra-time", five).status() == 404
    expect pat.post("{sitting}/sections/0/extra-time", `{"minutes":-5}`).status() == 400
    expect ann.post("{sitting}/sections/0/extra-time", five).status() == 403

    _ = ann.post("{sitting}/start", "")
    wait(9m)
    expect pat.post("{sitting}/sections/0/extra-time", five).status() == 200
    wait(5m)
    expect choose(ann, sitting, 0, 0, 0).status() == 204
    wait(1m)
    expect pat.post("{sitting}/sections/0/extra-time", five).text_at("error") == "closed"
    expect ann.get(sitting).int_at("sections.1.left_ms") == 25 * 60_000
  })
}

test "grants that race all count, and a repeat of one doesn't" with scenarios {
  with_hall(Hall { pat, ann, sitting, .. } => {
    pam = hire("pam", "proctor")
    closes_at = closing_time(ann.post("{sitting}/start", ""), 0)
    callers = [pat, pat, pam].map(it => it.with_header("idempotency-key", "grant"))
    _ = simulate(only: [], () => tasks.map_index(3, i => {
      callers[i].post("{sitting}/sections/0/extra-time", `{"minutes":1}`)
    }))

    expect closing_time(ann.get(sitting), 0) == closes_at + 2 * 60_000
  })
}

test "a candidate who becomes a proctor can't run their own sitting" with scenarios {
  with_hall(Hall { admin, ann, sitting, .. } => {
    _ = ann.post("{sitting}/start", "")
    expect admin.put("/members/ann/role", `{"role":"proctor"}`).status() == 204
    expect ann.post("{sitting}/pause", "").status() == 403
    expect ann.post("{sitting}/sections/0/extra-time", `{"minutes":1}`).status() == 403
  })
}

test "a booking that's sent again is confirmed, even if the bank has since run short"
    with scenarios {
  with_hall(Hall { admin, pat, questions, exam, .. } => {
    _ = sign_up("bo")
    with_key = pat.with_header("idempotency-key", "book bo")
    booked = send_booking(with_key, exam, "bo")
    expect admin.post("/questions/{questions[2]}/retire", "").status() == 204

    again = send_booking(with_key, exam, "bo")
    expect again.status() == 201 and again.body == booked.body
  })
}

test "a grant is at most a day, and a section can have at most a week left" with scenarios {
  with_hall(plan: short_exam("knots", 1, minutes: 1_440), Hall { pat, ann, sitting, .. } => {
    extra_time = "{sitting}/sections/0/extra-time"
    expect pat.post(extra_time, `{"minutes":1441}`).status() == 400
    for _ in 0..6 {
      expect pat.post(extra_time, `{"minutes":1440}`).status() == 200
    }

    expect is_conflict(pat.post(extra_time, `{"minutes":1}`), "too_long")
    expect ann.get(sitting).int_at("sections.0.left_ms") == 604_800_000
  })
}

test "a break can be paused, and one of no minutes is passed at once" with scenarios {
  plain = SectionBody { minutes: 10 }
  plan = ExamBody { sections: [SectionBody { ..plain, break_minutes: 5 }, plain, plain] }
  with_hall(List.filled(3, QuestionBody {}), plan, Hall { pat, ann, sitting, .. } => {
    _ = ann.post("{sitting}/start", "")
    _ = ann.post("{sitting}/sections/0/finish", "")

    paused = pat.post("{sitting}/pause", "")
    expect fields(ann.get(sitting), "", "status section") == `"paused" 0`
    expect is_conflict(ann.post("{sitting}/sections/0/end-break", ""), "paused")
    resumed = pat.post("{sitting}/resume", "")
    expect resumed.text_at("status") == "on_break"
    expect resumed.json_at("sections") == paused.json_at("sections")

    expect ann.post("{sitting}/sections/0/end-break", "").status() == 200
    finished = ann.post("{sitting}/sections/1/finish", "")
    expect fields(finished, "", "status section") == `"in_section" 2`
    expect is_conflict(ann.post("{sitting}/sections/1/end-break", ""), "closed")
  })
}
