// Tests of all the routes together. Each finds a new route by itself.
import server/access_test { Customer }
import server/request_search
import server/scenarios
import ./bodies { QuestionBody, usual_exam }
import ./scenes {
  add_exam, add_question, book, choose, fill_bank, hire, log_in, send_exam, send_question, set_key,
  sign_up, with_server,
}

// A customer is one candidate, who has a sitting that's finished, one that's under way and one
// that's waiting. The bank is shared, so each has topics of their own, or a question that's rightly
// on both of their papers would be taken for a leak.
fn set_up_customer(name: Str) -> Customer {
  (admin, candidate, spare) = (log_in("admin"), sign_up(name), log_in(name))
  (proctor, examiner) = (hire("{name}-proctor", "proctor"), hire("{name}-examiner", "examiner"))
  author = hire("{name}-author", "author")
  ids = ["knots", "knots", "knots", "sails", "sails"].map(
    topic => add_question(author, "{name} {topic}", "Which, {name}?")
  )
  expect author.put("/questions/{ids[0]}/gives-away/{ids[3]}", "").status() == 204
  expect set_key(examiner, ids[0], 2).status() == 200

  (knots, sails) = ("{name} knots", "{name} sails")
  for difficulty in ["medium", "hard"] {
    for topic in [knots, knots, sails] {
      _ = send_question(author, QuestionBody { topic, difficulty, prompt: "Which, {name}?" })
    }

    expect send_exam(author, usual_exam(knots, sails, difficulty)).status() == 201
  }

  for stage in ["finished", "under way", "waiting"] {
    exam = add_exam(author, usual_exam(knots, sails))
    sitting = book(proctor, exam, name)
    mark = `{"percent":50,"sections":[0,40]}`
    expect examiner.put("/exams/{exam}/pass-mark", mark).status() == 200
    if stage == "waiting" { continue }

    _ = candidate.post("{sitting}/start", "")
    _ = proctor.post("{sitting}/pause", "")
    _ = proctor.post("{sitting}/sections/0/extra-time", `{"minutes":1}`)
    _ = proctor.post("{sitting}/resume", "")
    _ = candidate.get("{sitting}/sections/0")
    _ = candidate.delete("{sitting}/sections/0/answers/0")
    expect choose(candidate, sitting, 0, 0, 1).status() == 204
    expect proctor.put("{sitting}/hold", "").status() == 204
    if stage == "under way" { continue }

    for step in ["0/finish", "0/end-break", "1/finish"] {
      expect candidate.post("{sitting}/sections/{step}", "").status() == 200
    }

    expect examiner.delete("{sitting}/hold").status() == 204
    expect examiner.post("/exams/{exam}/release", "").int_at("released") == 1
    expect examiner.get("{sitting}/score").status() == 200
    expect candidate.get("{sitting}/result").status() == 200
  }

  Customer {
    people: [candidate],
    staff: [admin, author, examiner, proctor],
    staff_only: [
      "/members/*",
      "/questions/*",
      "/exams/*",
      "DELETE /sittings/:id",
      "/sittings/:id/pause",
      "/sittings/:id/resume",
      "/sittings/:id/sections/:section/extra-time",
      "/sittings/:id/score",
      "/sittings/:id/hold",
    ],
    refused: [
      (proctor, "/members/*"),
      (proctor, "/questions/*"),
      (proctor, "/exams/:id/pass-mark"),
      (proctor, "/exams/:id/release"),
      (proctor, "/exams/:id/scores"),
      (proctor, "/sittings/:id/score"),
      (proctor, "DELETE /sittings/:id/hold"),
      (proctor, "/sittings/:id/result"),
      (examiner, "POST /exams"),
      (examiner, "POST /questions"),
      (examiner, "/questions/:id/retire"),
      (examiner, "/questions/:id/gives-away/*"),
      (author, "/members/*"),
    ],
    leavers: [(spare, spare.new_request("POST", "/logout", ""))],
  }
}

test "each route keeps candidates apart, and keeps to its role" with scenarios {
  set_time_limit(5m)
  access_test.run(with_server, set_up_customer)
}

// The search repeats its set-up many times, so this one is short. It passes through every state of
// a sitting, and lists staff as `people`, so that they send requests too.
fn set_up_search(name: Str) -> Customer {
  (admin, candidate) = (log_in("admin"), sign_up(name))
  ids = fill_bank(admin)
  exam = add_exam(admin)
  sitting = book(admin, exam, name)
  _ = candidate.post("{sitting}/start", "")
  _ = admin.post("{sitting}/pause", "")
  _ = admin.post("{sitting}/resume", "")
  _ = candidate.post("{sitting}/sections/0/finish", "")
  _ = candidate.post("{sitting}/sections/0/end-break", "")
  _ = choose(candidate, sitting, 1, 0, 1)
  _ = candidate.delete("{sitting}/sections/1/answers/0")
  _ = admin.put("{sitting}/hold", "")
  _ = admin.delete("{sitting}/hold")
  _ = candidate.post("{sitting}/sections/1/finish", "")
  _ = admin.put("/exams/{exam}/pass-mark", `{"percent":50}`)
  _ = admin.post("/exams/{exam}/release", "")
  _ = set_key(admin, ids[2], 2)
  _ = admin.put("/questions/{ids[0]}/gives-away/{add_question(admin, "knots", "Which?")}", "")
  Customer { people: [admin, candidate] }
}

// This sends generated requests, and fails if one breaks a rule in state.stet, causes
// a panic or gets a 500.
test "no sequence of requests breaks a rule" (seed: request_search.Seed) with scenarios {
  set_time_limit(5m)
  request_search.run(with_server, seed, set_up_search, requests: 300)
}
