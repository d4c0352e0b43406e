// These compare all that outsiders are sent by two whole servers that differ in one secret. They
// find a new route by themselves, and cover booking, which the proofs leave out.
import server/scenarios { Reply, TestClient, wait }
import server/two_worlds
import ./bodies { QuestionBody, short_exam }
import ./scenes {
  add_exam, add_question, book, choose, hire, log_in, pick, send_question, sign_up, with_server,
}

// Making up requests for these takes over 250,000 calls, which is more than a test may make. So
// `look_around` sends them, and privacy.stet proves them.
const sent_by_hand = [
  "PUT /sittings/:id/sections/:section/answers/:place",
  "DELETE /sittings/:id/sections/:section/answers/:place",
]

const sail = QuestionBody { topic: "sails", prompt: "Sail A?" }

data Booked { pat: TestClient, ann: TestClient, sitting: Text }

// Books Ann for the usual exam. In the second world, its question on sails is `other_question`.
fn with_either_question(other_question: QuestionBody, scene: concurrent fn(Booked)) {
  two_worlds.run(with_server, except: sent_by_hand, worlds => {
    (admin, pat, ann) = (log_in("admin"), hire("pat", "proctor"), sign_up("ann"))
    knots = ["Knot A?", "Knot B?"].map(prompt => add_question(admin, "knots", prompt))
    secret = worlds.secretly_either(
      owner: admin,
      outsiders: [ann, pat],
      () => send_question(admin, sail),
      () => send_question(admin, other_question),
    )

    for outsider in [ann, pat] {
      _ = outsider.put("/questions/{secret.text_at("id")}/gives-away/{knots[0]}", "")
    }

    exam = add_exam(admin)
    _ = admin.put("/exams/{exam}/pass-mark", `{"percent":30}`)
    scene(Booked { pat, ann, sitting: book(pat, exam, "ann") })
  })
}

// Tries to read and answer both sections, whichever is open.
fn look_around(clients: [TestClient], sitting: Str) {
  for client in clients {
    for section in 0..2 {
      for choice in 0..4 {
        _ = choose(client, sitting, section, 0, choice)
        _ = client.get("{sitting}/sections/{section}")
      }

      _ = client.delete("{sitting}/sections/{section}/answers/0")
    }

    _ = client.get(sitting)
  }
}

test "neither a candidate nor a proctor can tell which choice is right" with scenarios {
  set_time_limit(10m)
  other = QuestionBody { ..sail, correct: 2 }
  with_either_question(other, Booked { pat, ann, sitting } => {
    for step in ["start", "sections/0/finish", "sections/0/end-break"] {
      expect ann.post("{sitting}/{step}", "").status() == 200
    }

    look_around([ann, pat], sitting)

    // Her answer is right in one world, and wrong in the other, so she passes in just one.
    pick(ann, sitting, 1, "Sail A?", "right")
    _ = ann.get("{sitting}/sections/1")
    _ = pat.post("{sitting}/pause", "")
    _ = pat.post("{sitting}/sections/1/extra-time", `{"minutes":1}`)
    _ = pat.post("{sitting}/resume", "")
    expect ann.post("{sitting}/sections/1/finish", "").text_at("status") == "finished"
  })
}

test "nor what's in a section that isn't open" with scenarios {
  set_time_limit(10m)
  other = QuestionBody {
    ..sail,
    prompt: "Which sail is it?",
    choices: ["wrong", "right", "jib", "main"],
  }

  with_either_question(other, Booked { pat, ann, sitting } => {
    for step in ["start", "sections/0/finish", "sections/0/end-break"] {
      look_around([ann, pat], sitting)
      expect ann.post("{sitting}/{step}", "").status() == 200
    }

    // She's paused in that section before she has looked at it, and then misses it altogether.
    expect pat.post("{sitting}/pause", "").int_at("section") == 1
    look_around([ann, pat], sitting)
    _ = pat.post("{sitting}/sections/1/extra-time", `{"minutes":1}`)
    _ = pat.post("{sitting}/resume", "")
    wait(21m)
    look_around([ann, pat], sitting)
  })
}

test "a candidate can't tell that she's held, or which answers her released points came from"
    with scenarios {
  set_time_limit(10m)
  two_worlds.run(with_server, except: sent_by_hand, worlds => {
    (admin, ann) = (log_in("admin"), sign_up("ann"))

    // She gets just A right in one world, and just B in the other.
    secret = worlds.secretly_either(
      owner: admin,
      outsiders: [ann],
      () => add_two_knots(admin, right_in_a: 1, right_in_b: 2),
      () => add_two_knots(admin, right_in_a: 2, right_in_b: 1),
    )

    knot = secret.text_at("id")
    exam = add_exam(admin, short_exam("knots", 2))
    _ = admin.put("/exams/{exam}/pass-mark", `{"percent":50}`)
    for attempt in ["released", "held"] {
      sitting = book(admin, exam, "ann")
      _ = ann.post("{sitting}/start", "")
      if attempt == "held" {
        _ = worlds.secretly(owner: admin, outsiders: [ann], () => admin.put("{sitting}/hold", ""))
      }

      for prompt in ["Knot A?", "Knot B?"] { pick(ann, sitting, 0, prompt, "right") }
      _ = ann.post("{sitting}/sections/0/extra-time", `{"minutes":1}`)
      _ = (ann.delete(sitting), ann.put("/questions/{knot}/gives-away/{knot}", ""))
      for step in ["pause", "sections/0/end-break", "sections/0/finish"] {
        _ = ann.post("{sitting}/{step}", "")
      }

      if attempt == "released" {
        _ = admin.post("/exams/{exam}/release", "")
        expect ann.get("{sitting}/result").int_at("points") == 1
      }
    }
  })
}

fn add_two_knots(admin: TestClient, right_in_a: Int, right_in_b: Int) -> Reply {
  _ = send_question(admin, QuestionBody { prompt: "Knot A?", correct: right_in_a })
  send_question(admin, QuestionBody { prompt: "Knot B?", correct: right_in_b })
}
