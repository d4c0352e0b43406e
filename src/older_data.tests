// Data from before a candidate was limited to one sitting at a time, before pass marks, and before
// the admin's password could be changed.
import tasks
import server/http
import server/members
import server/rules
import server/saved_state { Tx }
import server/scenarios { TestClient, anonymous, wait }
import server/store
import server/verbs { Verbs }
import ./bank { Bank, Content, Question }
import ./bodies { short_exam }
import ./main
import ./paper { Item, Paper, Papers }
import ./samples { paper_of, question, section }
import ./scenes {
  admin_settings, book_new_exam, choose, fields, hire, is_conflict, log_in, set_key, sign_up,
}
import ./sitting { Sitting, Sittings }
import ./state { Answers, Exam }
import ./timer { Timer }

// The tables as they then were, with no rules, since today's won't save a second start.
data Unruled {
  questions: Bank = store.Table(),
  exams: store.Table<Text, Exam> = store.Table(),
  sittings: Sittings = store.Table(),
  papers: Papers = store.Table(),
  answers: Answers = store.Table(),
}

Unruled is store.Tables

Unruled is saved_state.Stored {
  keeps_members = true
  fn rules(_before: Unruled, _after: Unruled, edit _tx: Tx) {}
}

const unruled = saved_state.Database<Unruled>.new()

// Saves Ann with sitting "a" paused, "b" in its section and "c" waiting. She has finished "d", in
// which she got k1 and k2 right and missed k3, and k2 has been withdrawn. She has also finished
// "e" and "f", and chose the bank's choice 1 for their lone question, k4. The question t1 has two
// choices that look the same.
fn save_older_data() {
  with saved_state.Store = unruled.open() {
    // This only adds staff, so the test makes her a candidate.
    members.add_admin_from_env("CANDIDATE", "CANDIDATE_PASSWORD", unruled)
    unruled.change(rules.no_caller(), (tables, tx) => {
      ann = tx.members.any_by_name("ann") else panic("she was just added")
      exam = Exam { title: "Sea", plan: [section([("k", 1)])], spare: paper_of("k1") }
      tables.questions.insert("k1", question("k1"))
      for (id, pace) in [("a", timer.Pace.paused), ("b", :running(tx.now)), ("c", :waiting)] {
        clocks = Timer { ..Timer(exam.plan), pace }
        tables.exams.insert(id, exam)
        tables.sittings.insert(id, Sitting {
          exam: id,
          candidate: ann.id,
          candidate_name: "ann",
          timer: clocks,
        })

        if pace is not :waiting { tables.papers.insert(id, exam.spare) }
      }

      longer = Exam { title: "Sea", plan: [section([("k", 3)])], spare: paper_of("k1 k2 k3") }
      tables.questions.insert("k2", Question { ..question("k2"), status: :withdrawn })
      tables.questions.insert("k3", question("k3"))
      tables.exams.insert("d", longer)
      tables.papers.insert("d", longer.spare)
      for place in 0..2 { tables.answers.insert(("d", 0, place), 0) }
      tables.sittings.insert("d", Sitting {
        exam: "d",
        candidate: ann.id,
        candidate_name: "ann",
        timer: Timer { left: [0, 0], pace: :running(tx.now) },
      })

      content = Content { ..question("t1").content, choices: ["a", "a "] }
      tables.questions.insert("t1", Question { content })

      tables.questions.insert("k4", question("k4"))
      for (id, order, answer) in [("e", [u8(1), 2, 0], 0), ("f", [0, 2, 1], 2)] {
        tables.exams.insert(id, exam)
        tables.papers.insert(id, Paper {
          sections: [[Item { question: "k4", order: copy order[..] }]],
        })

        tables.answers.insert((id, 0, 0), answer)
        tables.sittings.insert(id, Sitting {
          exam: id,
          candidate: ann.id,
          candidate_name: "ann",
          timer: Timer { left: [0, 0], pace: :running(tx.now) },
        })
      }
    })
  }
}

fn older_program_or_server() -> u8 {
  if Env.get("CANDIDATE") is none { return main.main() }
  save_older_data() catch failure { panic("{failure}") }
  0
}

// The scene is given a proctor and Ann.
fn with_older_data(scene: fn(TestClient, TestClient)) {
  scenarios.run(older_program_or_server, autostart: false, settings: admin_settings, () => {
    expect scenarios.run_command("CANDIDATE=ann CANDIDATE_PASSWORD='ann password'").exit_code == 0
    scenarios.start([])
    expect log_in("admin").put("/members/ann/role", `{"role":"candidate"}`).status() == 204
    scene(hire("pat", "proctor"), log_in("ann"))
  })
}

test "two sittings that were saved as under way both carry on, and hold up a third" with scenarios {
  order = each(["/sittings/a", "/sittings/b"], ["/sittings/b", "/sittings/a"])
  with_older_data((pat, ann) => {
    expect ann.get("/sittings/a").text_at("status") == "paused"
    expect choose(ann, "/sittings/b", 0, 0, 1).status() == 204
    expect pat.post("/sittings/a/resume", "").text_at("status") == "in_section"
    for sitting in order {
      expect ann.post("{sitting}/start", "").text_at("status") == "in_section"
      expect choose(ann, sitting, 0, 0, 2).status() == 204
      expect pat.post("{sitting}/sections/0/extra-time", `{"minutes":1}`).status() == 200
      expect pat.post("{sitting}/pause", "").status() == 200
    }

    for sitting in order {
      expect ann.post("/sittings/c/start", "").text_at("error") == "another_sitting"
      expect pat.post("{sitting}/resume", "").status() == 200
      wait(16m)
      expect ann.get(sitting).text_at("status") == "finished"
    }

    expect ann.post("/sittings/c/start", "").status() == 200
  })
}

test "an older sitting isn't released, and a hold that races its release wins or is refused"
    with scenarios {
  set_time_limit(120s)
  with_older_data((pat, ann) => {
    admin = log_in("admin")
    expect pat.get("/exams/d").json_at("pass_mark") == "null"
    expect is_conflict(ann.get("/sittings/d/result"), "not_released")
    expect admin.put("/exams/d/pass-mark", `{"percent":50}`).status() == 200

    (hold, release) = simulate(only: [], () => {
      tasks.all(() => pat.put("/sittings/d/hold", ""), () => admin.post("/exams/d/release", ""))
    })

    is_held = hold.status() == 204
    expect is_held or is_conflict(hold, "released")
    expect release.int_at("released") == if is_held { 0 } else { 1 }
    expect ann.get("/sittings/d/result").status() == if is_held { 409 } else { 200 }
  })
}

test "an older withdrawal is in no history, even if it's sent again" with scenarios {
  with_older_data((_, ann) => {
    admin = log_in("admin")
    _ = (admin.put("/exams/d/pass-mark", `{"percent":60}`), admin.post("/exams/d/release", ""))
    for id in ["k2", "k3"] {
      expect admin.post("/questions/{id}/withdraw", "").status() == 204
    }

    hers = ann.get("/sittings/d/result")
    expect hers.int_at("history.size") == 2
    expect fields(hers, "history.0.", "points out_of passed") == "1 2 false"
    expect fields(hers, "history.1.", "points out_of passed") == "1 1 true"
  })
}

test "an older question's key can be corrected, in every exam that drew it" with scenarios {
  with_older_data((_, _) => {
    admin = log_in("admin")
    for id in ["e", "f"] {
      expect fields(admin.get("/sittings/{id}/score"), "score.", "points out_of") == "0 1"
    }

    expect set_key(admin, "k4", 1).status() == 200
    for id in ["e", "f"] {
      expect fields(admin.get("/sittings/{id}/score"), "score.", "points out_of") == "1 1"
    }

    expect is_conflict(set_key(admin, "k2", 1), "withdrawn")
  })
}

test "an older question whose choices look the same is still drawn, scored and corrected"
    with scenarios {
  with_older_data((_, _) => {
    (admin, bob) = (log_in("admin"), sign_up("bob"))
    sitting = book_new_exam(admin, "bob", short_exam("t", 1))
    expect bob.post("{sitting}/start", "").status() == 200
    shown = bob.get("{sitting}/sections/0").json_at("questions.0.choices")
    spaced = [`["a ","a"]`, `["a","a "]`].find(shown) else panic("the choices have changed")
    expect choose(bob, sitting, 0, 0, spaced).status() == 204
    expect bob.post("{sitting}/sections/0/finish", "").status() == 200

    expect fields(admin.get("{sitting}/score"), "score.", "points out_of") == "0 1"
    expect set_key(admin, "t1", 1).status() == 200
    expect fields(admin.get("{sitting}/score"), "score.", "points out_of") == "1 1"
  })
}

test "two corrections that race a release leave a history that one order explains" with scenarios {
  set_time_limit(120s)
  with_older_data((_, ann) => {
    admin = log_in("admin")
    expect admin.put("/exams/e/pass-mark", `{"percent":100}`).status() == 200
    (to_hers, to_other, release) = simulate(
      only: [],
      () => tasks.all(
        () => set_key(admin, "k4", 1),
        () => set_key(admin, "k4", 2),
        () => admin.post("/exams/e/release", ""),
      ),
    )

    expect to_hers.int_at("correct") == 1 and to_other.int_at("correct") == 2
    expect release.int_at("released") == 1
    hers = ann.get("/sittings/e/result")
    points = List.filled_by(hers.int_at("history.size"), at => hers.int_at("history.{at}.points"))
    is_right = admin.get("/questions/k4").int_at("correct") == 1
    possible: List<List<Int>> = if is_right { [[1], [0, 1]] } else { [[0], [1, 0], [0, 1, 0]] }
    expect possible.has(points) and points.last() == hers.int_at("points")
    expect hers.json_at("passed") == "{points.has(1)}"
  })
}

// Serves just logins, after adding the admin as every earlier version did.
fn serve_older_logins() {
  with saved_state.Store = unruled.open() {
    members.add_admin_from_env("ADMIN_NAME", "ADMIN_PASSWORD", unruled, role: 4)
    http.serve(
      "127.0.0.1",
      scenarios.port,
      http.Config {},
      request => members.identify_caller(request, unruled.members()),
      http.coded_errors,
      router => router.with(members.slow, group => group.write("POST /login", log_in_to_older)),
      store: unruled.upkeep(),
    )
  }
}

fn log_in_to_older(_: http.Anyone<http.NoLimit>, request: http.Request) -> http.Response {
  members.log_in_by_name(request, unruled)
}

fn older_logins_or_server() -> u8 {
  if Env.get("BUILD") != "older" { return main.main() }
  serve_older_logins() catch failure { panic("{failure}") }
  0
}

test "a new password at the first start on older data shuts out the old one and its tokens"
    with scenarios {
  scenarios.run(older_logins_or_server, settings: admin_settings + ["BUILD=older"], () => {
    admin = log_in("admin")
    scenarios.start(["BUILD=newer", "ADMIN_NAME=", "ADMIN_PASSWORD="])
    expect admin.get("/questions").status() == 200

    scenarios.start(["ADMIN_NAME=admin", "ADMIN_PASSWORD=a better password"])
    expect admin.get("/questions").status() == 401
    for (password, status) in [("admin+password", 401), ("a+better+password", 200)] {
      expect anonymous().post("/login", "name=admin&password={password}", :form).status() == status
    }
  })
}
