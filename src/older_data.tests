// Data from before a candidate was limited to one sitting at a time, before pass marks, and before
// the admin's password could be changed.
import server/http
import server/members
import server/rules
import server/saved_state { Tx }
import server/scenarios { TestClient, anonymous, wait }
import server/store
import server/verbs { Verbs }
import ./bank { Bank, Content, Question }
import ./bodies { short_exam }
import ./main
import ./paper { Item, Paper, Papers }
import ./samples { paper_of, question, section }
import ./scenes {
  admin_settings, book_new_exam, choose, fields, hire, is_conflict, log_in, set_key,
}
import ./sitting { Sitting, Sittings }
import ./state { Answers, Exam }
import ./timer { Timer }

// The tables as they then were, with no rules, since today's won't save a second start.
data Unruled {
  questions: Bank = store.Table(),
  exams: store.Table<Text, Exam> = store.Table(),
  sittings: Sittings = store.Table(),
  papers: Papers = store.Table(),
  answers: Answers = store.Table(),
}

Unruled is store.Tables

Unruled is saved_state.Stored {
  keeps_members = true
  fn rules(_before: Unruled, _after: Unruled, edit _tx: Tx) {}
}

const unruled = saved_state.Database<Unruled>.new()

// ## What each test finds saved

type Fixture = two_under_way | withdrawal | shared_question | same_choices

fn Unruled.fill(edit self, fixture: Fixture, ann: Str, now: Moment) {
  finished = Timer { left: [0, 0], pace: :running(now) }
  match fixture {
    // Each of Ann's sittings is named for its pace.
    :two_under_way => {
      @questions.insert("k1", question("k1"))
      fresh = Timer([section([("k", 1)])])
      @add_sitting("paused", ann, paper_of("k1"), Timer { ..fresh, pace: :paused })
      @add_sitting("running", ann, paper_of("k1"), Timer { ..fresh, pace: :running(now) })
      @add_sitting("waiting", ann, paper_of("k1"), fresh)
    }

    // She got k1 and k2 right and missed k3, and k2 has been withdrawn.
    :withdrawal => {
      for id in ["k1", "k3"] { @questions.insert(id, question(id)) }
      @questions.insert("k2", Question { ..question("k2"), status: :withdrawn })
      @add_sitting("finished", ann, paper_of("k1 k2 k3"), finished)
      for place in 0..2 { @answers.insert(("finished", 0, place), 0) }
    }

    // Two exams asked her k1, with its choices in different orders. She chose the bank's choice 1.
    :shared_question => {
      @questions.insert("k1", question("k1"))
      for (id, order, answer) in [("first", [u8(1), 2, 0], 0), ("second", [0, 2, 1], 2)] {
        drawn = Paper { sections: [[Item { question: "k1", order: copy order[..] }]] }
        @add_sitting(id, ann, drawn, finished)
        @answers.insert((id, 0, 0), answer)
      }
    }

    :same_choices => {
      content = Content { ..question("t1").content, choices: ["a", "a "] }
      @questions.insert("t1", Question { content })
    }
  }
}

// Adds a sitting of Ann's, and an exam with the same id that this paper fits.
fn Unruled.add_sitting(edit self, id: Str, ann: Str, drawn: Paper, clocks: Timer) {
  plan = section([("k", drawn.question_ids().size)])
  @exams.insert(id, Exam { title: "Sea", plan: [plan], spare: drawn })
  @sittings.insert(id, Sitting { exam: id, candidate: ann, candidate_name: "ann", timer: clocks })
  if clocks.pace is not :waiting { @papers.insert(id, drawn) }
}

fn save_older_data(fixture: Fixture) {
  with saved_state.Store = unruled.open() {
    // This only adds staff, so the test makes her a candidate.
    members.add_admin_from_env("CANDIDATE", "CANDIDATE_PASSWORD", unruled)
    unruled.change(rules.no_caller(), (tables, tx) => {
      ann = tx.members.any_by_name("ann") else panic("she was just added")
      tables.fill(fixture, ann.id, tx.now)
    })
  }
}

fn older_program_or_server() -> u8 {
  name = Env.get("FIXTURE") else return main.main()
  fixture = Fixture.from_name(name) else panic("there's no such fixture")
  save_older_data(fixture) catch failure { panic("{failure}") }
  0
}

// The scene is given the admin and Ann.
fn with_older_data(fixture: Fixture, scene: fn(TestClient, TestClient)) {
  scenarios.run(older_program_or_server, autostart: false, settings: admin_settings, () => {
    command = "FIXTURE={fixture.name} CANDIDATE=ann CANDIDATE_PASSWORD='ann password'"
    expect scenarios.run_command(command).exit_code == 0
    scenarios.start([])
    admin = log_in("admin")
    expect admin.put("/members/ann/role", `{"role":"candidate"}`).status() == 204
    scene(admin, log_in("ann"))
  })
}

// ## Sittings, results and questions

test "two sittings that were saved as under way both carry on, and hold up a third" with scenarios {
  (paused, running, waiting) = ("/sittings/paused", "/sittings/running", "/sittings/waiting")
  order = each([paused, running], [running, paused])
  with_older_data(:two_under_way, (_, ann) => {
    pat = hire("pat", "proctor")
    expect ann.get(paused).text_at("status") == "paused"
    expect choose(ann, running, 0, 0, 1).status() == 204
    expect pat.post("{paused}/resume", "").text_at("status") == "in_section"
    for sitting in order {
      expect ann.post("{sitting}/start", "").text_at("status") == "in_section"
      expect choose(ann, sitting, 0, 0, 2).status() == 204
      expect pat.post("{sitting}/sections/0/extra-time", `{"minutes":1}`).status() == 200
      expect pat.post("{sitting}/pause", "").status() == 200
    }

    for sitting in order {
      expect ann.post("{waiting}/start", "").text_at("error") == "another_sitting"
      expect pat.post("{sitting}/resume", "").status() == 200
      wait(16m)
      expect ann.get(sitting).text_at("status") == "finished"
    }

    expect ann.post("{waiting}/start", "").status() == 200
  })
}

test "an older exam has no pass mark, and its sitting can be held and then released"
    with scenarios {
  with_older_data(:withdrawal, (admin, ann) => {
    (pat, exam, sitting) = (hire("pat", "proctor"), "/exams/finished", "/sittings/finished")
    expect pat.get(exam).json_at("pass_mark") == "null"
    expect is_conflict(ann.get("{sitting}/result"), "not_released")
    expect admin.put("{exam}/pass-mark", `{"percent":50}`).status() == 200

    expect pat.put("{sitting}/hold", "").status() == 204
    expect admin.post("{exam}/release", "").int_at("released") == 0
    expect admin.delete("{sitting}/hold").status() == 204
    expect admin.post("{exam}/release", "").int_at("released") == 1
    expect ann.get("{sitting}/result").status() == 200
  })
}

test "an older withdrawal is in no history, even if it's sent again" with scenarios {
  with_older_data(:withdrawal, (admin, ann) => {
    _ = admin.put("/exams/finished/pass-mark", `{"percent":60}`)
    _ = admin.post("/exams/finished/release", "")
    for id in ["k2", "k3"] {
      expect admin.post("/questions/{id}/withdraw", "").status() == 204
    }

    hers = ann.get("/sittings/finished/result")
    expect hers.int_at("history.size") == 2
    expect fields(hers, "history.0.", "points out_of passed") == "1 2 false"
    expect fields(hers, "history.1.", "points out_of passed") == "1 1 true"
  })
}

test "a question that was withdrawn in older data can't be corrected" with scenarios {
  with_older_data(:withdrawal, (admin, _) => {
    expect is_conflict(set_key(admin, "k2", 1), "withdrawn")
  })
}

test "an older question's key can be corrected, in every exam that drew it" with scenarios {
  with_older_data(:shared_question, (admin, _) => {
    for id in ["first", "second"] {
      expect fields(admin.get("/sittings/{id}/score"), "score.", "points out_of") == "0 1"
    }

    expect set_key(admin, "k1", 1).status() == 200
    for id in ["first", "second"] {
      expect fields(admin.get("/sittings/{id}/score"), "score.", "points out_of") == "1 1"
    }
  })
}

test "an older question whose choices look the same is still drawn, scored and corrected"
    with scenarios {
  with_older_data(:same_choices, (admin, ann) => {
    sitting = book_new_exam(admin, "ann", short_exam("t", 1))
    expect ann.post("{sitting}/start", "").status() == 200
    shown = ann.get("{sitting}/sections/0").json_at("questions.0.choices")
    spaced = [`["a ","a"]`, `["a","a "]`].find(shown) else panic("the choices have changed")
    expect choose(ann, sitting, 0, 0, spaced).status() == 204
    expect ann.post("{sitting}/sections/0/finish", "").status() == 200

    expect fields(admin.get("{sitting}/score"), "score.", "points out_of") == "0 1"
    expect set_key(admin, "t1", 1).status() == 200
    expect fields(admin.get("{sitting}/score"), "score.", "points out_of") == "1 1"
  })
}

// ## The admin's password

// Serves just logins, after adding the admin as every earlier version did.
fn serve_older_logins() {
  with saved_state.Store = unruled.open() {
    members.add_admin_from_env("ADMIN_NAME", "ADMIN_PASSWORD", unruled, role: 4)
    http.serve(
      "127.0.0.1",
      scenarios.port,
      http.Config {},
      request => members.identify_caller(request, unruled.members()),
      http.coded_errors,
      router => router.with(members.slow, group => group.write("POST /login", log_in_to_older)),
      store: unruled.upkeep(),
    )
  }
}

fn log_in_to_older(_: http.Anyone<http.NoLimit>, request: http.Request) -> http.Response {
  members.log_in_by_name(request, unruled)
}

fn older_logins_or_server() -> u8 {
  if Env.get("BUILD") != "older" { return main.main() }
  serve_older_logins() catch failure { panic("{failure}") }
  0
}

test "a new password at the first start on older data shuts out the old one and its tokens"
    with scenarios {
  scenarios.run(older_logins_or_server, settings: admin_settings + ["BUILD=older"], () => {
    admin = log_in("admin")
    scenarios.start(["BUILD=newer", "ADMIN_NAME=", "ADMIN_PASSWORD="])
    expect admin.get("/questions").status() == 200

    scenarios.start(["ADMIN_NAME=admin", "ADMIN_PASSWORD=a better password"])
    expect admin.get("/questions").status() == 401
    for (password, status) in [("admin+password", 401), ("a+better+password", 200)] {
      expect anonymous().post("/login", "name=admin&password={password}", :form).status() == status
    }
  })
}
