// Data from before a candidate was limited to one sitting at a time.
import server/members
import server/rules
import server/saved_state { Tx }
import server/scenarios { wait }
import server/store
import ./bank { Bank }
import ./main
import ./paper { Papers }
import ./samples { paper_of, question, section }
import ./scenes { choose, hire, log_in }
import ./sitting { Sitting, Sittings }
import ./state { Answers, Exam }
import ./timer { Timer }

// The same tables with no rules, since today's won't save a second start.
data Unruled {
  questions: Bank = store.Table(),
  exams: store.Table<Text, Exam> = store.Table(),
  sittings: Sittings = store.Table(),
  papers: Papers = store.Table(),
  answers: Answers = store.Table(),
}

Unruled is store.Tables

Unruled is saved_state.Stored {
  keeps_members = true
  fn rules(_before: Unruled, _after: Unruled, edit _tx: Tx) {}
}

const unruled = saved_state.Database<Unruled>.new()

// Saves Ann with sitting "a" paused, "b" in its section and "c" waiting.
fn save_older_data() {
  with saved_state.Store = unruled.open() {
    // This only adds staff, so the test makes her a candidate.
    members.add_admin_from_env("CANDIDATE", "CANDIDATE_PASSWORD", unruled)
    unruled.change(rules.no_caller(), (tables, tx) => {
      ann = tx.members.any_by_name("ann") else panic("she was just added")
      exam = Exam { title: "Sea", plan: [section([("k", 1)])], spare: paper_of("k1") }
      tables.questions.insert("k1", question("k1"))
      for (id, pace) in [("a", timer.Pace.paused), ("b", :running(tx.now)), ("c", :waiting)] {
        clocks = Timer { ..Timer(exam.plan), pace }
        tables.exams.insert(id, exam)
        tables.sittings.insert(id, Sitting {
          exam: id,
          candidate: ann.id,
          candidate_name: "ann",
          timer: clocks,
        })

        if pace is not :waiting { tables.papers.insert(id, exam.spare) }
      }
    })
  }
}

fn older_program_or_server() -> u8 {
  if Env.get("CANDIDATE") is none { return main.main() }
  save_older_data() catch failure { panic("{failure}") }
  0
}

test "two sittings that were saved as under way both carry on, and hold up a third" with scenarios {
  order = each(["/sittings/a", "/sittings/b"], ["/sittings/b", "/sittings/a"])
  scenarios.run(older_program_or_server, autostart: false, settings: scenes.admin_settings, () => {
    expect scenarios.run_command("CANDIDATE=ann CANDIDATE_PASSWORD='ann password'").exit_code == 0
    scenarios.start([])
    expect log_in("admin").put("/members/ann/role", `{"role":"candidate"}`).status() == 204
    (pat, ann) = (hire("pat", "proctor"), log_in("ann"))
    expect ann.get("/sittings/a").text_at("status") == "paused"
    expect choose(ann, "/sittings/b", 0, 0, 1).status() == 204
    expect pat.post("/sittings/a/resume", "").text_at("status") == "in_section"
    for sitting in order {
      expect ann.post("{sitting}/start", "").text_at("status") == "in_section"
      expect choose(ann, sitting, 0, 0, 2).status() == 204
      expect pat.post("{sitting}/sections/0/extra-time", `{"minutes":1}`).status() == 200
      expect pat.post("{sitting}/pause", "").status() == 200
    }

    for sitting in order {
      expect ann.post("/sittings/c/start", "").text_at("error") == "another_sitting"
      expect pat.post("{sitting}/resume", "").status() == 200
      wait(16m)
      expect ann.get(sitting).text_at("status") == "finished"
    }

    expect ann.post("/sittings/c/start", "").status() == 200
  })
}
