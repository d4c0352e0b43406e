// A candidate has one sitting under way at a time.
import tasks
import server/scenarios { kill, wait }
import ./bodies { short_exam }
import ./scenes {
  Hall, add_exam, add_question, book, book_new_exam, is_conflict, sign_up, with_hall,
}

test "a paused candidate can't read her question in another exam" with scenarios {
  with_hall(Hall { admin, pat, ann, sitting, .. } => {
    other = book_new_exam(admin, "ann")
    _ = ann.post("{sitting}/start", "")
    expect pat.post("{sitting}/pause", "").text_at("status") == "paused"

    refused = ann.post("{other}/start", "")
    expect not ann.get("{other}/sections/0").contains("Knot A?")
    expect is_conflict(refused, "another_sitting")
  })
}

test "a second sitting waits, with all its time, until she has finished the first" with scenarios {
  with_hall(Hall { admin, pat, ann, sitting, .. } => {
    for i in 0..5 { _ = add_question(admin, "tides", "Tide {i}?") }
    (bob, exam) = (sign_up("bob"), add_exam(admin, short_exam("tides", 3)))
    other = book(pat, exam, "ann")
    his = book(pat, exam, "bob")
    for (client, step, status) in [
      (ann, "start", "in_section"),
      (pat, "pause", "paused"),
      (pat, "resume", "in_section"),
      (ann, "sections/0/finish", "on_break"),
      (ann, "sections/0/end-break", "in_section"),
    ] {
      expect client.post("{sitting}/{step}", "").text_at("status") == status
      expect is_conflict(ann.post("{other}/start", ""), "another_sitting")
      seen = ann.get(other)
      expect seen.text_at("status") == "waiting"
      expect seen.json_at("sections") == `[{"title":"All","left_ms":60000,"break_left_ms":0}]`
      expect ann.get("{other}/sections/0").text_at("error") == "not_started"
      expect ann.post("{sitting}/start", "").text_at("status") == status
    }

    expect bob.post("{his}/start", "").status() == 200
    _ = ann.post("{sitting}/sections/1/finish", "")
    started = ann.post("{other}/start", "")
    expect started.text_at("status") == "in_section"
    expect started.int_at("sections.0.left_ms") == 60_000

    questions = ann.get("{other}/sections/0").json_at("questions")
    expect ann.post("{sitting}/start", "").text_at("status") == "finished"
    expect ann.post("{other}/start", "").status() == 200
    expect ann.get("{other}/sections/0").json_at("questions") == questions
  })
}

test "it can start as soon as the first has run out, extra time and all" with scenarios {
  is_extended = each(false, true)
  with_hall(Hall { admin, pat, ann, sitting, .. } => {
    first = book_new_exam(admin, "ann", short_exam("knots", 1))
    _ = ann.post("{first}/start", "")
    if is_extended {
      expect pat.post("{first}/sections/0/extra-time", `{"minutes":1}`).status() == 200
    }

    wait(if is_extended { 119s } else { 59s })
    expect is_conflict(ann.post("{sitting}/start", ""), "another_sitting")
    wait(2s)
    expect ann.post("{sitting}/start", "").status() == 200
  })
}

test "nor can it slip in while a last-second pause of the first is being saved" with scenarios {
  with_hall(Hall { admin, pat, ann, sitting, .. } => {
    first = book_new_exam(admin, "ann", short_exam("knots", 1))
    _ = ann.post("{first}/start", "")
    wait(59s)
    scenarios.set_disk_fault(:slow(3s))
    (paused, second) = tasks.all(
      () => pat.post("{first}/pause", ""),
      () => {
        wait(2s)
        ann.post("{sitting}/start", "")
      },
    )

    expect paused.text_at("status") == "paused" and is_conflict(second, "another_sitting")
  })
}

test "of five starts that are sent together, just one is accepted" with scenarios {
  set_time_limit(120s)
  with_hall(Hall { admin, pat, ann, sitting, .. } => {
    sittings = List.filled_by(4, _ => book_new_exam(admin, "ann")) + [sitting]
    replies =
      simulate(only: [], () => tasks.map_index(5, at => ann.post("{sittings[at]}/start", "")))
    expect replies.count(it => it.status() == 200) == 1
    expect replies.count(it => is_conflict(it, "another_sitting")) == 4

    waiting = sittings.filter(it => ann.get(it).text_at("status") == "waiting")
    expect waiting.size == 4
    kill()
    scenarios.start([])
    for other in waiting {
      expect is_conflict(ann.post("{other}/start", ""), "another_sitting")
    }

    expect pat.delete(waiting[0]).status() == 204
  })
}
