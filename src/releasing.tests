import tasks
import server/scenarios { move_clock, start, wait }
import ./bodies { short_exam }
import ./class { usual_mark, with_class }
import ./scenes { Hall, add_exam, book, choose, closing_time, is_conflict, log_in, with_hall }

test "a proctor holds a sitting, and only an examiner lifts the hold" with scenarios {
  with_class(class => {
    hold = "{class.dee.sitting}/hold"
    expect class.dee.client.put(hold, "").status() == 403
    expect class.score(class.dee, "release") == `"pending"`

    for _ in 0..2 { expect class.proctor.put(hold, "").status() == 204 }
    for client in [class.proctor, class.dee.client] { expect client.delete(hold).status() == 403 }
    expect class.score(class.dee, "release") == `"held"`
    expect class.score(class.ann, "release") == `"pending"`

    for _ in 0..2 { expect class.examiner.delete(hold).status() == 204 }
    expect class.score(class.dee, "release") == `"pending"`
  })
}

test "a sitting can be held from its start, and that changes no clock" with scenarios {
  with_hall(Hall { admin, pat, ann, sitting, .. } => {
    early = pat.put("{sitting}/hold", "")
    expect is_conflict(early, "not_started")
    expect admin.delete("{sitting}/hold").status() == 204
    expect pat.put("/sittings/other/hold", "").status() == 404
    expect admin.delete("/sittings/other/hold").status() == 404

    closes_at = closing_time(ann.post("{sitting}/start", ""), 0)
    expect pat.put("{sitting}/hold", "").status() == 204
    expect closing_time(ann.get(sitting), 0) == closes_at
    expect choose(ann, sitting, 0, 0, 0).status() == 204
  })
}

test "a candidate who joins the staff can't hold her own sitting, or lift its hold" with scenarios {
  with_class(class => {
    expect class.proctor.put("{class.dee.sitting}/hold", "").status() == 204
    expect class.admin.put("/members/dee/role", `{"role":"examiner"}`).status() == 204
    dee = log_in("dee")
    expect dee.put("{class.dee.sitting}/hold", "").status() == 403
    expect dee.delete("{class.dee.sitting}/hold").status() == 403
    expect dee.put("{class.ann.sitting}/hold", "").status() == 204
    expect class.score(class.dee, "release") == `"held"`
  })
}

test "a release needs an examiner and a pass mark" with scenarios {
  with_class(class => {
    expect is_conflict(class.examiner.post("/exams/{class.exam}/release", ""), "no_pass_mark")
    expect class.examiner.post("/exams/other/release", "").status() == 404
    expect class.set_mark(usual_mark).status() == 200
    expect class.proctor.post("/exams/{class.exam}/release", "").status() == 403
    expect class.score(class.ann, "release") == `"pending"`
  })
}

test "a release leaves out the held and the unfinished, and is final" with scenarios {
  with_class(class => {
    _ = class.set_mark(usual_mark)
    expect class.proctor.put("{class.dee.sitting}/hold", "").status() == 204
    expect class.release() == "3 1 1"
    expect class.release() == "0 1 1"

    expect is_conflict(class.proctor.put("{class.ann.sitting}/hold", ""), "released")
    expect class.examiner.delete("{class.ann.sitting}/hold").status() == 204
    expect class.score(class.ann, "release") == `"released"`
    expect is_conflict(class.set_mark(`{"percent":50}`), "released")
    expect is_conflict(class.set_mark(`{"percent":60}`), "released")
    expect class.set_mark(usual_mark).body == usual_mark

    // Lifting a hold releases nothing, and nor does finishing.
    expect class.examiner.delete("{class.dee.sitting}/hold").status() == 204
    expect class.score(class.dee, "release") == `"pending"`
    expect class.release() == "1 0 1"
    class.eve.sit("")
    expect class.score(class.eve, "release") == `"pending"`
    expect class.release() == "1 0 0"
  })
}

test "a release of nobody leaves the mark free, and another exam's is its own" with scenarios {
  with_hall(Hall { admin, pat, ann, exam, sitting, .. } => {
    other = add_exam(admin)
    for id in [exam, other] { _ = admin.put("/exams/{id}/pass-mark", `{"percent":50}`) }
    _ = ann.post("{book(pat, other, "ann")}/start", "")
    wait(35m)

    // Her sitting is unfinished while it waits, and while it's held and paused.
    nobody = `{"released":0,"held":0,"unfinished":1}`
    expect admin.post("/exams/{exam}/release", "").body == nobody
    _ = ann.post("{sitting}/start", "")
    _ = (pat.put("{sitting}/hold", ""), pat.post("{sitting}/pause", ""))
    wait(1h)
    expect admin.post("/exams/{exam}/release", "").body == nobody

    expect admin.post("/exams/{other}/release", "").int_at("released") == 1
    expect admin.put("/exams/{exam}/pass-mark", `{"percent":60}`).status() == 200
    expect admin.put("/exams/{other}/pass-mark", `{"percent":50,"sections":[0,0]}`).status() == 200
  })
}

test "a sitting that runs out as it's released stays finished if the clock is set back"
    with scenarios {
  with_hall(Hall { admin, ann, exam, sitting, .. } => {
    _ = admin.put("/exams/{exam}/pass-mark", `{"percent":50}`)
    _ = ann.post("{sitting}/start", "")
    wait(34m)

    // The job that saves an ending is still asleep.
    move_clock(2m)
    expect admin.post("/exams/{exam}/release", "").int_at("released") == 1
    move_clock(-2m)
    expect is_conflict(choose(ann, sitting, 1, 0, 0), "closed")
  })
}

test "a release is all or none, whatever fails" with scenarios {
  set_time_limit(120s)
  with_class(class => {
    _ = class.set_mark(usual_mark)
    reply = simulate(() => class.examiner.post("/exams/{class.exam}/release", ""))
    scenarios.power_loss()
    start([])
    again = class.release()
    expect again == "0 0 1" or (again == "4 0 1" and reply.end is not :status(200))
  })
}

test "a new mark that races a release is either in time for it, or refused" with scenarios {
  set_time_limit(120s)
  with_class(class => {
    _ = class.set_mark(usual_mark)
    (lowered, counts) = simulate(
      only: [],
      () => tasks.all(() => class.set_mark(`{"percent":50}`), () => class.release()),
    )
    expect counts == "4 0 1"
    expect lowered.status() == 200 or is_conflict(lowered, "released")
    expect class.score(class.cy, "passed") == "{lowered.status() == 200}"
  })
}

test "a hold that races a release wins or is refused" with scenarios {
  set_time_limit(120s)
  with_hall(plan: short_exam("knots", 1), Hall { admin, pat, ann, exam, sitting, .. } => {
    _ = (ann.post("{sitting}/start", ""), ann.post("{sitting}/sections/0/finish", ""))
    expect admin.put("/exams/{exam}/pass-mark", `{"percent":50}`).status() == 200

    (hold, release) = simulate(only: [], () => {
      tasks.all(() => pat.put("{sitting}/hold", ""), () => admin.post("/exams/{exam}/release", ""))
    })

    is_held = hold.status() == 204
    expect is_held or is_conflict(hold, "released")
    expect release.int_at("released") == if is_held { 0 } else { 1 }
    expect ann.get("{sitting}/result").status() == if is_held { 409 } else { 200 }
  })
}
