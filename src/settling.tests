import tasks
import server/scenarios { Reply, served_routes, set_disk_fault, wait }
import ./scenes { Hall, book, book_new_exam, choose, sign_up, with_hall }

test "a section isn't shown while a pause that came before it is still being saved" with scenarios {
  with_hall(Hall { pat, ann, sitting, .. } => {
    _ = ann.post("{sitting}/start", "")
    wait(15m - 1s)
    set_disk_fault(:slow(3s))
    (paused, seen) = tasks.all(
      () => pat.post("{sitting}/pause", ""),
      () => {
        wait(2s)
        ann.get("{sitting}/sections/1")
      },
    )

    expect paused.int_at("sections.0.break_left_ms") > 0
    expect not seen.contains("Sail A?")
    expect seen.text_at("error") == "paused"
  })
}

// What a reply says of a sitting, apart from the times, which keep moving.
fn gist(reply: Reply) -> List<Text> {
  reply.body.split(',').filter(field => not field.contains("_ms")).map(field => "{field}")
}

test "no read runs ahead of a change that's still being saved" with scenarios {
  set_time_limit(120s)
  last_change = each("pause", "extra time", "answer")
  with_hall(Hall { admin, pat, ann, exam, sitting, .. } => {
    _ = ann.post("{sitting}/start", "")
    reads = served_routes().filter(((method, _)) => method == "GET").flat_map(((_, pattern)) => {
      path = pattern
        .replace("/sittings/:id", sitting)
        .replace("/exams/:id", "/exams/{exam}")
        .replace(":section", "1")

      [ann, admin].map(client => client.new_request("GET", path, ""))
    })

    // The change comes in the sitting's last second, and the reads just after it would have ended.
    wait(35m - 1s)
    set_disk_fault(:slow(3s))
    (changed, meanwhile) = tasks.all(
      () => match last_change {
        "pause" => pat.post("{sitting}/pause", "")
        "extra time" => pat.post("{sitting}/sections/1/extra-time", `{"minutes":5}`)
        else => choose(ann, sitting, 1, 0, 0)
      },
      () => {
        wait(2s)
        tasks.map_index(reads.size, at => reads[at].send())
      },
    )

    expect changed.status() < 300
    for at, request in reads { expect gist(meanwhile[at]) == gist(request.send()) }
  })
}

test "a full disk doesn't stop a sitting from being read once its section has closed"
    with scenarios {
  with_hall(Hall { ann, sitting, .. } => {
    _ = ann.post("{sitting}/start", "")
    set_disk_fault(:full)
    wait(11m)
    expect ann.get(sitting).text_at("status") == "on_break"
  })
}

test "while an end can't be saved, only reads of that sitting are put off" with scenarios {
  with_hall(Hall { pat, ann, exam, sitting, .. } => {
    bo = sign_up("bo")
    his = book(pat, exam, "bo")
    _ = ann.post("{sitting}/start", "")
    wait(10m - 1s)
    _ = bo.post("{his}/start", "")
    set_disk_fault(:slow(15s))
    wait(2s)
    expect bo.get("{his}/sections/0").status() == 200 and ann.get(sitting).status() == 503

    set_disk_fault(:ok)
    expect ann.get(sitting).text_at("status") == "on_break"
  })
}

test "and so is a start of that candidate's next one, which costs no time" with scenarios {
  with_hall(Hall { admin, ann, sitting, .. } => {
    next = book_new_exam(admin, "ann")
    _ = ann.post("{sitting}/start", "")
    wait(35m - 1s)
    set_disk_fault(:slow(15s))
    wait(2s)
    expect ann.post("{next}/start", "").status() == 503

    set_disk_fault(:ok)
    expect ann.post("{next}/start", "").int_at("sections.0.left_ms") == 600_000
  })
}
