import tasks
import server/scenarios { kill, move_clock, set_disk_fault, start, wait }
import ./scenes { Hall, choose, with_hall }

test "a section that closed unattended stays closed when the clock is set back" with scenarios {
  with_hall(Hall { ann, sitting, .. } => {
    _ = ann.post("{sitting}/start", "")
    wait(11m)
    move_clock(-8m)
    expect choose(ann, sitting, 0, 0, 0).text_at("error") == "closed"
    expect ann.get(sitting).text_at("status") == "on_break"
  })
}

test "so does one that closed while the server was down" with scenarios {
  with_hall(Hall { ann, sitting, .. } => {
    _ = ann.post("{sitting}/start", "")
    kill()
    wait(1h)
    start([])
    expect choose(ann, sitting, 0, 0, 0).text_at("error") == "closed"

    wait(5s)
    move_clock(-1h)
    expect ann.get(sitting).text_at("status") == "finished"
  })
}

test "a section isn't shown while a pause that came before it is still being saved" with scenarios {
  with_hall(Hall { pat, ann, sitting, .. } => {
    _ = ann.post("{sitting}/start", "")
    wait(15m - 1s)
    set_disk_fault(:slow(3s))
    (paused, seen) = tasks.all(
      () => pat.post("{sitting}/pause", ""),
      () => {
        wait(2s)
        ann.get("{sitting}/sections/1")
      },
    )

    expect paused.int_at("sections.0.break_left_ms") > 0
    expect not seen.contains("Sail A?")
    expect seen.text_at("error") == "paused"
  })
}
