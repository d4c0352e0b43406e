import server/scenarios { kill, move_clock, start, wait }
import ./scenes { Hall, choose, with_hall }

test "a section that closed unattended stays closed when the clock is set back" with scenarios {
  with_hall(Hall { ann, sitting, .. } => {
    _ = ann.post("{sitting}/start", "")
    wait(11m)
    move_clock(-8m)
    expect choose(ann, sitting, 0, 0, 0).text_at("error") == "closed"
    expect ann.get(sitting).text_at("status") == "on_break"
  })
}

test "so does one that closed while the server was down" with scenarios {
  with_hall(Hall { ann, sitting, .. } => {
    _ = ann.post("{sitting}/start", "")
    kill()
    wait(1h)
    start([])
    expect choose(ann, sitting, 0, 0, 0).text_at("error") == "closed"

    wait(5s)
    move_clock(-1h)
    expect ann.get(sitting).text_at("status") == "finished"
  })
}
