import server/scenarios
import ./class { with_class }
import ./scenes { Hall, closing_time, with_hall }

test "a proctor holds a sitting, and only an examiner lifts the hold" with scenarios {
  with_class(class => {
    hold = "{class.dee.sitting}/hold"
    expect class.dee.client.put(hold, "").status() == 403
    expect class.score(class.dee, "release") == `"pending"`

    for _ in 0..2 { expect class.proctor.put(hold, "").status() == 204 }
    for client in [class.proctor, class.dee.client] { expect client.delete(hold).status() == 403 }
    expect class.score(class.dee, "release") == `"held"`
    expect class.score(class.ann, "release") == `"pending"`

    for _ in 0..2 { expect class.examiner.delete(hold).status() == 204 }
    expect class.score(class.dee, "release") == `"pending"`
  })
}

test "a sitting can be held from its start, and that changes no clock" with scenarios {
  with_hall(Hall { admin, pat, ann, sitting, .. } => {
    early = pat.put("{sitting}/hold", "")
    expect early.status() == 409 and early.text_at("error") == "not_started"
    expect admin.delete("{sitting}/hold").status() == 204
    expect pat.put("/sittings/other/hold", "").status() == 404
    expect admin.delete("/sittings/other/hold").status() == 404

    closes_at = closing_time(ann.post("{sitting}/start", ""), 0)
    expect pat.put("{sitting}/hold", "").status() == 204
    expect closing_time(ann.get(sitting), 0) == closes_at
    expect scenes.choose(ann, sitting, 0, 0, 0).status() == 204
  })
}

test "a candidate who joins the staff can't hold her own sitting, or lift its hold" with scenarios {
  with_class(class => {
    expect class.proctor.put("{class.dee.sitting}/hold", "").status() == 204
    expect class.admin.put("/members/dee/role", `{"role":"examiner"}`).status() == 204
    dee = scenes.log_in("dee")
    expect dee.put("{class.dee.sitting}/hold", "").status() == 403
    expect dee.delete("{class.dee.sitting}/hold").status() == 403
    expect dee.put("{class.ann.sitting}/hold", "").status() == 204
    expect class.score(class.dee, "release") == `"held"`
  })
}
