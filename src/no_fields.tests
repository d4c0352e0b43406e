// A write that takes no fields refuses any that it's sent.
import server/scenarios { anonymous, stored_rows }
import ./bodies { short_exam }
import ./scenes { Hall, add_exam, book, fields, is_conflict, sign_up, with_hall }
import ./writes { every_write }

test "a step that can't be undone isn't taken if it says more than the server reads"
    with scenarios {
  with_hall(Hall { admin, pat, ann, questions, .. } => {
    exam = add_exam(admin, short_exam("knots", 2))
    expect admin.put("/exams/{exam}/pass-mark", `{"percent":50}`).status() == 200
    (bob, cy) = (sign_up("bob"), sign_up("cy"))
    sittings = [ann, bob, cy].map(candidate => {
      sitting = book(pat, exam, candidate.name)
      expect candidate.post("{sitting}/start", "").status() == 200
      sitting
    })

    finished = [(ann, sittings[0]), (bob, sittings[1])]
    for (candidate, sitting) in finished {
      expect candidate.post("{sitting}/sections/0/finish", "").status() == 200
    }

    anns_id = ann.get(sittings[0]).text_at("id")
    (release, just_anns) = ("/exams/{exam}/release", "\{\"sittings\":[\"{anns_id}\"]}")
    expect admin.post(release, just_anns).status() == 400
    expect admin.post(release, "nonsense").status() == 400
    expect admin.post("{release}?sitting={anns_id}", "").status() == 400
    expect pat.post(release, just_anns).status() == 403
    expect pat.post("{release}?sitting={anns_id}", "").status() == 403
    for (candidate, sitting) in finished {
      expect is_conflict(candidate.get("{sitting}/result"), "not_released")
    }

    question = "/questions/{questions[0]}"
    expect admin.post("{question}/withdraw", "\{\"exam\":\"{exam}\"}").status() == 400
    expect admin.post("{question}/withdraw?exam={exam}", "").status() == 400
    expect admin.get(question).text_at("status") == "active"

    cys = sittings[2]
    expect cy.post("{cys}/sections/0/finish", `{"answers":[0]}`).status() == 400
    expect pat.post("{cys}/pause", `{"minutes":5}`).status() == 400
    expect pat.put("{cys}/hold", `{"held":false}`).status() == 400
    expect cy.get(cys).text_at("status") == "in_section"

    counts = admin.post(release, `{}`)
    expect counts.status() == 200 and fields(counts, "", "released held unfinished") == "2 0 1"
    expect cy.post("{cys}/sections/0/finish", "").status() == 200
    expect admin.post(release, "").int_at("released") == 1
  })
}

const not_empty: List<Text> = [
  `{"a":1}`,
  `{"a":null}`,
  `{"":{}}`,
  `[]`,
  `null`,
  `0`,
  `""`,
  `{}{}`,
  `{`,
  "a=1",
  " ",
]

// This finds a new route by itself.
test "every write refuses what it doesn't read, but only once the caller's role is right"
    with scenarios {
  set_time_limit(120s)
  no_fields = each("", `{}`, " \{ }\n")
  with_hall(hall => {
    for write in every_write(hall) {
      (route, method, path) = (write.route, write.method(), write.path)
      wrong_role = if write.by.name == "ann" { hall.pat } else { hall.ann }
      takes_fields = not write.body.is_empty()
      stray = if takes_fields { "\{\"a\":1,{write.body[1..]}" } else { `{"a":1}` }
      expect (route, anonymous().call(method, path, stray).status()) == (route, 401)

      // An answer's body has always been read before its caller's role.
      if route != "PUT /sittings/:id/sections/:section/answers/:place" {
        expect (route, wrong_role.call(method, path, stray).status()) == (route, 403)
      }

      saved = stored_rows()
      for body in not_empty + [stray] {
        expect (route, body, write.by.call(method, path, body).status()) == (route, body, 400)
      }

      expect write.by.call(method, path, "a=1", :form).status() == 400
      expect stored_rows() == saved
      expect write.by.call(method, path, if takes_fields { write.body } else { no_fields }).status()
        < 300
    }

    expect hall.ann.post("/logout", `{"a":1}`).status() == 204
  })
}

test "a finish ignores a query, and its body is judged after the role and before the sitting"
    with scenarios {
  with_hall(plan: short_exam("knots", 1), Hall { admin, pat, ann, questions, sitting, .. } => {
    bob = sign_up("bob")
    _ = ann.post("{sitting}/start", "")
    finish = "{sitting}/sections/0/finish"
    expect pat.post(finish, `{"a":1}`).status() == 403
    expect bob.post(finish, `{"a":1}`).status() == 400
    expect bob.post(finish, "").status() == 404

    answer = "{sitting}/sections/0/answers/0"
    expect pat.put(answer, `{"a":1,"choice":0}`).status() == 400
    expect pat.put(answer, `{"choice":0}`).status() == 403

    finished = ann.post("{finish}?answers=0", "")
    expect finished.status() == 200 and finished.text_at("status") == "finished"
    expect admin.post("/questions/{questions[0]}/withdraw?", "").status() == 204
  })
}

test "a candidate's path that can't be read gets 404, whatever the role or the body"
    with scenarios {
  with_hall(Hall { pat, ann, sitting, .. } => {
    for client in [ann, pat] {
      for body in ["", `{"a":1}`] {
        expect client.post("{sitting}/sections/first/finish", body).status() == 404
        expect client.post("{sitting}/sections/-1/end-break", body).status() == 404
        expect client.call("DELETE", "{sitting}/sections/0/answers/first", body).status() == 404
      }
    }
  })
}

test "a candidate who joins the staff can repeat her finish, but not with a body" with scenarios {
  with_hall(Hall { admin, ann, sitting, .. } => {
    _ = ann.post("{sitting}/start", "")
    (with_key, finish) =
      (ann.with_header("idempotency-key", "finish"), "{sitting}/sections/0/finish")
    first = with_key.post(finish, `{}`)
    expect admin.put("/members/ann/role", `{"role":"proctor"}`).status() == 204

    again = with_key.post(finish, `{}`)
    expect again.status() == 200 and again.body == first.body
    expect with_key.post(finish, `{"a":1}`).status() == 403
    expect ann.with_slow_body(10s).post(finish, `{"a":1}`).status() == 403
    expect ann.post(finish, " ".repeat(300_000)).status() == 413
  })
}
