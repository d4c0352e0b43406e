import server/scenarios { TestClient, served_routes, wait }
import ./scenes { Hall, exam_json, question_json, sign_up, with_hall }

// These make or end a session, so their replies aren't kept.
const account_routes = ["POST /join", "POST /login", "POST /logout"]

data Write { by: TestClient, route: Text, body: Text = "" }

// One request to each route that writes, in an order in which they're all accepted.
fn every_write(hall: Hall) -> List<Write> {
  Hall { admin, pat, ann, .. } = hall
  [
    Write { by: admin, route: "POST /questions", body: question_json("knots", "easy", "Knot C?") },
    Write { by: admin, route: "PUT /questions/:id/gives-away/:other" },
    Write { by: admin, route: "DELETE /questions/:id/gives-away/:other" },
    Write { by: admin, route: "PUT /questions/:id/key", body: `{"correct":2}` },
    Write { by: admin, route: "POST /questions/:id/retire" },
    Write { by: admin, route: "POST /questions/:id/withdraw" },
    Write { by: admin, route: "POST /exams", body: exam_json },
    Write { by: admin, route: "PUT /exams/:id/pass-mark", body: `{"percent":50}` },
    Write { by: pat, route: "POST /exams/:id/sittings", body: `{"candidate":"bo"}` },
    Write { by: admin, route: "PUT /members/:name/role", body: `{"role":"proctor"}` },
    Write { by: ann, route: "POST /sittings/:id/start" },
    Write { by: pat, route: "POST /sittings/:id/pause" },
    Write {
      by: pat,
      route: "POST /sittings/:id/sections/:section/extra-time",
      body: `{"minutes":1}`,
    },
    Write { by: pat, route: "POST /sittings/:id/resume" },
    Write {
      by: ann,
      route: "PUT /sittings/:id/sections/:section/answers/:place",
      body: `{"choice":0}`,
    },
    Write { by: ann, route: "DELETE /sittings/:id/sections/:section/answers/:place" },
    Write { by: ann, route: "POST /sittings/:id/sections/:section/finish" },
    Write { by: ann, route: "POST /sittings/:id/sections/:section/end-break" },
    Write { by: pat, route: "PUT /sittings/:id/hold" },
    Write { by: admin, route: "DELETE /sittings/:id/hold" },
    Write { by: admin, route: "POST /exams/:id/release" },
    Write { by: pat, route: "DELETE /sittings/:id" },
  ]
}

test "a write that's sent again gets its first reply, whatever has happened since" with scenarios {
  with_hall(hall => {
    Hall { admin, pat, questions, exam, sitting, .. } = hall
    _ = (sign_up("bo"), sign_up("cy"))
    unwanted = scenes.book(pat, exam, "cy").text_at("id")
    writes = every_write(hall)
    for (method, pattern) in served_routes() {
      route = "{method} {pattern}"
      expect method == "GET" or account_routes.has(route) or writes.any(it => it.route == route)
    }

    requests = writes.map(Write { by, route, body } => {
      (method, path) = route
        .replace("/questions/:id", "/questions/{questions[0]}")
        .replace("/exams/:id", "/exams/{exam}")
        .replace("/sittings/:id/", "{sitting}/")
        .replace(":id", unwanted)
        .replace(":other", questions[1])
        .replace(":name", "bo")
        .replace(":section", "0")
        .replace(":place", "0")
        .cut(' ')

      key = route.replace(" ", "")
      by.with_header("idempotency-key", key).new_request(method, path else panic("no path"), body)
    })

    replies = requests.map(request => request.send())
    expect replies.all(reply => reply.status() < 300)

    for id in questions { _ = admin.post("/questions/{id}/withdraw", "") }
    wait(1h)
    for at, request in requests {
      (route, again) = (writes[at].route, request.send())
      expect (route, again.status()) == (route, replies[at].status())

      // Starting again shows the time that's left now.
      expect again.body == replies[at].body or route == "POST /sittings/:id/start"
    }
  })
}
