// The routes that write, for the tests of what has to hold for all of them.
import server/scenarios { TestClient, served_routes }
import ./bodies { QuestionBody, usual_exam }
import ./scenes { Hall, book, sign_up }

// These make or end a session, so their replies aren't kept.
const account_routes = ["POST /join", "POST /login", "POST /logout"]

// `body` is empty if the route takes no fields.
pub data Write { by: TestClient, route: Text, body: Text = "", path: Text = "" }

pub fn Write.method(self) -> Str { @route.cut(' ').0 }

// One request to each route that writes, in an order in which they're all accepted. It fails if the
// server has a route that's missing here.
pub fn every_write(hall: Hall) -> List<Write> {
  Hall { pat, questions, exam, sitting, .. } = hall
  _ = (sign_up("bo"), sign_up("cy"))
  unwanted = book(pat, exam, "cy")
  writes = listed_writes(hall)
  for (method, pattern) in served_routes() {
    route = "{method} {pattern}"
    expect method == "GET" or account_routes.has(route) or writes.any(it => it.route == route)
  }

  writes.map(write => {
    path = (write.route.cut(' ').1 else panic("no path"))
      .replace("/questions/:id", "/questions/{questions[0]}")
      .replace("/exams/:id", "/exams/{exam}")
      .replace("/sittings/:id/", "{sitting}/")
      .replace("/sittings/:id", unwanted)
      .replace(":other", questions[1])
      .replace(":name", "bo")
      .replace(":section", "0")
      .replace(":place", "0")

    Write { ..write, path }
  })
}

fn listed_writes(hall: Hall) -> List<Write> {
  Hall { admin, pat, ann, .. } = hall
  [
    Write { by: admin, route: "POST /questions", body: QuestionBody {}.json() },
    Write { by: admin, route: "PUT /questions/:id/gives-away/:other" },
    Write { by: admin, route: "DELETE /questions/:id/gives-away/:other" },
    Write { by: admin, route: "PUT /questions/:id/key", body: `{"correct":2}` },
    Write { by: admin, route: "POST /questions/:id/retire" },
    Write { by: admin, route: "POST /questions/:id/withdraw" },
    Write { by: admin, route: "POST /exams", body: usual_exam().json() },
    Write { by: admin, route: "PUT /exams/:id/pass-mark", body: `{"percent":50}` },
    Write { by: pat, route: "POST /exams/:id/sittings", body: `{"candidate":"bo"}` },
    Write { by: admin, route: "PUT /members/:name/role", body: `{"role":"proctor"}` },
    Write { by: ann, route: "POST /sittings/:id/start" },
    Write { by: pat, route: "POST /sittings/:id/pause" },
    Write {
      by: pat,
      route: "POST /sittings/:id/sections/:section/extra-time",
      body: `{"minutes":1}`,
    },
    Write { by: pat, route: "POST /sittings/:id/resume" },
    Write {
      by: ann,
      route: "PUT /sittings/:id/sections/:section/answers/:place",
      body: `{"choice":0}`,
    },
    Write { by: ann, route: "DELETE /sittings/:id/sections/:section/answers/:place" },
    Write { by: ann, route: "POST /sittings/:id/sections/:section/finish" },
    Write { by: ann, route: "POST /sittings/:id/sections/:section/end-break" },
    Write { by: pat, route: "PUT /sittings/:id/hold" },
    Write { by: admin, route: "DELETE /sittings/:id/hold" },
    Write { by: admin, route: "POST /exams/:id/release" },
    Write { by: pat, route: "DELETE /sittings/:id" },
  ]
}
