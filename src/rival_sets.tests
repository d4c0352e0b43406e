// Banks in which one set of questions gives away all of another. slow/marked_bank.stet has the
// largest bank.
import server/scenarios { TestClient }
import ./bodies { QuestionBody, short_exam }
import ./scenes {
  add_question, book, is_conflict, log_in, send_exam, send_question, sign_up, with_server,
}

// Adds `free` questions with no marks among them, and returns their ids. Then adds nine sets of
// variants, each of which gives away all of those and the rest of its own set.
fn add_rival_sets(admin: TestClient, free: Size, variants: Size) -> List<Text> {
  ids = List.filled_by(free, i => add_question(admin, "knots", "Knot {i}?"))
  for set in 0..9 {
    var given_away = copy ids
    for variant in 0..variants {
      body = QuestionBody { prompt: "Rival {set}.{variant}?", gives_away: given_away }
      given_away.push(send_question(admin, body).text_at("id"))
    }
  }

  ids
}

test "forty candidates get varied papers, and still get one after a withdrawal" with scenarios {
  set_time_limit(120s)
  with_server(() => {
    admin = log_in("admin")
    ids = add_rival_sets(admin, free: 20, variants: 3)
    added = List.filled_by(40, _ => send_exam(admin, short_exam("knots", 10)))
    expect added.count(it => it.status() == 201) == 40

    exam = added[0].text_at("id")
    candidates = List.filled_by(40, at => sign_up("seat{at}"))
    var papers = Map<List<Text>, Int>(), retakes = List<Text>()
    for candidate in candidates {
      sitting = book(admin, exam, candidate.name)
      expect candidate.post("{sitting}/start", "").status() == 200
      seen = candidate.get("{sitting}/sections/0")
      papers.increment(List.filled_by(10, at => seen.text_at("questions.{at}.prompt")).sorted())
      expect candidate.post("{sitting}/sections/0/finish", "").status() == 200
      retakes.push(book(admin, exam, candidate.name))
    }

    expect papers.all((_, count) => count < 3)
    expect admin.post("/questions/{ids[0]}/withdraw", "").status() == 204
    for at, candidate in candidates {
      expect candidate.post("{retakes[at]}/start", "").status() == 200
    }
  })
}

test "a plan that only one set of questions meets is always accepted" with scenarios {
  set_time_limit(120s)
  with_server(() => {
    admin = log_in("admin")
    _ = add_rival_sets(admin, free: 10, variants: 1)
    for _ in 0..100 {
      expect send_exam(admin, short_exam("knots", 10)).status() == 201
    }

    refused = send_exam(admin, short_exam("knots", 11))
    expect is_conflict(refused, "no_paper")
  })
}
