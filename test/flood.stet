// One candidate floods the server with starts. Whichever sittings they're for, and however they
// end, nobody else may wait over two seconds.
import json { Json }
import tasks
import web
import ./built { add_exam, add_question, book, delete, finish, put, signed_in, start, stop }

data Refusal is Json { error: Text }

// Returns the reply's status, and then its code if it's a 409.
fn send_start(candidate: web.Client, sitting: Str) -> Text {
  sent = candidate.send("/sittings/{sitting}/start", web.Request { method: "POST" })
  :response(reply) = sent else panic("a start got no reply: {sent}")
  if reply.status != 409 { return "{reply.status}" }
  "409 {json.try_decode<Refusal>(reply.body.utf8_lossy())?.error else panic("it has no code")}"
}

// Ann opens that many connections at once, shared among her sittings, and keeps sending her start
// on each for `lasting`. Each start has to get 429 or one of the `answers`, and at least one has to
// get the first of those.
data Flood {
  name: Text,
  sittings: List<Text>,
  answers: List<Text>,
  connections: Int = 500,
  lasting: Duration = 2s,
}

fn Flood.send(self, ann: web.Client) {
  began = Clock.monotonic()
  replies = tasks
    .map_index(@connections, at => {
      var seen = Set<Text>()
      while seen.is_empty() or Clock.monotonic() - began < @lasting {
        seen.add(send_start(ann, @sittings[at % @sittings.size]))
      }

      seen.keys()
    })
    .flat_map(it => it)

  if not replies.has(@answers[0]) or not replies.all(it => it == "429" or @answers.has(it)) {
    panic("in {@name}, Ann got {Set.of(replies).keys()}")
  }
}

// A second into the flood, Bob starts the exam and Cy is booked for it. Returns the longer wait.
fn wait_behind(flood: Flood, hall: Hall, exam: Str) -> Duration {
  Hall { admin, ann, bob } = hall
  his = book(admin, exam, "bob")
  (_, (to_start, _), (to_book, cys)) = tasks.all(
    () => flood.send(ann),
    () => a_second_later(() => send_start(bob, his)),
    () => a_second_later(() => book(admin, exam, "cy")),
  )

  Console.print("behind {flood.name}, a start took {to_start} and a booking {to_book}")
  finish(bob, his)
  delete(admin, "/sittings/{cys}")
  max(to_start, to_book)
}

// Returns how long the request took, and its result.
fn a_second_later<E>(request: fn() -> Text fails E) -> (Duration, Text) {
  _ = tasks.sleep(1s)
  sent = Clock.monotonic()
  reply = request()
  (Clock.monotonic() - sent, reply)
}

data Hall { admin: web.Client, ann: web.Client, bob: web.Client }

fn open_hall() -> Hall {
  _ = signed_in("cy", is_new: true)
  Hall {
    admin: signed_in("admin", is_new: false),
    ann: signed_in("ann", is_new: true),
    bob: signed_in("bob", is_new: true),
  }
}

fn flood_a_tiny_bank() -> Duration {
  server = start(data: "tiny")
  hall = open_hall()
  Hall { admin, ann, .. } = hall
  flags = List.filled_by(3, _ => add_question(admin, "flags"))
  _ = add_question(admin, "tides")
  hers = book(admin, add_exam(admin, [("flags", 2)]), "ann")
  for at in 0..3 {
    put(admin, "/questions/{flags[at]}/gives-away/{flags[(at + 1) % 3]}")
  }

  burst = Flood {
    name: "8,000 starts that find no paper",
    sittings: [hers],
    answers: ["409 no_paper"],
    connections: 8_000,
    lasting: 0s,
  }

  waited = wait_behind(burst, hall, add_exam(admin, [("tides", 1)]))
  delete(admin, "/questions/{flags[0]}/gives-away/{flags[1]}")
  if send_start(ann, hers) != "200" { panic("Ann was shut out") }
  stop(server)
  waited
}

// After a burst, this tries each way that a start can end, and keeps up the flood.
fn flood_the_largest_bank() -> List<Duration> {
  server = start(data: "largest")
  hall = open_hall()
  Hall { admin, ann, .. } = hall
  flags = List.filled_by(2, _ => add_question(admin, "flags"))
  _ = tasks.map_index(24_999, max_tasks: 64, _ => {
    add_question(admin, "knots", [add_question(admin, "knots")])
  })

  unmeetable = book_exams(admin, [("knots", 60), ("flags", 2)])
  put(admin, "/questions/{flags[0]}/gives-away/{flags[1]}")
  (exam, others) = (add_exam(admin, [("knots", 60)]), book_exams(admin, [("knots", 60)]))
  hers = book(admin, exam, "ann")
  (dee, dees) = (signed_in("dee", is_new: true), book(admin, exam, "dee"))

  burst = Flood {
    name: "2,000 first starts",
    sittings: [hers],
    answers: ["200"],
    connections: 2_000,
    lasting: 0s,
  }

  behind_burst = wait_behind(burst, hall, exam)
  finish(ann, hers)
  waits = [
    Flood { name: "repeats of a start", sittings: [hers], answers: ["200"] },
    Flood { name: "starts of another's sitting", sittings: [dees], answers: ["404"] },
    Flood { name: "starts that find no paper", sittings: unmeetable, answers: ["409 no_paper"] },
    Flood { name: "rival starts", sittings: others, answers: ["200", "409 another_sitting"] },
  ].map(flood => wait_behind(flood, hall, exam))

  replies = tasks.map_index(10, _ => send_start(dee, dees))
  if replies.any(it => it != "200") { panic("Dee got {replies}") }
  stop(server)
  waits + [behind_burst]
}

// Books Ann for 50 exams that have this plan.
fn book_exams(admin: web.Client, counts: [(Str, Int)]) -> List<Text> {
  tasks.map_index(50, _ => book(admin, add_exam(admin, counts), "ann"))
}

fn main() {
  waits = flood_the_largest_bank() + [flood_a_tiny_bank()]
  if waits.any(it => it > 2s) { panic("Ann held up the others") }
}
