// One candidate sends thousands of starts at once. Nobody else may wait over two seconds.
import json { Json }
import tasks
import web
import ./built { Added, add_exam, add_question, book, signed_in, start, stop }

data Refusal is Json { error: Text }

// Returns the reply's status, and then its code if it's a 409.
fn send_start(candidate: web.Client, sitting: Str) -> Text {
  sent = candidate.send("/sittings/{sitting}/start", web.Request { method: "POST" })
  :response(reply) = sent else panic("a start got no reply: {sent}")
  if reply.status != 409 { return "{reply.status}" }
  "409 {json.try_decode<Refusal>(reply.body.utf8_lossy())?.error else panic("it has no code")}"
}

// Ann sends `count` starts at once, shared among her sittings. Each has to get 429 or one of the
// `answers`, and at least one has to get the first of those. A second later Bob starts the exam,
// and Cy is booked for it.
fn flood(hall: Hall, sittings: [Text], count: Int, answers: [Text], exam: Str) {
  Hall { admin, ann, bob } = hall
  his = book(admin, exam, "bob")
  (replies, (to_start, _), (to_book, cys)) = tasks.all(
    () => tasks.map_index(count, at => send_start(ann, sittings[at % sittings.size])),
    () => a_second_later(() => send_start(bob, his)),
    () => a_second_later(() => book(admin, exam, "cy")),
  )

  Console.print("behind {count} of {answers}, a start took {to_start} and a booking {to_book}")
  if max(to_start, to_book) > 2s { panic("Ann held up the others") }
  if not replies.has(answers[0]) or not replies.all(it => it == "429" or answers.has(it)) {
    panic("Ann got {Set.of(replies).keys()}")
  }

  _ = bob.post("/sittings/{his}/sections/0/finish", :empty)  // This fails unless he has started.
  _ = admin.request("/sittings/{cys}", web.Request { method: "DELETE" })
}

// Returns how long the request took, and its result.
fn a_second_later<E>(request: fn() -> Text fails E) -> (Duration, Text) {
  _ = tasks.sleep(1s)
  sent = Clock.monotonic()
  reply = request()
  (Clock.monotonic() - sent, reply)
}

data Hall { admin: web.Client, ann: web.Client, bob: web.Client }

fn open_hall() -> Hall {
  _ = signed_in("cy", is_new: true)
  Hall {
    admin: signed_in("admin", is_new: false),
    ann: signed_in("ann", is_new: true),
    bob: signed_in("bob", is_new: true),
  }
}

fn change_mark(admin: web.Client, method: Str, first: Str, second: Str) {
  _ = admin.request("/questions/{first}/gives-away/{second}", web.Request { method })
}

fn flood_a_tiny_bank() {
  server = start(data: "tiny")
  hall = open_hall()
  Hall { admin, ann, .. } = hall
  flags = List.filled_by(3, _ => add_question(admin, "flags"))
  _ = add_question(admin, "tides")
  hers = book(admin, add_exam(admin, [("flags", 2)]), "ann")
  for at in 0..3 { change_mark(admin, "PUT", flags[at], flags[(at + 1) % 3]) }

  flood(hall, [hers], 8_000, ["409 no_paper"], add_exam(admin, [("tides", 1)]))
  change_mark(admin, "DELETE", flags[0], flags[1])
  if send_start(ann, hers) != "200" { panic("Ann was shut out") }
  stop(server)
}

fn flood_the_largest_bank() {
  server = start(data: "largest")
  hall = open_hall()
  Hall { admin, ann, .. } = hall
  _ = tasks.map_index(25_000, max_tasks: 64, _ => {
    add_question(admin, "knots", [add_question(admin, "knots")])
  })

  exam = add_exam(admin, [("knots", 60)])
  hers = book(admin, exam, "ann")
  flood(hall, [hers], 2_000, ["200"], exam)
  _ = ann.post("/sittings/{hers}/sections/0/finish", :empty)

  (dee, dees) = (signed_in("dee", is_new: true), book(admin, exam, "dee"))
  replies = tasks.map_index(10, _ => send_start(dee, dees))
  if replies.any(it => it != "200") { panic("Dee got {replies}") }
  stop(server)
}

fn main() {
  flood_a_tiny_bank()
  flood_the_largest_bank()
}
