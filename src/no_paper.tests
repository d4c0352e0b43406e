// A start that's refused for want of a paper.
import server/scenarios
import ./bodies { short_exam }
import ./scenes {
  Hall, add_exam, add_question, book, is_conflict, send_booking, send_exam, sign_up, with_hall,
}

test "a refused start doesn't say how short the bank is" with scenarios {
  with_hall(Hall { admin, ann, questions, sitting, .. } => {
    expect admin.post("/questions/{questions[2]}/retire", "").status() == 204
    refused = ann.post("{sitting}/start", "")
    expect not refused.contains("the bank has") and not refused.contains("sections[1]")
    expect is_conflict(refused, "no_paper")
  })
}

const refusal = `{"error":"no_paper","message":"no paper could be drawn, so please ask a proctor"}`

test "a candidate gets one refusal whatever the cause, and staff get the cause" with scenarios {
  with_hall(Hall { admin, pat, exam, .. } => {
    (bob, cy, _) = (sign_up("bob"), sign_up("cy"), sign_up("dee"))
    tides = List.filled_by(3, i => add_question(admin, "tides", "Tide {i}?"))
    flags = List.filled_by(2, i => add_question(admin, "flags", "Flag {i}?"))
    short = add_exam(admin, short_exam("tides", 3))
    marked = add_exam(admin, short_exam("flags", 2))
    bobs = book(pat, short, "bob")
    cys = book(pat, marked, "cy")
    expect admin.post("/questions/{tides[0]}/retire", "").status() == 204
    expect admin.put("/questions/{flags[0]}/gives-away/{flags[1]}", "").status() == 204

    for (candidate, sitting) in [(bob, bobs), (cy, cys)] {
      refused = candidate.post("{sitting}/start", "")
      expect refused.status() == 409 and refused.body == refusal
      seen = candidate.get(sitting)
      expect seen.text_at("status") == "waiting" and seen.int_at("sections.0.left_ms") == 60_000
    }

    for told in [
      send_booking(pat, short, "dee"),
      send_booking(pat, short, "bob"),
      send_exam(admin, short_exam("tides", 3)),
    ] {
      expect is_conflict(told, "too_few_questions")
      expect told.text_at("field") == "sections[0].needs[0]"
      expect told.contains("needs 3 of this topic and difficulty, and the bank has 2")
    }

    expect send_booking(pat, marked, "dee").contains("keeps the marked questions apart")

    // A refused start holds up no other, and one that's under way comes before the bank.
    expect bob.post("{book(pat, exam, "bob")}/start", "").status() == 200
    expect bob.post("{bobs}/start", "").text_at("error") == "another_sitting"
  })
}
