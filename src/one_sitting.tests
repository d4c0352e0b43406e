// A candidate has one sitting under way at a time.
import server/scenarios
import ./scenes { Hall, book, with_hall }

test "a paused candidate can't read her question in another exam" with scenarios {
  with_hall(Hall { admin, pat, ann, sitting, .. } => {
    other_exam = admin.post("/exams", scenes.exam_json).text_at("id")
    other = "/sittings/{book(pat, other_exam, "ann").text_at("id")}"
    _ = ann.post("{sitting}/start", "")
    expect pat.post("{sitting}/pause", "").text_at("status") == "paused"

    refused = ann.post("{other}/start", "")
    expect not ann.get("{other}/sections/0").contains("Knot A?")
    expect refused.status() == 409 and refused.text_at("error") == "another_sitting"
  })
}
