// A start that's refused for want of a paper.
import server/scenarios
import ./scenes { Hall, with_hall }

test "a refused start doesn't say how short the bank is" with scenarios {
  with_hall(Hall { admin, ann, questions, sitting, .. } => {
    expect admin.post("/questions/{questions[2]}/retire", "").status() == 204
    refused = ann.post("{sitting}/start", "")
    expect not refused.contains("the bank has") and not refused.contains("sections[1]")
    expect refused.status() == 409 and refused.text_at("error") == "no_paper"
  })
}
