// Sits the largest paper on the built server, with real sockets and files, and kills the server
// partway. Then it releases the result, and gives it a long history: each key is changed and put
// back, and then each question is withdrawn.
import exec
import json { Json }
import tasks
import ./built {
  Wording, add_exam, add_question, answer, book, finish, put, set_key, signed_in, start, stop,
}

const paper_size = 500

data Item is Json { prompt: Text, choices: List<Text> }
data Paper is Json { questions: List<Item> }
data SectionClock is Json { left_ms: Int }
data Sitting is Json { as_of_ms: Int, sections: List<SectionClock> }
data Score is Json { points: Int, out_of: Int }
data Scores is Json { items: List<Score> }
data Result is Json { pass_kept: Bool, history: List<Score> }

// Every text is as long as it may be. A prompt begins with its family, and the right choice with 7.
fn longest_wording(family: Int) -> Wording {
  Wording {
    prompt: "{family} ".pad_end(10_000, '?'),
    choices: List.filled_by(10, i => "{i}".pad_end(1_000, '.')),
    correct: 7,
  }
}

fn closing_time(sitting: Sitting) -> Int { sitting.as_of_ms + sitting.sections[0].left_ms }

fn main() {
  var server = start()
  (admin, ann) = (signed_in("admin", is_new: false), signed_in("ann", is_new: true))

  // The two questions of a family give each other away, so the paper needs one from every family.
  wordings = List.filled_by(paper_size, longest_wording)
  ids = wordings.map(wording => add_question(admin, "knots", [], wording))
  twins = List.filled_by(paper_size, at => add_question(admin, "knots", [ids[at]], wordings[at]))
  exam = add_exam(admin, [("knots", paper_size)])
  id = book(admin, exam, "ann")

  closes_at = closing_time(ann.post_json<Sitting>("/sittings/{id}/start", "\{}"))
  paper = ann.get_json<Paper>("/sittings/{id}/sections/0")
  families = Set.of(paper.questions.map(item => item.prompt))
  if paper.questions.size != paper_size or families.size != paper_size { panic("a bad paper") }

  _ = tasks.map_index(
    10,
    first => for place in first..paper_size by 10 {
      choice =
        paper.questions[place].choices.find_where(it => it.starts_with("7")) else panic("lost")
      answer(ann, id, place, choice)
    },
  )

  _ = exec.stop(server, :kill, 0s)
  server = start()
  if ann.get_json<Paper>("/sittings/{id}/sections/0") != paper { panic("the paper changed") }
  if closing_time(ann.get_json<Sitting>("/sittings/{id}")) != closes_at {
    panic("the clock changed")
  }

  finish(ann, id)
  for faulty in [ids[0], twins[0]] { _ = admin.post("/questions/{faulty}/withdraw", :empty) }
  scores = admin.get_json<Scores>("/exams/{exam}/scores").items
  if scores != [Score { points: paper_size - 1, out_of: paper_size - 1 }] { panic("a wrong score") }

  put(admin, "/exams/{exam}/pass-mark", `{"percent":100}`)
  _ = admin.post("/exams/{exam}/release", :empty)
  for correct in [0, 7] {
    for family in 1..paper_size {
      for question in [ids[family], twins[family]] { set_key(admin, question, correct) }
    }
  }

  for faulty in ids + twins { _ = admin.post("/questions/{faulty}/withdraw", :empty) }
  out_of = paper_size - 1
  history = List.filled_by(out_of, lost => Score { points: out_of - lost, out_of })
    + List.filled_by(out_of, points => Score { points, out_of })
    + List.filled_by(paper_size, left => Score { points: left, out_of: left }).reversed()
  if ann.get_json<Result>("/sittings/{id}/result") != Result { pass_kept: true, history } {
    panic("a wrong result")
  }

  stop(server)
}
