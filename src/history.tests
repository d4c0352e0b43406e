import tasks
import server/scenarios { kill, move_clock, start }
import ./bodies { QuestionBody, short_exam }
import ./class { usual_mark, with_class }
import ./pass_mark { PassMark }
import ./samples { bank_of, paper_of }
import ./scenes { Hall, pick, set_key, with_hall }

test "a released pass is kept, even one that came and went while nobody looked" with scenarios {
  with_class(class => {
    _ = class.set_mark(usual_mark)
    _ = class.proctor.put("{class.dee.sitting}/hold", "")
    expect class.release() == "3 1 1"
    class.withdraw("K5 K4 K1 K1")
    kill()
    start([])

    names = "points out_of passed pass_kept release"
    expect class.score(class.ann, names) == `4 7 true true "released"`
    expect class.score(class.cy, names) == `4 7 true true "released"`
    expect class.score(class.bob, names) == `3 7 false false "released"`

    // Dee met the mark only before her release.
    expect class.score(class.dee, names) == `4 7 false false "held"`
    _ = class.examiner.delete("{class.dee.sitting}/hold")
    expect class.release() == "1 0 1"
    expect class.score(class.dee, names) == `4 7 false false "released"`
  })
}

test "withdrawals count in the order they were made, whatever the clock says" with scenarios {
  (order, passed) = each(("K5 K4 K1", "true"), ("K1 K4 K5", "false"))
  with_class(class => {
    _ = class.set_mark(usual_mark)
    _ = class.release()
    for prompt in order.words() {
      move_clock(-1m)
      class.withdraw(prompt)
    }

    expect class.score(class.cy, "points out_of passed") == "4 7 {passed}"
  })
}

test "so do corrections among them" with scenarios {
  (is_corrected_first, passed) = each((false, "true"), (true, "false"))
  with_class(class => {
    _ = class.set_mark(usual_mark)
    _ = class.release()
    for is_correction in [is_corrected_first, not is_corrected_first] {
      move_clock(-1m)
      if is_correction { expect class.set_key("K1", 0) == 200 } else { class.withdraw("K5 K4") }
    }

    expect class.score(class.cy, "points out_of passed") == "4 8 {passed}"
  })
}

test "two corrections that race a release leave a history that one order explains" with scenarios {
  set_time_limit(120s)
  bank = [QuestionBody { correct: 0 }]
  with_hall(bank, short_exam("knots", 1), Hall { admin, ann, questions, exam, sitting, .. } => {
    _ = ann.post("{sitting}/start", "")
    pick(ann, sitting, 0, bank[0].prompt, "right")
    _ = ann.post("{sitting}/sections/0/finish", "")
    expect admin.put("/exams/{exam}/pass-mark", `{"percent":100}`).status() == 200

    (to_hers, to_other, release) = simulate(
      only: [],
      () => tasks.all(
        () => set_key(admin, questions[0], 1),
        () => set_key(admin, questions[0], 2),
        () => admin.post("/exams/{exam}/release", ""),
      ),
    )

    expect to_hers.int_at("correct") == 1 and to_other.int_at("correct") == 2
    expect release.int_at("released") == 1
    hers = ann.get("{sitting}/result")
    points = List.filled_by(hers.int_at("history.size"), at => hers.int_at("history.{at}.points"))
    is_right = admin.get("/questions/{questions[0]}").int_at("correct") == 1
    possible: List<List<Int>> = if is_right { [[1], [0, 1]] } else { [[0], [1, 0], [0, 1, 0]] }
    expect possible.has(points) and points.last() == hers.int_at("points")
    expect hers.json_at("passed") == "{points.has(1)}"
  })
}

// A released paper of one question, whose key went from 1 to 2 before the release, and then to 1,
// to 2 again, and to 0.
fn corrected_paper(answer: Size?) -> State {
  stamp = List.filled_by(5, revisions => Stamp { at: Moment.from_ms(revisions), revisions })
  var state = State { questions: bank_of("k1"), correction_count: 4 }
  state.corrections.put("k1", [
    Correction { stamp: stamp[1], from: 1, to: 2 },
    Correction { stamp: stamp[2], from: 2, to: 1 },
    Correction { stamp: stamp[3], from: 1, to: 2 },
    Correction { stamp: stamp[4], from: 2, to: 0 },
  ])

  state.papers.put("ann", paper_of("k1"))
  if answer is some(choice) { state.answers.put(("ann", 0, 0), choice) }
  state.pass_marks.put("exam", PassMark { percent: 100, sections: [0] })
  state.releases.put(("exam", "ann"), stamp[1])
  state
}

// Each entry's time, points and pass.
fn history_for(answer: Size?) -> List<(Int, Int, Bool)> {
  entries(corrected_paper(answer), "exam", "ann").map(it => (it.at_ms, it.points, it.passed))
}

test "a history has the later corrections that changed its points, and marks by the key of the day" {
  expect history_for(0) == [(1, 0, false), (4, 1, true)]
  expect history_for(1) == [(1, 0, false), (2, 1, true), (3, 0, true)]
  expect history_for(2) == [(1, 1, true), (2, 0, true), (3, 1, true), (4, 0, true)]
  expect history_for(none) == [(1, 0, false)]
}
