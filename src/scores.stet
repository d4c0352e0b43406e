// The routes by which examiners read scores.
import error
import server/http { Request }
import server/verbs { Verbs }
import ./access { Examiner }
import ./marking
import ./paging { Page, Wanted }
import ./score_terms { section_count }
import ./scoring { DetailedScore, ScoreView, counted_in, is_score_of, marks_section, points_in }
import ./settling
import ./sitting { Sitting }
import ./state { database, State }

pub fn add_routes(edit router: http.Router<Text>) {
  router.read("GET /exams/:id/scores", list)
  router.read("GET /sittings/:id/score", show)
}

// Only finished sittings are scored, or a score would tell which answers are right while they can
// still be changed.
fn final_score(state: State, id: Str, sitting: Sitting, now: Moment) -> ScoreView? {
  claim (result is not none) == has_run_out(sitting, now)
  claim if result is some(score) { is_score_of(score, state, id, sitting) }

  if sitting.status(now) is not :finished { return none }
  scoring.overall_score(state, id, sitting)
}

fn page_of_scores(state: State, exam: Str, wanted: Wanted, now: Moment) -> Page<ScoreView> {
  claim succeeds == (state.exams.row(exam) is not none)
  claim if succeeds {
    every score in result.items {
      state.sittings.row(score.sitting) is some(sitting)
        and sitting.exam == exam
        and has_run_out(sitting, now)
        and is_score_of(score, state, score.sitting, sitting)
    }
  }

  _ = error.found(state.exams.get(exam))
  rows = state.sittings.all_with_key(it => it.exam, exam)
  Page(rows.page(wanted.from, wanted.limit, (id, sitting) => final_score(state, id, sitting, now)))
}

fn final_detailed_score(state: State, id: Str, now: Moment) -> DetailedScore {
  claim succeeds == (state.sittings.row(id) is some(row) and has_run_out(row, now))
  claim if succeeds {
    state.sittings.row(id) is some(row) and is_score_of(result.score, state, id, row)
  }

  claim if succeeds {
    result.sections.size == section_count(state, id) and every section, score in result.sections {
      marks_section(score.questions, state, id, section)
        and score.points == points_in(score.questions)
        and score.out_of == counted_in(score.questions)
        and marking.is_percent(score.percent, score.points, score.out_of)
    }
  }

  sitting = error.found(state.sittings.get(id))
  if sitting.status(now) is not :finished {
    fail error.conflict("the sitting hasn't finished", code: "not_finished")
  }

  scoring.detailed_score(state, id, sitting)
}

fn list(_: Examiner, request: Request, id: Str, wanted: Wanted) -> Page<ScoreView> {
  claim if succeeds {
    any page_of_scores(_, exam, _, _) returned page { exam == id and identical(page, result) }
  }

  now = settling.settled_now((_, row) => row.exam == id)
  database.read(request, state => page_of_scores(state, id, wanted, now))
}

fn show(_: Examiner, request: Request, id: Str) -> DetailedScore {
  claim if succeeds {
    any final_detailed_score(_, sitting, _) returned score {
      sitting == id and identical(score, result)
    }
  }

  now = settling.settled_now((shown, _) => shown == id)
  database.read(request, state => final_detailed_score(state, id, now))
}

spec fn has_run_out(sitting: Sitting, now: Moment) -> Bool {
  every stage in 0..sitting.timer.left.size { sitting.timer.left_at(stage, now) == 0 }
}
