// The route by which a candidate gets their result.
import error
import json { Json }
import server/http { Request, SignedIn }
import server/verbs { Verbs }
import ./access
import ./history { Entry }
import ./marking
import ./pass_mark { PassMark }
import ./result_terms { is_a_pass, meets_now }
import ./score_terms { points_earned, points_possible, section_count }
import ./scoring { DetailedScore }
import ./sitting { Sitting }
import ./state { database, State }

pub fn add_routes(edit router: http.Router<Text>) { router.read("GET /sittings/:id/result", show) }

pub data SectionResult { title: Text, points: Int, out_of: Int, percent: Int? }
pub SectionResult is Json { writes_null = true }

// This has only totals. It mustn't name a question, or say which were right.
pub data ResultView {
  points: Int,
  out_of: Int,
  percent: Int?,
  passed: Bool,
  pass_kept: Bool,
  pass_mark: PassMark,
  sections: List<SectionResult>,
  history: List<Entry>,
}

pub ResultView is Json { writes_null = true }

// This needs no time, since a released sitting is saved as finished.
fn show(caller: SignedIn<Text>, request: Request, id: Str) -> ResultView {
  claim if succeeds {
    any released_result(_, viewer, sitting) returned view {
      identical(viewer, caller) and sitting == id and view == result
    }
  }

  database.read(request, state => released_result(state, caller, id))
}

pub fn released_result(state: State, caller: SignedIn<Text>, id: Str) -> ResultView {
  claim succeeds
    == (state.sittings.row(id) is some(row)
      and (row.candidate == caller.id or caller.role >= 2)
      and state.releases.row((row.exam, id)) is not none)
  claim if succeeds {
    state.sittings.row(id) is some(row) and is_result_of(result, state, id, row)
  }

  sitting = access.sitting_for_result(state, caller, id)
  if not state.releases.has((sitting.exam, id)) {
    fail error.conflict("the result hasn't been released", code: "not_released")
  }

  DetailedScore { score, sections } = scoring.detailed_score(state, id, sitting)
  plan = state.exam_of(sitting).plan
  ResultView {
    points: score.points,
    out_of: score.out_of,
    percent: score.percent,
    passed: score.passed else panic("a released result has a pass mark"),
    pass_kept: score.pass_kept,
    pass_mark: state.released_mark(sitting.exam),
    sections: List.filled_by(sections.size, at => SectionResult {
      title: plan[at].title,
      points: sections[at].points,
      out_of: sections[at].out_of,
      percent: sections[at].percent,
    }),
    history: history.entries(state, sitting.exam, id),
  }
}

// The numbers are defined just as an examiner's are, in score_terms.stet.
spec fn is_result_of(view: ResultView, state: State, id: Str, sitting: Sitting) -> Bool {
  sections = range_list(0, section_count(state, id))
  view.points == sections.sum(section => points_earned(state, id, section))
    and view.out_of == sections.sum(section => points_possible(state, id, section))
    and marking.is_percent(view.percent, view.points, view.out_of)
    and view.passed == is_a_pass(state, sitting.exam, id)
    and view.pass_kept == (view.passed and not meets_now(state, sitting.exam, id))
    and state.pass_marks.row(sitting.exam) == view.pass_mark
    and history.is_history_of(view.history, state, sitting.exam, id)
    and view.sections.size == sections.size
    and every at, section in view.sections {
      state.exams.row(sitting.exam)?.plan.get(at)?.title == section.title
        and section.points == points_earned(state, id, at)
        and section.out_of == points_possible(state, id, at)
        and marking.is_percent(section.percent, section.points, section.out_of)
    }
}
