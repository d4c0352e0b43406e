// The route by which a candidate gets their result.
import error
import json { Json }
import server/http { Request, SignedIn }
import server/verbs { Verbs }
import ./access
import ./history { Entry }
import ./pass_mark { PassMark }
import ./scores { MarkedPaper }
import ./state { database, State }

pub fn add_routes(edit router: http.Router<Text>) { router.read("GET /sittings/:id/result", show) }

pub data SectionResult { title: Text, points: Int, out_of: Int, percent: Int? }
pub SectionResult is Json { writes_null = true }

// This has only totals. It mustn't name a question, or say which were right.
pub data ResultView {
  points: Int,
  out_of: Int,
  percent: Int?,
  passed: Bool,
  pass_kept: Bool,
  pass_mark: PassMark,
  sections: List<SectionResult>,
  history: List<Entry>,
}

pub ResultView is Json { writes_null = true }

// This needs no time, since a released sitting is saved as finished.
fn show(caller: SignedIn<Text>, request: Request, id: Str) -> ResultView {
  database.read(request, state => released_result(state, caller, id))
}

pub fn released_result(state: State, caller: SignedIn<Text>, id: Str) -> ResultView {
  sitting = access.sitting_for_result(state, caller, id)
  if not state.releases.has((sitting.exam, id)) {
    fail error.conflict("the result hasn't been released", code: "not_released")
  }

  MarkedPaper { score, sections } = scores.score_paper(state, id, sitting)
  plan = state.exam_of(sitting).plan
  ResultView {
    points: score.points,
    out_of: score.out_of,
    percent: score.percent,
    passed: score.passed else panic("a released result has a pass mark"),
    pass_kept: score.pass_kept,
    pass_mark: state.released_mark(sitting.exam),
    sections: List.filled_by(sections.size, at => SectionResult {
      title: plan[at].title,
      points: sections[at].points,
      out_of: sections[at].out_of,
      percent: sections[at].percent,
    }),
    history: history.entries(state, sitting.exam, id),
  }
}
