// The routes for exams. An exam is a title and a plan, and may be given a pass mark.
import error
import json { Json }
import server/http { Created, Reply, Request, Response }
import server/saved_state { Tx }
import server/verbs { Verbs }
import ./access { Author, Examiner, Proctor }
import ./bank { Difficulty, Kind, Topic }
import ./draw
import ./draw_queue
import ./paging { Page, Wanted }
import ./pass_mark { Minimum, PassMark, PassPercent }
import ./plan { BreakMinutes, Count, Minutes, Need, Plan, Section, Title }
import ./state { database, Exam, State }

pub fn add_routes(edit router: http.Router<Text>) {
  router.read("GET /exams", list)
  router.read("GET /exams/:id", show)
  router.with(draw_queue.route_options, group => group.write("POST /exams", add))
  router.write("PUT /exams/:id/pass-mark", set_pass_mark)
}

data NeedJson is Json { topic: Topic, difficulty: Difficulty, count: Count }
type NeedsJson = List<NeedJson> where 1 <= it.size <= plan.max_questions

data SectionJson is Json {
  title: Title,
  minutes: Minutes,
  break_minutes: BreakMinutes = 0,
  needs: NeedsJson,
}

type PlanJson = List<SectionJson> where 1 <= it.size <= plan.max_sections

pub data ExamView { id: Text, title: Text, sections: List<SectionJson>, pass_mark: PassMark? }
pub ExamView is Json { writes_null = true }

fn view(state: State, id: Str, exam: Exam) -> ExamView {
  sections = exam.plan.map(Section { title, minutes, break_minutes, needs } => SectionJson {
    title,
    minutes,
    break_minutes,
    needs: needs.map(Need { kind: Kind { topic, difficulty }, count } => NeedJson {
      topic,
      difficulty,
      count,
    }),
  })

  ExamView { id, title: exam.title, sections, pass_mark: state.pass_marks.get(id) }
}

fn list(_: Proctor, request: Request, wanted: Wanted) -> Page<ExamView> {
  database.read(request, state => exam_views(state, wanted))
}

pub fn exam_views(state: State, wanted: Wanted) -> Page<ExamView> {
  Page(state.exams.all().page(wanted.from, wanted.limit, (id, exam) => view(state, id, exam)))
}

fn show(_: Proctor, id: Str) -> ExamView { exam_view(database.state(), id) }

pub fn exam_view(state: State, id: Str) -> ExamView {
  view(state, id, error.found(state.exams.get(id)))
}

data NewExam is Json { title: Title, sections: PlanJson }

fn NewExam.plan(self) -> Plan {
  size = @sections.sum(section => section.needs.sum(need => need.count))
  error.check(size <= plan.max_questions, "a paper can have at most 500 questions")
  error.check(@sections.last()?.break_minutes == 0, "the last section can't have a break after it")

  @sections.map(SectionJson { title, minutes, break_minutes, needs } => Section {
    title,
    minutes,
    break_minutes,
    needs: needs.map(NeedJson { topic, difficulty, count } => Need {
      kind: Kind { topic, difficulty },
      count,
    }),
  })
}

// A plan that the bank can't meet is refused now, and not when a candidate starts.
fn add(author: Author, request: Request, new: NewExam) -> Response {
  (sections, seed) = (new.plan(), draw.fresh_seed())
  spare =
    draw_queue.ahead_of_change(request, state => draw.new_paper(sections, state.questions, seed))

  database.write(request, author.caller, (state, tx) => {
    exam = Exam { title: new.title, plan: sections, spare: spare.paper() }
    id = tx.new_id()
    state.exams.insert(id, exam)
    Created(view(state, id, exam)).respond()
  })
}

data NewPassMark { percent: PassPercent, sections: List<Minimum>? }
NewPassMark is Json { null_is_none = false }

fn set_pass_mark(examiner: Examiner, request: Request, id: Str, new: NewPassMark) -> Response {
  database.write(request, examiner.caller, (state, tx) => {
    http.json_of(200, save_pass_mark(edit state, tx, id, new))
  })
}

fn save_pass_mark(edit state: State, tx: Tx, id: Str, new: NewPassMark) -> PassMark {
  access.check_is_examiner(tx)
  count = error.found(state.exams.get(id)).plan.size
  sections = new.sections else List.filled(count, Minimum(0))
  error.check(sections.size == count, "`sections` must have one minimum for each section")

  mark = PassMark { percent: new.percent, sections }
  if state.releases.count_under(id) > 0 and state.pass_marks.get(id) != mark {
    fail error.conflict("results have been released under another pass mark", code: "released")
  }

  state.pass_marks.put(id, mark)
  mark
}
