// The routes for exams. An exam is a title and a plan.
import error
import json { Json }
import server/http { Created, Reply, Request, Response }
import server/verbs { Verbs }
import ./access { Author, Proctor }
import ./bank { Difficulty, Kind, Topic }
import ./draw
import ./drawing
import ./paging { Page, Wanted }
import ./plan { BreakMinutes, Count, Minutes, Need, Plan, Section, Title }
import ./state { database, Exam, State }

pub fn add_routes(edit router: http.Router<Text>) {
  router.read("GET /exams", list)
  router.read("GET /exams/:id", show)
  router.with(drawing.route_options, group => group.write("POST /exams", add))
}

data NeedJson is Json { topic: Topic, difficulty: Difficulty, count: Count }
type NeedsJson = List<NeedJson> where 1 <= it.size <= plan.max_questions

data SectionJson is Json {
  title: Title,
  minutes: Minutes,
  break_minutes: BreakMinutes = 0,
  needs: NeedsJson,
}

type PlanJson = List<SectionJson> where 1 <= it.size <= plan.max_sections

pub data ExamView is Json { id: Text, title: Text, sections: List<SectionJson> }

fn view(id: Str, exam: Exam) -> ExamView {
  sections = exam.plan.map(Section { title, minutes, break_minutes, needs } => SectionJson {
    title,
    minutes,
    break_minutes,
    needs: needs.map(Need { kind: Kind { topic, difficulty }, count } => NeedJson {
      topic,
      difficulty,
      count,
    }),
  })

  ExamView { id, title: exam.title, sections }
}

fn list(_: Proctor, request: Request, wanted: Wanted) -> Page<ExamView> {
  database.read(request, state => exam_views(state, wanted))
}

pub fn exam_views(state: State, wanted: Wanted) -> Page<ExamView> {
  Page(state.exams.all().page(wanted.from, wanted.limit, (id, exam) => view(id, exam)))
}

fn show(_: Proctor, id: Str) -> ExamView { exam_view(database.state(), id) }

pub fn exam_view(state: State, id: Str) -> ExamView { view(id, error.found(state.exams.get(id))) }

data NewExam is Json { title: Title, sections: PlanJson }

fn NewExam.plan(self) -> Plan {
  size = @sections.sum(section => section.needs.sum(need => need.count))
  error.check(size <= plan.max_questions, "a paper can have at most 500 questions")
  error.check(@sections.last()?.break_minutes == 0, "the last section can't have a break after it")

  @sections.map(SectionJson { title, minutes, break_minutes, needs } => Section {
    title,
    minutes,
    break_minutes,
    needs: needs.map(NeedJson { topic, difficulty, count } => Need {
      kind: Kind { topic, difficulty },
      count,
    }),
  })
}

// A plan that the bank can't meet is refused now, and not when a candidate starts.
fn add(author: Author, request: Request, new: NewExam) -> Response {
  (sections, seed) = (new.plan(), draw.fresh_seed())
  spare = drawing.ahead_of_change(request, state => draw.new_paper(sections, state.questions, seed))

  database.write(request, author.caller, (state, tx) => {
    exam = Exam { title: new.title, plan: sections, spare: spare.paper() }
    id = tx.new_id()
    state.exams.insert(id, exam)
    Created(view(id, exam)).respond()
  })
}
