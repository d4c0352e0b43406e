// The routes for the question bank.
import error
import json { Json }
import unicode
import server/http { Created, Reply, Request, Response }
import server/saved_state { Tx }
import server/verbs { Verbs }
import ./access { Author, Examiner }
import ./bank { Choices, Content, Difficulty, Kind, Prompt, Question, Status, Topic }
import ./no_fields { NoFields }
import ./paging { Page, Wanted }
import ./release { Correction, Stamp }
import ./state { database, State }

pub fn add_routes(edit router: http.Router<Text>) {
  router.read("GET /questions", list)
  router.read("GET /questions/:id", show)
  router.write("POST /questions", add)
  router.write("PUT /questions/:id/key", set_key)
  router.write("POST /questions/:id/retire", retire)
  router.write("PUT /questions/:id/gives-away/:other", mark)
  router.write("DELETE /questions/:id/gives-away/:other", unmark)
}

data QuestionView is Json {
  id: Text,
  topic: Text,
  difficulty: Difficulty,
  prompt: Text,
  choices: Choices,
  correct: Int,
  status: Status,
  gives_away: List<Text>,
}

fn view(id: Str, question: Question) -> QuestionView {
  Question { content, status, gives_away } = question
  Content { kind: Kind { topic, difficulty }, prompt, choices, correct } = content
  QuestionView { id, topic, difficulty, prompt, choices, correct, status, gives_away }
}

fn list(_: Examiner, request: Request, wanted: Wanted) -> Page<QuestionView> {
  database.read(request, state => {
    Page(state.questions.all().page(wanted.from, wanted.limit, (id, row) => view(id, row)))
  })
}

fn show(_: Examiner, id: Str) -> QuestionView {
  view(id, error.found(database.state().questions.get(id)))
}

// Marks that come with the question leave no moment at which a paper could be drawn without them.
data NewQuestion is Json {
  topic: Topic,
  difficulty: Difficulty,
  prompt: Prompt,
  choices: Choices,
  correct: Size,
  gives_away: List<Text> = [],
}

fn add(author: Author, request: Request, new: NewQuestion) -> Response {
  NewQuestion { topic, difficulty, prompt, choices, correct, gives_away } = new
  check_key(correct, choices)
  check_no_repeat(choices)
  content = Content { kind: Kind { topic, difficulty }, prompt, choices, correct }

  database.write(request, author.caller, (state, tx) => {
    id = tx.new_id()
    state.questions.insert(id, Question { content })
    for other in gives_away { bank.mark(edit state.questions, id, other) }
    Created(view(id, bank.known(state.questions, id))).respond()
  })
}

fn check_key(correct: Size, choices: Choices) {
  error.check(correct < choices.size, "`correct` must be the index of one of the choices")
}

// This isn't part of `Choices`, since a question that's already saved may have such a pair.
fn check_no_repeat(choices: Choices) {
  looks = Set.of(choices.map(choice => unicode.nfc(unicode.trim(choice))))
  error.check(looks.size == choices.size, "two of the choices are the same")
}

data NewKey is Json { correct: Size }

fn set_key(examiner: Examiner, request: Request, id: Str, new: NewKey) -> Response {
  database.write(request, examiner.caller, (state, tx) => {
    correct_key(edit state, tx, id, new.correct)
    http.json_of(200, view(id, bank.known(state.questions, id)))
  })
}

// Every other write waits for this, so it marks no paper. Scores follow as they're read, and the
// record of the old key is what keeps a released result's past as it was.
fn correct_key(edit state: State, tx: Tx, id: Str, correct: Size) {
  claim succeeds
    == (tx.role >= 2
      and (old state).questions.row(id) is some(was)
      and was.status is not :withdrawn
      and correct < was.content.choices.size)
  claim if succeeds {
    (old state).questions.row(id) is some(was)
      and state.questions.row(id) is some(now)
      and now.content.correct == correct
      and now.content.is_worded_like(was.content)
      and now.status == was.status
      and now.gives_away == was.gives_away
  }

  claim if fails or (old state).questions.row(id)?.content.correct == correct {
    identical(state, old state)
  }

  // No other question changes, and nobody's paper, answers or clocks.
  claim state.questions.differs_only_at((old state).questions, id)
  claim identical(state, State {
    ..old state,
    questions: state.questions,
    corrections: state.corrections,
    correction_count: state.correction_count,
  })

  access.check_is_examiner(tx)
  var question = error.found(state.questions.get(id))
  check_key(correct, question.content.choices)
  if question.status is :withdrawn {
    fail error.conflict("the question has been withdrawn", code: "withdrawn")
  }

  from = question.content.correct
  if correct == from { return }
  question.content = Content { ..question.content, correct }
  state.questions.put(id, question)

  state.correction_count += 1
  stamp = Stamp { at: tx.now, revisions: state.revisions() }
  state.corrections.put(id, state.corrections_of(id) + [Correction { stamp, from, to: correct }])
}

fn retire(author: Author, request: Request, id: Str, _: NoFields) -> Response {
  database.write(request, author.caller, (state, _) => {
    bank.retire(edit state.questions, id)
    http.empty(204)
  })
}

fn mark(author: Author, request: Request, id: Str, other: Str, _: NoFields) -> Response {
  database.write(request, author.caller, (state, _) => {
    bank.mark(edit state.questions, id, other)
    http.empty(204)
  })
}

fn unmark(author: Author, request: Request, id: Str, other: Str, _: NoFields) -> Response {
  database.write(request, author.caller, (state, _) => {
    bank.unmark(edit state.questions, id, other)
    http.empty(204)
  })
}
