// The routes for the question bank.
import error
import json { Json }
import unicode
import server/http { Created, Reply, Request, Response }
import server/verbs { Verbs }
import ./access { Author, Examiner }
import ./bank { Choices, Content, Difficulty, Kind, Prompt, Question, Status, Topic }
import ./no_fields { NoFields }
import ./paging { Page, Wanted }
import ./state { database }

pub fn add_routes(edit router: http.Router<Text>) {
  router.read("GET /questions", list)
  router.read("GET /questions/:id", show)
  router.write("POST /questions", add)
  router.write("POST /questions/:id/retire", retire)
  router.write("PUT /questions/:id/gives-away/:other", mark)
  router.write("DELETE /questions/:id/gives-away/:other", unmark)
}

pub data QuestionView is Json {
  id: Text,
  topic: Text,
  difficulty: Difficulty,
  prompt: Text,
  choices: Choices,
  correct: Int,
  status: Status,
  gives_away: List<Text>,
}

pub fn view(id: Str, question: Question) -> QuestionView {
  Question { content, status, gives_away } = question
  Content { kind: Kind { topic, difficulty }, prompt, choices, correct } = content
  QuestionView { id, topic, difficulty, prompt, choices, correct, status, gives_away }
}

fn list(_: Examiner, request: Request, wanted: Wanted) -> Page<QuestionView> {
  database.read(request, state => {
    Page(state.questions.all().page(wanted.from, wanted.limit, (id, row) => view(id, row)))
  })
}

fn show(_: Examiner, id: Str) -> QuestionView {
  view(id, error.found(database.state().questions.get(id)))
}

// Marks that come with the question leave no moment at which a paper could be drawn without them.
data NewQuestion is Json {
  topic: Topic,
  difficulty: Difficulty,
  prompt: Prompt,
  choices: Choices,
  correct: Size,
  gives_away: List<Text> = [],
}

fn add(author: Author, request: Request, new: NewQuestion) -> Response {
  NewQuestion { topic, difficulty, prompt, choices, correct, gives_away } = new
  bank.check_key(correct, choices)
  check_no_repeat(choices)
  content = Content { kind: Kind { topic, difficulty }, prompt, choices, correct }

  database.write(request, author.caller, (state, tx) => {
    id = tx.new_id()
    state.questions.insert(id, Question { content })
    for other in gives_away { bank.mark(edit state.questions, id, other) }
    Created(view(id, bank.known(state.questions, id))).respond()
  })
}

// This isn't part of `Choices`, since a question that's already saved may have such a pair.
fn check_no_repeat(choices: Choices) {
  looks = Set.of(choices.map(choice => unicode.nfc(unicode.trim(choice))))
  error.check(looks.size == choices.size, "two of the choices are the same")
}

fn retire(author: Author, request: Request, id: Str, _: NoFields) -> Response {
  database.write(request, author.caller, (state, _) => {
    bank.retire(edit state.questions, id)
    http.empty(204)
  })
}

fn mark(author: Author, request: Request, id: Str, other: Str, _: NoFields) -> Response {
  database.write(request, author.caller, (state, _) => {
    bank.mark(edit state.questions, id, other)
    http.empty(204)
  })
}

fn unmark(author: Author, request: Request, id: Str, other: Str, _: NoFields) -> Response {
  database.write(request, author.caller, (state, _) => {
    bank.unmark(edit state.questions, id, other)
    http.empty(204)
  })
}
