// The routes for the question bank.
import error
import json { Json }
import server/http { Created, Reply, Request, Response }
import server/verbs { Verbs }
import ./access { Author }
import ./bank { Choices, Content, Difficulty, Kind, Prompt, Question, Topic }
import ./state { database }

pub fn add_routes(edit router: http.Router<Text>) { router.write("POST /questions", add) }

data NewQuestion is Json {
  topic: Topic,
  difficulty: Difficulty,
  prompt: Prompt,
  choices: Choices,
  correct: Size,
}

data QuestionView is Json {
  id: Text,
  topic: Text,
  difficulty: Difficulty,
  prompt: Text,
  choices: Choices,
  correct: Int,
}

fn view(id: Str, question: Question) -> QuestionView {
  Content { kind, prompt, choices, correct } = question.content
  QuestionView { id, topic: kind.topic, difficulty: kind.difficulty, prompt, choices, correct }
}

fn add(author: Author, request: Request, new: NewQuestion) -> Response {
  NewQuestion { topic, difficulty, prompt, choices, correct } = new
  error.check(correct < choices.size, "`correct` must be the index of one of the choices")
  error.check(Set.of(choices).size == choices.size, "two of the choices are the same")
  content = Content { kind: Kind { topic, difficulty }, prompt, choices, correct }

  database.write(request, author.caller, (state, tx) => {
    id = tx.new_id()
    question = Question { content }
    state.questions.insert(id, question)
    Created(view(id, question)).respond()
  })
}
