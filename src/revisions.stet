// The routes by which an examiner revises a question: by withdrawing it, or by correcting its key.
//
// Every other write waits for a revision, so it marks no paper. Scores follow as they're read, and
// its stamp is what keeps a released result's past as it was.
import error
import json { Json }
import server/http { Request, Response }
import server/saved_state { Tx }
import server/verbs { Verbs }
import ./access { Examiner }
import ./bank { Content }
import ./no_fields { NoFields, NoQuery }
import ./questions
import ./stamps { Correction, Stamp }
import ./state { database, State }

pub fn add_routes(edit router: http.Router<Text>) {
  router.write("POST /questions/:id/withdraw", withdraw)
  router.write("PUT /questions/:id/key", set_key)
}

// The stamp for a revision that has yet to be recorded.
fn next_stamp(state: State, now: Moment) -> Stamp {
  Stamp { at: now, revisions: state.revisions() + 1 }
}

fn withdraw(examiner: Examiner, request: Request, id: Str, _: NoFields, _: NoQuery) -> Response {
  database.write(request, examiner.caller, (state, tx) => {
    withdraw_question(edit state, id, tx.now)
    http.empty(204)
  })
}

fn withdraw_question(edit state: State, id: Str, now: Moment) {
  if state.questions.get(id)?.status == :withdrawn { return }
  bank.withdraw(edit state.questions, id)

  stamp = next_stamp(state, now)
  state.withdrawals.insert(id, stamp)
}

data NewKey is Json { correct: Size }

fn set_key(examiner: Examiner, request: Request, id: Str, new: NewKey) -> Response {
  database.write(request, examiner.caller, (state, tx) => {
    correct_key(edit state, tx, id, new.correct)
    http.json_of(200, questions.view(id, bank.known(state.questions, id)))
  })
}

fn correct_key(edit state: State, tx: Tx, id: Str, correct: Size) {
  claim succeeds
    == (tx.role >= 2
      and (old state).questions.row(id) is some(old_row)
      and old_row.status is not :withdrawn
      and correct < old_row.content.choices.size)
  claim if succeeds {
    (old state).questions.row(id) is some(old_row)
      and state.questions.row(id) is some(new_row)
      and new_row.content.correct == correct
      and new_row.content.is_worded_like(old_row.content)
      and new_row.status == old_row.status
      and new_row.gives_away == old_row.gives_away
  }

  claim if fails or (old state).questions.row(id)?.content.correct == correct {
    identical(state, old state)
  }

  // No other question changes, and nobody's paper, answers or clocks.
  claim state.questions.differs_only_at((old state).questions, id)
  claim identical(state, State {
    ..old state,
    questions: state.questions,
    corrections: state.corrections,
    correction_count: state.correction_count,
  })

  access.check_is_examiner(tx)
  var question = error.found(state.questions.get(id))
  bank.check_key(correct, question.content.choices)
  if question.status is :withdrawn {
    fail error.conflict("the question has been withdrawn", code: "withdrawn")
  }

  from = question.content.correct
  if correct == from { return }
  question.content = Content { ..question.content, correct }
  state.questions.put(id, question)

  stamp = next_stamp(state, tx.now)
  state.correction_count += 1
  state.corrections.put(id, state.corrections_of(id) + [Correction { stamp, from, to: correct }])
}
