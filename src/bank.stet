// The question bank.
import error
import json { Json }
import server/store

pub type Topic = Text where not it.is_blank() and it.size <= 200
pub type Difficulty = easy | medium | hard
pub Difficulty is Json

// What a plan asks for a question by.
pub data Kind { topic: Topic, difficulty: Difficulty }

pub type Prompt = Text where not it.is_blank() and it.size <= 10_000
pub type Choice = Text where not it.is_blank() and it.size <= 1_000
pub type Choices = List<Choice> where 2 <= it.size <= 10

// What an author writes. It has no line for Json, so no handler can send the right answer to a
// candidate by accident.
pub data Content { kind: Kind, prompt: Prompt, choices: Choices, correct: Size }
  where correct < choices.size

pub fn check_key(correct: Size, choices: Choices) {
  error.check(correct < choices.size, "`correct` must be the index of one of the choices")
}

// They're the same, except perhaps for the key.
pub fn Content.is_worded_like(self, other: Content) -> Bool {
  Content { kind, prompt, choices, correct: _ } = self
  kind == other.kind and prompt == other.prompt and choices == other.choices
}

// A retired question goes on no new paper, but still counts on those that have it. A withdrawn
// one counts on none.
pub type Status = active | retired | withdrawn
pub Status is Json

// `gives_away` has the ids of the questions that mustn't share a paper with this one. Each mark is
// on both of its questions.
pub data Question { content: Content, status: Status = :active, gives_away: List<Text> = [] }

// `active` finds the questions that may go on a new paper, by topic and difficulty.
pub data BankIndexes { active: store.Index<(Text, Text)> }

pub BankIndexes is store.Indexes<Text, Question> {
  fn add_keys(edit self, _id: Text, question: Question) {
    if question.status is :active { @active.add(question.content.kind.key()) }
  }
}

fn Kind.key(self) -> (Text, Text) { (@topic, @difficulty.name) }

pub type Bank = store.Table<Text, Question, store.InMemory, BankIndexes>

pub const max_questions = 50_000
pub const max_marks = 100

pub fn active_ids(bank: Bank, kind: Kind) -> List<Text> {
  bank.all_with_key(it => it.active, kind.key()).keys()
}

pub fn active_count(bank: Bank, kind: Kind) -> Int { bank.count_by(it => it.active, kind.key()) }

// For an id that came from the stored data, and not from a request.
pub fn known(bank: Bank, id: Str) -> Question {
  bank.get(id) else panic("a question is never removed")
}

pub fn is_marked(bank: Bank, id: Str, other: Str) -> Bool {
  bank.get(id) is some(question) and question.gives_away.has(other)
}

// Marks two questions as giving each other away.
pub fn mark(edit bank: Bank, first: Str, second: Str) {
  error.check(first != second, "a question can't give itself away")
  add_mark(edit bank, first, second)
  add_mark(edit bank, second, first)
}

fn add_mark(edit bank: Bank, id: Str, other: Str) {
  var question = error.found(bank.get(id))
  question.gives_away.push_unique(other)
  if question.gives_away.size > max_marks {
    fail error.conflict("a question can give away at most 100 others", code: "too_many_marks")
  }

  bank.put(id, question)
}

pub fn unmark(edit bank: Bank, first: Str, second: Str) {
  remove_mark(edit bank, first, second)
  remove_mark(edit bank, second, first)
}

fn remove_mark(edit bank: Bank, id: Str, other: Str) {
  var question = error.found(bank.get(id))
  question.gives_away.retain(marked => marked != other)
  bank.put(id, question)
}

pub fn retire(edit bank: Bank, id: Str) {
  var question = error.found(bank.get(id))
  if question.status is :active { question.status = :retired }
  bank.put(id, question)
}

pub fn withdraw(edit bank: Bank, id: Str) {
  var question = error.found(bank.get(id))
  question.status = :withdrawn
  bank.put(id, question)
}
