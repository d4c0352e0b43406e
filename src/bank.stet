// The question bank.
import json { Json }
import server/store

pub type Topic = Text where not it.is_blank() and it.size <= 200
pub type Difficulty = easy | medium | hard
pub Difficulty is Json

// What a plan asks for a question by.
pub data Kind { topic: Topic, difficulty: Difficulty }

pub type Prompt = Text where not it.is_blank() and it.size <= 10_000
pub type Choice = Text where not it.is_blank() and it.size <= 1_000
pub type Choices = List<Choice> where 2 <= it.size <= 10

// What an author writes. It has no line for Json, so no handler can send the right answer to a
// candidate by accident.
pub data Content { kind: Kind, prompt: Prompt, choices: Choices, correct: Size }
  where correct < choices.size

pub data Question { content: Content }

pub type Bank = store.Table<Text, Question>

pub const max_questions = 50_000
