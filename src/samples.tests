// Small banks and plans for tests that need no server.
import ./bank { Bank, Content, Kind, Question }
import ./paper { Item, Paper }
import ./plan { Count, Need, Section }

// An id's first letter is its topic, as in "k1". It's hard if it ends in "!", and otherwise easy.
pub fn kind_of(id: Str) -> Kind {
  Kind { topic: id.first_bytes(1), difficulty: if id.ends_with("!") { :hard } else { :easy } }
}

// The right choice is the first.
pub fn question(id: Str) -> Question {
  Question {
    content: Content { kind: kind_of(id), prompt: id, choices: ["a", "b", "c"], correct: 0 },
  }
}

// `ids` are separated by spaces, and so are `marks`, each of which is written as "k1-k2".
pub fn bank_of(ids: Str, marks: Str = "") -> Bank {
  var questions = Bank()
  for id in ids.words() { questions.insert(id, question(id)) }
  for mark in marks.words() {
    (first, second) = mark.cut('-')
    bank.mark(edit questions, first, second else "") catch _ { panic("bad mark") }
  }

  questions
}

// Ten minutes, and a break of five.
pub fn section(needs: [(Str, Count)]) -> Section {
  Section {
    title: "Part",
    minutes: 10,
    break_minutes: 5,
    needs: needs.map(((kind, count)) => Need { kind: kind_of(kind), count }),
  }
}

// Sections are separated by "|", and their ids by spaces.
pub fn paper_of(layout: Str) -> Paper {
  Paper {
    sections: layout.split('|').map(ids => {
      ids.words().map(id => Item { question: id, order: [0, 1, 2] })
    }),
  }
}
