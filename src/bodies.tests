// The questions and plans that tests send. No field has limits, so a test can send a bad one.
import json { Json }

// Unless a test says otherwise, the right choice is the one that says so.
pub data QuestionBody is Json {
  topic: Text = "knots",
  difficulty: Text = "easy",
  prompt: Text = "Which knot?",
  choices: List<Text> = ["wrong", "right", "worse"],
  correct: Int = 1,
  gives_away: List<Text>? = none,
}

pub fn QuestionBody.json(self) -> Text { json.encode(self) }

pub data NeedBody is Json { topic: Text = "knots", difficulty: Text = "easy", count: Int = 1 }

pub data SectionBody is Json {
  title: Text = "All",
  minutes: Int = 1,
  break_minutes: Int? = none,
  needs: List<NeedBody> = [NeedBody {}],
}

pub data ExamBody is Json { title: Text = "Seamanship", sections: List<SectionBody> }

pub fn ExamBody.json(self) -> Text { json.encode(self) }

// Just enough questions for the usual exam.
pub const usual_bank: List<QuestionBody> = [
  QuestionBody { prompt: "Knot A?" },
  QuestionBody { prompt: "Knot B?" },
  QuestionBody { topic: "sails", prompt: "Sail A?" },
]

// Ten minutes for two questions on knots, a break of five, and twenty for one on sails.
pub fn usual_exam(
  knots: Str = "knots",
  sails: Str = "sails",
  difficulty: Str = "easy",
) -> ExamBody {
  ExamBody {
    sections: [
      SectionBody {
        title: "Knots",
        minutes: 10,
        break_minutes: 5,
        needs: [NeedBody { topic: knots, difficulty, count: 2 }],
      },
      SectionBody { title: "Sails", minutes: 20, needs: [NeedBody { topic: sails, difficulty }] },
    ],
  }
}

// One section, for that many easy questions on the topic.
pub fn short_exam(topic: Str, count: Int, minutes: Int = 1) -> ExamBody {
  ExamBody { sections: [SectionBody { minutes, needs: [NeedBody { topic, count }] }] }
}
