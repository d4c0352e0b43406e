// The stored data, and the rules that every change to it has to follow.
part rules/bank_rules, rules/revision_rules, rules/sitting_rules, rules/timer_rules
part rules/paper_rules, rules/result_rules, rules/giveaways, rules/guarantees

import server/saved_state { Tx }
import server/store
import ./access
import ./bank { Bank, Question }
import ./draw
import ./paper { Item, Paper, Papers }
import ./pass_for_good { are_results_in_order }
import ./pass_mark { PassMark, PassMarks }
import ./plan { Plan, Title }
import ./sitting { Sitting, Sittings, SittingView }
import ./stamps { Correction, Corrections, Stamp, Withdrawals }
import ./timer { Timer }

// `spare` is a paper that met the plan when the exam was added (see `draw.new_paper_or_spare`).
pub data Exam { title: Title, plan: Plan, spare: Paper }

// By sitting, section and place in the section. Each has the place of the chosen choice, in the
// order that the candidate sees.
pub type Answers = store.Table<(Text, Size, Size), Size>

// By the exam's id and the sitting's.
pub type Releases = store.Table<(Text, Text), Stamp>

// The ids of the sittings that are held. They're kept apart from sittings, which candidates see.
pub type Holds = store.Table<Text, ()>

// By an admin's id, a hash of the password that the server's settings last gave them.
pub type AdminPasswords = store.Table<Text, Text>

pub data State {
  questions: Bank = store.Table(),
  exams: store.Table<Text, Exam> = store.Table(),
  sittings: Sittings = store.Table(),
  papers: Papers = store.Table(),
  answers: Answers = store.Table(),
  pass_marks: PassMarks = store.Table(),
  holds: Holds = store.Table(),
  releases: Releases = store.Table(),
  withdrawals: Withdrawals = store.Table(),
  corrections: Corrections = store.Table(),
  correction_count: Size = 0,
  admin_passwords: AdminPasswords = store.Table(),
}

pub State is store.Tables

pub const database = saved_state.Database<State>.new()

pub fn State.exam_of(self, sitting: Sitting) -> Exam {
  @exams.get(sitting.exam) else panic("an exam is never removed")
}

pub fn State.paper_of(self, sitting_id: Str) -> Paper {
  @papers.get(sitting_id) else panic("a sitting that has started has a paper")
}

// How claims read a sitting's paper and its answers.
pub spec fn State.items_of(self, id: Str, section: Int) -> [Item] {
  if @papers.row(id) is some(saved) and 0 <= section < saved.sections.size {
    saved.sections[section]
  } else {
    []
  }
}

pub spec fn State.answer_at(self, id: Str, section: Int, place: Int) -> Int? {
  Int(try @answers.row((id, try Size.of(section), try Size.of(place))))
}

pub fn has_started(row: Sitting?) -> Bool {
  row is some(sitting) and sitting.timer.pace is not :waiting
}

// The ids of a candidate's sittings that are under way. Only older data can have more than one.
pub fn State.sittings_under_way(self, candidate: Str, now: Moment) -> List<Text> {
  claim every id: Text { result.has(id) == @is_sitting(candidate, id, now) }

  theirs = @sittings.all_with_key(it => it.candidate, candidate).keys()
  theirs.filter(id => @sittings.get(id) is some(sitting) and sitting.timer.is_under_way(now))
}

// This is one of the candidate's sittings, and they've started it and have yet to finish.
pub spec fn State.is_sitting(self, candidate: Str, id: Str, now: Moment) -> Bool {
  @sittings.row(id) is some(row) and row.candidate == candidate and row.timer.is_mid_exam(now)
}

// How many revisions have been stamped.
pub fn State.revisions(self) -> Int { @withdrawals.size() + @correction_count }

pub fn State.corrections_of(self, question: Str) -> List<Correction> {
  @corrections.get(question) else []
}

// For an exam that has a released result.
pub fn State.released_mark(self, exam: Str) -> PassMark {
  @pass_marks.get(exam) else panic("a released result has a pass mark")
}

pub fn State.view_of(self, id: Str, sitting: Sitting, now: Moment) -> SittingView {
  exam = @exam_of(sitting)
  sitting.view(id, exam.title, exam.plan, now)
}

pub fn State.draw_paper(self, exam: Exam, seed: u64) -> Paper {
  draw.new_paper_or_spare(exam.plan, @questions, exam.spare, seed)
}

pub State is saved_state.Stored {
  keeps_members = true

  // This runs after every change, whichever route or job made it. If a rule is broken, nothing is
  // saved. Each subject's rules are in a file of their own, under rules/.
  fn rules(before: State, after: State, edit tx: Tx) {
    // A new table won't compile until it's listed here, with the subject that has its rules.
    State {
      questions: _,         // the bank, and revisions
      withdrawals: _,       // revisions
      corrections: _,       // revisions
      correction_count: _,  // revisions
      exams: _,             // sittings
      sittings: _,          // sittings, and timers
      papers: _,            // papers
      answers: _,           // papers
      pass_marks: _,        // results
      holds: _,             // results
      releases: _,          // results

      // This has no rule. It only tells startup whether ADMIN_PASSWORD has changed. The password
      // that a login is checked against is in the library's tables, which these rules can't
      // compare.
      admin_passwords: _,
    } = after

    are_marks_in_time = bank_rules(before, after, edit tx)
    revision_rules(before, after, edit tx)
    sitting_rules(before, after, edit tx)
    timer_rules(before, after, edit tx)
    are_papers_sound = paper_rules(before, after, edit tx)
    result_rules(before, after, edit tx)

    // Each rule looks only at the rows that changed. This says that they miss nothing between them.
    // A change that fails either of those two checks isn't saved, which state.tests tests.
    //
    // These lines have to stay in this function. It's only because it has a `proved require` of its
    // own that the subjects' are passed on, to be proved of each route and job.
    if not tx.skips_proof and are_marks_in_time and are_papers_sound {
      prove after.questions.has_same_origin(before.questions)
      prove after.papers.has_same_origin(before.papers)
      proof no_giveaway_gets_in(before, after)
      proved require if before.has_no_giveaway() { after.has_no_giveaway() }
      proved require if before.has_a_paper_for_each_start() { after.has_a_paper_for_each_start() }
      proved require if before.has_no_overlap(tx.now) { after.has_no_overlap(tx.now) }

      proved require if are_results_in_order(before) {
        pass_for_good.only_revises(before, after)
          and pass_for_good.keeps_released_papers(before, after)
      }

      proof pass_for_good.results_stand(before, after)
      proved require if are_results_in_order(before) {
        pass_for_good.takes_nothing_back(before, after)
      }

      proved require if are_results_in_order(before) { are_results_in_order(after) }
    }
  }
}
