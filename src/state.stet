// The stored data, and the rules that every change to it has to follow.
part giveaways

import server/http
import server/saved_state { Tx }
import server/store
import ./access
import ./bank { Bank, Question }
import ./draw
import ./paper { Item, Paper, Papers }
import ./pass_for_good { are_results_in_order }
import ./pass_mark { PassMark, PassMarks }
import ./plan { Plan, Title }
import ./sitting { Sitting, Sittings, SittingView }
import ./stamps { Correction, Corrections, Stamp, Withdrawals }
import ./timer { Timer }

// `spare` is a paper that met the plan when the exam was added (see `draw.new_paper_or_spare`).
pub data Exam { title: Title, plan: Plan, spare: Paper }

// By sitting, section and place in the section. Each has the place of the chosen choice, in the
// order that the candidate sees.
pub type Answers = store.Table<(Text, Size, Size), Size>

// By the exam's id and the sitting's.
pub type Releases = store.Table<(Text, Text), Stamp>

// The ids of the sittings that are held. They're kept apart from sittings, which candidates see.
pub type Holds = store.Table<Text, ()>

// By an admin's id, a hash of the password that the server's settings last gave them.
pub type AdminPasswords = store.Table<Text, Text>

pub data State {
  questions: Bank = store.Table(),
  exams: store.Table<Text, Exam> = store.Table(),
  sittings: Sittings = store.Table(),
  papers: Papers = store.Table(),
  answers: Answers = store.Table(),
  pass_marks: PassMarks = store.Table(),
  holds: Holds = store.Table(),
  releases: Releases = store.Table(),
  withdrawals: Withdrawals = store.Table(),
  corrections: Corrections = store.Table(),
  correction_count: Size = 0,
  admin_passwords: AdminPasswords = store.Table(),
}

pub State is store.Tables

pub const database = saved_state.Database<State>.new()

pub fn State.exam_of(self, sitting: Sitting) -> Exam {
  @exams.get(sitting.exam) else panic("an exam is never removed")
}

pub fn State.paper_of(self, sitting_id: Str) -> Paper {
  @papers.get(sitting_id) else panic("a sitting that has started has a paper")
}

// How claims read a sitting's paper and its answers.
pub spec fn State.items_of(self, id: Str, section: Int) -> [Item] {
  if @papers.row(id) is some(saved) and 0 <= section < saved.sections.size {
    saved.sections[section]
  } else {
    []
  }
}

pub spec fn State.answer_at(self, id: Str, section: Int, place: Int) -> Int? {
  Int(try @answers.row((id, try Size.of(section), try Size.of(place))))
}

// The ids of a candidate's sittings that are under way. Only older data can have more than one.
pub fn State.sittings_under_way(self, candidate: Str, now: Moment) -> List<Text> {
  claim every id: Text { result.has(id) == @is_sitting(candidate, id, now) }

  theirs = @sittings.all_with_key(it => it.candidate, candidate).keys()
  theirs.filter(id => @sittings.get(id) is some(sitting) and sitting.timer.is_under_way(now))
}

// This is one of the candidate's sittings, and they've started it and have yet to finish.
pub spec fn State.is_sitting(self, candidate: Str, id: Str, now: Moment) -> Bool {
  @sittings.row(id) is some(row) and row.candidate == candidate and row.timer.is_mid_exam(now)
}

// How many revisions have been stamped.
pub fn State.revisions(self) -> Int { @withdrawals.size() + @correction_count }

pub fn State.corrections_of(self, question: Str) -> List<Correction> {
  @corrections.get(question) else []
}

// For an exam that has a released result.
pub fn State.released_mark(self, exam: Str) -> PassMark {
  @pass_marks.get(exam) else panic("a released result has a pass mark")
}

pub fn State.view_of(self, id: Str, sitting: Sitting, now: Moment) -> SittingView {
  exam = @exam_of(sitting)
  sitting.view(id, exam.title, exam.plan, now)
}

pub fn State.save_and_show(edit self, id: Str, sitting: Sitting, now: Moment) -> http.Response {
  @sittings.put(id, sitting)
  http.json_of(200, @view_of(id, sitting, now))
}

pub fn State.draw_paper(self, exam: Exam, seed: u64) -> Paper {
  draw.new_paper_or_spare(exam.plan, @questions, exam.spare, seed)
}

pub State is saved_state.Stored {
  keeps_members = true

  // This runs after every change, whichever route or job made it. If a rule is broken, nothing is
  // saved.
  fn rules(before: State, after: State, edit tx: Tx) {
    // A new table won't compile until it's listed here.
    State {
      questions,
      exams,
      sittings,
      papers,
      answers,
      pass_marks,
      holds,
      releases,
      withdrawals,
      corrections,
      correction_count,
      admin_passwords: _,
    } = after

    // ## The bank

    // Papers refer to questions by id, so an edit would change every paper that has the question.
    is_question_fixed = questions.all_changes(before.questions, (_, was, now) => {
      earlier = was else return true
      now is some(later) and later.content.is_worded_like(earlier.content)
    })

    kept_questions = tx.keeps_rule("a question is never reworded or removed", is_question_fixed)
    proved require kept_questions

    stays_withdrawn = questions.all_changes(before.questions, (_, was, now) => {
      was?.status != :withdrawn or now?.status == :withdrawn
    })

    kept_withdrawals = tx.keeps_rule("a withdrawn question stays withdrawn", stays_withdrawn)
    proved require kept_withdrawals

    // A result's history is worked out from the stamps, so these three rules keep its past as it
    // was.
    is_stamp_fixed = withdrawals.all_old_rows(before.withdrawals, _ => false)
      and withdrawals.size() >= before.withdrawals.size()
    kept_stamps = tx.keeps_rule("a withdrawal's stamp is never changed or removed", is_stamp_fixed)
    proved require kept_stamps

    is_stamp_given = questions.all_changes(before.questions, (id, was, now) => {
      was?.status == :withdrawn or now?.status != :withdrawn or withdrawals.has(id)
    })

    is_stamp_due = withdrawals.all_changes(before.withdrawals, (id, _, now) => {
      before.questions.get(id)?.status != :withdrawn
        and questions.get(id)?.status == :withdrawn
        and now == Stamp { at: tx.now, revisions: after.revisions() }
        and after.revisions() > before.revisions()
    })

    kept_order = tx.keeps_rule(
      "a question gets the next stamp as it's withdrawn",
      is_stamp_given and is_stamp_due,
    )
    proved require kept_order

    is_correction_given = questions.all_changes(before.questions, (id, was, now) => {
      not is_key_changed(was, now) or records_correction(before, after, id, tx.now)
    })

    is_correction_due = corrections.all_changes(before.corrections, (id, _, _) => {
      records_correction(before, after, id, tx.now)
    })

    kept_corrections = tx.keeps_rule(
      "each change of a key is recorded for good, with the next stamp",
      is_correction_given and is_correction_due and correction_count >= before.correction_count,
    )
    proved require kept_corrections

    is_correction_allowed = questions.all_changes(before.questions, (_, was, now) => {
      not is_key_changed(was, now) or (access.is_examiner(tx.role) and now?.status != :withdrawn)
    })

    kept_keys = tx.keeps_rule(
      "only an examiner corrects a key, and not a withdrawn question's",
      is_correction_allowed,
    )
    proved require kept_keys

    // The search for a paper relies on this.
    are_marks_mutual = questions.all_changes(before.questions, (id, was, now) => {
      marks_only_in(now, was).all(other => bank.is_marked(questions, other, id))
        and marks_only_in(was, now).all(other => not bank.is_marked(questions, other, id))
    })

    tx.guard_rule("a mark is on both of its questions", are_marks_mutual)

    // A request may break this rule and the next, so each has a message, which is sent with a 409.
    is_mark_in_time = are_new_marks_in_time(before, after)
    tx.guard_rule(
      "no paper has both questions of a new mark",
      is_mark_in_time,
      message: "A paper already has both questions. Retire one, and add it again with the mark.",
    )

    tx.guard_rule(
      "the bank has at most 50,000 questions",
      questions.size() <= bank.max_questions,
      message: "The question bank is full.",
    )

    // ## Exams, sittings and their timers

    is_exam_fixed = exams.all_old_rows(before.exams, _ => false)
    kept_exams = tx.keeps_rule("an exam is never changed or removed", is_exam_fixed)
    proved require kept_exams

    is_sitting_kept = sittings.all_changes(before.sittings, (_, was, now) => match (was, now) {
      (some(earlier), some(later)) =>
        later.exam == earlier.exam and later.candidate == earlier.candidate
      (some(earlier), none) => earlier.timer.pace is :waiting
      (none, _) => true
    })

    kept_sittings = tx.keeps_rule(
      "a sitting keeps its exam and candidate, and stays once it starts",
      is_sitting_kept,
    )
    proved require kept_sittings

    is_booked_afresh = sittings.all_changes(before.sittings, (_, was, now) => match (was, now) {
      (none, some(booked)) =>
        exams.get(booked.exam) is some(exam) and booked.timer == Timer(exam.plan)
      else => true
    })

    kept_bookings =
      tx.keeps_rule("a new sitting is waiting, with its plan's times", is_booked_afresh)
    proved require kept_bookings

    is_started_once = all_timer_edits(before, after, tx.now, (sitting, due, saved) => {
      match (due.pace, saved.pace) {
        (:waiting, :waiting) => true
        (:waiting, _) => sitting.candidate == tx.user_id and saved.pace == :running(tx.now)
        (_, _) => saved.pace is not :waiting
      }
    })

    kept_starts =
      tx.keeps_rule("only its candidate starts a sitting, and only once", is_started_once)
    proved require kept_starts

    // This looks only at a start, so two that are under way in older data can both carry on.
    is_started_alone = sittings.all_changes(before.sittings, (id, was, now) => {
      sitting = now else return true
      has_started(was)
        or not has_started(now)
        or after.sittings_under_way(sitting.candidate, tx.now).all(it => it == id)
    })

    kept_alone = tx.keeps_rule(
      "a sitting starts only if its candidate has no other under way",
      is_started_alone,
    )
    proved require kept_alone

    stays_closed =
      all_timer_edits(before, after, tx.now, (_, due, saved) => saved.keeps_closed(due))
    kept_closed = tx.keeps_rule("a closed section never reopens", stays_closed)
    proved require kept_closed

    is_gain_granted = all_timer_edits(before, after, tx.now, (sitting, due, saved) => {
      is_starting = due.pace is :waiting and saved.pace == :running(tx.now)
      access.is_proctor_of(tx, sitting)
        or (saved.has_no_more_than(due) and (saved.pace == due.pace or is_starting))
    })

    kept_gains = tx.keeps_rule("only a proctor adds time, pauses or resumes", is_gain_granted)
    proved require kept_gains

    is_loss_chosen = all_timer_edits(before, after, tx.now, (sitting, due, saved) => {
      is_backdated = saved.pace is :running(since) and since != tx.now
      sitting.candidate == tx.user_id or (due.has_no_more_than(saved) and not is_backdated)
    })

    kept_losses = tx.keeps_rule("only its candidate gives up a sitting's time", is_loss_chosen)
    proved require kept_losses

    is_pace_free = all_timer_edits(before, after, tx.now, (_, due, saved) => {
      saved.pace == due.pace or saved.left == due.left
    })

    kept_pauses = tx.keeps_rule("starting, pausing and resuming change no clock", is_pace_free)
    proved require kept_pauses

    is_gain_a_grant =
      all_timer_edits(before, after, tx.now, (_, due, saved) => saved.gains_only_a_grant(due))
    kept_grants =
      tx.keeps_rule("extra time is up to 1,440 whole minutes, for one section", is_gain_a_grant)
    proved require kept_grants

    is_loss_an_ending = all_timer_edits(before, after, tx.now, (_, due, saved) => {
      saved.loses_only_the_open_stage(due)
    })

    kept_endings =
      tx.keeps_rule("only the rest of the open section or break is given up", is_loss_an_ending)
    proved require kept_endings

    // ## Papers and answers

    is_paper_fixed = papers.all_old_rows(before.papers, _ => false)
    kept_papers = tx.keeps_rule("a paper is never changed or removed", is_paper_fixed)
    proved require kept_papers

    is_paper_sound = are_new_papers_sound(before, after)
    tx.guard_rule("a new paper matches its plan, and has no giveaway", is_paper_sound)

    is_paper_due = papers.all_changes(before.papers, (id, _, _) => has_started(sittings.get(id)))
    is_paper_given = sittings.all_changes(before.sittings, (id, was, now) => {
      has_started(was) or not has_started(now) or papers.has(id)
    })

    kept_handouts =
      tx.keeps_rule("a sitting gets its paper as it starts", is_paper_due and is_paper_given)
    proved require kept_handouts

    is_answer_in_time = answers.all_changes(before.answers, ((id, section, _), _, _) => {
      before.sittings.get(id) is some(sitting)
        and sitting.candidate == tx.user_id
        and sitting.timer.is_open(timer.section_stage(section), tx.now)
    })

    kept_answers = tx.keeps_rule(
      "only its candidate changes an answer, while its section is open",
      is_answer_in_time,
    )
    proved require kept_answers

    // Marking would panic at any other, and take a whole page of scores with it.
    is_a_choice = answers.all_changes(before.answers, ((id, section, place), _, now) => {
      choice = now else return true
      papers.read(id, saved => saved.has_choice(section, place, choice)) else false
    })

    kept_choices = tx.keeps_rule("an answer is a choice that's on the paper", is_a_choice)
    proved require kept_choices

    // ## Pass marks and results

    is_pass_mark_valid = pass_marks.all_changes(before.pass_marks, (id, _, now) => {
      access.is_examiner(tx.role)
        and now is some(mark)
        and exams.get(id)?.plan.size == mark.sections.size
    })

    kept_pass_marks = tx.keeps_rule(
      "a pass mark is set by an examiner, fits its exam and is never removed",
      is_pass_mark_valid,
    )
    proved require kept_pass_marks

    is_pass_mark_final = pass_marks.all_changes(before.pass_marks, (id, was, now) => {
      was == now or before.releases.count_under(id) == 0
    })

    kept_final_marks =
      tx.keeps_rule("a pass mark is fixed once a result is released", is_pass_mark_final)
    proved require kept_final_marks

    is_hold_by_staff = holds.all_changes(before.holds, (id, _, now) => {
      sittings.get(id) is some(sitting)
        and access.is_proctor_of(tx, sitting)
        and if now is none { access.is_examiner(tx.role) } else { has_started(sitting) }
    })

    kept_holds = tx.keeps_rule(
      "a proctor holds another's sitting once it has started, and an examiner lifts the hold",
      is_hold_by_staff,
    )
    proved require kept_holds

    is_hold_in_time = holds.all_changes(before.holds, (id, _, now) => {
      now is none or (sittings.get(id) is some(sitting) and not releases.has((sitting.exam, id)))
    })

    kept_hold_times = tx.keeps_rule("a released result is never held", is_hold_in_time)
    proved require kept_hold_times

    is_release_fixed = releases.all_old_rows(before.releases, _ => false)
    kept_releases = tx.keeps_rule("a release is never changed or removed", is_release_fixed)
    proved require kept_releases

    // The sitting has to be saved as finished, so that no answer can follow, whatever the clock
    // does.
    is_release_due = releases.all_changes(before.releases, ((exam, id), _, now) => {
      access.is_examiner(tx.role)
        and now == Stamp { at: tx.now, revisions: after.revisions() }
        and pass_marks.has(exam)
        and not holds.has(id)
        and sittings.get(id) is some(sitting)
        and sitting.exam == exam
        and has_started(sitting)
        and sitting.timer.is_finished()
    })

    kept_due_releases = tx.keeps_rule(
      "an examiner releases only a finished sitting that has a pass mark and no hold",
      is_release_due,
    )
    proved require kept_due_releases

    // ## What the rules add up to

    // Each rule looks only at the rows that changed. This says that they miss nothing between them.
    // A change that fails either of these two checks isn't saved, which state.tests tests.
    if not tx.skips_proof and is_mark_in_time and is_paper_sound {
      prove questions.has_same_origin(before.questions)
      prove papers.has_same_origin(before.papers)
      proof no_giveaway_gets_in(before, after)
      proved require if before.has_no_giveaway() { after.has_no_giveaway() }
      proved require if before.has_a_paper_for_each_start() { after.has_a_paper_for_each_start() }
      proved require if before.has_no_overlap(tx.now) { after.has_no_overlap(tx.now) }

      proved require if are_results_in_order(before) {
        pass_for_good.only_revises(before, after)
          and pass_for_good.keeps_released_papers(before, after)
      }

      proof pass_for_good.results_stand(before, after)
      proved require if are_results_in_order(before) {
        pass_for_good.takes_nothing_back(before, after)
      }

      proved require if are_results_in_order(before) { are_results_in_order(after) }
    }
  }
}

// A sitting has a paper exactly when it has started, and there are no other papers.
pub spec fn State.has_a_paper_for_each_start(self) -> Bool {
  every id: Text {
    (@papers.row(id) is not none)
      == (@sittings.row(id) is some(sitting) and sitting.timer.pace is not :waiting)
  }
}

// No candidate has two sittings under way.
spec fn State.has_no_overlap(self, now: Moment) -> Bool {
  every id: Text {
    every other: Text {
      if @sittings.row(id) is some(sitting) and sitting.timer.is_mid_exam(now) {
        other == id or not @is_sitting(sitting.candidate, other, now)
      }
    }
  }
}

pub proof fn waiting_makes_no_overlap(state: State, earlier: Moment, now: Moment) {
  require earlier <= now, state.has_no_overlap(earlier)
  claim state.has_no_overlap(now)
}

pub proof fn a_new_server_is_in_order(now: Moment) {
  claim State {}.has_no_giveaway() and State {}.has_a_paper_for_each_start()
  claim State {}.has_no_overlap(now) and are_results_in_order(State {})
}

pub fn has_started(row: Sitting?) -> Bool {
  row is some(sitting) and sitting.timer.pace is not :waiting
}

fn is_key_changed(was: Question?, now: Question?) -> Bool {
  was is some(earlier) and now is some(later) and later.content.correct != earlier.content.correct
}

// The change gives the question another key, and adds just that to its corrections.
fn records_correction(before: State, after: State, id: Str, now: Moment) -> Bool {
  from = before.questions.get(id)?.content.correct else return false
  to = after.questions.get(id)?.content.correct else return false
  stamp = Stamp { at: now, revisions: after.revisions() }
  from != to
    and after.revisions() > before.revisions()
    and after.corrections_of(id) == before.corrections_of(id) + [Correction { stamp, from, to }]
}

// Tests each timer that a change edits. `rule` is given its sitting, the timer as it would stand at
// `now` if it had been left alone, and the timer as it's being saved.
fn all_timer_edits(
  before: State,
  after: State,
  now: Moment,
  rule: fn(Sitting, Timer, Timer) -> Bool,
) -> Bool {
  after.sittings.all_changes(before.sittings, (_, old_row, new_row) => match (old_row, new_row) {
    (some(earlier), some(later)) => rule(earlier, earlier.timer.at(now), later.timer)
    else => true
  })
}
