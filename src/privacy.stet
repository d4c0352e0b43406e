// Proves that candidates and proctors learn nothing of the bank, the papers or the answers, except
// for the words and the answers in a candidate's own open section. Nothing calls this code.
//
// Each proof makes one request of two servers that have the same exams, pass marks and sittings,
// and shows that they give the same reply or the same refusal. Their other tables may differ in any
// way, so that covers the right answers, withdrawals, holds, releases, other sections and other
// candidates' papers.
//
// A released result tells its candidate their totals, and results.stet says just which.
//
// A start also tells whether a paper was drawn. Booking tells a proctor why none can be, and isn't
// covered. privacy.tests tests it.
import error
import server/http { Response, SignedIn }
import server/saved_state { Tx }
import ./answering
import ./candidates
import ./clocks
import ./draw_queue { Attempt }
import ./exams
import ./paging { Wanted }
import ./paper { Item }
import ./plan { Minutes }
import ./proctoring
import ./releasing
import ./results
import ./starting
import ./state { State }

// The routes that a candidate or a proctor may call. Add a case for each new one.
pub type Read =
  | own_sittings(Wanted)
  | sitting
  | exams(Wanted)
  | exam
  | sittings_of_exam(Wanted)
  | ahead_of_start

pub type Write =
  | answer(section: Size, place: Size, choice: Size)
  | clear_answer(section: Size, place: Size)
  | finish_section(Size)
  | end_break(Size)
  | cancel
  | pause
  | resume
  | grant(Size, Minutes)

type Outcome<T> = replied(T) | refused(error.Error)

fn outcome<T>(reply: fn() -> T fails error.Error) -> Outcome<T> {
  :replied(reply() catch refusal { return :refused(refusal) })
}

fn reply_to_read(
  state: State,
  caller: SignedIn<Text>,
  id: Str,
  request: Read,
  now: Moment,
) -> Response {
  match request {
    :own_sittings(wanted) => http.json_of(200, candidates.own_sittings(state, caller, wanted, now))
    :sitting => http.json_of(200, candidates.sitting_view(state, caller, id, now))
    :exams(wanted) => http.json_of(200, exams.exam_views(state, wanted))
    :exam => http.json_of(200, exams.exam_view(state, id))
    :sittings_of_exam(wanted) => http.json_of(200, proctoring.sittings_of(state, id, wanted, now))
    :ahead_of_start => {
      _ = starting.sitting_to_start(state, caller, id, now)
      http.empty(204)
    }
  }
}

fn reply_to_write(edit state: State, tx: Tx, id: Str, request: Write) -> Response {
  match request {
    :answer(section, place, choice) => answering.answer(edit state, tx, id, section, place, choice)
    :clear_answer(section, place) => answering.clear_answer(edit state, tx, id, section, place)
    :finish_section(section) => clocks.finish_section(edit state, tx, id, section)
    :end_break(section) => clocks.end_break(edit state, tx, id, section)
    :cancel => proctoring.cancel_sitting(edit state, tx, id)
    :pause => clocks.pause(edit state, tx, id)
    :resume => clocks.resume(edit state, tx, id)
    :grant(section, minutes) => clocks.grant(edit state, tx, id, section, minutes)
  }
}

pub fn a_read_tells_no_secret(
  one: State,
  other: State,
  caller: SignedIn<Text>,
  id: Str,
  request: Read,
  now: Moment,
) -> ProofOnly<Bool> fails nothing {
  claim result

  first = outcome(() => reply_to_read(one, caller, id, request, now))
  second = outcome(() => reply_to_read(other, caller, id, request, now))
  proof_only(not share_a_timetable(one, other) or identical(first, second))
}

// The servers still share a timetable afterward, so a write can't leave a secret there either.
pub fn a_write_tells_no_secret(
  edit one: State,
  edit other: State,
  tx: Tx,
  id: Str,
  request: Write,
) -> ProofOnly<Bool> fails nothing {
  claim result

  spec were_alike = look_alike(one, other, tx.user_id, tx.role, id, tx.now)
  first = outcome(() => reply_to_write(edit one, tx, id, request))
  second = outcome(() => reply_to_write(edit other, tx, id, request))
  proof_only(not were_alike or (identical(first, second) and share_a_timetable(one, other)))
}

pub fn a_section_tells_no_secret(
  one: State,
  other: State,
  caller: SignedIn<Text>,
  id: Str,
  section: Size,
  now: Moment,
) -> ProofOnly<Bool> fails nothing {
  claim result

  first = outcome(() => answering.show_section(one, caller, id, section, now))
  second = outcome(() => answering.show_section(other, caller, id, section, now))
  proof_only(
    not look_alike(one, other, caller.id, caller.role, id, now) or identical(first, second)
  )
}

// Each server has its own search, which may have ended in any way.
pub fn a_start_tells_no_secret(
  edit one: State,
  edit other: State,
  tx: Tx,
  id: Str,
  searches: (Attempt?, Attempt?),
  seeds: (u64, u64),
) -> ProofOnly<Bool> fails nothing {
  claim result

  spec were_alike = share_a_timetable(one, other)
  spec both_draw = starting.may_start(one, tx, id) and starting.may_start(other, tx, id)
  first = outcome(() => starting.start_sitting(edit one, tx, id, searches.0, seeds.0))
  second = outcome(() => starting.start_sitting(edit other, tx, id, searches.1, seeds.1))
  proof_only(
    match (first, second) {
      (:replied(_), :replied(_)) =>
        not were_alike or (identical(first, second) and share_a_timetable(one, other))

      // For want of a paper, the refusal is the same even if the plans differ.
      (:refused(_), :refused(_)) => not (were_alike or both_draw) or identical(first, second)
      else => not were_alike or both_draw
    }
  )
}

// A proctor learns whether another's result is released, and nothing of their own.
pub fn a_hold_tells_no_secret(
  edit one: State,
  edit other: State,
  tx: Tx,
  id: Str,
) -> ProofOnly<Bool> fails nothing {
  claim result

  spec is_own = one.sittings.row(id)?.candidate == tx.user_id
  spec were_alike =
    share_a_timetable(one, other) and (is_own or is_released(one, id) == is_released(other, id))
  first = outcome(() => releasing.hold_sitting(edit one, tx, id))
  second = outcome(() => releasing.hold_sitting(edit other, tx, id))
  proof_only(not were_alike or (identical(first, second) and share_a_timetable(one, other)))
}

// A result has one refusal for those who may ask for it, and one for the rest. These servers
// needn't have anything in common, so it's the same whatever the reason.
pub fn a_refused_result_tells_no_secret(
  one: State,
  other: State,
  caller: SignedIn<Text>,
  id: Str,
) -> ProofOnly<Bool> fails nothing {
  claim result

  first = outcome(() => results.released_result(one, caller, id))
  second = outcome(() => results.released_result(other, caller, id))
  proof_only(
    match (first, second) {
      (:refused(_), :refused(_)) =>
        may_ask(one, caller, id) != may_ask(other, caller, id) or identical(first, second)
      else => true
    }
  )
}

spec fn is_released(state: State, id: Str) -> Bool {
  state.sittings.row(id) is some(row) and state.releases.row((row.exam, id)) is not none
}

spec fn may_ask(state: State, caller: SignedIn<Text>, id: Str) -> Bool {
  state.sittings.row(id) is some(row) and (row.candidate == caller.id or caller.role >= 2)
}

// ## What the two servers have in common

spec fn share_a_timetable(one: State, other: State) -> Bool {
  identical(one.exams, other.exams)
    and identical(one.pass_marks, other.pass_marks)
    and identical(one.sittings, other.sittings)
}

// They share a timetable, and if the member is in a section of this sitting, that reads the same.
spec fn look_alike(one: State, other: State, member: Str, role: Int, id: Str, now: Moment) -> Bool {
  share_a_timetable(one, other) and every section: Size {
    if clocks.is_open_to(one, member, role, id, 2 * section, now) {
      one.items_of(id, section).size == other.items_of(id, section).size
        and every place in 0..one.items_of(id, section).size {
          read_alike(
            one,
            one.items_of(id, section)[place],
            other,
            other.items_of(id, section)[place],
          ) and one.answer_at(id, section, place) == other.answer_at(id, section, place)
        }
    }
  }
}

// Two items have the same words in the same order. They needn't even be the same question.
spec fn read_alike(one: State, item: Item, other: State, other_item: Item) -> Bool {
  content = one.questions.row(item.question)?.content
  other_content = other.questions.row(other_item.question)?.content
  item.order == other_item.order
    and content?.prompt == other_content?.prompt
    and content?.choices == other_content?.choices
}
