// The arithmetic of a score, which scoring.stet applies to a whole sitting.
import json { Json }
import ./bank { Bank }
import ./paper { Item }

pub type Outcome = right | wrong | unanswered | withdrawn
pub Outcome is Json

// `answer` is a place among the choices as the candidate saw them.
pub fn outcome(item: Item, answer: Size?, questions: Bank) -> Outcome {
  claim questions.row(item.question) is some(question)
    and (result is :withdrawn) == (question.status is :withdrawn)
    and (result is :right)
      == (question.status is not :withdrawn
        and answer is some(place)
        and item.order[place] == question.content.correct)
  claim result is :withdrawn or (result is :unanswered) == (answer is none)

  question = bank.known(questions, item.question)
  if question.status is :withdrawn { return :withdrawn }
  place = answer else return :unanswered
  if item.order[place] == question.content.correct { :right } else { :wrong }
}

pub data Score { points: Size, out_of: Size } where points <= out_of

// Rounded down, or none if no question counts.
pub fn Score.percent(self) -> Int? {
  claim is_percent(result, @points, @out_of)

  if @out_of == 0 { return none }
  100 * @points / @out_of
}

pub spec fn is_percent(percent: Int?, points: Int, out_of: Int) -> Bool {
  if percent is some(it) { it * out_of <= 100 * points < (it + 1) * out_of } else { out_of == 0 }
}

pub fn total(sections: [Score]) -> Score {
  claim result.points == sections.sum(it => it.points)
  claim result.out_of == sections.sum(it => it.out_of)

  Score { points: sections.sum(it => it.points), out_of: sections.sum(it => it.out_of) }
}

pub fn score(outcomes: [Outcome]) -> Score {
  claim result.points == outcomes.count(it => it is :right)
  claim result.out_of == outcomes.size - outcomes.count(it => it is :withdrawn)

  Score {
    points: outcomes.count(it => it is :right),
    out_of: outcomes.count(it => it is not :withdrawn),
  }
}

// Withdrawing a question never raises the number that a candidate missed, and takes a point only
// from those who had it right.
pub proof fn a_withdrawal_touches_one_question(earlier: [Outcome], later: [Outcome], at: Size) {
  require at < earlier.size, earlier[at] is not :withdrawn
  require later == earlier[..at] + [Outcome.withdrawn] + earlier[at + 1..]
  claim score(later).out_of == score(earlier).out_of - 1
  claim score(later).points == score(earlier).points - if earlier[at] is :right { 1 } else { 0 }
}
