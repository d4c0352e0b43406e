// Draws a paper for a plan from the bank. It knows nothing of requests, which take their turns at
// it in draw_queue.stet.
import error
import random { Rng }
import ./bank { Bank, Kind }
import ./paper { Item, Paper }
import ./plan { Section }
import ./search { Pool }

pub fn fresh_seed() -> u64 { Random.bytes(8).load_le64(0) }

// Fails with 409 if the bank is short of some kind of question, or if no way was found around the
// marks.
pub fn new_paper(
  sections: [Section],
  questions: Bank,
  seed: u64,
  effort: Int = search.usual_effort,
) -> Paper {
  check_supply(sections, questions)
  var rng = random.new(seed)
  var selected = select_ids(plan.totals(sections), questions, edit rng, effort)
  var drawn = Paper { sections: [] }
  for section in sections {
    var items = List<Item>()
    for need in section.needs {
      for _ in 0..need.count {
        id = selected.get(need.kind)?.pop() else panic("enough of each kind were selected")
        choice_count = bank.known(questions, id).content.choices.size
        items.push(Item { question: id, order: List.filled_by(choice_count, i => u8(i)) })
      }
    }

    drawn.sections.push(items)
  }

  drawn.shuffle(edit rng)
  drawn
}

// The search can be unlucky in a tight bank. So an exam keeps the paper that first showed its plan
// could be met, and a candidate gets those questions, shuffled anew, if they're still sound.
pub fn new_paper_or_spare(
  sections: [Section],
  questions: Bank,
  spare: Paper,
  seed: u64,
  effort: Int = search.usual_effort,
) -> Paper {
  new_paper(sections, questions, seed, effort) catch e {
    if not spare.is_sound(sections, questions) { fail e }
    var reshuffled = copy spare, rng = random.new(seed)
    reshuffled.shuffle(edit rng)
    reshuffled
  }
}

fn check_supply(sections: [Section], questions: Bank) {
  totals = plan.totals(sections)
  for section_at, section in sections {
    for need_at, need in section.needs {
      wanted = totals.get(need.kind) else panic("every need is in the totals")
      available = bank.active_count(questions, need.kind)
      if available < wanted {
        shortage = error.conflict(
          "the plan needs {wanted} of this topic and difficulty, and the bank has {available}",
          code: "too_few_questions",
        )
        fail error.with_field(shortage, "sections[{section_at}].needs[{need_at}]")
      }
    }
  }
}

// All of the sections are selected together, since a mark also holds between sections.
fn select_ids(
  totals: Map<Kind, Int>,
  questions: Bank,
  edit rng: Rng,
  effort: Int,
) -> Map<Kind, List<Text>> {
  var ids = List<Text>(), pools = List<Pool>()
  for kind, wanted in totals {
    available = bank.active_ids(questions, kind)
    pools.push(Pool(List.filled_by(available.size, i => Size(ids.size + i)), wanted))
    ids += available
  }

  selected = search.select(pools, clashes_among(ids, questions), edit rng, effort)
    else fail error.conflict(
      "no paper was found that meets the plan and keeps the marked questions apart",
      code: "no_paper",
    )

  var by_kind = Map<Kind, List<Text>>()
  for at, kind in totals.keys() { by_kind[kind] = selected[at].map(number => ids[number]) }
  by_kind
}

// For each of these questions, the places in `ids` of those that it gives away.
fn clashes_among(ids: [Text], questions: Bank) -> List<List<Size>> {
  var places = Map<Text, Size>()
  for place, id in ids { places[id] = place }
  ids.map(id => {
    questions.read(id, question => question.gives_away.filter_map(other => copy places.get(other)))
      else panic("an indexed question is in the bank")
  })
}
