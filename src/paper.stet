// A candidate's paper, and the check that it's fit to be handed out.
import random { Rng }
import server/store
import ./bank { Bank, Kind }
import ./plan { Need, Section }

// `order` has the question's choices as this candidate sees them, each by its index in the bank.
pub data Item { question: Text, order: List<u8> }
pub data Paper { sections: List<List<Item>> }

pub data PaperIndexes { question: store.Index<Text> }

pub PaperIndexes is store.Indexes<Text, Paper> {
  fn add_keys(edit self, _sitting: Text, paper: Paper) {
    claim every id: Text {
      @question.has(id) == ((old @question).has(id) or paper.asks(id))
    }

    ids = paper.question_ids()
    for done, id in ids {
      invariant every key: Text {
        @question.has(key) == ((old @question).has(key) or ids[..done].has(key))
      }

      @question.add(id)
    }
  }
}

// By the sitting's id. Papers are kept apart from sittings, which are saved again as clocks change.
pub type Papers = store.Table<Text, Paper, store.InMemory, PaperIndexes>

pub fn any_has_both(papers: Papers, first: Str, second: Str) -> Bool {
  claim result == any sitting: Text {
    papers.row(sitting) is some(paper) and paper.asks(first) and paper.asks(second)
  }

  if [first, second].any(id => papers.count_by(it => it.question, id) == 0) { return false }
  with_first = Set.of(papers.all_with_key(it => it.question, first).keys())
  papers.all_with_key(it => it.question, second).keys().any(sitting => with_first.has(sitting))
}

pub fn Paper.question_ids(self) -> List<Text> {
  @sections.flat_map(items => items.map(item => item.question))
}

pub fn Paper.has_choice(self, section: Size, place: Size, choice: Size) -> Bool {
  @sections.get(section)?.get(place) is some(item) and choice < item.order.size
}

// Shuffles the questions within each section, and the choices of each question.
pub fn Paper.shuffle(edit self, edit rng: Rng) {
  for edit items in @sections {
    rng.shuffle(edit items)
    for edit item in items { rng.shuffle(edit item.order) }
  }
}

// Every paper has to pass this before it's saved, so the search that drew it needn't be trusted.
pub fn Paper.is_sound(self, plan: [Section], bank: Bank) -> Bool {
  claim result
    == (@matches_plan(plan, bank)
      and @is_free_of_giveaways(bank)
      and @has_no_repeat()
      and @offers_every_choice(bank))

  if @sections.size != plan.size { return false }
  for at, section in plan {
    if not check_needs(@sections[at], section.needs, bank) { return false }
  }

  check_marks(@question_ids(), bank)
    and @sections.all(items => items.all(item => check_order(item, bank)))
}

fn check_order(item: Item, bank: Bank) -> Bool {
  claim result == item.offers_each_choice_once(bank)

  count = bank.read(item.question, question => question.content.choices.size) else return false
  item.order.size == count
    and item.order.all(choice => choice < count)
    and every choice in 0..count { item.order.count(it => it == choice) == 1 }
}

fn check_needs(items: [Item], needs: [Need], bank: Bank) -> Bool {
  claim result == meets_needs(items, needs, bank)

  kinds = items.map(item => active_kind(bank, item.question))
  kinds.all(kind => needs.any(need => kind == some(need.kind))) and needs.all(need => {
    wanted = needs.sum(other => if other.kind == need.kind { other.count } else { 0 })
    kinds.count(kind => kind == some(need.kind)) == wanted
  })
}

fn active_kind(bank: Bank, id: Str) -> Kind? {
  question = try bank.get(id)
  if question.status is :active { question.content.kind } else { none }
}

fn check_marks(ids: [Text], bank: Bank) -> Bool {
  claim result == (are_unmarked(ids, bank) and are_distinct(ids))

  on_paper = Set.of(ids)
  ids.all(id => {
    ids.count(other => other == id) == 1
      and not (bank.get(id) is some(question) and question.gives_away.any(it => on_paper.has(it)))
  })
}

// ## What the check is proved to mean

spec fn Paper.matches_plan(self, plan: [Section], bank: Bank) -> Bool {
  @sections.size == plan.size
    and every at in 0..plan.size { meets_needs(@sections[at], plan[at].needs, bank) }
}

// The items are all active questions, and of every kind there are just as many as the needs ask
// for, which is none of a kind that they don't name.
spec fn meets_needs(items: [Item], needs: [Need], bank: Bank) -> Bool {
  every item in items { bank.row(item.question)?.status == :active } and every kind: Kind {
    items.count(item => bank.row(item.question)?.content.kind == kind)
      == needs.sum(need => if need.kind == kind { need.count } else { 0 })
  }
}

pub spec fn Paper.is_free_of_giveaways(self, bank: Bank) -> Bool { are_unmarked(@all_ids(), bank) }
spec fn Paper.has_no_repeat(self) -> Bool { are_distinct(@all_ids()) }
spec fn Paper.all_ids(self) -> [Text] { @sections.flat_map(items => items.map(it => it.question)) }

pub spec fn Paper.asks(self, id: Str) -> Bool { @all_ids().has(id) }

pub spec fn Paper.is_drawn_from(self, bank: Bank) -> Bool {
  every items in @sections {
    every item in items { bank.row(item.question) is not none }
  }
}

spec fn Paper.offers_every_choice(self, bank: Bank) -> Bool {
  every items in @sections {
    every item in items { item.offers_each_choice_once(bank) }
  }
}

spec fn Item.offers_each_choice_once(self, bank: Bank) -> Bool {
  bank.row(@question) is some(question)
    and @order.size == question.content.choices.size
    and every choice in @order { choice < question.content.choices.size }
    and every choice in 0..question.content.choices.size { @times_offered(choice) == 1 }
}

spec fn Item.times_offered(self, choice: Int) -> Int {
  opaque
  @order.count(it => it == choice)
}

// Whoever is asked a question is offered its right choice, and just once.
pub proof fn the_right_choice_is_offered(
  paper: Paper,
  plan: [Section],
  bank: Bank,
  section: Size,
  place: Size,
) {
  require paper.is_sound(plan, bank)
  require section < paper.sections.size, place < paper.sections[section].size

  spec item = paper.sections[section][place]
  claim bank.row(item.question) is some(question)
    and item.times_offered(question.content.correct) == 1
}

spec fn are_unmarked(ids: [Text], bank: Bank) -> Bool {
  every id in ids {
    if bank.row(id) is some(question) {
      every other in ids { not question.gives_away.has(other) }
    }
  }
}

spec fn are_distinct(ids: [Text]) -> Bool {
  every id in ids { ids.count(it => it == id) == 1 }
}
