// Selects a given number of questions from each of several pools, so that no two of them clash.
// Here a question is just a number, from 0, and two clash if they give each other away.
//
// That's NP-hard. This takes random questions for as long as any fit, which is usually enough. At a
// dead end it forces a question in, drops all those that clash with it, and fills up again. So one
// step can trade a whole set of questions for a rival set. It can miss a selection that exists.
import random { Rng }

// The questions of one kind, and how many of them are wanted. Each question is in one pool.
//
// The search keeps them in three runs: the selected, then those that would fit beside them, and
// from `first_blocked` on, those that clash with a selected question.
pub type Pool { questions: List<Size>, wanted: Size, selected: Size = 0, first_blocked: Size }
  where wanted <= questions.size

pub fn Pool.new(take questions: List<Size>, wanted: Size) -> Pool {
  Pool { first_blocked: questions.size, questions, wanted }
}

fn Pool.is_short(self) -> Bool { @selected < @wanted }
fn Pool.unselected(self) -> [Size] { @questions[@selected..] }
fn Pool.fitting(self) -> [Size] { @questions[@selected..@first_blocked] }

// How many pools and clashes the search may look at before it gives up. That's some tens of
// milliseconds.
pub const usual_effort = 10_000_000

// The fixed cost of a step, so that giving up takes about as long in a tiny bank as in a large one.
const step_overhead = 200

// How many questions are compared, to find one that clashes with few of the selected.
const questions_compared = 32

// Returns each pool's selected questions in random order, or none if no selection was found.
// `clashes` has the questions that each one clashes with, and lists every clash from both sides.
pub fn select(
  take pools: List<Pool>,
  clashes: [List<Size>],
  edit rng: Rng,
  effort: Int,
) -> List<List<Size>>? {
  var search = Search(pools, clashes, effort)
  _ = search.fill(search.short_pools(), edit rng)
  loop {
    short = search.short_pools()
    pool = rng.choice(short) else return search.shuffled_selection(edit rng)
    if not search.pay_for_step() { return none }

    step = search.take_step(pool, short, edit rng)
    if not search.accepts(step, short) { search.undo(step) }
  }
}

// ## A search that's under way

// No two of its selected questions ever clash, and no pool has more than are wanted. `setbacks`
// counts the steps that have lost questions, since the last that gained some or was kept anyway.
type Search {
  clashes: [List<Size>],
  pools: List<Pool>,
  standings: List<Standing>,
  effort_allowed: Int,
  effort_spent: Int = 0,
  setbacks: Int = 0,
}

// Where a question is. Its `trouble` is how many of the selected questions it clashes with.
type Standing { pool: Size = 0, index: Size = 0, trouble: Size = 0 }

type Step { added: List<Size>, dropped: List<Size> }

fn Search.new(take pools: List<Pool>, clashes: [List<Size>], effort_allowed: Int) -> Search {
  var standings = List.filled(clashes.size, Standing {})
  for at, pool in pools {
    for index, question in pool.questions { standings[question] = Standing { pool: at, index } }
  }

  Search { clashes, pools, standings, effort_allowed }
}

fn Search.short_pools(self) -> List<Size> {
  var short = List<Size>()
  for at, pool in @pools {
    if pool.is_short() { short.push(at) }
  }

  short
}

// The questions that were forced in aren't in a random order.
fn Search.shuffled_selection(self, edit rng: Rng) -> List<List<Size>> {
  @pools.map(pool => {
    var selected = copy pool.questions[..pool.selected]
    rng.shuffle(edit selected)
    selected
  })
}

// ## Steps

// Returns false if the effort has run out. `add` and `drop` charge for the clashes that they visit.
fn Search.pay_for_step(edit self) -> Bool {
  if @effort_spent >= @effort_allowed { return false }
  @effort_spent += @pools.size + step_overhead
  true
}

// Forces a question into this pool, and then refills it and any others that are short.
fn Search.take_step(edit self, pool: Size, short: List<Size>, edit rng: Rng) -> Step {
  forced = @question_to_force(pool, edit rng)
  dropped = @force(forced)
  reopened = dropped.map(question => @standings[question].pool)
  Step { added: @fill(short + reopened, edit rng) + [forced], dropped }
}

// A step that loses questions is turned down, unless so many have that it may be the only way on.
fn Search.accepts(edit self, step: Step, short: [Size]) -> Bool {
  if step.added.size > step.dropped.size { @setbacks = 0 }
  if step.added.size >= step.dropped.size { return true }

  @setbacks += 1
  alternatives = short.sum(pool => @pools[pool].unselected().size)
  is_stuck = F64(@setbacks) > F64(alternatives) * @patience()
  if is_stuck { @setbacks = 0 }
  is_stuck
}

// This rises from 0 to 1, slowly at first. Some banks need a search that wanders, and others one
// that holds on to what it has.
fn Search.patience(self) -> F64 { (F64(@effort_spent) / F64(@effort_allowed)).powi(3) }

fn Search.undo(edit self, step: Step) {
  for question in step.added { @drop(question) }
  for question in step.dropped { @add(question) }
}

// ## Adding and dropping questions

// Adds random questions to these pools until each is full or has none that fit, and returns them.
fn Search.fill(edit self, take open: List<Size>, edit rng: Rng) -> List<Size> {
  var added = List<Size>()
  while not open.is_empty() {
    at = rng.below(open.size)
    pool = @pools[open[at]]
    if pool.is_short() and rng.choice(pool.fitting()) is some(question) {
      @add(question)
      added.push(question)
    } else {
      _ = open.swap_remove(at)
    }
  }

  added
}

// Half the time it's one with little trouble, for a small step. Otherwise it's any of the pool's,
// since those of a rival set have the most.
fn Search.question_to_force(self, pool: Size, edit rng: Rng) -> Size {
  unselected = @pools[pool].unselected()
  count = if rng.chance(0.5) { questions_compared } else { 1 }
  compared = List.filled_by(count, _ => unselected[rng.below(unselected.size)])
  compared.min_by(question => @standings[question].trouble) else panic("one was compared")
}

// Adds the question in place of those that it clashes with, and returns them.
fn Search.force(edit self, question: Size) -> List<Size> {
  rivals = @clashes[question].filter(other => {
    Standing { pool, index, .. } = @standings[other]
    index < @pools[pool].selected
  })

  for rival in rivals { @drop(rival) }
  @add(question)
  rivals
}

// The question has to fit.
fn Search.add(edit self, question: Size) {
  own = @standings[question].pool
  @move(question, @pools[own].selected)
  @pools[own].selected += 1
  for other in @clashes[question] {
    @standings[other].trouble += 1
    Standing { pool, trouble, .. } = @standings[other]
    if trouble == 1 {
      @pools[pool].first_blocked -= 1
      @move(other, @pools[pool].first_blocked)
    }
  }

  @effort_spent += @clashes[question].size
}

fn Search.drop(edit self, question: Size) {
  own = @standings[question].pool
  @pools[own].selected -= 1
  @move(question, @pools[own].selected)
  for other in @clashes[question] {
    @standings[other].trouble -= 1
    Standing { pool, trouble, .. } = @standings[other]
    if trouble == 0 {
      @move(other, @pools[pool].first_blocked)
      @pools[pool].first_blocked += 1
    }
  }

  @effort_spent += @clashes[question].size
}

// Swaps the question with the one at that index in its pool.
fn Search.move(edit self, question: Size, to: Size) {
  Standing { pool, index, .. } = @standings[question]
  @standings[@pools[pool].questions[to]].index = index
  @standings[question].index = to
  @pools[pool].questions.swap(index, to)
}
