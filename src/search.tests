fn clash_lists(size: Size, pairs: [(Size, Size)]) -> List<List<Size>> {
  var clashes = List.filled(size, List<Size>())
  for (a, b) in pairs {
    if a != b {
      clashes[a].push_unique(b)
      clashes[b].push_unique(a)
    }
  }

  clashes
}

fn pool_of(from: Size, to: Size, wanted: Size) -> Pool {
  Pool(List.filled_by(to - from, i => Size(from + i)), wanted)
}

fn is_solution(pools: [Pool], pairs: [(Size, Size)], selected: [Size]) -> Bool {
  pools.all(pool => pool.questions.count(question => selected.has(question)) == pool.wanted)
    and selected.size == pools.sum(pool => pool.wanted)
    and pairs.all(((a, b)) => a == b or not (selected.has(a) and selected.has(b)))
}

// Returns whether the search finds a selection, and expects any that it finds to be right.
fn finds(pools: [Pool], pairs: [(Size, Size)], seed: Int, effort: Int = usual_effort) -> Bool {
  var rng = random.new(seed)
  clashes = clash_lists(pools.sum(pool => pool.questions.size), pairs)
  selected = select(pools, clashes, edit rng, effort) else return false
  for at, pool in pools {
    expect selected[at].all(question => pool.questions.has(question))
  }

  expect is_solution(pools, pairs, selected.flat_map(questions => questions))
  true
}

type Question = Int where 0 <= it < 12
type Wanted = Int where 0 <= it <= 3

test "in a small bank, it finds a selection whenever trying every subset does" (
  wanted: [Wanted; 3],
  marks: List<(Question, Question)>,
  seed: Int,
) {
  pools = List.filled_by(3, i => pool_of(i * 4, i * 4 + 4, wanted[i]))
  pairs = marks.map(((a, b)) => (Size(a), Size(b)))
  everything = pool_of(0, 12, 0).questions
  var exists = false
  for subset in 0..4096 {
    exists = exists or is_solution(pools, pairs, everything.filter(i => ((subset >> i) & 1) == 1))
  }

  expect finds(pools, pairs, seed, effort: 1_000_000) == exists
}

test "it finds the only selection in a chain of clashes" {
  chain = List.filled_by(100, i => (Size(i), Size(i + 1)))
  expect finds([pool_of(0, 101, 51)], chain, each(0..20))
}

test "it leaves out every question that gives away two others, when the plan needs the rest" {
  var pairs = List<(Size, Size)>()
  for hub in 0..750 by 3 { pairs += [(hub, hub + 1), (hub, hub + 2)] }
  expect finds([pool_of(0, 750, 500)], pairs, each(0..5))
}

test "it takes one of each family of variants, and gives up if there are too few families" {
  var pairs = List<(Size, Size)>()
  for a in 0..500 {
    for b in 0..a {
      if a % 100 == b % 100 { pairs.push((a, b)) }
    }
  }

  expect finds([pool_of(0, 250, 50), pool_of(250, 500, 50)], pairs, each(0..5))
  expect not finds([pool_of(0, 250, 50), pool_of(250, 500, 51)], pairs, 0)
}

test "every question gets its turn" {
  var rng = random.new(1), turns = List.filled(6, 0)
  clashes = clash_lists(6, [(0, 1), (2, 3), (4, 5)])
  for _ in 0..600 {
    selected = select([pool_of(0, 6, 3)], clashes, edit rng, usual_effort) else panic("it's easy")
    turns[selected[0][0]] += 1
  }

  expect turns.all(count => 60 <= count <= 140)
}

// ## Banks that are built around a known selection

// A set of questions with no clashes among them, and its rivals. Those come in families that clash
// within themselves, and each clashes with the whole set. There are fewer families than the set has
// questions to supply, so a selection that goes with them is a dead end.
data Rivalry { wanted: Few, surplus: Few, variants: Variants, is_own_pool: Bool }
type Few = Int where 0 <= it <= 10
type Variants = Int where 1 <= it <= 9
type Rivalries = List<Rivalry> where 1 <= it.size <= 12

fn bank_with(rivalries: [Rivalry]) -> (List<Pool>, List<(Size, Size)>) {
  var pools = List<Pool>(), pairs = List<(Size, Size)>(), size = 0
  for Rivalry { wanted, surplus, variants, is_own_pool } in rivalries {
    (first, first_rival) = (size, size + wanted + surplus)
    size = first_rival + max(wanted - 1, 0) * variants
    for rival in first_rival..size {
      family = rival - (rival - first_rival) % variants
      for other in first..first_rival { pairs.push((rival, other)) }
      for other in family..rival { pairs.push((rival, other)) }
    }

    var pool = pool_of(first, size, wanted)
    if not is_own_pool and pools.pop() is some(last) {
      pool = Pool(last.questions + pool.questions, last.wanted + wanted)
    }

    pools.push(pool)
  }

  (pools, pairs)
}

test "it gets past any number of rival sets, in one pool or in many" (
  rivalries: Rivalries,
  seed: Int,
) {
  (pools, pairs) = bank_with(rivalries)
  expect finds(pools, pairs, seed)
}

test "it does so on the longest paper, and its selections vary" {
  rivalry = Rivalry { wanted: 10, surplus: 10, variants: 3, is_own_pool: each(false, true) }
  (pools, pairs) = bank_with(List.filled(50, rivalry))
  clashes = clash_lists(pools.sum(pool => pool.questions.size), pairs)
  var rng = random.new(1), turns = Map<Size, Int>()
  for _ in 0..40 {
    found = select(pools, clashes, edit rng, usual_effort) else panic("there's room")
    for question in found.flat_map(questions => questions) { turns.increment(question) }
  }

  expect turns.all((_, count) => count <= 36)
}

// These need small steps, and some that go backward.
test "it finds a selection that's hidden among random clashes" (seed: Int) {
  (size, hidden, pool_count, clashes_each) = each((200, 60, 1, 10), (200, 60, 60, 8))
  var rng = random.new(seed)
  pairs = List
    .filled_by(size * clashes_each / 2, _ => (rng.below(size), rng.below(size)))
    .filter(((a, b)) => a >= hidden or b >= hidden)
    .map(((a, b)) => (Size(a), Size(b)))
  pools = List.filled_by(pool_count, at => {
    Pool(pool_of(0, size, 0).questions.filter(it => it % pool_count == at), hidden / pool_count)
  })

  expect finds(pools, pairs, seed)
}

test "the size of a bank doesn't use up the effort, if there's plenty to choose from" {
  set_time_limit(120s)
  var rng = random.new(1)
  offsets = rng.sample(List.filled_by(25_000, i => i), 100)
  clashes = List.filled_by(
    25_000,
    i => offsets.map(it => Size(25_000 + (i - it).floor_mod(25_000))),
  ) + List.filled_by(25_000, i => offsets.map(it => Size((i + it) % 25_000)))
  for _ in 0..20 {
    expect select([pool_of(0, 50_000, 500)], clashes, edit rng, usual_effort) is not none
  }
}
