fn clash_lists(size: Size, pairs: [(Size, Size)]) -> List<List<Size>> {
  var clashes = List.filled(size, List<Size>())
  for (a, b) in pairs {
    if a != b {
      clashes[a].push_unique(b)
      clashes[b].push_unique(a)
    }
  }

  clashes
}

fn group_of(from: Size, to: Size, wanted: Size) -> Group {
  Group { items: List.filled_by(to - from, i => Size(from + i)), wanted }
}

fn is_solution(groups: [Group], pairs: [(Size, Size)], chosen: [Size]) -> Bool {
  groups.all(group => group.items.count(item => chosen.has(item)) == group.wanted)
    and chosen.size == groups.sum(group => group.wanted)
    and pairs.all(((a, b)) => a == b or not (chosen.has(a) and chosen.has(b)))
}

// Returns whether the search finds a choice, and expects any that it finds to be right.
fn finds(groups: [Group], pairs: [(Size, Size)], seed: Int, effort: Int = usual_effort) -> Bool {
  var rng = random.new(seed)
  clashes = clash_lists(groups.sum(group => group.items.size), pairs)
  chosen = choose(copy groups, clashes, edit rng, effort) else return false
  for at, group in groups { expect chosen[at].all(item => group.items.has(item)) }
  expect is_solution(groups, pairs, chosen.flat_map(items => items))
  true
}

type Item = Int where 0 <= it < 12
type Wanted = Int where 0 <= it <= 3

test "in a small bank, it finds a choice whenever trying every subset does" (
  wanted: [Wanted; 3],
  marks: List<(Item, Item)>,
  seed: Int,
) {
  groups = List.filled_by(3, i => group_of(i * 4, i * 4 + 4, wanted[i]))
  pairs = marks.map(((a, b)) => (Size(a), Size(b)))
  everything = group_of(0, 12, 0).items
  var exists = false
  for subset in 0..4096 {
    exists = exists or is_solution(groups, pairs, everything.filter(i => ((subset >> i) & 1) == 1))
  }

  expect finds(groups, pairs, seed, effort: 1_000_000) == exists
}

test "it finds the only choice in a chain of clashes" {
  chain = List.filled_by(100, i => (Size(i), Size(i + 1)))
  expect finds([group_of(0, 101, 51)], chain, each(0..20))
}

test "it leaves out every question that gives away two others, when the plan needs the rest" {
  var pairs = List<(Size, Size)>()
  for hub in 0..750 by 3 { pairs += [(hub, hub + 1), (hub, hub + 2)] }
  expect finds([group_of(0, 750, 500)], pairs, each(0..5))
}

test "it takes one of each family of variants, and gives up if there are too few families" {
  var pairs = List<(Size, Size)>()
  for a in 0..500 {
    for b in 0..a {
      if a % 100 == b % 100 { pairs.push((a, b)) }
    }
  }

  expect finds([group_of(0, 250, 50), group_of(250, 500, 50)], pairs, each(0..5))
  expect not finds([group_of(0, 250, 50), group_of(250, 500, 51)], pairs, 0)
}

test "every item gets its turn" {
  var rng = random.new(1), turns = List.filled(6, 0)
  clashes = clash_lists(6, [(0, 1), (2, 3), (4, 5)])
  for _ in 0..600 {
    chosen = choose([group_of(0, 6, 3)], clashes, edit rng, usual_effort) else panic("it's easy")
    turns[chosen[0][0]] += 1
  }

  expect turns.all(count => 60 <= count <= 140)
}
