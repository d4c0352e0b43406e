// Chooses a given number of items from each of several groups, so that no two of them clash.
//
// That's NP-hard. This takes random items for as long as any fit, which is usually enough. At a
// dead end it forces an item in, drops all those that clash with it, and fills up again. So one
// step can trade a whole set of items for a rival set. It can miss a choice that exists.
import random { Rng }

// Items are numbered from 0, and each is in one group.
pub data Group { items: List<Size>, wanted: Size } where wanted <= items.size

// How many groups and clashes the search may look at before it gives up. That's some tens of
// milliseconds.
pub const usual_effort = 10_000_000

// The fixed cost of a step, so that giving up takes about as long in a tiny bank as in a large one.
const step_overhead = 200

// How many items are compared, to find one that clashes with few of the chosen.
const items_compared = 32

// Returns each group's chosen items in random order, or none if no choice was found. `clashes` has
// the items that each item clashes with, and lists every clash from both sides.
pub fn choose(
  groups: [Group],
  clashes: [List<Size>],
  edit rng: Rng,
  effort: Int,
) -> List<List<Size>>? {
  var choice = Choice(groups, clashes), setbacks = 0
  _ = choice.fill(choice.short_pools(), edit rng)
  loop {
    short = choice.short_pools()
    at = rng.choice(short) else break
    if choice.effort_spent >= effort { return none }
    choice.effort_spent += groups.size + step_overhead

    forced = choice.item_to_force(at, edit rng)
    dropped = choice.force(forced)
    reopened = dropped.map(item => choice.standings[item].pool)
    added = choice.fill(short + reopened, edit rng) + [forced]
    if added.size > dropped.size { setbacks = 0 }
    if added.size >= dropped.size { continue }

    // A step that loses items is undone, unless so many have that it may be the only way on.
    setbacks += 1
    spares = short.sum(pool => choice.pools[pool].unchosen().size)
    if F64(setbacks) > F64(spares) * patience(choice.effort_spent, effort) {
      setbacks = 0
    } else {
      for item in added { choice.drop(item) }
      for item in dropped { choice.add(item) }
    }
  }

  choice.pools.map(pool => {
    // The items that were forced in aren't in random places.
    var chosen = copy pool.items[..pool.chosen]
    rng.shuffle(edit chosen)
    chosen
  })
}

// This rises from 0 to 1, slowly at first. Some banks need a search that wanders, and others one
// that holds on to what it has.
fn patience(effort_spent: Int, effort: Int) -> F64 { (F64(effort_spent) / F64(effort)).powi(3) }

// ## A choice that's being made

// No two of its chosen items ever clash, and no pool has more than are wanted.
type Choice {
  clashes: [List<Size>],
  pools: List<Pool>,
  standings: List<Standing>,
  effort_spent: Int = 0,
}

// A group's items, in three runs: the chosen, then those that would fit beside them, and from
// `first_blocked` on, those that clash with a chosen item.
type Pool { items: List<Size>, wanted: Size, chosen: Size = 0, first_blocked: Size }

// Where an item is. Its `trouble` is how many of the chosen items it clashes with.
type Standing { pool: Size = 0, place: Size = 0, trouble: Size = 0 }

fn Pool.is_short(self) -> Bool { @chosen < @wanted }
fn Pool.unchosen(self) -> [Size] { @items[@chosen..] }
fn Pool.fitting(self) -> [Size] { @items[@chosen..@first_blocked] }

fn Choice.new(groups: [Group], clashes: [List<Size>]) -> Choice {
  var standings = List.filled(clashes.size, Standing {})
  for pool, group in groups {
    for place, item in group.items { standings[item] = Standing { pool, place } }
  }

  pools = groups.map(Group { items, wanted } => Pool { items, wanted, first_blocked: items.size })
  Choice { clashes, pools, standings }
}

fn Choice.short_pools(self) -> List<Size> {
  var short = List<Size>()
  for at, pool in @pools {
    if pool.is_short() { short.push(at) }
  }

  short
}

// Adds random items to these pools until each is full or has none that fit, and returns them.
fn Choice.fill(edit self, take open: List<Size>, edit rng: Rng) -> List<Size> {
  var added = List<Size>()
  while not open.is_empty() {
    at = rng.below(open.size)
    pool = @pools[open[at]]
    if pool.is_short() and rng.choice(pool.fitting()) is some(item) {
      @add(item)
      added.push(item)
    } else {
      _ = open.swap_remove(at)
    }
  }

  added
}

// Half the time it's one with little trouble, for a small step. Otherwise it's any of the pool's,
// since those of a rival set have the most.
fn Choice.item_to_force(self, pool: Size, edit rng: Rng) -> Size {
  unchosen = @pools[pool].unchosen()
  count = if rng.chance(0.5) { items_compared } else { 1 }
  compared = List.filled_by(count, _ => unchosen[rng.below(unchosen.size)])
  compared.min_by(item => @standings[item].trouble) else panic("one was compared")
}

// Adds the item in place of those that it clashes with, and returns them.
fn Choice.force(edit self, item: Size) -> List<Size> {
  rivals = @clashes[item].filter(other => {
    Standing { pool, place, .. } = @standings[other]
    place < @pools[pool].chosen
  })

  for rival in rivals { @drop(rival) }
  @add(item)
  rivals
}

// The item has to fit.
fn Choice.add(edit self, item: Size) {
  own = @standings[item].pool
  @move(item, @pools[own].chosen)
  @pools[own].chosen += 1
  for other in @clashes[item] {
    @standings[other].trouble += 1
    Standing { pool, trouble, .. } = @standings[other]
    if trouble == 1 {
      @pools[pool].first_blocked -= 1
      @move(other, @pools[pool].first_blocked)
    }
  }

  @effort_spent += @clashes[item].size
}

fn Choice.drop(edit self, item: Size) {
  own = @standings[item].pool
  @pools[own].chosen -= 1
  @move(item, @pools[own].chosen)
  for other in @clashes[item] {
    @standings[other].trouble -= 1
    Standing { pool, trouble, .. } = @standings[other]
    if trouble == 0 {
      @move(other, @pools[pool].first_blocked)
      @pools[pool].first_blocked += 1
    }
  }

  @effort_spent += @clashes[item].size
}

// Swaps the item with the one at that place in its pool.
fn Choice.move(edit self, item: Size, to: Size) {
  Standing { pool, place, .. } = @standings[item]
  @standings[@pools[pool].items[to]].place = place
  @standings[item].place = to
  @pools[pool].items.swap(place, to)
}
