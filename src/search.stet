// Chooses a given number of items from each of several groups, so that no two of them clash.
//
// That's NP-hard, and choosing one item at a time runs into dead ends even in small banks. So this
// starts from a random choice of the right sizes, and keeps swapping an item that clashes for the
// least troubled one in its group. It can miss a choice that exists.
import random { Rng }

// Items are numbered from 0, and each is in one group.
pub data Group { items: List<Size>, wanted: Size } where wanted <= items.size

// How many items the search may look at before it gives up. That's some tens of milliseconds.
pub const usual_effort = 10_000_000

// Once in this many swaps the new item is a random one, which breaks the search out of a cycle.
const swaps_per_random_swap = 50

// Returns each group's chosen items in random order, or none if no choice was found. `clashes` has
// the items that each item clashes with, and lists every clash from both sides.
pub fn choose(
  take groups: List<Group>,
  clashes: [List<Size>],
  edit rng: Rng,
  effort: Int,
) -> List<List<Size>>? {
  // A group's chosen items are its first `wanted`. An item's trouble is how many of the chosen
  // items it clashes with.
  var trouble = List.filled(clashes.size, 0), effort_left = effort
  for edit group in groups {
    rng.shuffle(edit group.items)
    for item in group.items[..group.wanted] { add_trouble(edit trouble, clashes[item], 1) }
  }

  chosen_count = groups.sum(group => group.wanted)
  while groups.any(group => group.items[..group.wanted].any(item => trouble[item] > 0)) {
    if effort_left <= 0 { return none }
    (at, place) = try rng.choice(swappable(groups, trouble))
    edit group = groups[at]

    leaving = group.items[place]
    add_trouble(edit trouble, clashes[leaving], -1)
    spare_place = group.wanted + replacement(group.items[group.wanted..], trouble, edit rng)
    joining = group.items[spare_place]
    add_trouble(edit trouble, clashes[joining], 1)
    group.items.swap(place, spare_place)

    effort_left -= chosen_count
      + group.items.size
      + clashes[leaving].size
      + clashes[joining].size
      + swap_overhead
  }

  groups.map(group => {
    // The items that were swapped in aren't in random places.
    var chosen = copy group.items[..group.wanted]
    rng.shuffle(edit chosen)
    chosen
  })
}

// The fixed cost of a swap, so that giving up takes about as long in a tiny bank as in a large one.
const swap_overhead = 100

fn add_trouble(edit trouble: [Int], items: [Size], amount: Int) {
  for item in items { trouble[item] += amount }
}

// The group and the place of each chosen item that clashes, if its group has another to offer.
fn swappable(groups: [Group], trouble: [Int]) -> List<(Size, Size)> {
  var found = List<(Size, Size)>()
  for at, group in groups {
    if group.wanted == group.items.size { continue }
    for place, item in group.items[..group.wanted] {
      if trouble[item] > 0 { found.push((at, place)) }
    }
  }

  found
}

// Returns the place of the spare to swap in. Ties are broken at random.
fn replacement(spares: [Size], trouble: [Int], edit rng: Rng) -> Size {
  require not spares.is_empty()

  if rng.below(swaps_per_random_swap) == 0 { return rng.below(spares.size) }
  least = spares.map(item => trouble[item]).min() else panic("there's a spare")
  var best = List<Size>()
  for place, item in spares {
    if trouble[item] == least { best.push(place) }
  }

  best[rng.below(best.size)]
}
