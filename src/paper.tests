import ./samples { bank_of, paper_of, section }

fn is_sound(layout: Str) -> Bool {
  var questions = bank_of("k1 k2 k3 k4 k5 k6! k7! s1 s2", marks: "k1-k4 k2-s2")
  bank.retire(edit questions, "k5") catch _ { panic("it's there") }
  two_sections = [section([("k", 2), ("k!", 1)]), section([("s", 1)])]
  paper_of(layout).is_sound(two_sections, questions)
}

expect is_sound("k1 k2 k6! | s1")
expect is_sound("k7! k3 k1 | s2")

test "a paper that strays from the plan isn't sound" {
  expect not is_sound(
    each(
      "k1 k6! | s1",
      "k1 k2 k3 k6! | s1",
      "k1 k2 k3 | s1",
      "k1 k3 k6! s2 | s1",
      "k1 k2 s1 | k6!",
      "k1 k2 k6!",
      "k1 k2 k6! | s1 |",
    )
  )
}

test "nor is one with a giveaway, in one section or across two" {
  expect not is_sound(each("k1 k4 k6! | s1", "k1 k2 k6! | s2"))
}

test "nor is one with a question that's repeated, retired or unknown" {
  expect not is_sound(each("k1 k1 k6! | s1", "k1 k5 k6! | s1", "k1 k9 k6! | s1"))
}

fn is_sound_with_order(order: [u8], section_at: Size, place: Size) -> Bool {
  var paper = paper_of("k1 k2 | s1 s2")
  paper.sections[section_at][place].order = copy order
  paper.is_sound([section([("k", 2)]), section([("s", 2)])], bank_of("k1 k2 s1 s2"))
}

test "nor is one that repeats, leaves out or makes up a choice" {
  (at, place) = (each(0, 1), each(0, 1))
  expect is_sound_with_order([2, 0, 1], at, place)

  bad_orders: List<List<u8>> = [
    [],
    [1, 2],
    [0, 1],
    [1, 1, 2],
    [0, 1, 3],
    [0, 1, 2, 0],
    [0, 1, 2, 3],
  ]
  for order in bad_orders { expect not is_sound_with_order(order, at, place) }
}

test "two questions are found together only if one paper has both" {
  var papers = Papers()
  papers.insert("ann", paper_of("k1 k2 | s1"))
  papers.insert("bo", paper_of("k2 k3 | s2"))
  expect any_has_both(papers, "k1", "s1") and any_has_both(papers, "k3", "k2")
  expect not any_has_both(papers, "k1", "k3") and not any_has_both(papers, "k1", "k9")
}
