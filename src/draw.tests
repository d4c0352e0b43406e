import ./samples { bank_of, paper_of, section }

const ids: List<Text> = ["k1", "k2", "k3", "k4", "k5!", "k6!", "s1", "s2", "s3"]

type Place = Int where 0 <= it < 9
type Few = Int where 1 <= it <= 2

test "a drawn paper is sound, and a draw fails only if no paper exists" (
  counts: [Few; 4],
  pairs: List<(Place, Place)>,
  seed: u64,
) {
  marks = pairs.filter(((a, b)) => a != b).map(((a, b)) => "{ids[a]}-{ids[b]}")
  questions = bank_of(ids.join(" "), marks.join(" "))
  sections = [
    section([("k", counts[0]), ("k!", counts[1])]),
    section([("s", counts[2]), ("k", counts[3])]),
  ]

  drawn = new_paper(sections, questions, seed, effort: 300_000) catch e {
    expect e.client_code() == "no_paper"
    for subset in 0..512 {
      has = List.filled_by(9, i => ((subset >> i) & 1) == 1)
      expect has[..4].count(it => it) != counts[0] + counts[3]
        or has[4..6].count(it => it) != counts[1]
        or has[6..].count(it => it) != counts[2]
        or pairs.any(((a, b)) => a != b and has[a] and has[b])
    }

    return
  }

  expect drawn.is_sound(sections, questions)
  expect drawn.sections.all(items => items.all(item => item.order.sorted() == [0, 1, 2]))
}

test "a retired question isn't drawn" {
  var questions = bank_of("k1 k2")
  bank.retire(edit questions, "k1")
  expect new_paper([section([("k", 1)])], questions, u64(each(0..10))).question_ids() == ["k2"]
  expect new_paper([section([("k", 2)])], questions, 0) fails e
    and e.client_code() == "too_few_questions"
}

test "even where everyone gets the same questions, they come in every order, as do the choices" {
  questions = bank_of("k1 k2! s1")
  sections = [section([("k", 1), ("k!", 1), ("s", 1)])]
  papers = List.filled_by(200, seed => new_paper(sections, questions, u64(seed)))
  expect Set.of(papers.map(it => it.question_ids())).size == 6
  expect Set.of(papers.map(it => it.sections[0][0].order)).size == 6
}

test "when the search gives up, the spare is used, but only while it's sound" {
  sections = [section([("k", 2)])]
  spare = paper_of("k1 k2")
  var questions = bank_of("k1 k2 k3 k4", marks: "k3-k1 k3-k2 k3-k4 k4-k1 k4-k2")
  seed = u64(each(0..10))
  drawn = new_paper_or_spare(sections, questions, spare, seed, effort: 0)
  expect drawn.question_ids().sorted() == ["k1", "k2"]

  bank.mark(edit questions, "k1", "k2")
  expect new_paper_or_spare(sections, questions, spare, seed, effort: 0) fails _
}

type Correct = Int where 0 <= it < 3

test "a draw doesn't depend on the right answers" (corrects: [Correct; 9], seed: u64) {
  one = bank_of(ids.join(" "), "k1-k2 k3-s1")
  var other = bank_of(ids.join(" "), "k1-k2 k3-s1")
  for at, id in ids {
    _ = other.update(id, row => { row.content.correct = corrects[at] })
  }

  sections = [section([("k", 2), ("k!", 1)]), section([("s", 2)])]
  expect new_paper(sections, one, seed) == new_paper(sections, other, seed)
}
