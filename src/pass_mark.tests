fn passes(percent: PassPercent, minimums: [Minimum], scores: [(Size, Size)]) -> Bool {
  PassMark { percent, sections: copy minimums }.is_met_by(scores.map(((points, out_of)) => Score {
    points,
    out_of,
  }))
}

test "a percent is rounded down, and it's enough to reach the mark" {
  expect passes(66, [66], [(2, 3)])
  expect not passes(67, [0], [(2, 3)]) and not passes(1, [67], [(2, 3)])
  expect not passes(100, [0], [(499, 500)]) and not passes(1, [0], [(4, 500)])
}

test "the paper's percent is of all its points, and not an average of its sections" {
  expect passes(90, [0, 0], [(9, 9), (0, 1)])
  expect not passes(11, [0, 0], [(0, 9), (1, 1)])
}

test "an empty section is excused, but an empty paper fails" {
  expect passes(100, [100, 100], [(2, 2), (0, 0)])
  expect not passes(1, [0, 0], [(0, 0), (0, 0)])
}
