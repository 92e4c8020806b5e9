fn spans(ends: [(Int, Int)]) -> List<Stretch> { ends.map(((low, high)) => Stretch { low, high }) }

test "spans are joined if they overlap, nest or share an end, and not if they're only adjacent" {
  expect join([]) == []
  expect join(spans([(7, 9), (1, 4), (10, 10), (2, 3), (4, 6)]))
    == spans([(1, 6), (7, 9), (10, 10)])
  expect join(spans([(5, 8), (0, 2), (1, 6)])) == spans([(0, 8)])
}

test "a rank's stretch includes both its ends" {
  stretches = spans([(1, 3), (6, 6)])
  expect [0, 4, 5, 7].all(rank => stretch_at(stretches, rank) is none)
  expect [1, 2, 3].all(rank => stretch_at(stretches, rank) == stretches[0])
  expect stretch_at(stretches, 6) == stretches[1]
}
