expect merge([1, 4, 5], [2, 3, 9]) == [1, 2, 3, 4, 5, 9]
expect merge([], [2]) == [2] and merge([2], []) == [2]

test "two groups trade ranks, and the vertices among them stay" {
  var ranks: List<Int> = [10, 20, 30, 40, 50, 60]
  reorder(edit ranks, [5, 2], [3, 0])
  expect ranks == [40, 20, 10, 60, 50, 30]
}

test "one group shares out its ranks, unless it has a vertex twice" {
  var ranks: List<Int> = [10, 20, 30, 40]
  expect share_ranks(edit ranks, [3, 0, 2]) and ranks == [30, 20, 40, 10]
  expect not share_ranks(edit ranks, [1, 0, 1])
}
