expect merge([1, 4, 5], [2, 3, 9]) == [1, 2, 3, 4, 5, 9]
expect merge([], [2]) == [2] and merge([2], []) == [2]

test "two groups trade ranks, and the vertices among them stay" {
  var ranks: List<Int> = [10, 20, 30, 40, 50, 60]
  reorder(edit ranks, [5, 2], [3, 0])
  expect ranks == [40, 20, 10, 60, 50, 30]
}
