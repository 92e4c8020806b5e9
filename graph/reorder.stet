// The reordering of the Pearce-Kelly algorithm, in which two groups of vertices share out the
// ranks that they already hold, so that no other vertex has to move.

// Puts all of early before all of late, and keeps the order within each group.
pub fn reorder(edit ranks: [Int], take early: List<Size>, take late: List<Size>) {
  early.sort_by_int(vertex => ranks[vertex])
  late.sort_by_int(vertex => ranks[vertex])
  pool = merge(early.map(vertex => ranks[vertex]), late.map(vertex => ranks[vertex]))
  for at, vertex in early + late { ranks[vertex] = pool[at] }
}

// Joins two ascending lists into one.
fn merge(left: [Int], right: [Int]) -> List<Int> {
  var merged = List<Int>(), i: Size = 0, j: Size = 0
  while i < left.size or j < right.size {
    if j == right.size or (i < left.size and left[i] < right[j]) {
      merged.push(left[i])
      i += 1
    } else {
      merged.push(right[j])
      j += 1
    }
  }

  merged
}
