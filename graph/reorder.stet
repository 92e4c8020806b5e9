// The reordering of the Pearce-Kelly algorithm, in which two groups of vertices share out the
// ranks that they already hold, so that no other vertex has to move.

import ./terms { are_distinct }

// Puts all of early before all of late, and keeps the order within each group.
pub fn reorder(edit ranks: [Int], take early: List<Size>, take late: List<Size>) {
  spec was = old ranks
  spec ahead = old early
  spec behind = old late
  spec is_valid = are_groups(was, ahead, behind)

  claim if is_valid { trades_ranks(was, ranks, ahead, behind) }

  early.sort_by_int(vertex => ranks[vertex])
  late.sort_by_int(vertex => ranks[vertex])
  prove every vertex: Size {
    early.has(vertex) == ahead.has(vertex) and late.has(vertex) == behind.has(vertex)
  }

  prove if is_valid { are_groups(ranks, early, late) }

  pool = merge(early.map(vertex => ranks[vertex]), late.map(vertex => ranks[vertex]))
  prove if is_valid { ascends(pool) }
  spec movers = early + late
  for at, vertex in early[..] + late[..] {
    invariant if is_valid {
      every k in 0..at { ranks[movers[k]] == pool[k] }
    }

    invariant every other in 0..ranks.size { movers.has(other) or ranks[other] == was[other] }

    ranks[vertex] = pool[at]
  }

  prove if is_valid {
    every k in 0..early.size { ranks[early[k]] == pool[k] }
  }

  prove if is_valid {
    every k in 0..late.size { ranks[late[k]] == pool[early.size + k] }
  }

  prove if is_valid { trades_ranks(was, ranks, early, late) }
}

// Puts one group in the order that it's listed in. If it has a vertex twice, this returns false.
pub fn share_ranks(edit ranks: [Int], group: [Size]) -> Bool {
  spec was = old ranks

  claim if result and are_distinct(was) { are_distinct(ranks) }
  claim every vertex in 0..ranks.size {
    if group.has(vertex) { was.has(ranks[vertex]) } else { ranks[vertex] == was[vertex] }
  }

  var pool = group.map(vertex => ranks[vertex])
  pool.sort_by_int(rank => rank)
  for at in 0..pool.size {
    invariant ascends(pool[..at])

    if at > 0 and pool[at - 1] == pool[at] { return false }
  }

  for at, vertex in group {
    invariant every other in 0..ranks.size {
      if group[..at].has(other) {
        any k in 0..at { group[k] == other and ranks[other] == pool[k] }
      } else {
        ranks[other] == was[other]
      }
    }

    ranks[vertex] = pool[at]
  }

  true
}

// Joins two ascending lists into one.
fn merge(left: [Int], right: [Int]) -> List<Int> {
  spec is_valid = ascends(left) and ascends(right) and every rank in left { not right.has(rank) }

  claim result.size == left.size + right.size
  claim every rank in result { left.has(rank) or right.has(rank) }
  claim if is_valid { ascends(result) and brackets(left, result, right) }

  var merged = List<Int>(), i: Size = 0, j: Size = 0
  while i < left.size or j < right.size {
    invariant i <= left.size and j <= right.size and merged.size == i + j

    // What's merged so far is in order, and is lower than all that's still to come.
    invariant if is_valid { ascends(merged) and brackets(left, merged, right) }
    invariant if is_valid and i < left.size {
      every rank in merged { rank < left[i] }
    }

    invariant if is_valid and j < right.size {
      every rank in merged { rank < right[j] }
    }

    invariant if is_valid and i < left.size and j > 0 { right[j - 1] < left[i] }
    decreases left.size + right.size - i - j

    if j == right.size or (i < left.size and left[i] < right[j]) {
      merged.push(left[i])
      i += 1
    } else {
      merged.push(right[j])
      j += 1
    }
  }

  merged
}

// Set beside left + right, merged is no higher where left is, and no lower where right is.
spec fn brackets(left: [Int], merged: [Int], right: [Int]) -> Bool {
  merged.size <= left.size + right.size
    and (every k in 0..min(left.size, merged.size) { merged[k] <= left[k] })
    and every k in left.size..merged.size { merged[k] >= right[k - left.size] }
}

spec fn ascends(ranks: [Int]) -> Bool {
  every j in 0..ranks.size {
    every i in 0..j { ranks[i] < ranks[j] }
  }
}

// No two vertices share a rank, and none is in the groups twice.
spec fn are_groups(ranks: [Int], early: [Size], late: [Size]) -> Bool {
  are_distinct(ranks)
    and early.all_distinct(vertex => vertex)
    and late.all_distinct(vertex => vertex)
    and (every vertex in early { vertex < ranks.size and not late.has(vertex) })
    and every vertex in late { vertex < ranks.size }
}

// All that reorder does, given the ranks before and after it. An early vertex can only move toward
// the front, and a late one toward the back, which is why their edges to others still point
// forward.
spec fn trades_ranks(was: [Int], now: [Int], early: [Size], late: [Size]) -> Bool {
  now.size == was.size
    and are_distinct(now)
    and (every a in early { a < was.size and now[a] <= was[a] })
    and (every a in late { a < was.size and now[a] >= was[a] })
    and (every a in early {
      every b in late { now[a] < now[b] }
    })
    and (every a in early {
      every b in early {
        if was[a] < was[b] { now[a] < now[b] }
      }
    })
    and (every a in late {
      every b in late {
        if was[a] < was[b] { now[a] < now[b] }
      }
    })
    and every a in 0..was.size {
      if early.has(a) or late.has(a) {
        any b in early + late { now[a] == was[b] }
      } else {
        now[a] == was[a]
      }
    }
}
