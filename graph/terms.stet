// The terms that claims about a graph use. None of this is compiled.
//
// The vertices are numbered from 0. For a vertex v, links[v] holds its neighbors in one direction,
// and ranks[v] is its place in the order.

import ./edge { Edge }

// Every link leads to a vertex that exists.
pub spec fn stay_in_range(links: [Set<Size>]) -> Bool {
  every vertex in 0..links.size {
    every next: Size {
      if links[vertex].has(next) { next < links.size }
    }
  }
}

pub spec fn is_link(links: [Set<Size>], from: Size, to: Size) -> Bool {
  from < links.size and links[from].has(to)
}

pub spec fn is_path(links: [Set<Size>], path: [Size], start: Size, goal: Size) -> Bool {
  path.size > 0
    and path[0] == start
    and path[path.size - 1] == goal
    and (every vertex in path { vertex < links.size })
    and every i in 1..path.size { is_link(links, path[i - 1], path[i]) }
}

// The region begins with start and has no repeats, and an earlier vertex links to each later one.
pub spec fn grows_from(links: [Set<Size>], region: [Size], start: Size) -> Bool {
  region.size > 0
    and region[0] == start
    and region.all_distinct(vertex => vertex)
    and every i in 1..region.size {
      any j in 0..i { is_link(links, region[j], region[i]) }
    }
}

pub spec fn is_between(ranks: [Int], vertex: Size, a: Size, b: Size) -> Bool {
  vertex < ranks.size
    and a < ranks.size
    and b < ranks.size
    and min(ranks[a], ranks[b]) <= ranks[vertex] <= max(ranks[a], ranks[b])
}

pub spec fn lies_between(ranks: [Int], region: [Size], a: Size, b: Size) -> Bool {
  every vertex in region { is_between(ranks, vertex, a, b) }
}

// No link leads out of the region to a vertex that's ranked between a and b.
pub spec fn is_closed(links: [Set<Size>], ranks: [Int], region: [Size], a: Size, b: Size) -> Bool {
  every vertex in region {
    every next: Size {
      if is_link(links, vertex, next) and is_between(ranks, next, a, b) { region.has(next) }
    }
  }
}

pub spec fn are_distinct(ranks: [Int]) -> Bool {
  every a in 0..ranks.size {
    every b in 0..ranks.size { a == b or ranks[a] != ranks[b] }
  }
}

// Only the vertices from b up to a may move, and they stay in that stretch of the order.
pub spec fn moves_only_between(was: [Int], now: [Int], a: Size, b: Size) -> Bool {
  now.size == was.size and a < was.size and b < was.size and every vertex in 0..was.size {
    if was[b] <= was[vertex] <= was[a] {
      was[b] <= now[vertex] <= was[a]
    } else {
      now[vertex] == was[vertex]
    }
  }
}

// The rank is between the ends of one of these edges, which points backward.
pub spec fn is_spanned(ranks: [Int], edges: [Edge], rank: Int) -> Bool {
  any edge in edges {
    edge.0 < ranks.size
      and edge.1 < ranks.size
      and ranks[edge.1] < ranks[edge.0]
      and ranks[edge.1] <= rank <= ranks[edge.0]
  }
}

pub spec fn are_mirrored(successors: [Set<Size>], predecessors: [Set<Size>]) -> Bool {
  every a: Size, b: Size { is_link(successors, a, b) == is_link(predecessors, b, a) }
}

pub spec fn point_forward(successors: [Set<Size>], ranks: [Int]) -> Bool {
  every a in 0..ranks.size {
    every b in 0..ranks.size {
      if is_link(successors, a, b) { ranks[a] < ranks[b] }
    }
  }
}
