// The terms in which a search's work is limited. None of this is compiled.

import ./terms { is_between, lies_between }

// A search looks at a vertex, and at each of its links.
spec fn weight(links: [Set<Size>], vertex: Int) -> Int {
  if 0 <= vertex < links.size { 1 + links[vertex].size } else { 0 }
}

pub spec fn weight_of(links: [Set<Size>], vertices: [Int]) -> Int {
  vertices.sum(vertex => weight(links, vertex))
}

// The number of vertices from a to b in the order, plus the number of their links.
pub spec fn weight_between(links: [Set<Size>], ranks: [Int], a: Size, b: Size) -> Int {
  weight_of(links, range_list(0, ranks.size).filter(vertex => is_between(ranks, vertex, a, b)))
}

pub proof fn weighs_no_more(links: [Set<Size>], ranks: [Int], visited: [Size], a: Size, b: Size) {
  require visited.all_distinct(vertex => vertex), lies_between(ranks, visited, a, b)
  claim weight_of(links, visited) <= weight_between(links, ranks, a, b)

  between = range_list(0, ranks.size).filter(vertex => is_between(ranks, vertex, a, b))
  prove every vertex in visited {
    range_list(0, ranks.size)[vertex] == vertex and between.has(vertex)
  }

  part_weighs_no_more(links, visited, between)
}

proof fn part_weighs_no_more(links: [Set<Size>], some_of: [Int], all: [Int]) {
  require some_of.all_distinct(vertex => vertex), every vertex in some_of { all.has(vertex) }
  decreases some_of.size
  claim weight_of(links, some_of) <= weight_of(links, all)

  if some_of.last() is some(last) and all.find(last) is some(at) {
    part_weighs_no_more(links, some_of[..some_of.size - 1], all.without(at))
  }
}
