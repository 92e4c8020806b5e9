// A directed acyclic graph of numbered vertices, kept in topological order by the algorithm of
// Pearce and Kelly, "A Dynamic Topological Sort Algorithm for Directed Acyclic Graphs" (2006).

import ./reorder { reorder }
import ./search { search }

// A vertex with a lower rank comes earlier. Ranks may have gaps, so a vertex can join either end of
// the order without disturbing the others.
pub type Dag {
  pub readonly ranks: List<Int> = [],
  pub readonly successors: List<Set<Size>> = [],
  pub readonly predecessors: List<Set<Size>> = [],

  // Every rank that has been given out is between -reach and reach.
  reach: Int = 0,
}

pub type End = first | last

// The existing edges that lead from a refused edge's target back to its source.
pub data Blocked { path: List<Size> }

pub fn Dag.new() -> Dag { Dag {} }

pub fn Dag.has_edge(self, from: Size, to: Size) -> Bool { @successors[from].has(to) }

// Puts a vertex that has no edges at one end of the order. It may be the next new vertex.
pub fn Dag.place(edit self, vertex: Size, end: End) {
  @reach += 1
  rank = if end is :first { -@reach } else { @reach }
  if vertex < @ranks.size {
    @ranks[vertex] = rank
  } else {
    @ranks.push(rank)
    @successors.push(Set())
    @predecessors.push(Set())
  }
}

// Returns false if the edge was already there.
pub fn Dag.add_edge(edit self, from: Size, to: Size) -> Bool fails Blocked {
  if @ranks[from] >= @ranks[to] { @move_ahead(from, to) }
  @predecessors[to].add(from)
  @successors[from].add(to)
}

// Moves from, and what leads to it, ahead of to, and what that leads to.
fn Dag.move_ahead(edit self, from: Size, to: Size) fails Blocked {
  late = match search(@successors, @ranks, to, from) {
    :path(path) => fail Blocked { path }
    :region(region) => region
  }

  :region(early) = search(@predecessors, @ranks, from, to) else {
    panic("the forward search would have found this path")
  }

  reorder(edit @ranks, early, late)
}

// Returns false if there was no such edge.
pub fn Dag.remove_edge(edit self, from: Size, to: Size) -> Bool {
  @predecessors[to].swap_remove(from)
  @successors[from].swap_remove(to)
}

// Removes every edge into or out of a vertex.
pub fn Dag.isolate(edit self, vertex: Size) {
  unlink(edit @predecessors, replace(edit @successors[vertex], Set()), vertex)
  unlink(edit @successors, replace(edit @predecessors[vertex], Set()), vertex)
}

// Removes the link that each of the neighbors has to a vertex.
fn unlink(edit links: [Set<Size>], neighbors: Set<Size>, vertex: Size) {
  for neighbor in neighbors { links[neighbor].swap_remove(vertex) }
}
