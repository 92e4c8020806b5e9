// The graph that a draft would leave, in an order that can be searched and changed without touching
// the real one. Its edges needn't point forward yet, and may form cycles.

import ./dag { Dag }
import ./draft { Draft }
import ./edge { Edge, is_backward }
import ./stretch { Stretch }

pub type Layout {
  pub readonly dag: read Dag,
  pub readonly draft: read Draft,

  // The draft's new edges, by their sources and by their targets.
  new_successors: Map<Size, List<Size>> = Map(),
  new_predecessors: Map<Size, List<Size>> = Map(),

  // The ranks that take the place of the draft's.
  moved: Map<Size, Int> = Map(),

  // How many vertices and edges the searches have come to, in all.
  pub readonly work: Int = 0,
}
  claim every from, targets in @new_successors {
    every to in targets { @draft.has_edge(@dag, from, to) }
  }

pub type Direction = downstream | upstream

// The vertices that a search reached, in turn, each with the one that it was reached from.
pub type Reached = Map<Size, Size>

pub fn Layout.new(dag: Dag, draft: Draft) -> Layout {
  var layout = Layout { dag, draft }
  for (from, to) in draft.new_edges() {
    layout.new_successors.get_or_insert(from, []).push(to)
    layout.new_predecessors.get_or_insert(to, []).push(from)
  }

  layout
}

pub fn Layout.rank(self, vertex: Size) -> Int { @moved.get(vertex) else @draft.rank(@dag, vertex) }

pub fn Layout.is_backward(self, edge: Edge) -> Bool { is_backward(edge, vertex => @rank(vertex)) }

// Returns the ranks between a backward edge's ends.
pub fn Layout.span(self, edge: Edge) -> Stretch {
  Stretch { low: @rank(edge.1), high: @rank(edge.0) }
}

fn Layout.old_links(self, vertex: Size, direction: Direction) -> read Set<Size>? {
  if direction is :downstream { @dag.successors.get(vertex) } else { @dag.predecessors.get(vertex) }
}

fn Layout.new_links(self, vertex: Size, direction: Direction) -> read List<Size>? {
  if direction is :downstream { @new_successors.get(vertex) } else { @new_predecessors.get(vertex) }
}

// Lists a vertex's neighbors that lie within a stretch.
pub fn Layout.neighbors(self, vertex: Size, direction: Direction, stretch: Stretch) -> List<Size> {
  claim if direction is :downstream {
    every next in result { @draft.has_edge(@dag, vertex, next) }
  }

  var found = List<Size>()
  if @old_links(vertex, direction) is some(others) {
    for other in others {
      (from, to) = if direction is :downstream { (vertex, other) } else { (other, vertex) }
      if stretch.has(@rank(other)) and @draft.keeps(from, to) { found.push(other) }
    }
  }

  if @new_links(vertex, direction) is some(others) {
    for other in others {
      if stretch.has(@rank(other)) { found.push(other) }
    }
  }

  found
}

// Follows edges breadth first, within a stretch. It stops early if it reaches the goal, or if
// `work` passes the limit, which it finds out before it reads a vertex's edges.
//
// Unlike the single calls' search, it sees the draft's edges and the proposed ranks, and can have
// many starts. It has to find the same path as that one, as search.stet explains.
pub fn Layout.search(
  edit self,
  starts: [Size],
  direction: Direction,
  stretch: Stretch,
  goal: Size? = none,
  limit: Int = Int.max_value(),
) -> Reached {
  claim if direction is :downstream {
    every vertex, parent in result { starts.has(vertex) or @draft.has_edge(@dag, parent, vertex) }
  }

  var reached = Map.of(starts, start => (start, start)), at: Size = 0
  while at < reached.size and not (goal is some(wanted) and reached.has(wanted)) {
    vertex = reached.key_at(at)
    @work += 1
      + (@old_links(vertex, direction)?.size else 0)
      + (@new_links(vertex, direction)?.size else 0)
    if @work > limit { break }
    for next in @neighbors(vertex, direction, stretch) {
      _ = reached.position_or_insert(next, vertex)
    }

    at += 1
  }

  reached
}

// Returns a shortest path within a stretch, if there is one.
pub fn Layout.path(edit self, start: Size, goal: Size, stretch: Stretch) -> List<Size>? {
  claim if result is some(found) { @draft.is_path(@dag, found, start, goal) }

  reached = @search([start], :downstream, stretch, goal)
  var path: List<Size> = [goal], at = goal

  // The path has no vertex twice, so it gets back to the start before this range runs out.
  for _ in 0..reached.size {
    invariant path.size > 0 and path[0] == goal and path[path.size - 1] == at
    invariant every i in 1..path.size { @draft.has_edge(@dag, path[i], path[i - 1]) }

    if at == start { return path.reversed() }
    at = try reached.get(at)
    path.push(at)
  }

  none
}

pub fn Layout.in_order(self, take vertices: List<Size>) -> List<Size> {
  vertices.sort_by_int(vertex => @rank(vertex))
  vertices
}

// Puts these vertices in this order, using the ranks that they already hold. Nothing is checked
// until the graph adopts the proposal.
pub fn Layout.propose(edit self, vertices: [Size]) {
  var pool = vertices.map(vertex => @rank(vertex))
  pool.sort_by_int(rank => rank)
  for at, vertex in vertices { @moved[vertex] = pool[at] }
}

// Lists every vertex that a proposal has named, in its new order.
pub fn Layout.movers(self) -> List<Size> { @in_order(@moved.keys()) }
