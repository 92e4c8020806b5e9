// What a batch would do to a graph, kept beside it. The graph itself isn't touched, so a refusal
// has nothing to undo, and each change here takes a few hash lookups.

import ./dag { Dag, End }
import ./edge { Edge }

// Every method has to be given the same graph. New vertices are numbered on from that graph's, and
// no number is used twice, so the edges of a dropped vertex can stay here and just be ignored.
pub type Draft {
  // The end of the order that each new vertex joins.
  pub readonly ends: List<End> = [],
  pub readonly dropped: Set<Size> = Set(),

  // The graph's edges that are removed, and the edges that it doesn't have yet.
  pub readonly cut: Set<Edge> = Set(),
  pub readonly added: Set<Edge> = Set(),
}

pub fn Draft.new() -> Draft { Draft {} }

pub fn Draft.has_edge(self, dag: Dag, from: Size, to: Size) -> Bool {
  (is_old(dag, from, to) or @added.has((from, to))) and @keeps(from, to)
}

// Says whether an edge that the graph has, or that was added, is still there.
pub fn Draft.keeps(self, from: Size, to: Size) -> Bool {
  not @dropped.has(from) and not @dropped.has(to) and not @cut.has((from, to))
}

fn is_old(dag: Dag, from: Size, to: Size) -> Bool {
  from < dag.ranks.size and dag.has_edge(from, to)
}

// Lists the edges that the graph would gain.
pub fn Draft.new_edges(self) -> List<Edge> {
  claim every from: Size, to: Size {
    result.has((from, to)) == (@added.has((from, to)) and @keeps(from, to))
  }

  @added.keys().filter(((from, to)) => @keeps(from, to))
}

// Returns the rank that a vertex would have if nothing moved.
pub fn Draft.rank(self, dag: Dag, vertex: Size) -> Int {
  if vertex < dag.ranks.size { return dag.ranks[vertex] }
  earlier = vertex - dag.ranks.size
  dag.new_rank(@ends[earlier], earlier)
}

pub fn Draft.add_vertex(edit self, dag: Dag, end: End) -> Size {
  @ends.push(end)
  dag.ranks.size + @ends.size - 1
}

pub fn Draft.drop_vertex(edit self, vertex: Size) { @dropped.add(vertex) }

// Returns false if the edge was already there. Neither end may have been dropped.
pub fn Draft.add_edge(edit self, dag: Dag, from: Size, to: Size) -> Bool {
  claim @ends == old @ends and identical(@dropped, old @dropped)
  claim every a: Size, b: Size {
    is_it = a == from and b == to
    @cut.has((a, b)) == ((old @cut).has((a, b)) and not (is_it and dag.links(a, b)))
      and @added.has((a, b)) == ((old @added).has((a, b)) or (is_it and not dag.links(a, b)))
  }

  claim result
    == if dag.links(from, to) {
      (old @cut).has((from, to))
    } else {
      not (old @added).has((from, to))
    }

  if is_old(dag, from, to) { @cut.swap_remove((from, to)) } else { @added.add((from, to)) }
}

// Returns false if there was no such edge. Neither end may have been dropped.
pub fn Draft.remove_edge(edit self, dag: Dag, from: Size, to: Size) -> Bool {
  if is_old(dag, from, to) { @cut.add((from, to)) } else { @added.swap_remove((from, to)) }
}

pub spec fn Draft.is_path(self, dag: Dag, path: [Size], start: Size, goal: Size) -> Bool {
  path.size > 0
    and path[0] == start
    and path[path.size - 1] == goal
    and every i in 1..path.size { @has_edge(dag, path[i - 1], path[i]) }
}

// Whether a would come before b if nothing moved. The newer of two vertices joined one end.
pub spec fn Draft.precedes(self, dag: Dag, a: Size, b: Size) -> Bool {
  if a < dag.ranks.size and b < dag.ranks.size { return dag.ranks[a] < dag.ranks[b] }
  end = @ends.get(max(a, b) - dag.ranks.size) else return false
  if end is :first { a > b } else { a < b }
}

// The edge points backward, and the vertex is one of its ends or lies between them.
pub spec fn Draft.spans(self, dag: Dag, edge: Edge, vertex: Size) -> Bool {
  @precedes(dag, edge.1, edge.0)
    and not @precedes(dag, vertex, edge.1)
    and not @precedes(dag, edge.0, vertex)
}
