// The terms and facts that the proofs in batch.stet need.

part of topo_order

spec fn Batch.has_node(self, order: TopoOrder<Node, Id>, node: Node) -> Bool {
  @vertex_of(order, node) is not none
}

spec fn Batch.has_edge(self, order: TopoOrder<Node, Id>, from: Node, to: Node) -> Bool {
  @vertex_of(order, from) is some(source)
    and @vertex_of(order, to) is some(target)
    and @draft.has_edge(order.graph, source, target)
}

spec fn Batch.holds(self, order: TopoOrder<Node, Id>, node: Node) -> Bool {
  vertex = @vertex_of(order, node) else return false
  at = vertex - order.graph.ranks.size
  if at < 0 { order.holds(node) } else { at < @new_nodes.size and identical(@new_nodes[at], node) }
}

spec fn Batch.precedes(self, order: TopoOrder<Node, Id>, a: Node, b: Node) -> Bool {
  @vertex_of(order, a) is some(i)
    and @vertex_of(order, b) is some(j)
    and @draft.precedes(order.graph, i, j)
}

// The node is between the ends of a backward edge.
spec fn Batch.may_move(self, order: TopoOrder<Node, Id>, node: Node) -> Bool {
  @vertex_of(order, node) is some(vertex) and any edge in @draft.added {
    @draft.keeps(edge.0, edge.1) and @draft.spans(order.graph, edge, vertex)
  }
}

// The vertex was in the order, or the batch added it. It may have been dropped since.
spec fn Batch.knows(self, order: TopoOrder<Node, Id>, vertex: Size) -> Bool {
  order.table.is_used(vertex) or 0 <= vertex - order.graph.ranks.size < @new_nodes.size
}

spec fn Batch.has_vertex(self, order: TopoOrder<Node, Id>, vertex: Size) -> Bool {
  @knows(order, vertex) and not @draft.dropped.has(vertex)
}

// Each node has its own vertex, and the draft names no other vertices.
spec fn Batch.fits(self, order: TopoOrder<Node, Id>) -> Bool {
  first_new = order.graph.ranks.size
  @new_nodes.size == @draft.ends.size
    and (every key, vertex in @new_vertices {
      0 <= vertex - first_new < @new_nodes.size
        and order.table.key(@new_nodes[vertex - first_new]) == key
    })
    and (every at, node in @new_nodes {
      (@draft.dropped.has(first_new + at)
          or @new_vertices.get(order.table.key(node)) == first_new + at)
        and if order.table.slot_of(node) is some(slot) { @draft.dropped.has(slot) }
    })
    and (every vertex: Size {
      if @draft.dropped.has(vertex) { @knows(order, vertex) }
    })
    and every a: Size, b: Size {
      (if @draft.cut.has((a, b)) { order.graph.links(a, b) })
        and if @draft.added.has((a, b)) { @knows(order, a) and @knows(order, b) }
    }
}

// The batch has just what its changes would leave.
spec fn Batch.is_faithful(self, order: TopoOrder<Node, Id>) -> Bool {
  @fits(order)
    and @has_its_nodes(order)
    and @has_its_values(order)
    and @has_its_edges(order)
    and @has_its_order(order)
    and @was_asked(order)
}

spec fn Batch.has_its_nodes(self, order: TopoOrder<Node, Id>) -> Bool {
  every a: Node { @has_node(order, a) == order.would_have_node(@changes, a) }
}

spec fn Batch.has_its_values(self, order: TopoOrder<Node, Id>) -> Bool {
  every a: Node { @holds(order, a) == order.would_hold(@changes, a) }
}

spec fn Batch.has_its_edges(self, order: TopoOrder<Node, Id>) -> Bool {
  every a: Node, b: Node {
    @has_edge(order, a, b) == order.would_have_edge(@changes, a, b)
  }
}

spec fn Batch.has_its_order(self, order: TopoOrder<Node, Id>) -> Bool {
  every a: Node, b: Node {
    @precedes(order, a, b) == order.would_precede(@changes, a, b)
  }
}

// One of the changes added each of the draft's new edges.
spec fn Batch.was_asked(self, order: TopoOrder<Node, Id>) -> Bool {
  every i: Size, j: Size {
    if @draft.added.has((i, j)) and @draft.keeps(i, j) {
      any change in @changes { @adds(order, change, i, j) }
    }
  }
}

spec fn Batch.adds(
  self,
  order: TopoOrder<Node, Id>,
  change: Change<Node>,
  i: Size,
  j: Size,
) -> Bool {
  change is :add_edge(from, to) and @vertex_of(order, from) == i and @vertex_of(order, to) == j
}

// Nodes with different keys have different vertices, so one more edge in the draft is one more edge
// between nodes, and the nodes keep their order.
proof fn batch_gains_one_edge<Node: Owned + Copy, Id: Key + Owned + Copy>(
  order: TopoOrder<Node, Id>,
  was: Batch<Node, Id>,
  now: Batch<Node, Id>,
  from: Node,
  to: Node,
  source: Size,
  target: Size,
) {
  require was.fits(order), was.vertex_of(order, from) == source, was.vertex_of(order, to) == target
  require identical(now.new_vertices, was.new_vertices)
  require identical(now.draft.dropped, was.draft.dropped), now.draft.ends == was.draft.ends
  require every i: Size, j: Size {
    now.draft.has_edge(order.graph, i, j)
      == (was.draft.has_edge(order.graph, i, j) or (i == source and j == target))
  }

  claim every a: Node, b: Node { now.precedes(order, a, b) == was.precedes(order, a, b) }
  claim every a: Node, b: Node {
    now.has_edge(order, a, b)
      == (was.has_edge(order, a, b) or (order.is_same(a, from) and order.is_same(b, to)))
  }

  prove every a: Node {
    (was.vertex_of(order, a) == source) == order.is_same(a, from)
      and (was.vertex_of(order, a) == target) == order.is_same(a, to)
  }
}

// A node keeps its vertex until it's removed, so an earlier change still names the edge that it
// asked for. Any other new edge is the latest change's.
proof fn edges_stay_asked<Node: Owned + Copy, Id: Key + Owned + Copy>(
  order: TopoOrder<Node, Id>,
  was: Batch<Node, Id>,
  now: Batch<Node, Id>,
  latest: Change<Node>,
) {
  require was.was_asked(order), identical(now.changes, was.changes + [latest])
  require every a: Node {
    if was.vertex_of(order, a) is some(vertex) and not now.draft.dropped.has(vertex) {
      now.vertex_of(order, a) == vertex
    }
  }

  require every i: Size, j: Size {
    if now.draft.added.has((i, j)) and now.draft.keeps(i, j) {
      now.adds(order, latest, i, j) or (was.draft.added.has((i, j)) and was.draft.keeps(i, j))
    }
  }

  claim now.was_asked(order)
}

// A cycle of the draft's vertices is a cycle of the end result's nodes, and one of the changes
// added its first edge.
proof fn cycle_is_real<Node: Owned + Copy, Id: Key + Owned + Copy>(
  order: TopoOrder<Node, Id>,
  changes: [Change<Node>],
  batch: Batch<Node, Id>,
  cycle: [Size],
  nodes: [Node],
) {
  require batch.is_faithful(order), identical(batch.changes, changes)
  require cycle.size >= 2, batch.draft.is_path(order.graph, cycle, cycle[0], cycle[0])
  require batch.draft.added.has((cycle[0], cycle[1])), nodes.size == cycle.size
  require every i, node in nodes {
    if not batch.draft.dropped.has(cycle[i]) {
      batch.vertex_of(order, node) == cycle[i] and batch.holds(order, node)
    }
  }

  claim order.is_same(nodes[0], nodes[nodes.size - 1])
  claim every i in 1..nodes.size { order.would_have_edge(changes, nodes[i - 1], nodes[i]) }
  claim every node in nodes { order.would_hold(changes, node) }
  claim any change in changes {
    change is :add_edge(a, b) and order.is_same(a, nodes[0]) and order.is_same(b, nodes[1])
  }

  prove batch.draft.has_edge(order.graph, cycle[0], cycle[1])
  prove batch.vertex_of(order, nodes[0]) == cycle[0]
    and batch.vertex_of(order, nodes[1]) == cycle[1]
  prove any change in changes { batch.adds(order, change, cycle[0], cycle[1]) }
  prove every a: Node, b: Node {
    if batch.has_node(order, a) and batch.vertex_of(order, a) == batch.vertex_of(order, b) {
      order.is_same(a, b)
    }
  }
}

// The change that added a backward edge names the two nodes that the order's term asks for.
proof fn moves_are_allowed<Node: Owned + Copy, Id: Key + Owned + Copy>(
  order: TopoOrder<Node, Id>,
  changes: [Change<Node>],
  batch: Batch<Node, Id>,
) {
  require batch.is_faithful(order), identical(batch.changes, changes)
  claim every node: Node {
    if batch.may_move(order, node) { order.may_move(changes, node) }
  }

  prove every change in changes {
    every node: Node {
      if change is :add_edge(from, to) {
        batch.has_edge(order, from, to) == order.would_have_edge(changes, from, to)
          and batch.precedes(order, to, from) == order.would_precede(changes, to, from)
          and batch.precedes(order, node, to) == order.would_precede(changes, node, to)
          and batch.precedes(order, from, node) == order.would_precede(changes, from, node)
      }
    }
  }
}
