// The terms and facts that the proofs in batch.stet need.

part of topo_order

spec fn Batch.has_node(self, order: TopoOrder<Node, Id>, node: Node) -> Bool {
  @vertex_of(order, node) is not none
}

spec fn Batch.has_edge(self, order: TopoOrder<Node, Id>, from: Node, to: Node) -> Bool {
  @vertex_of(order, from) is some(source)
    and @vertex_of(order, to) is some(target)
    and @draft.has_edge(order.graph, source, target)
}

spec fn Batch.holds(self, order: TopoOrder<Node, Id>, node: Node) -> Bool {
  vertex = @vertex_of(order, node) else return false
  at = vertex - order.graph.ranks.size
  if at < 0 { order.holds(node) } else { at < @new_nodes.size and identical(@new_nodes[at], node) }
}

spec fn Batch.precedes(self, order: TopoOrder<Node, Id>, a: Node, b: Node) -> Bool {
  @vertex_of(order, a) is some(i)
    and @vertex_of(order, b) is some(j)
    and @draft.precedes(order.graph, i, j)
}

// The node is between the ends of a backward edge.
spec fn Batch.may_move(self, order: TopoOrder<Node, Id>, node: Node) -> Bool {
  @vertex_of(order, node) is some(vertex) and any edge in @draft.added {
    @draft.keeps(edge.0, edge.1) and @draft.spans(order.graph, edge, vertex)
  }
}

// The vertex was in the order, or the batch added it. It may have been dropped since.
spec fn Batch.knows(self, order: TopoOrder<Node, Id>, vertex: Size) -> Bool {
  order.table.is_used(vertex) or 0 <= vertex - order.graph.ranks.size < @new_nodes.size
}

// Each node has its own vertex, and the draft names no other vertices.
spec fn Batch.fits(self, order: TopoOrder<Node, Id>) -> Bool {
  first_new = order.graph.ranks.size
  @new_nodes.size == @draft.ends.size
    and (every key, vertex in @new_vertices {
      0 <= vertex - first_new < @new_nodes.size
        and order.table.key(@new_nodes[vertex - first_new]) == key
    })
    and (every at, node in @new_nodes {
      (@draft.dropped.has(first_new + at)
          or @new_vertices.get(order.table.key(node)) == first_new + at)
        and if order.table.slot_of(node) is some(slot) { @draft.dropped.has(slot) }
    })
    and (every vertex: Size {
      if @draft.dropped.has(vertex) { @knows(order, vertex) }
    })
    and every a: Size, b: Size {
      (if @draft.cut.has((a, b)) { order.graph.links(a, b) })
        and if @draft.added.has((a, b)) { @knows(order, a) and @knows(order, b) }
    }
}

// The batch has just what its changes would leave.
spec fn Batch.is_faithful(self, order: TopoOrder<Node, Id>) -> Bool {
  @fits(order)
    and @has_its_nodes(order)
    and @has_its_values(order)
    and @has_its_edges(order)
    and @has_its_order(order)
    and @was_asked(order)
}

spec fn Batch.has_its_nodes(self, order: TopoOrder<Node, Id>) -> Bool {
  every a: Node { @has_node(order, a) == order.would_have_node(@changes, a) }
}

spec fn Batch.has_its_values(self, order: TopoOrder<Node, Id>) -> Bool {
  every a: Node { @holds(order, a) == order.would_hold(@changes, a) }
}

spec fn Batch.has_its_edges(self, order: TopoOrder<Node, Id>) -> Bool {
  every a: Node, b: Node {
    @has_edge(order, a, b) == order.would_have_edge(@changes, a, b)
  }
}

spec fn Batch.has_its_order(self, order: TopoOrder<Node, Id>) -> Bool {
  every a: Node, b: Node {
    @precedes(order, a, b) == order.would_precede(@changes, a, b)
  }
}

// One of the changes added each of the draft's new edges.
spec fn Batch.was_asked(self, order: TopoOrder<Node, Id>) -> Bool {
  every i: Size, j: Size {
    if @draft.added.has((i, j)) and @draft.keeps(i, j) {
      any change in @changes { @adds(order, change, i, j) }
    }
  }
}

spec fn Batch.adds(
  self,
  order: TopoOrder<Node, Id>,
  change: Change<Node>,
  i: Size,
  j: Size,
) -> Bool {
  change is :add_edge(from, to) and @vertex_of(order, from) == i and @vertex_of(order, to) == j
}

// This is an earlier order, less what the draft removes.
spec fn TopoOrder.is_without(self, was: TopoOrder<Node, Id>, draft: Draft) -> Bool {
  @table.has_keys_of(was.table)
    and @graph.ranks == was.graph.ranks
    and (every slot: Size {
      @table.is_used(slot) == (was.table.is_used(slot) and not draft.dropped.has(slot))
    })
    and (every a: Node {
      @table.slot_of(a)
          == (if was.table.slot_of(a) is some(slot) and not draft.dropped.has(slot) {
            some(slot)
          } else {
            none
          })
        and if was.holds(a) and @has_node(a) { @holds(a) }
    })
    and every a: Size, b: Size {
      @graph.links(a, b) == (was.graph.links(a, b) and draft.keeps(a, b))
    }
}

// This is an earlier order, with those of the batch's first few new nodes that weren't dropped.
spec fn TopoOrder.has_inserted(
  self,
  was: TopoOrder<Node, Id>,
  batch: Batch<Node, Id>,
  slots: Map<Size, Size>,
  count: Int,
) -> Bool {
  first_new = was.graph.ranks.size
  @table.has_keys_of(was.table)
    and count <= batch.new_nodes.size
    and (every a: Size, b: Size { @graph.links(a, b) == was.graph.links(a, b) })
    and (every slot: Size {
      if was.table.is_used(slot) { @table.is_used(slot) }
    })
    and (every vertex: Size {
      slots.has(vertex) == (0 <= vertex - first_new < count and not batch.draft.dropped.has(vertex))
    })
    and (every vertex, slot in slots {
      0 <= vertex - first_new < count
        and @table.slot_of(batch.new_nodes[vertex - first_new]) == slot
        and @holds(batch.new_nodes[vertex - first_new])
        and not was.table.is_used(slot)
    })
    and every a: Node {
      if was.has_node(a) {
        @table.slot_of(a) == was.table.slot_of(a) and if was.holds(a) { @holds(a) }
      } else if @has_node(a) {
        any at in 0..count {
          not batch.draft.dropped.has(first_new + at) and was.is_same(a, batch.new_nodes[at])
        }
      } else {
        true
      }
    }
}

// Each node that was inserted went to its end of the order, and no other moved.
spec fn TopoOrder.has_ranked(
  self,
  was: TopoOrder<Node, Id>,
  batch: Batch<Node, Id>,
  slots: Map<Size, Size>,
) -> Bool {
  (every slot: Size {
    if was.table.is_used(slot) { @graph.ranks.get(slot) == was.graph.ranks.get(slot) }
  })
    and every vertex, slot in slots {
      batch.draft.ends.get(vertex - was.graph.ranks.size) is some(end) and every other: Size {
        if was.table.is_used(other) or (slots.has(other) and other < vertex) {
          is_earlier(self, slot, slot_in(slots, other)) == (end is :first)
            and is_earlier(self, slot_in(slots, other), slot) == (end is :last)
        }
      }
    }
}

spec fn is_earlier<Node: Owned + Copy, Id: Key + Owned + Copy>(
  order: TopoOrder<Node, Id>,
  a: Size,
  b: Size,
) -> Bool {
  a < order.graph.ranks.size
    and b < order.graph.ranks.size
    and order.graph.ranks[a] < order.graph.ranks[b]
}

spec fn slot_in(slots: Map<Size, Size>, vertex: Size) -> Size { slots.get(vertex) else vertex }

// The order has the batch's nodes, each in its vertex's slot, and the old edges that the batch
// keeps.
spec fn are_placed<Node: Owned + Copy, Id: Key + Owned + Copy>(
  was: TopoOrder<Node, Id>,
  batch: Batch<Node, Id>,
  slots: Map<Size, Size>,
  now: TopoOrder<Node, Id>,
) -> Bool {
  now.table.has_keys_of(was.table)
    and (every a: Node {
      now.table.slot_of(a)
          == (if batch.vertex_of(was, a) is some(vertex) {
            some(slot_in(slots, vertex))
          } else {
            none
          })
        and if batch.holds(was, a) { now.holds(a) }
    })
    and (every vertex, slot in slots {
      vertex >= was.graph.ranks.size
        and (batch.draft.dropped.has(slot) or not was.table.is_used(slot))
    })
    and (every a: Size, b: Size {
      if batch.has_vertex(was, a) and batch.has_vertex(was, b) and a != b {
        slot_in(slots, a) != slot_in(slots, b)
      }
    })
    and (every vertex: Size {
      if batch.has_vertex(was, vertex) { slots.has(vertex) == (vertex >= was.graph.ranks.size) }
    })
    and every a: Size, b: Size {
      now.graph.links(a, b) == (was.graph.links(a, b) and batch.draft.keeps(a, b))
    }
}

spec fn Batch.has_vertex(self, order: TopoOrder<Node, Id>, vertex: Size) -> Bool {
  @knows(order, vertex) and not @draft.dropped.has(vertex)
}

proof fn new_nodes_are_placed<Node: Owned + Copy, Id: Key + Owned + Copy>(
  was: TopoOrder<Node, Id>,
  batch: Batch<Node, Id>,
  emptied: TopoOrder<Node, Id>,
  slots: Map<Size, Size>,
  now: TopoOrder<Node, Id>,
) {
  require batch.fits(was), emptied.is_without(was, batch.draft)
  require now.has_inserted(emptied, batch, slots, batch.new_nodes.size)
  claim are_placed(was, batch, slots, now)
}

proof fn edges_are_committed<Node: Owned + Copy, Id: Key + Owned + Copy>(
  was: TopoOrder<Node, Id>,
  batch: Batch<Node, Id>,
  slots: Map<Size, Size>,
  placed: TopoOrder<Node, Id>,
  new_edges: [(Size, Size)],
  edges: [(Size, Size)],
  now: TopoOrder<Node, Id>,
) {
  require batch.fits(was), are_placed(was, batch, slots, placed), identical(now.table, placed.table)
  require every i: Size, j: Size {
    new_edges.has((i, j)) == (batch.draft.added.has((i, j)) and batch.draft.keeps(i, j))
  }

  require edges.size == new_edges.size
  require every i, edge in new_edges {
    edges[i] == (slot_in(slots, edge.0), slot_in(slots, edge.1))
  }

  require every i: Size, j: Size {
    now.graph.links(i, j) == (placed.graph.links(i, j) or edges.has((i, j)))
  }

  claim every a: Node, b: Node { now.has_edge(a, b) == batch.has_edge(was, a, b) }

  prove every edge in new_edges {
    batch.has_vertex(was, edge.0) and batch.has_vertex(was, edge.1)
  }

  prove every i: Size, j: Size {
    if batch.has_vertex(was, i) and batch.has_vertex(was, j) {
      edges.has((slot_in(slots, i), slot_in(slots, j))) == new_edges.has((i, j))
    }
  }

  prove every i: Size, j: Size {
    if batch.has_vertex(was, i) and batch.has_vertex(was, j) {
      placed.graph.links(slot_in(slots, i), slot_in(slots, j))
        == (was.graph.links(i, j) and batch.draft.keeps(i, j))
    }
  }

  prove every i: Size, j: Size {
    if batch.has_vertex(was, i) and batch.has_vertex(was, j) {
      now.graph.links(slot_in(slots, i), slot_in(slots, j)) == batch.draft.has_edge(was.graph, i, j)
    }
  }

  prove every a: Node {
    if batch.vertex_of(was, a) is some(i) { batch.has_vertex(was, i) }
  }
}

// The slots are in the order that the draft has for their vertices.
spec fn are_ranked<Node: Owned + Copy, Id: Key + Owned + Copy>(
  was: TopoOrder<Node, Id>,
  batch: Batch<Node, Id>,
  slots: Map<Size, Size>,
  now: TopoOrder<Node, Id>,
) -> Bool {
  every a: Size, b: Size {
    if batch.has_vertex(was, a) and batch.has_vertex(was, b) {
      is_earlier(now, slot_in(slots, a), slot_in(slots, b)) == batch.draft.precedes(was.graph, a, b)
    }
  }
}

// What lies between the ends of a backward edge in the graph did so in the draft.
proof fn spans_agree<Node: Owned + Copy, Id: Key + Owned + Copy>(
  was: TopoOrder<Node, Id>,
  batch: Batch<Node, Id>,
  slots: Map<Size, Size>,
  placed: TopoOrder<Node, Id>,
  new_edges: [(Size, Size)],
  edges: [(Size, Size)],
) {
  require batch.fits(was),
    are_placed(was, batch, slots, placed),
    are_ranked(was, batch, slots, placed)
  require every i: Size, j: Size {
    new_edges.has((i, j)) == (batch.draft.added.has((i, j)) and batch.draft.keeps(i, j))
  }

  require edges.size == new_edges.size
  require every i, edge in new_edges {
    edges[i] == (slot_in(slots, edge.0), slot_in(slots, edge.1))
  }

  claim every node: Node {
    if placed.table.slot_of(node) is some(slot)
        and slot < placed.graph.ranks.size
        and is_spanned(placed.graph.ranks, edges, placed.graph.ranks[slot]) {
      batch.may_move(was, node)
    }
  }

  prove every edge in new_edges {
    batch.has_vertex(was, edge.0) and batch.has_vertex(was, edge.1)
  }

  prove every a: Node {
    if batch.vertex_of(was, a) is some(i) { batch.has_vertex(was, i) }
  }
}

// The change that added a backward edge names the two nodes that the order's term asks for.
proof fn moves_are_allowed<Node: Owned + Copy, Id: Key + Owned + Copy>(
  order: TopoOrder<Node, Id>,
  changes: [Change<Node>],
  batch: Batch<Node, Id>,
) {
  require batch.is_faithful(order), identical(batch.changes, changes)
  claim every node: Node {
    if batch.may_move(order, node) { order.may_move(changes, node) }
  }

  prove every change in changes {
    every node: Node {
      if change is :add_edge(from, to) {
        batch.has_edge(order, from, to) == order.would_have_edge(changes, from, to)
          and batch.precedes(order, to, from) == order.would_precede(changes, to, from)
          and batch.precedes(order, node, to) == order.would_precede(changes, node, to)
          and batch.precedes(order, from, node) == order.would_precede(changes, from, node)
      }
    }
  }
}
