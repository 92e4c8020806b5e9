// The terms and facts that the proofs in commit.stet need. A lemma knows only what it requires, so
// several begin with the same terms.
//
// The order is `was` before the commit, `emptied` after the removals, and `placed` once it has its
// new nodes.

part of topo_order

// This is an earlier order, less what the draft removes.
spec fn TopoOrder.is_without(self, was: TopoOrder<Node, Id>, draft: Draft) -> Bool {
  @table.has_keys_of(was.table)
    and @graph.ranks == was.graph.ranks
    and (every slot: Size {
      @table.is_used(slot) == (was.table.is_used(slot) and not draft.dropped.has(slot))
    })
    and (every a: Node {
      @table.slot_of(a)
          == (if was.table.slot_of(a) is some(slot) and not draft.dropped.has(slot) {
            some(slot)
          } else {
            none
          })
        and if was.holds(a) and @has_node(a) { @holds(a) }
    })
    and every a: Size, b: Size {
      @graph.links(a, b) == (was.graph.links(a, b) and draft.keeps(a, b))
    }
}

// This is an earlier order, with those of the batch's first few new nodes that weren't dropped.
spec fn TopoOrder.has_inserted(
  self,
  was: TopoOrder<Node, Id>,
  batch: Batch<Node, Id>,
  slots: Map<Size, Size>,
  count: Int,
) -> Bool {
  first_new = was.graph.ranks.size
  @table.has_keys_of(was.table)
    and count <= batch.new_nodes.size
    and (every a: Size, b: Size { @graph.links(a, b) == was.graph.links(a, b) })
    and (every slot: Size {
      if was.table.is_used(slot) { @table.is_used(slot) }
    })
    and (every vertex: Size {
      slots.has(vertex) == (0 <= vertex - first_new < count and not batch.draft.dropped.has(vertex))
    })
    and (every vertex, slot in slots {
      0 <= vertex - first_new < count
        and @table.slot_of(batch.new_nodes[vertex - first_new]) == slot
        and @holds(batch.new_nodes[vertex - first_new])
        and not was.table.is_used(slot)
    })
    and every a: Node {
      if was.has_node(a) {
        @table.slot_of(a) == was.table.slot_of(a) and if was.holds(a) { @holds(a) }
      } else if @has_node(a) {
        any at in 0..count {
          not batch.draft.dropped.has(first_new + at) and was.is_same(a, batch.new_nodes[at])
        }
      } else {
        true
      }
    }
}

// Each node that was inserted went to its end of the order, and no other moved.
spec fn TopoOrder.has_ranked(
  self,
  was: TopoOrder<Node, Id>,
  batch: Batch<Node, Id>,
  slots: Map<Size, Size>,
) -> Bool {
  (every slot: Size {
    if was.table.is_used(slot) { @graph.ranks.get(slot) == was.graph.ranks.get(slot) }
  })
    and every vertex, slot in slots {
      batch.draft.ends.get(vertex - was.graph.ranks.size) is some(end) and every other: Size {
        if was.table.is_used(other) or (slots.has(other) and other < vertex) {
          is_earlier(self, slot, slot_in(slots, other)) == (end is :first)
            and is_earlier(self, slot_in(slots, other), slot) == (end is :last)
        }
      }
    }
}

spec fn is_earlier<Node: Owned + Copy, Id: Key + Owned + Copy>(
  order: TopoOrder<Node, Id>,
  a: Size,
  b: Size,
) -> Bool {
  a < order.graph.ranks.size
    and b < order.graph.ranks.size
    and order.graph.ranks[a] < order.graph.ranks[b]
}

// The slot that a vertex was given. An old vertex is its own.
spec fn slot_in(slots: Map<Size, Size>, vertex: Size) -> Size { slots.get(vertex) else vertex }

// The order has the batch's nodes, each in its vertex's slot, and the old edges that the batch
// keeps.
spec fn are_placed<Node: Owned + Copy, Id: Key + Owned + Copy>(
  was: TopoOrder<Node, Id>,
  batch: Batch<Node, Id>,
  slots: Map<Size, Size>,
  now: TopoOrder<Node, Id>,
) -> Bool {
  now.table.has_keys_of(was.table)
    and (every a: Node {
      now.table.slot_of(a)
          == (if batch.vertex_of(was, a) is some(vertex) {
            some(slot_in(slots, vertex))
          } else {
            none
          })
        and if batch.holds(was, a) { now.holds(a) }
    })
    and (every vertex, slot in slots {
      vertex >= was.graph.ranks.size
        and (batch.draft.dropped.has(slot) or not was.table.is_used(slot))
    })
    and (every a: Size, b: Size {
      if batch.has_vertex(was, a) and batch.has_vertex(was, b) and a != b {
        slot_in(slots, a) != slot_in(slots, b)
      }
    })
    and (every vertex: Size {
      if batch.has_vertex(was, vertex) { slots.has(vertex) == (vertex >= was.graph.ranks.size) }
    })
    and every a: Size, b: Size {
      now.graph.links(a, b) == (was.graph.links(a, b) and batch.draft.keeps(a, b))
    }
}

// The slots are in the order that the draft has for their vertices.
spec fn are_ranked<Node: Owned + Copy, Id: Key + Owned + Copy>(
  was: TopoOrder<Node, Id>,
  batch: Batch<Node, Id>,
  slots: Map<Size, Size>,
  now: TopoOrder<Node, Id>,
) -> Bool {
  every a: Size, b: Size {
    if batch.has_vertex(was, a) and batch.has_vertex(was, b) {
      is_earlier(now, slot_in(slots, a), slot_in(slots, b)) == batch.draft.precedes(was.graph, a, b)
    }
  }
}

// Both lists have just the edges that the graph is to gain: new_edges by vertex, and edges by slot.
spec fn are_new_edges(
  draft: Draft,
  slots: Map<Size, Size>,
  new_edges: [Edge],
  edges: [Edge],
) -> Bool {
  (every i: Size, j: Size {
    new_edges.has((i, j)) == (draft.added.has((i, j)) and draft.keeps(i, j))
  })
    and edges.size == new_edges.size
    and every i, edge in new_edges { edges[i] == (slot_in(slots, edge.0), slot_in(slots, edge.1)) }
}

// Removing what the batch drops, and then inserting its new nodes, leaves just the batch's nodes.
proof fn new_nodes_are_placed<Node: Owned + Copy, Id: Key + Owned + Copy>(
  was: TopoOrder<Node, Id>,
  batch: Batch<Node, Id>,
  emptied: TopoOrder<Node, Id>,
  slots: Map<Size, Size>,
  now: TopoOrder<Node, Id>,
) {
  require batch.fits(was), emptied.is_without(was, batch.draft)
  require now.has_inserted(emptied, batch, slots, batch.new_nodes.size)
  claim are_placed(was, batch, slots, now)
}

// No node or new edge has a vertex that's unknown or dropped, so are_placed applies to them all.
proof fn vertices_are_kept<Node: Owned + Copy, Id: Key + Owned + Copy>(
  was: TopoOrder<Node, Id>,
  batch: Batch<Node, Id>,
  slots: Map<Size, Size>,
  new_edges: [Edge],
  edges: [Edge],
) {
  require batch.fits(was), are_new_edges(batch.draft, slots, new_edges, edges)
  claim every edge in new_edges {
    batch.has_vertex(was, edge.0) and batch.has_vertex(was, edge.1)
  }

  claim every a: Node {
    if batch.vertex_of(was, a) is some(i) { batch.has_vertex(was, i) }
  }
}

// Different vertices have different slots, so linking the slots leaves just the batch's edges.
proof fn edges_are_committed<Node: Owned + Copy, Id: Key + Owned + Copy>(
  was: TopoOrder<Node, Id>,
  batch: Batch<Node, Id>,
  slots: Map<Size, Size>,
  placed: TopoOrder<Node, Id>,
  new_edges: [Edge],
  edges: [Edge],
  now: TopoOrder<Node, Id>,
) {
  require batch.fits(was), are_placed(was, batch, slots, placed), identical(now.table, placed.table)
  require are_new_edges(batch.draft, slots, new_edges, edges)
  require every i: Size, j: Size {
    now.graph.links(i, j) == (placed.graph.links(i, j) or edges.has((i, j)))
  }

  claim every a: Node, b: Node { now.has_edge(a, b) == batch.has_edge(was, a, b) }

  vertices_are_kept(was, batch, slots, new_edges, edges)

  // The slots agree with the vertices on the new edges, then on the old ones, and so on them all.
  prove every i: Size, j: Size {
    if batch.has_vertex(was, i) and batch.has_vertex(was, j) {
      edges.has((slot_in(slots, i), slot_in(slots, j))) == new_edges.has((i, j))
    }
  }

  prove every i: Size, j: Size {
    if batch.has_vertex(was, i) and batch.has_vertex(was, j) {
      placed.graph.links(slot_in(slots, i), slot_in(slots, j))
        == (was.graph.links(i, j) and batch.draft.keeps(i, j))
    }
  }

  prove every i: Size, j: Size {
    if batch.has_vertex(was, i) and batch.has_vertex(was, j) {
      now.graph.links(slot_in(slots, i), slot_in(slots, j)) == batch.draft.has_edge(was.graph, i, j)
    }
  }
}

// What lies between the ends of a backward edge in the graph did so in the draft.
proof fn spans_agree<Node: Owned + Copy, Id: Key + Owned + Copy>(
  was: TopoOrder<Node, Id>,
  batch: Batch<Node, Id>,
  slots: Map<Size, Size>,
  placed: TopoOrder<Node, Id>,
  new_edges: [Edge],
  edges: [Edge],
) {
  require batch.fits(was),
    are_placed(was, batch, slots, placed),
    are_ranked(was, batch, slots, placed)
  require are_new_edges(batch.draft, slots, new_edges, edges)
  claim every node: Node {
    if placed.table.slot_of(node) is some(slot)
        and slot < placed.graph.ranks.size
        and is_spanned(placed.graph.ranks, edges, placed.graph.ranks[slot]) {
      batch.may_move(was, node)
    }
  }

  vertices_are_kept(was, batch, slots, new_edges, edges)
}
