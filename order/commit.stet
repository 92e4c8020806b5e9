// Makes the difference that an accepted batch has worked out. The terms and lemmas that its claims
// use are in commit_lemmas.stet.

part of topo_order

// Gives the order the batch's nodes and edges, and has the movers trade places as arrange proposed.
// Removals come first, so that their slots can be reused, and their edges don't hold anything back.
fn TopoOrder.commit(edit self, batch: Batch<Node, Id>, movers: [Size]) {
  spec is_valid = batch.fits(old self)

  claim @table.has_keys_of(old @table)
  claim @nodes_added() <= (old self).nodes_added() + batch.new_nodes.size

  // The order has just the batch's nodes, values and edges.
  claim if is_valid {
    every a: Node {
      @has_node(a) == batch.has_node(old self, a) and if batch.holds(old self, a) { @holds(a) }
    }
  }

  claim if is_valid {
    every a: Node, b: Node { @has_edge(a, b) == batch.has_edge(old self, a, b) }
  }

  // Two nodes only change places if each is between the ends of a backward edge.
  claim if is_valid {
    every a: Node, b: Node {
      if batch.precedes(old self, a, b) and not @precedes(a, b) {
        batch.may_move(old self, a) and batch.may_move(old self, b)
      }
    }
  }

  @remove_old(batch.draft)
  spec emptied = self
  slots = @insert_new(batch)
  proof if is_valid { new_nodes_are_placed(old self, batch, emptied, slots, self) }
  spec placed = self

  new_edges = batch.draft.new_edges()
  edges = @in_slots(slots, new_edges)
  proof if is_valid {
    spans_agree(old self, batch, slots, placed, new_edges, edges)
  }

  @graph.adopt_proposal(edges, movers.map(vertex => @slot_for(slots, vertex)))
  proof if is_valid {
    edges_are_committed(old self, batch, slots, placed, new_edges, edges, self)
  }
}

// Removes the edges that the draft cuts, and the nodes that it drops.
fn TopoOrder.remove_old(edit self, draft: Draft) {
  claim @is_without(old self, draft) and @nodes_added() == (old self).nodes_added()

  for (from, to) in draft.cut {
    invariant identical(@table, old @table) and @graph.ranks == old @graph.ranks
    invariant every a: Size, b: Size {
      @graph.links(a, b)
        == ((old @graph).links(a, b) and (_rest.has((a, b)) or not draft.cut.has((a, b))))
    }

    _ = @graph.remove_edge(from, to)
  }

  for vertex in draft.dropped {
    invariant @table.has_keys_of(old @table) and @graph.ranks == old @graph.ranks
    invariant @table.slot_count() == @graph.ranks.size
    invariant every slot: Size {
      @table.is_used(slot)
        == ((old @table).is_used(slot) and (_rest.has(slot) or not draft.dropped.has(slot)))
    }

    invariant every a: Node {
      @table.slot_of(a)
          == (if (old @table).slot_of(a) is some(slot) and @table.is_used(slot) {
            some(slot)
          } else {
            none
          })
        and if (old self).holds(a) and @has_node(a) { @holds(a) }
    }

    invariant every a: Size, b: Size {
      @graph.links(a, b)
        == ((old @graph).links(a, b)
          and not draft.cut.has((a, b))
          and @table.is_used(a)
          and @table.is_used(b))
    }

    if vertex < @graph.ranks.size {
      _ = @table.remove(@table.node_at(vertex))
      @graph.isolate(vertex)
    }
  }
}

// Inserts the batch's new nodes, apart from any that it dropped, and returns their slots by vertex.
fn TopoOrder.insert_new(edit self, batch: Batch<Node, Id>) -> Map<Size, Size> {
  claim @has_inserted(old self, batch, result, batch.new_nodes.size)
  claim @has_ranked(old self, batch, result)
  claim @nodes_added() <= (old self).nodes_added() + batch.new_nodes.size

  first_new = @graph.ranks.size
  var slots = Map<Size, Size>()
  for at, node in batch.new_nodes {
    invariant @has_inserted(old self, batch, slots, at)
    invariant @has_ranked(old self, batch, slots)
    invariant @nodes_added() <= (old self).nodes_added() + at

    if not batch.draft.dropped.has(first_new + at) {
      slots[first_new + at] = @insert(node, batch.draft.ends[at])
    }
  }

  slots
}

// Turns edges between a draft's vertices into edges between slots.
fn TopoOrder.in_slots(self, slots: Map<Size, Size>, edges: [Edge]) -> List<Edge> {
  claim every edge in result { @table.is_used(edge.0) and @table.is_used(edge.1) }
  claim result.size == edges.size and every i, edge in edges {
    result[i] == (slot_in(slots, edge.0), slot_in(slots, edge.1))
  }

  edges.map(((from, to)) => (@slot_for(slots, from), @slot_for(slots, to)))
}

// An old vertex is its own slot.
fn TopoOrder.slot_for(self, slots: Map<Size, Size>, vertex: Size) -> Size {
  slot = slots.get(vertex) else vertex
  if not @table.is_used(slot) { panic("the vertex's node is in the order") }
  slot
}
