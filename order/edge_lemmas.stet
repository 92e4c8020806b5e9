// The facts that carry the graph's claims about vertices over to the user's nodes. Each is a lemma
// because the prover only finds it after a long search among all that a public call knows.

part of topo_order

// A new node takes a vacant slot, so it brings no edges with it.
proof fn same_edges<Node: Owned + Copy, Id: Key + Owned + Copy>(
  was: TopoOrder<Node, Id>,
  now: TopoOrder<Node, Id>,
) {
  require every i: Size, j: Size { now.graph.links(i, j) == was.graph.links(i, j) }
  require every a: Node { keeps_slot(was, now, a) }
  claim every a: Node, b: Node { now.has_edge(a, b) == was.has_edge(a, b) }
}

// The node has the slot that it had, or else one that was free.
spec fn keeps_slot<Node: Owned + Copy, Id: Key + Owned + Copy>(
  was: TopoOrder<Node, Id>,
  now: TopoOrder<Node, Id>,
  node: Node,
) -> Bool {
  now.table.slot_of(node) == was.table.slot_of(node)
    or (was.table.slot_of(node) is none
      and now.table.slot_of(node) is some(slot)
      and not was.table.is_used(slot))
}

// Nodes with different keys have different slots, so one more link is one more edge.
proof fn one_more_edge<Node: Owned + Copy, Id: Key + Owned + Copy>(
  was: TopoOrder<Node, Id>,
  now: TopoOrder<Node, Id>,
  from: Node,
  to: Node,
) {
  require identical(now.table, was.table)
  require now.table.slot_of(from) is some(source)
    and now.table.slot_of(to) is some(target)
    and every i: Size, j: Size {
      now.graph.links(i, j) == (was.graph.links(i, j) or (i == source and j == target))
    }

  claim every a: Node, b: Node {
    now.has_edge(a, b) == (was.has_edge(a, b) or (now.is_same(a, from) and now.is_same(b, to)))
  }
}

// An edge that was accepted points forward, as every path does, so there was no path back to its
// source.
proof fn no_path_led_back<Node: Owned + Copy, Id: Key + Owned + Copy>(
  was: TopoOrder<Node, Id>,
  now: TopoOrder<Node, Id>,
  from: Node,
  to: Node,
) {
  require now.table.has_keys_of(was.table), now.has_edge(from, to)
  require every a: Node, b: Node {
    if was.has_edge(a, b) { now.has_edge(a, b) }
  }

  claim every path: List<Node> { not was.is_path(path, to, from) } by {
    paths_lead_forward(now, path, to, from)
  }
}

// Each link from a node's slot leads to a slot that's in use, and so to a node that it has an edge
// to.
proof fn links_are_edges<Node: Owned + Copy, Id: Key + Owned + Copy>(
  order: TopoOrder<Node, Id>,
  node: Node,
  slot: Size,
) {
  require order.table.slot_of(node) == slot
  claim order.graph.has_successors(slot) == any a: Node { order.has_edge(node, a) }

  prove every next in order.graph.successors[slot] {
    order.has_edge(node, order.table.node_at(next))
  }
}
