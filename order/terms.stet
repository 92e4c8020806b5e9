// The terms that the public calls' claims use, and two lemmas about them. An importer gets them
// from topo_order, for claims of its own. None of this is compiled.

part of topo_order

// How many nodes have ever been added, including those that were removed since.
pub spec fn TopoOrder.nodes_added(self) -> Int { @graph.placements }

// Whether two nodes have the same key.
pub spec fn TopoOrder.is_same(self, a: Node, b: Node) -> Bool { @table.is_same(a, b) }

// Whether this very value is in the order, and not just one with the same key.
pub spec fn TopoOrder.holds(self, node: Node) -> Bool { @table.holds(node) }

pub spec fn TopoOrder.holds_all(self, nodes: [Node]) -> Bool {
  every node in nodes { @holds(node) }
}

// Whether both nodes are in the order, and a is earlier.
pub spec fn TopoOrder.precedes(self, a: Node, b: Node) -> Bool {
  @table.slot_of(a) is some(i)
    and @table.slot_of(b) is some(j)
    and @graph.ranks[i] < @graph.ranks[j]
}

pub spec fn TopoOrder.is_last(self, node: Node) -> Bool {
  every a: Node {
    if @has_node(a) { @is_same(a, node) or @precedes(a, node) }
  }
}

pub spec fn TopoOrder.lists(self, nodes: [Node], node: Node) -> Bool {
  nodes.any(listed => @is_same(listed, node))
}

pub spec fn TopoOrder.is_in_order(self, nodes: [Node]) -> Bool {
  every j in 0..nodes.size {
    every i in 0..j { @precedes(nodes[i], nodes[j]) }
  }
}

// Whether these nodes lead along edges from start to goal. One node alone leads to itself.
pub spec fn TopoOrder.is_path(self, nodes: [Node], start: Node, goal: Node) -> Bool {
  nodes.size > 0
    and @is_same(nodes[0], start)
    and @is_same(nodes[nodes.size - 1], goal)
    and every i in 1..nodes.size { @has_edge(nodes[i - 1], nodes[i]) }
}

// Whether any two nodes that are in both orders come the same way round.
pub spec fn TopoOrder.keeps_order_of(self, earlier: TopoOrder<Node, Id>) -> Bool {
  every a: Node, b: Node {
    if earlier.precedes(a, b) and @has_node(a) and @has_node(b) { @precedes(a, b) }
  }
}

// The next terms say what these changes would leave, if they were made in turn, no edge was
// refused, and nothing moved.

pub spec fn TopoOrder.would_have_node(self, changes: [Change<Node>], node: Node) -> Bool {
  last = changes.last() else return @has_node(node)
  had = @would_have_node(changes[..changes.size - 1], node)
  match last {
    :add_node(a) => had or @is_same(node, a)
    :remove_node(a) => had and not @is_same(node, a)
    :add_edge(a, b) => had or @is_same(node, a) or @is_same(node, b)
    :remove_edge(_, _) => had
  }
}

pub spec fn TopoOrder.would_have_edge(self, changes: [Change<Node>], from: Node, to: Node) -> Bool {
  last = changes.last() else return @has_edge(from, to)
  had = @would_have_edge(changes[..changes.size - 1], from, to)
  match last {
    :add_node(_) => had
    :remove_node(a) => had and not @is_same(from, a) and not @is_same(to, a)
    :add_edge(a, b) => had or (@is_same(from, a) and @is_same(to, b))
    :remove_edge(a, b) => had and not (@is_same(from, a) and @is_same(to, b))
  }
}

// Whether this very value would be stored.
pub spec fn TopoOrder.would_hold(self, changes: [Change<Node>], node: Node) -> Bool {
  last = changes.last() else return @holds(node)
  earlier = changes[..changes.size - 1]
  if @would_have_node(earlier, node) {
    return @would_hold(earlier, node) and @would_have_node(changes, node)
  }

  match last {
    :add_node(a) => identical(node, a)
    :add_edge(a, b) => identical(node, if @is_same(node, a) { a } else { b })
    :remove_node(_) | :remove_edge(_, _) => false
  }
}

pub spec fn TopoOrder.would_precede(self, changes: [Change<Node>], a: Node, b: Node) -> Bool {
  last = changes.last() else return @precedes(a, b)
  earlier = changes[..changes.size - 1]
  if not @would_have_node(changes, a) or not @would_have_node(changes, b) { return false }
  (had_a, had_b) = (@would_have_node(earlier, a), @would_have_node(earlier, b))
  if had_a and had_b { return @would_precede(earlier, a, b) }

  // A new source goes first, or just before a target that's new too. Any other new node goes last.
  if last is :add_edge(from, to) {
    if @would_have_node(earlier, to) { return had_b }
    if not had_a and not had_b { return @is_same(a, from) and not @is_same(b, from) }
  }

  had_a
}

// Whether the node would be between the ends of a backward edge, or be one of them.
pub spec fn TopoOrder.may_move(self, changes: [Change<Node>], node: Node) -> Bool {
  any change in changes {
    change is :add_edge(from, to)
      and @would_have_edge(changes, from, to)
      and @would_precede(changes, to, from)
      and not @would_precede(changes, node, to)
      and not @would_precede(changes, from, node)
  }
}

// Whether one more change would have anything to do.
pub spec fn TopoOrder.would_take_effect(self, changes: [Change<Node>], next: Change<Node>) -> Bool {
  match next {
    :add_node(a) => not @would_have_node(changes, a)
    :remove_node(a) => @would_have_node(changes, a)
    :add_edge(a, b) => not @would_have_edge(changes, a, b)
    :remove_edge(a, b) => @would_have_edge(changes, a, b)
  }
}

// In every order that can be built, every edge points forward.
pub proof fn edges_point_forward<Node: Owned + Copy, Id: Key + Owned + Copy>(
  order: TopoOrder<Node, Id>,
  from: Node,
  to: Node,
) {
  claim if order.has_edge(from, to) { order.precedes(from, to) and not order.precedes(to, from) }
}

// A path never leads back to an earlier node.
pub proof fn paths_lead_forward<Node: Owned + Copy, Id: Key + Owned + Copy>(
  order: TopoOrder<Node, Id>,
  path: [Node],
  start: Node,
  goal: Node,
) {
  claim if order.is_path(path, start, goal) and path.size > 1 { order.precedes(start, goal) }

  if order.is_path(path, start, goal) {
    prove every i in 1..path.size { order.precedes(path[0], path[i]) }
  }
}
