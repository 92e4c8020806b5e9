// Keeps nodes in topological order while edges are added and removed, and refuses any edge that
// would close a cycle. An edge from a to b says that a has to come before b.
//
// This file has every public type and call. Each call begins with its promises, as claims, and the
// terms that those use, such as `precedes` and `would_have_edge`, are in order/terms.stet.

pub module

// Nothing in this package uses `proved require` or a `must` line. Either would make every program
// that imports it repeat these proofs for its own key function, and be rejected if that can panic.

part order/terms, order/helpers, order/edge_lemmas
part order/batch, order/batch_lemmas, order/commit, order/commit_lemmas

import ./graph/arrange { Circular, arrange }
import ./graph/dag { Blocked, Dag, End, out_of_ranks }
import ./graph/draft { Draft }
import ./graph/edge { Edge }
import ./graph/node_table { NodeTable }
import ./graph/terms { is_spanned }

// Nodes are looked up by a key of type Id. Make an order with new or keyed_by.
pub type TopoOrder<Node: Owned + Copy, Id: Key + Owned + Copy> {
  // A node's slot in the table is its vertex in the graph.
  table: NodeTable<Node, Id>,
  graph: Dag,
}
  // The key function never changes.
  claim every pub method { @table.has_keys_of(old @table) }

  // Only a rename replaces a stored value by one with the same key. A batch may remove it first.
  claim every pub method except [rename_node, apply] { @table.keeps_values_of(old @table) }

  // Only adding a node uses up a rank.
  claim every pub method except [add_node, add_edge, apply] {
    @nodes_added() == (old self).nodes_added()
  }

  // Each slot has a vertex, and a vacant slot has no edges.
  claim @table.slot_count() == @graph.ranks.size
  claim every a: Size, b: Size {
    if @graph.links(a, b) { @table.is_used(a) and @table.is_used(b) }
  }

// One of the changes in a batch. Each is named for the single call that it stands for.
pub type Change<Node: Owned> =
  | add_node(Node)
  | remove_node(Node)
  | add_edge(Node, Node)
  | remove_edge(Node, Node)

// Why an edge or a batch was refused. The nodes begin with a proposed edge's two ends, and then
// follow edges back to the first, as in [c, a, b, c]. An edge from a to itself gives [a, a].
pub data Cycle<Node: Owned> { nodes: List<Node> }

Cycle<Node: Owned + Shown> is Shown {
  fn text(self) -> Text {
    "the edge would close a cycle: {@nodes.map(node => "{node}").join(" -> ")}"
  }
}

// A question or a rename named a node that isn't in the order.
pub data UnknownNode<Node: Owned> { node: Node }

UnknownNode<Node: Owned + Shown> is Shown {
  fn text(self) -> Text { "{@node} isn't in the order" }
}

// A rename was refused, because another node has the key of this new value.
pub data KeyTaken<Node: Owned> { node: Node }

KeyTaken<Node: Owned + Shown> is Shown {
  fn text(self) -> Text { "another node has the same key as {@node}" }
}

// Returns an empty order, in which two nodes are the same if they're equal.
pub fn new<Node: Key + Owned + Copy>() -> TopoOrder<Node, Node> {
  claim never panics

  keyed_by<Node, Node>(itself)
}

// Returns an empty order, in which two nodes are the same if key_of gives them equal keys.
pub fn keyed_by<Node: Owned + Copy, Id: Key + Owned + Copy>(
  take key_of: fn(Node) -> Id,
) -> TopoOrder<Node, Id> {
  claim never panics
  claim result.size() == 0 and every node: Node { not result.has_node(node) }
  claim result.nodes_added() == 0

  TopoOrder { table: NodeTable.new(key_of), graph: Dag.new() }
}

// Returns the number of nodes.
pub fn TopoOrder.size(self) -> Size {
  claim never panics

  @table.size()
}

pub fn TopoOrder.has_node(self, node: Node) -> Bool {
  claim never panics

  @table.slot_of(node) is not none
}

pub fn TopoOrder.has_edge(self, from: Node, to: Node) -> Bool {
  claim never panics

  @table.slot_of(from) is some(source)
    and @table.slot_of(to) is some(target)
    and @graph.has_edge(source, target)
}

// Says whether any edge leaves this node, without listing them. None leaves an unknown node.
pub fn TopoOrder.has_successors(self, node: Node) -> Bool {
  claim never panics
  claim result == any a: Node { @has_edge(node, a) }

  slot = @table.slot_of(node) else return false
  proof links_are_edges(self, node, slot)
  @graph.has_successors(slot)
}

// Says whether a is earlier than b in the current order, which it may be with no path between them.
pub fn TopoOrder.comes_before(self, a: Node, b: Node) -> Bool fails UnknownNode<Node> {
  claim never panics
  claim succeeds == (@has_node(a) and @has_node(b))
  claim if succeeds { result == @precedes(a, b) }
  claim if fails UnknownNode { node } {
    identical(node, if @has_node(a) { b } else { a })
  }

  @graph.ranks[@known_slot(a)] < @graph.ranks[@known_slot(b)]
}

// Lists all the nodes, so that every edge points forward.
pub fn TopoOrder.nodes(self) -> List<Node> {
  claim never panics
  claim @is_in_order(result) and result.size == @size()
  claim every node: Node { @has_node(node) == @lists(result, node) }
  claim @holds_all(result)

  @in_order(@table.used_slots())
}

// Lists, in order, the nodes that this one has an edge to.
pub fn TopoOrder.successors(self, node: Node) -> List<Node> fails UnknownNode<Node> {
  claim never panics
  claim succeeds == @has_node(node)
  claim if fails UnknownNode { node: missing } { identical(missing, node) }
  claim if succeeds { @holds_all(result) }
  claim if succeeds {
    @is_in_order(result) and every a: Node { @has_edge(node, a) == @lists(result, a) }
  }

  @in_order(@graph.successors_of(@known_slot(node)))
}

// Lists, in order, the nodes that have an edge to this one.
pub fn TopoOrder.predecessors(self, node: Node) -> List<Node> fails UnknownNode<Node> {
  claim never panics
  claim succeeds == @has_node(node)
  claim if fails UnknownNode { node: missing } { identical(missing, node) }
  claim if succeeds { @holds_all(result) }
  claim if succeeds {
    @is_in_order(result) and every a: Node { @has_edge(a, node) == @lists(result, a) }
  }

  @in_order(@graph.predecessors_of(@known_slot(node)))
}

// Adds a node at the end of the order. If the same node is already there, it returns false, and
// that one stays as it is.
pub fn TopoOrder.add_node(edit self, node: Node) -> ignorable Bool {
  claim never panics except [out_of_ranks]
  claim before out_of_ranks() { (old self).nodes_added() == Int.max_value() }
  claim @nodes_added() == (old self).nodes_added() + Int(result)
  claim result == not (old self).has_node(node)
  claim if result { @holds(node) and @is_last(node) }
  claim every a: Node {
    @has_node(a) == ((old self).has_node(a) or @is_same(a, node))
  }

  claim every a: Node, b: Node { @has_edge(a, b) == (old self).has_edge(a, b) }

  claim @keeps_order_of(old self)

  if @has_node(node) { return false }
  _ = @insert(node, :last)
  true
}

// Adds an edge, and either end that's new, so that from comes before to. It returns false if the
// edge was already there. If the edge would close a cycle, it fails and changes nothing.
pub fn TopoOrder.add_edge(edit self, from: Node, to: Node) -> ignorable Bool fails Cycle<Node> {
  claim terminates

  // It only panics if the counter has no room for two new ends.
  claim never panics except [out_of_ranks]
  claim before out_of_ranks() { (old self).nodes_added() >= Int.max_value() - 1 }
  claim if succeeds {
    @nodes_added() - (old self).nodes_added()
      == Int(not (old self).has_node(from)) + Int(not (old self).has_node(to))
  }

  // It's refused exactly when existing edges lead back to its source, and then nothing changes.
  claim if fails Cycle { nodes } {
    nodes.size >= 2 and @is_same(nodes[0], from) and @is_path(nodes[1..], to, from)
  }

  claim if succeeds {
    every path: List<Node> { not (old self).is_path(path, to, from) }
  }

  claim if fails { identical(self, old self) }
  claim if fails Cycle { nodes } {
    if @has_node(from) { @holds_all(nodes) } else { identical(nodes, [from, from]) }
  }

  // Otherwise only this edge and its ends are added.
  claim if succeeds { result == not (old self).has_edge(from, to) }
  claim if succeeds {
    every a: Node {
      @has_node(a) == ((old self).has_node(a) or @is_same(a, from) or @is_same(a, to))
    }
  }

  claim if succeeds {
    every a: Node, b: Node {
      @has_edge(a, b) == ((old self).has_edge(a, b) or (@is_same(a, from) and @is_same(b, to)))
    }
  }

  // A new target goes last. A new source goes first, or just before a target that's new too.
  claim if succeeds and not (old self).has_node(to) { @holds(to) and @is_last(to) }
  claim if succeeds and not (old self).has_node(from) {
    @holds(from) and every a: Node {
      if (old self).has_node(a) { @precedes(from, a) == (old self).has_node(to) }
    }
  }

  // Only a backward edge moves anything, and then only the nodes between its ends.
  claim (old self).precedes(to, from) or @keeps_order_of(old self)
  claim every a: Node, b: Node {
    if (old self).precedes(a, b) and ((old self).precedes(a, to) or (old self).precedes(from, b)) {
      @precedes(a, b)
    }
  }

  // The graph's limits on searching apply to this call too, since it's asked once, about this edge.
  claim Dag.add_edge.calls.size <= 1
  claim before Dag.add_edge(graph, source, target) {
    if graph.ranks.get(source) is some(high)
        and graph.ranks.get(target) is some(low)
        and low <= high {
      (old @table).slot_of(from) == source
        and (old @table).slot_of(to) == target
        and graph.ranks == old @graph.ranks
    }
  }

  (source, target) = @add_ends(from, to)
  spec with_ends = self
  is_new = @graph.add_edge(source, target) catch Blocked { path } {
    prove every slot in path { @table.is_used(slot) }
    fail Cycle { nodes: @nodes_at([source] + path) }
  }

  proof one_more_edge(with_ends, self, from, to)
  proof no_path_led_back(old self, self, from, to)
  is_new
}

// Removes an edge, or returns false if there was none. Its ends stay, and nothing moves.
pub fn TopoOrder.remove_edge(edit self, from: Node, to: Node) -> ignorable Bool {
  claim never panics
  claim result == (old self).has_edge(from, to)
  claim every a: Node { @has_node(a) == (old self).has_node(a) }
  claim every a: Node, b: Node {
    @has_edge(a, b) == ((old self).has_edge(a, b) and not (@is_same(a, from) and @is_same(b, to)))
  }

  claim @keeps_order_of(old self)

  source = @table.slot_of(from) else return false
  target = @table.slot_of(to) else return false
  @graph.remove_edge(source, target)
}

// Removes a node and all its edges, or returns false if it wasn't there. Nothing else moves.
pub fn TopoOrder.remove_node(edit self, node: Node) -> ignorable Bool {
  claim never panics
  claim result == (old self).has_node(node)
  claim every a: Node {
    @has_node(a) == ((old self).has_node(a) and not @is_same(a, node))
  }

  claim every a: Node, b: Node {
    @has_edge(a, b) == ((old self).has_edge(a, b) and @has_node(a) and @has_node(b))
  }

  claim @keeps_order_of(old self)

  slot = @table.remove(node) else return false
  @graph.isolate(slot)
  true
}

// Gives a node a new value, whose key it's found by from then on. It keeps its place and its edges.
// If the node isn't there, or another node has that key, it fails and changes nothing.
pub fn TopoOrder.rename_node(edit self, node: Node, renamed: Node)
    fails UnknownNode<Node> | KeyTaken<Node> {
  claim never panics
  claim succeeds
    == ((old self).has_node(node) and (@is_same(node, renamed) or not (old self).has_node(renamed)))
  claim if fails { identical(self, old self) }
  claim if fails UnknownNode { node: missing } { not @has_node(node) and identical(missing, node) }
  claim if fails KeyTaken { node: refused } { @has_node(node) and identical(refused, renamed) }

  // The new value takes over from the old one, and every other value stays.
  claim @size() == (old self).size()
  claim if succeeds { @holds(renamed) }
  claim if succeeds {
    every a: Node {
      @has_node(a) == (@is_same(a, renamed) or ((old self).has_node(a) and not @is_same(a, node)))
    }
  }

  claim every a: Node {
    if (old self).holds(a) and not @is_same(a, node) { @holds(a) }
  }

  // Any two nodes are linked and ordered as they were under their former names.
  claim if succeeds {
    every a: Node, b: Node {
      former_a = if @is_same(a, renamed) { node } else { a }
      former_b = if @is_same(b, renamed) { node } else { b }
      if @has_node(a) and @has_node(b) {
        @has_edge(a, b) == (old self).has_edge(former_a, former_b)
          and @precedes(a, b) == (old self).precedes(former_a, former_b)
      }
    }
  }

  slot = @known_slot(node)
  if @table.slot_of(renamed) is some(other) and other != slot { fail KeyTaken { node: renamed } }
  @table.replace(slot, renamed)
}

// Makes all of these changes, in turn, or none of them. Only the end result is judged: if that has
// a cycle, it fails and changes nothing. It returns false if no change had anything to do.
pub fn TopoOrder.apply(edit self, changes: [Change<Node>]) -> ignorable Bool fails Cycle<Node> {
  claim terminates

  // A refusal changes nothing. Its cycle is one of the end result, holds the values that would have
  // been stored, and begins with an edge that the batch adds.
  claim if fails { identical(self, old self) }
  claim if fails Cycle { nodes } {
    nodes.size >= 2
      and @is_same(nodes[0], nodes[nodes.size - 1])
      and (every i in 1..nodes.size { @would_have_edge(changes, nodes[i - 1], nodes[i]) })
      and every node in nodes { @would_hold(changes, node) }
  }

  claim if fails Cycle { nodes } {
    nodes.size >= 2 and any change in changes {
      change is :add_edge(a, b) and @is_same(a, nodes[0]) and @is_same(b, nodes[1])
    }
  }

  // Otherwise it leaves the end result. That has no cycle, since every edge points forward.
  claim if succeeds {
    every a: Node { @has_node(a) == (old self).would_have_node(changes, a) }
  }

  claim if succeeds {
    every a: Node {
      if (old self).would_hold(changes, a) { @holds(a) }
    }
  }

  claim if succeeds {
    every a: Node, b: Node { @has_edge(a, b) == (old self).would_have_edge(changes, a, b) }
  }

  claim if succeeds {
    result == any at in 0..changes.size { (old self).would_take_effect(changes[..at], changes[at]) }
  }

  // No change uses up more ranks than its single call could.
  claim @nodes_added() <= (old self).nodes_added() + 2 * changes.size

  // Two nodes only change places if each is between the ends of a backward edge.
  claim if succeeds {
    every a: Node, b: Node {
      if (old self).would_precede(changes, a, b) and not @precedes(a, b) {
        (old self).may_move(changes, a) and (old self).may_move(changes, b)
      }
    }
  }

  batch = Batch.of(self, changes)
  movers = arrange(@graph, batch.draft) catch Circular { cycle } {
    nodes = batch.nodes_at(self, cycle)
    proof cycle_is_real(self, changes, batch, cycle, nodes)
    fail Cycle { nodes }
  }

  proof moves_are_allowed(self, changes, batch)
  @commit(batch, movers)
  batch.has_effect
}
