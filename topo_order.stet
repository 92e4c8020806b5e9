// Keeps nodes in topological order while edges are added and removed, and refuses any edge that
// would close a cycle. An edge from a to b says that a has to come before b.

pub module

import ./graph/dag { Blocked, Dag, End }
import ./graph/node_table { NodeTable }

// Nodes are looked up by a key of type Id. Make an order with new or keyed_by.
pub type TopoOrder<Node: Owned + Copy, Id: Key + Owned + Copy> {
  // A node's slot in the table is its vertex in the graph.
  table: NodeTable<Node, Id>,
  graph: Dag,
}
  claim @table.slot_count() == @graph.ranks.size
  claim every a: Size {
    every b: Size {
      if @graph.links(a, b) { @table.is_used(a) and @table.is_used(b) }
    }
  }

// Why an edge was refused. The nodes begin with that edge's two ends, and then follow existing
// edges back to the first, as in [c, a, b, c]. An edge from a to itself gives [a, a].
pub data Cycle<Node: Owned> { nodes: List<Node> }

Cycle<Node: Owned + Shown> is Shown {
  fn text(self) -> Text {
    "the edge would close a cycle: {@nodes.map(node => "{node}").join(" -> ")}"
  }
}

// A question was asked about a node that isn't in the order.
pub data UnknownNode<Node: Owned> { node: Node }

UnknownNode<Node: Owned + Shown> is Shown {
  fn text(self) -> Text { "{@node} isn't in the order" }
}

// Returns an empty order, in which two nodes are the same if they're equal.
pub fn new<Node: Key + Owned + Copy>() -> TopoOrder<Node, Node> { keyed_by<Node, Node>(itself) }

fn itself<Node: Owned + Copy>(node: Node) -> Node { node }

// Returns an empty order, in which two nodes are the same if key_of gives them equal keys.
pub fn keyed_by<Node: Owned + Copy, Id: Key + Owned + Copy>(
  take key_of: fn(Node) -> Id,
) -> TopoOrder<Node, Id> {
  TopoOrder { table: NodeTable.new(key_of), graph: Dag.new() }
}

// Returns the number of nodes.
pub fn TopoOrder.size(self) -> Size { @table.size() }

pub fn TopoOrder.has_node(self, node: Node) -> Bool { @table.slot_of(node) is not none }

pub fn TopoOrder.has_edge(self, from: Node, to: Node) -> Bool {
  @table.slot_of(from) is some(source)
    and @table.slot_of(to) is some(target)
    and @graph.has_edge(source, target)
}

// Says whether a is earlier than b in the order as it stands. That needn't mean that b depends on
// a.
pub fn TopoOrder.comes_before(self, a: Node, b: Node) -> Bool fails UnknownNode<Node> {
  @graph.ranks[@known_slot(a)] < @graph.ranks[@known_slot(b)]
}

// Lists all the nodes, so that every edge points forward.
pub fn TopoOrder.nodes(self) -> List<Node> { @in_order(@table.used_slots()) }

// Lists, in order, the nodes that this one has an edge to.
pub fn TopoOrder.successors(self, node: Node) -> List<Node> fails UnknownNode<Node> {
  @in_order(@graph.successors[@known_slot(node)].keys())
}

// Lists, in order, the nodes that have an edge to this one.
pub fn TopoOrder.predecessors(self, node: Node) -> List<Node> fails UnknownNode<Node> {
  @in_order(@graph.predecessors[@known_slot(node)].keys())
}

// Adds a node at the end of the order. If the same node is already there, it returns false, and
// that one stays as it is.
pub fn TopoOrder.add_node(edit self, node: Node) -> ignorable Bool {
  if @has_node(node) { return false }
  _ = @insert(node, :last)
  true
}

// Adds an edge, and either end that's new, so that from comes before to. It returns false if the
// edge was already there. If the edge would close a cycle, it fails and changes nothing.
pub fn TopoOrder.add_edge(edit self, from: Node, to: Node) -> ignorable Bool fails Cycle<Node> {
  known_source = @table.slot_of(from)
  known_target = @table.slot_of(to)
  if known_source is none and @table.is_same(from, to) { fail Cycle { nodes: [from, from] } }

  // A new node goes where the edge will point forward, so it causes no search and no refusal.
  source = known_source else @insert(from, if known_target is none { :last } else { :first })
  target = known_target else @insert(to, :last)
  @graph.add_edge(source, target) catch Blocked { path } {
    fail Cycle { nodes: @nodes_at([source] + path) }
  }
}

// Removes an edge, or returns false if there was none. Its ends stay, and nothing moves.
pub fn TopoOrder.remove_edge(edit self, from: Node, to: Node) -> ignorable Bool {
  source = @table.slot_of(from) else return false
  target = @table.slot_of(to) else return false
  @graph.remove_edge(source, target)
}

// Removes a node and all its edges, or returns false if it wasn't there. Nothing else moves.
pub fn TopoOrder.remove_node(edit self, node: Node) -> ignorable Bool {
  slot = @table.remove(node) else return false
  @graph.isolate(slot)
  true
}

fn TopoOrder.insert(edit self, node: Node, end: End) -> Size {
  proved require not @has_node(node)

  slot = @table.insert(node)
  @graph.place(slot, end)
  slot
}

fn TopoOrder.known_slot(self, node: Node) -> Size fails UnknownNode<Node> {
  @table.slot_of(node) else fail UnknownNode { node }
}

fn TopoOrder.in_order(self, take slots: List<Size>) -> List<Node> {
  proved require every slot in slots { @table.is_used(slot) }

  slots.sort_by_int(slot => @graph.ranks[slot])
  @nodes_at(slots)
}

fn TopoOrder.nodes_at(self, slots: [Size]) -> List<Node> {
  proved require every slot in slots { @table.is_used(slot) }
  claim result.size == slots.size and every i, node in result { @table.slot_of(node) == slots[i] }

  slots.map(slot => @table.node_at(slot))
}

// A method that a program never calls is proved for Int nodes. That needs a key function for Int to
// exist, which this provides.
fn new_for_ints() -> TopoOrder<Int, Int> {
  claim result.size() == 0

  new<Int>()
}
