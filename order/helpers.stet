// The public calls' private helpers, most of which go between the user's nodes and their slots.
// Some are inline, so that the proof that they don't panic has their callers' facts.

part of topo_order

// Returns the slots of an edge's ends, and adds either one that's new. An edge from an unknown node
// to itself is refused here, before that node is added.
inline fn TopoOrder.add_ends(edit self, from: Node, to: Node) -> Edge fails Cycle<Node> {
  known_source = @table.slot_of(from)
  known_target = @table.slot_of(to)
  if known_source is none and @table.is_same(from, to) { fail Cycle { nodes: [from, from] } }

  // A new node goes where the edge will point forward, so it causes no search and no refusal.
  source = known_source else @insert(from, if known_target is none { :last } else { :first })

  // A new source isn't the target, so the lookup above is still right.
  prove @table.slot_of(to) == known_target
  target = known_target else @insert(to, :last)

  // No edge has changed, and this one only points backward if its ends were already that way round.
  prove @table.slot_of(from) == source and @table.slot_of(to) == target
  proof same_edges(old self, self)
  prove (old self).precedes(to, from) or @graph.ranks[source] <= @graph.ranks[target]
  (source, target)
}

// Adds a node that isn't there yet at one end of the order, with no edges, and returns its slot.
inline fn TopoOrder.insert(edit self, node: Node, end: End) -> Size {
  claim @table.has_keys_of(old @table)
    and not (old @table).is_used(result)
    and @table.is_used(result)
  claim @table.keeps_values_of(old @table) and @holds(node)
  claim @nodes_added() == (old self).nodes_added() + 1
  claim every a: Node {
    @table.slot_of(a) == if @is_same(a, node) { some(result) } else { (old @table).slot_of(a) }
  }

  claim every a: Size, b: Size { @graph.links(a, b) == (old @graph).links(a, b) }

  claim every slot: Size {
    if (old @table).is_used(slot) {
      @table.is_used(slot)
        and @graph.ranks[slot] == (old @graph.ranks)[slot]
        and (@graph.ranks[result] < @graph.ranks[slot]) == (end is :first)
    }
  }

  slot = @table.insert(node)
  @graph.place(slot, end)
  slot
}

fn TopoOrder.known_slot(self, node: Node) -> Size fails UnknownNode<Node> {
  @table.slot_of(node) else fail UnknownNode { node }
}

// Lists the nodes in these slots, earliest first.
fn TopoOrder.in_order(self, take slots: List<Size>) -> List<Node> {
  claim result.size == old slots.size and @holds_all(result)
  claim if (old slots).all_distinct(slot => slot) { @is_in_order(result) }
  claim every node: Node {
    @lists(result, node) == (@table.slot_of(node) is some(slot) and (old slots).has(slot))
  }

  slots.sort_by_int(slot => @graph.ranks[slot])
  @nodes_at(slots)
}

inline fn TopoOrder.nodes_at(self, slots: [Size]) -> List<Node> {
  claim result.size == slots.size and every i, node in result { @table.slot_of(node) == slots[i] }
  claim @holds_all(result)

  slots.map(slot => @table.node_at(slot))
}

// The key function of an order that's made by new.
fn itself<Node: Owned + Copy>(node: Node) -> Node { node }

// A method that a program never calls is proved for Int nodes. That needs a key function for Int to
// exist, which this provides.
fn new_for_ints() -> TopoOrder<Int, Int> {
  claim result.size() == 0

  new<Int>()
}
