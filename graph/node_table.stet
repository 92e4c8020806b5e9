// Gives each of the user's nodes a small number, its slot, so that a search can index lists and
// never has to hash or copy a node. The slot of a removed node goes to a later one.

pub type NodeTable<Node: Owned + Copy, Id: Key + Owned + Copy> {
  key_of: fn(Node) -> Id,
  slots: Map<Id, Size>,
  nodes: List<Node?>,
  vacant: List<Size>,
}

pub fn NodeTable.new(take key_of: fn(Node) -> Id) -> NodeTable<Node, Id> {
  NodeTable { key_of, slots: Map(), nodes: [], vacant: [] }
}

pub fn NodeTable.size(self) -> Size { @slots.size }

pub fn NodeTable.is_same(self, a: Node, b: Node) -> Bool { @key_of(a) == @key_of(b) }

pub fn NodeTable.slot_of(self, node: Node) -> Size? { try @slots.get(@key_of(node)) }

pub fn NodeTable.node_at(self, slot: Size) -> read Node {
  @nodes[slot] else panic("the slot is in use")
}

pub fn NodeTable.used_slots(self) -> List<Size> { @slots.values() }

// Stores a node that isn't in the table, in a vacant slot or else in the next new one.
pub fn NodeTable.insert(edit self, take node: Node) -> Size {
  slot = @vacant.pop() else @nodes.size
  @slots[@key_of(node)] = slot
  if slot == @nodes.size { @nodes.push(node) } else { @nodes[slot] = node }
  slot
}

// Returns the slot that the node had, or none if it wasn't in the table.
pub fn NodeTable.remove(edit self, node: Node) -> Size? {
  slot = try @slots.swap_remove(@key_of(node))
  @nodes[slot] = none
  @vacant.push(slot)
  slot
}
