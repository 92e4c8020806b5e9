// Gives each of the user's nodes a small number, its slot, so that a search can index lists and
// never has to hash or copy a node. The slot of a removed node goes to a later one.

pub type NodeTable<Node: Owned + Copy, Id: Key + Owned + Copy> {
  key_of: fn(Node) -> Id,
  slots: Map<Id, Size>,
  nodes: List<Node?>,
  vacant: List<Size>,
}
  claim every key, slot in @slots {
    slot < @nodes.size and @nodes[slot] is some(node) and @key_of(node) == key
  }
  claim every slot, entry in @nodes {
    if entry is some(node) { @slots.get(@key_of(node)) == slot }
  }
  claim every slot in @vacant { slot < @nodes.size and @nodes[slot] is none }
  claim @vacant.all_distinct(slot => slot)

pub fn NodeTable.new(take key_of: fn(Node) -> Id) -> NodeTable<Node, Id> {
  NodeTable { key_of, slots: Map(), nodes: [], vacant: [] }
}

pub fn NodeTable.size(self) -> Size { @slots.size }

pub fn NodeTable.key(self, node: Node) -> Id { @key_of(node) }

pub fn NodeTable.is_same(self, a: Node, b: Node) -> Bool { @key_of(a) == @key_of(b) }

pub fn NodeTable.slot_of(self, node: Node) -> Size? { try @slots.get(@key_of(node)) }

pub fn NodeTable.is_used(self, slot: Size) -> Bool {
  slot < @nodes.size and @nodes[slot] is not none
}

pub fn NodeTable.node_at(self, slot: Size) -> read Node {
  claim @slot_of(result) == slot and @holds(result)

  @nodes[slot] else panic("the slot is in use")
}

pub fn NodeTable.used_slots(self) -> List<Size> {
  claim result.size == @size() and result.all_distinct(slot => slot)
  claim every slot: Size { result.has(slot) == @is_used(slot) }

  @slots.values()
}

// Stores a node that isn't in the table, in a vacant slot or else in the next new one.
pub fn NodeTable.insert(edit self, take node: Node) -> Size {
  require @slot_of(node) is none
  claim result <= (old self).slot_count() and not (old self).is_used(result)
  claim @slot_count() == max((old self).slot_count(), result + 1)
  claim every slot: Size {
    @is_used(slot) == (slot == result or (old self).is_used(slot))
  }

  claim every a: Node {
    @slot_of(a) == if @is_same(a, old node) { some(result) } else { (old self).slot_of(a) }
  }

  claim @has_keys_of(old self) and @keeps_values_of(old self) and @holds(old node)

  slot = @vacant.pop() else @nodes.size
  @slots[@key_of(node)] = slot
  if slot == @nodes.size { @nodes.push(node) } else { @nodes[slot] = node }
  slot
}

// Returns the slot that the node had, or none if it wasn't in the table.
pub fn NodeTable.remove(edit self, node: Node) -> Size? {
  claim result == (old self).slot_of(node) and @slot_count() == (old self).slot_count()
  claim every slot: Size {
    @is_used(slot) == (result != slot and (old self).is_used(slot))
  }

  claim every a: Node {
    @slot_of(a) == if @is_same(a, node) { none } else { (old self).slot_of(a) }
  }

  claim @has_keys_of(old self) and @keeps_values_of(old self)

  slot = try @slots.swap_remove(@key_of(node))
  prove every key, other in @slots { (old @slots).get(key) == other and other != slot }
  prove every key, other in @slots { @nodes[other] is some(kept) and @key_of(kept) == key }
  @nodes[slot] = none
  prove every _, other in @slots { identical(@nodes[other], (old @nodes)[other]) }
  @vacant.push(slot)
  slot
}

// Stores another value in a used slot. No node in any other slot may have its key.
pub fn NodeTable.replace(edit self, slot: Size, take node: Node) {
  require @is_used(slot) and (@slot_of(node) else slot) == slot
  claim @size() == (old self).size() and @slot_count() == (old self).slot_count()
  claim every other: Size { @is_used(other) == (old self).is_used(other) }
  claim every a: Node {
    @slot_of(a)
      == if @is_same(a, old node) {
        some(slot)
      } else if (old self).slot_of(a) == slot {
        none
      } else {
        (old self).slot_of(a)
      }
  }

  claim @has_keys_of(old self) and @holds(old node)
  claim every a: Node {
    if (old self).holds(a) and (old self).slot_of(a) != slot { @holds(a) }
  }

  @slots.swap_remove(@key_of(@node_at(slot)))
  prove every key, other in @slots { (old @slots).get(key) == other and other != slot }
  prove every key, other in @slots { @nodes[other] is some(kept) and @key_of(kept) == key }
  @slots[@key_of(node)] = slot
  @nodes[slot] = node
  prove every _, other in @slots {
    other == slot or identical(@nodes[other], (old @nodes)[other])
  }
}

// The number of slots, used or vacant.
pub spec fn NodeTable.slot_count(self) -> Int { @nodes.size }

pub spec fn NodeTable.has_keys_of(self, other: NodeTable<Node, Id>) -> Bool {
  identical(@key_of, other.key_of)
}

// Whether this very value is in the table, and not just one with the same key.
pub spec fn NodeTable.holds(self, node: Node) -> Bool {
  @slot_of(node) is some(slot) and @nodes[slot] is some(stored) and identical(stored, node)
}

pub spec fn NodeTable.keeps_values_of(self, earlier: NodeTable<Node, Id>) -> Bool {
  every node: Node {
    if earlier.holds(node) and @slot_of(node) is not none { @holds(node) }
  }
}
