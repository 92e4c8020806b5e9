// Examples of a rename, as an importer would write them.

import topo_order { Cycle, KeyTaken, UnknownNode }
import ./samples { Order, caseless_order_of, edges_of }

fn house() -> Order {
  caseless_order_of(["dig", "pour", "frame", "roof"], [("dig", "pour"), ("pour", "frame")])
}

test "a renamed node keeps its place and its edges" {
  var order = house()
  order.rename_node("pour", "slab")
  expect order.nodes() == ["dig", "slab", "frame", "roof"]
  expect edges_of(order) == [("dig", "slab"), ("slab", "frame")]
  expect not order.has_node("pour") and order.size() == 4
}

test "a cycle holds the new value, and the old key is free for a new node" {
  var order = house()
  order.rename_node("pour", "slab")
  expect order.add_edge("frame", "dig") fails Cycle { nodes: ["frame", "dig", "slab", "frame"] }
  expect order.add_node("pour")
  expect order.nodes() == ["dig", "slab", "frame", "roof", "pour"]
  expect order.successors("pour") == [] and order.predecessors("pour") == []
}

test "a new value with the same key only changes what's stored" {
  var order = caseless_order_of([], [("Dig", "Pour")])
  order.rename_node("dig", "DIG")
  expect order.nodes() == ["DIG", "Pour"] and order.predecessors("pour") == ["DIG"]
  expect not order.add_node("dig") and order.nodes() == ["DIG", "Pour"]
}

test "an unknown node can't be renamed, whatever the new value is" {
  var order = caseless_order_of(["a", "b"], [])
  expect order.rename_node("x", each("y", "x", "X", "b")) fails UnknownNode { node: "x" }
  expect order.nodes() == ["a", "b"] and not order.has_node("x") and not order.has_node("y")
}

test "a node can't take another's key until that one is removed" {
  var order = house()
  expect order.rename_node("pour", "ROOF") fails KeyTaken { node: "ROOF" }
  expect order.rename_node("pour", "dig") fails KeyTaken { node: "dig" }
  expect order == house()
  order.remove_node("roof")
  order.rename_node("pour", "ROOF")
  expect order.nodes() == ["dig", "ROOF", "frame"]
  expect edges_of(order) == [("dig", "ROOF"), ("ROOF", "frame")]
}

test "a rename never merges an edge's ends, and an unknown node is reported before a taken key" {
  var order = caseless_order_of([], [("Dig", "Pour")])
  expect order.rename_node("dig", "POUR") fails KeyTaken { node: "POUR" }
  expect order.rename_node("x", "pour") fails UnknownNode { node: "x" }
  expect order.nodes() == ["Dig", "Pour"] and edges_of(order) == [("Dig", "Pour")]
}

test "a batch finds a renamed node by its new key, and takes the old one for a new node" {
  var order = caseless_order_of([], [("a", "b")])
  order.rename_node("a", "x")
  expect order.apply([:add_edge("b", "a"), :remove_node("x")])
  expect order.nodes() == ["b", "a"] and edges_of(order) == [("b", "a")]
}

test "two nodes that swap names keep their own places and edges" {
  var order = caseless_order_of([], [("a", "b"), ("b", "c")])
  order.rename_node("a", "t")
  order.rename_node("c", "a")
  order.rename_node("t", "c")
  expect order.nodes() == ["c", "b", "a"]
  expect order.add_edge("a", "c") fails Cycle { nodes: ["a", "c", "b", "a"] }
  expect order.add_edge("c", "a") and order.nodes() == ["c", "b", "a"]
}

test "a batch's cycle holds a renamed node's new value, and its refusal leaves no successor" {
  var order = caseless_order_of([], [("Dig", "Pour")])
  order.rename_node("dig", "Trench")
  expect order.has_successors("trench") and not order.has_successors("dig")
  expect order.apply([:add_edge("pour", "roof"), :add_edge("roof", "trench")]) fails Cycle {
    nodes: ["roof", "Trench", "Pour", "roof"],
  }

  expect not order.has_successors("pour") and not order.has_node("roof")
}
