// Examples of a batch, as an importer would write them.

import topo_order { Change, Cycle }
import ./samples { caseless_order_of, edges_of, order_of }

test "a refused batch changes nothing, not even the order" {
  var order = order_of(["a", "b", "c"], [("a", "c")])
  expect order.apply([:add_node("x"), :add_edge("b", "a"), :add_edge("c", "a")]) fails Cycle {
    nodes: ["c", "a", "c"],
  }

  expect order.nodes() == ["a", "b", "c"] and edges_of(order) == [("a", "c")]
}

test "a cycle that's closed and broken again does no harm" {
  var order = order_of([], [("a", "b")])
  expect order.apply([:add_edge("b", "a"), :remove_edge("a", "b")])
  expect order.nodes() == ["b", "a"] and edges_of(order) == [("b", "a")]
}

test "removing a node breaks a cycle that the batch closed" {
  var order = order_of([], [("a", "b"), ("b", "c")])
  expect order.apply([:add_edge("c", "a"), :remove_node("b")])
  expect order.nodes() == ["c", "a"] and edges_of(order) == [("c", "a")]
}

test "a node that's added and removed again leaves no edge, though the batch returns true" {
  var order = order_of([], [("a", "b")])
  expect order.apply([:add_node("x"), :add_edge("x", "a"), :remove_node("x")])
  expect order.nodes() == ["a", "b"] and order.predecessors("a") == []
}

test "only the backward edges that are left move anything" {
  var order = order_of(["p", "a", "b", "c", "m", "d", "e"], [])
  expect order.apply([
    :add_edge("b", "a"),
    :add_edge("c", "b"),
    :add_edge("e", "d"),
    :add_edge("m", "p"),
    :remove_edge("m", "p"),
  ])

  expect order.nodes() == ["p", "c", "b", "a", "m", "e", "d"]
}

test "new nodes go where the single calls put them, and a batch with nothing to do returns false" {
  var order = order_of([], [])
  changes: List<Change<Text>> = [:add_edge("a", "b"), :add_node("z"), :add_edge("c", "a")]
  expect order.apply(changes) and order.nodes() == ["c", "a", "b", "z"]
  expect not order.apply(changes) and not order.apply([])
  expect order.nodes() == ["c", "a", "b", "z"]
}

test "a node that's removed and added again is a new node" {
  var order = caseless_order_of([], [("A", "B"), ("B", "C")])
  expect order.apply([:remove_node("b"), :add_node("b"), :add_edge("c", "b"), :add_node("a")])
  expect order.nodes() == ["A", "C", "b"] and edges_of(order) == [("C", "b")]
}

test "a cycle holds the values that would have been stored" {
  var order = caseless_order_of([], [("A", "B")])
  expect order.apply([:remove_node("b"), :add_edge("a", "b"), :add_edge("B", "a")]) fails Cycle {
    nodes: ["b", "A", "b"],
  }

  expect order.nodes() == ["A", "B"]
}

test "a cycle may be made of new nodes alone" {
  var order = order_of([], [])
  expect order.apply([:add_edge("a", "b"), :add_edge("b", "c"), :add_edge("c", "a")]) fails cycle
    and cycle.nodes.join("") is "abca" | "bcab" | "cabc"
  expect order.apply([:add_edge("s", "s")]) fails Cycle { nodes: ["s", "s"] }
  expect order.nodes() == []
  expect order.apply([:add_edge("s", "s"), :remove_edge("s", "s")])
  expect order.nodes() == ["s"] and edges_of(order) == []
}
