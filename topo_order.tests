import ./tests/samples { edges_of, order_of }

test "nodes are listed as they were added, and only once" {
  var order = new<Text>()
  expect order.nodes() == [] and order.size() == 0
  expect order.add_node("b") and order.add_node("a") and not order.add_node("b")
  expect order.nodes() == ["b", "a"] and order.size() == 2
}

test "a backward edge reorders its ends" {
  var order = order_of(["frost", "shop", "bake"], [])
  expect order.add_edge("bake", "frost") and not order.add_edge("bake", "frost")
  expect order.nodes() == ["bake", "shop", "frost"]
  expect order.comes_before("bake", "frost") and not order.comes_before("frost", "bake")
  expect order.has_edge("bake", "frost") and not order.has_edge("frost", "bake")
}

test "an edge adds its new ends without moving any other node" {
  order = order_of(["a", "b"], [("c", "d"), ("first", "b"), ("a", "last")])
  expect order.nodes() == ["first", "a", "b", "c", "d", "last"]
}

test "a refusal names the cycle, and changes nothing" {
  var order = order_of([], [("a", "b"), ("b", "c")])
  before = order
  expect order.add_edge("c", "a") fails Cycle { nodes: ["c", "a", "b", "c"] }
  expect order.add_edge("b", "b") fails Cycle { nodes: ["b", "b"] }
  expect order.add_edge("new", "new") fails Cycle { nodes: ["new", "new"] }
  expect order == before
}

test "a refusal names the shortest cycle among the edges that are there now" {
  var order = order_of([], [("a", "b"), ("b", "c"), ("a", "c")])
  expect order.add_edge("c", "a") fails Cycle { nodes: ["c", "a", "c"] }
  order.remove_edge("a", "c")
  expect order.add_edge("c", "a") fails Cycle { nodes: ["c", "a", "b", "c"] }
  expect order.nodes() == ["a", "b", "c"]
}

test "editing a copy leaves the original as it was" {
  original = order_of([], [("a", "b")])
  var edited = copy original
  edited.remove_edge("a", "b")
  edited.add_edge("b", "a")
  edited.rename_node("a", "x")
  expect edited.nodes() == ["b", "x"]
  expect original.nodes() == ["a", "b"] and edges_of(original) == [("a", "b")]
}

test "only nodes that are in the order can be compared" {
  order = order_of(["a"], [])
  expect not order.comes_before("a", "a")
  expect order.comes_before("a", "x") fails UnknownNode { node: "x" }
  expect order.comes_before("x", "a") fails UnknownNode { node: "x" }
  expect not order.has_node("x") and not order.has_edge("a", "x")
}

expect "{Cycle<Int> { nodes: [2, 1, 2] }}" == "the edge would close a cycle: 2 -> 1 -> 2"
expect "{UnknownNode { node: 7 }}" == "7 isn't in the order"
expect "{KeyTaken { node: 7 }}" == "another node has the same key as 7"

// A float can't be a key, so neither can this record.
data Task { id: Int, hours: F64 }

fn id_of(task: Task) -> Int { task.id }

test "nodes with equal keys are the same node, and the first is kept" {
  var plan = keyed_by<Task, Int>(id_of)
  dig = Task { id: 1, hours: 2.5 }
  pour = Task { id: 2, hours: 1.0 }
  longer_dig = Task { ..dig, hours: 9.0 }
  expect plan.add_edge(dig, longer_dig) fails Cycle { .. }
  expect plan.add_edge(dig, pour) and not plan.add_node(longer_dig)
  expect plan.add_edge(pour, longer_dig) fails cycle and cycle.nodes == [pour, dig, pour]
  expect plan.nodes() == [dig, pour]
}

test "any value with a node's key names it, and only removing the node lets another be stored" {
  var plan = keyed_by<Task, Int>(id_of)
  (dig, other_dig) = (Task { id: 1, hours: 2.5 }, Task { id: 1, hours: 9.0 })
  (pour, other_pour) = (Task { id: 2, hours: 1.0 }, Task { id: 2, hours: 4.0 })
  plan.add_node(pour)
  plan.add_node(dig)
  expect plan.add_edge(other_dig, other_pour) and not plan.add_edge(other_dig, other_pour)
  expect plan.has_edge(other_dig, other_pour) and plan.comes_before(other_dig, other_pour)
  expect plan.successors(other_dig) == [pour] and plan.predecessors(other_pour) == [dig]
  expect plan.remove_edge(other_dig, other_pour) and plan.nodes() == [dig, pour]
  expect plan.remove_node(other_dig) and plan.add_edge(other_dig, other_pour)
  expect plan.nodes() == [other_dig, pour]
}

test "removing an edge moves nothing, and allows the opposite one" {
  var order = order_of(["b", "a"], [("a", "b")])
  expect not order.remove_edge("b", "a") and not order.remove_edge("a", "x")
  expect order.remove_edge("a", "b") and not order.remove_edge("a", "b")
  expect order.nodes() == ["a", "b"]
  expect order.add_edge("b", "a") and order.nodes() == ["b", "a"]
}

test "a removed node's edges don't pass to the node that takes its slot" {
  var order = order_of([], [("a", "b"), ("b", "c")])
  expect order.remove_node("b") and not order.remove_node("b")
  order.add_node("d")
  expect order.nodes() == ["a", "c", "d"]
  expect not order.has_edge("a", "d") and not order.has_edge("d", "c")
  expect order.add_edge("c", "a")
}

test "a steady turnover of nodes needs no more slots" {
  var order = new<Int>()
  for n in 0..1000 {
    order.add_edge(n, n + 1)
    order.remove_node(n)
  }

  expect order.nodes() == [1000] and order.graph.ranks.size == 2
}

test "a node has successors until the last edge that leaves it is gone" {
  var order = order_of([], [("a", "b"), ("a", "c")])
  expect order.has_successors("a") and not order.has_successors("b")
  expect not order.has_successors("x")
  expect order.remove_edge("a", "b") and order.has_successors("a")
  expect order.remove_node("c") and not order.has_successors("a")
}

test "a node's neighbors are listed in order" {
  order = order_of(["a", "b", "c", "d"], [("a", "d"), ("c", "d"), ("a", "b"), ("b", "d")])
  expect order.successors("a") == ["b", "d"] and order.predecessors("d") == ["a", "b", "c"]
  expect order.predecessors("a") == []
  expect order.successors("x") fails UnknownNode { node: "x" }
  expect order.predecessors("x") fails UnknownNode { node: "x" }
}
