// Checks each call against a plain list of edges, by the rules in SPEC.md. Many orders are valid,
// so the model doesn't predict one. It says what may have changed since the last call.

import random
import topo_order { TopoOrder }

type Order = TopoOrder<Int, Int>

// With few names, generated steps often meet.
type Name = Int where 0 <= it < 7
type Step = add_node(Name) | remove_node(Name) | add_edge(Name, Name) | remove_edge(Name, Name)

type Model { nodes: Set<Int> = Set(), edges: List<(Int, Int)> = [] }

// Returns the fewest edges that lead from one node to another.
fn Model.distance(self, from: Int, to: Int) -> Int? {
  var reached = Set.of([from]), steps = 0
  while not reached.has(to) {
    next = @edges.filter(((a, b)) => reached.has(a) and not reached.has(b))
    if next.is_empty() { return none }
    for (_, b) in next { reached.add(b) }
    steps += 1
  }

  steps
}

fn add_node(edit order: Order, edit model: Model, node: Int) {
  before = order.nodes()
  is_new = model.nodes.add(node)
  expect order.add_node(node) == is_new
  expect order.nodes() == if is_new { before + [node] } else { before }
}

fn remove_node(edit order: Order, edit model: Model, node: Int) {
  before = order.nodes()
  model.edges.retain(((a, b)) => a != node and b != node)
  expect order.remove_node(node) == model.nodes.swap_remove(node)
  expect order.nodes() == before.filter(other => other != node)
}

fn remove_edge(edit order: Order, edit model: Model, from: Int, to: Int) {
  before = order.nodes()
  expect order.remove_edge(from, to) == model.edges.has((from, to))
  model.edges.retain(edge => edge != (from, to))
  expect order.nodes() == before
}

fn add_edge(edit order: Order, edit model: Model, from: Int, to: Int) {
  before = order.nodes()
  way_back = model.distance(to, from)
  is_new = order.add_edge(from, to) catch cycle {
    expect way_back == cycle.nodes.size - 2
    expect cycle.nodes[..2] == [from, to] and cycle.nodes.last() == from
    for at in 2..cycle.nodes.size {
      expect model.edges.has((cycle.nodes[at - 1], cycle.nodes[at]))
    }

    expect order.nodes() == before
    return
  }

  expect way_back is none and is_new == not model.edges.has((from, to))
  after = order.nodes().filter(node => model.nodes.has(node))
  if before.find(to) is some(low) and before.find(from) is some(high) and low < high {
    // A node may only move if it's between the two ends, and is tied to one of them.
    for at, node in before {
      is_tied = model.distance(node, from) is not none or model.distance(to, node) is not none
      expect after[at] == node or (low <= at <= high and is_tied)
    }
  } else {
    expect after == before
  }

  model.nodes.extend([from, to])
  model.edges.push_unique((from, to))
}

fn expect_agreement(order: Order, model: Model) {
  listed = order.nodes()
  expect listed.sorted() == model.nodes.keys().sorted() and order.size() == listed.size
  for (from, to) in model.edges { expect order.comes_before(from, to) }
  for i, a in listed {
    expect order.successors(a) == listed.filter(b => model.edges.has((a, b)))
    expect order.predecessors(a) == listed.filter(b => model.edges.has((b, a)))
    for j, b in listed { expect order.comes_before(a, b) == (i < j) }
  }
}

test "any calls on a few nodes follow the rules" (steps: List<Step>) {
  var order = topo_order.new<Int>(), model = Model {}
  for step in steps {
    match step {
      :add_node(node) => add_node(edit order, edit model, node)
      :remove_node(node) => remove_node(edit order, edit model, node)
      :add_edge(from, to) => add_edge(edit order, edit model, from, to)
      :remove_edge(from, to) => remove_edge(edit order, edit model, from, to)
    }

    expect_agreement(order, model)
    for a in 0..7 {
      expect order.has_node(a) == model.nodes.has(a)
      for b in 0..7 { expect order.has_edge(a, b) == model.edges.has((a, b)) }
    }
  }
}

// Generated steps remove as much as they add, so they seldom build long paths. These do.
test "long runs that mostly add edges follow the rules" {
  size = each(5, 12, 30)
  var rng = random.new(each(1, 2, 3)), order = topo_order.new<Int>(), model = Model {}
  for _ in 0..300 {
    roll = rng.below(10)
    if roll == 0 {
      remove_node(edit order, edit model, rng.below(size))
    } else if roll <= 2 and rng.choice(model.edges) is some((from, to)) {
      remove_edge(edit order, edit model, from, to)
    } else {
      add_edge(edit order, edit model, rng.below(size), rng.below(size))
    }

    expect_agreement(order, model)
  }
}
