// Checks each call against a plain list of edges, by the rules in SPEC.md. Many orders are valid,
// so the model doesn't predict one. It says what may have changed since the last call.

import random
import topo_order { KeyTaken, TopoOrder, UnknownNode }
import ./plain_graph { Edge, Node, distance, name_of }

type Order = TopoOrder<Node, Int>

// Returns a value that names a node, and that was never stored.
fn alias(name: Int) -> Node { Node { name, serial: 0 } }

fn names_in(order: Order) -> List<Int> { order.nodes().map(name_of) }

// With few names, generated steps often meet.
type Name = Int where 0 <= it < 7

type Step =
  | add_node(Name)
  | remove_node(Name)
  | rename_node(Name, Name)
  | add_edge(Name, Name)
  | remove_edge(Name, Name)

type Model { nodes: Map<Int, Node> = Map(), edges: List<Edge> = [], serial: Int = 0 }

fn Model.fresh_value(edit self, name: Int) -> Node {
  @serial += 1
  Node { name, serial: @serial }
}

// Adding a node never replaces the value that has its name.
fn Model.add(edit self, node: Node) {
  if not @nodes.has(node.name) { @nodes[node.name] = node }
}

fn add_node(edit order: Order, edit model: Model, name: Int) {
  before = names_in(order)
  node = model.fresh_value(name)
  is_new = not model.nodes.has(name)
  model.add(node)
  expect order.add_node(node) == is_new
  expect names_in(order) == if is_new { before + [name] } else { before }
}

fn remove_node(edit order: Order, edit model: Model, name: Int) {
  before = names_in(order)
  model.edges.retain(((a, b)) => a != name and b != name)
  expect order.remove_node(alias(name)) == (model.nodes.swap_remove(name) is not none)
  expect names_in(order) == before.filter(other => other != name)
}

fn rename_node(edit order: Order, edit model: Model, name: Int, new_name: Int) {
  before = order
  renamed = model.fresh_value(new_name)
  if not model.nodes.has(name) {
    expect order.rename_node(alias(name), renamed) fails UnknownNode { node }
      and node == alias(name)
    expect order == before
  } else if new_name != name and model.nodes.has(new_name) {
    expect order.rename_node(alias(name), renamed) fails KeyTaken { node } and node == renamed
    expect order == before
  } else {
    order.rename_node(alias(name), renamed)
    model.nodes.swap_remove(name)
    model.nodes[new_name] = renamed
    for edit edge in model.edges {
      if edge.0 == name { edge.0 = new_name }
      if edge.1 == name { edge.1 = new_name }
    }

    expect order.nodes()
      == before.nodes().map(node => if node.name == name { renamed } else { node })
  }
}

fn remove_edge(edit order: Order, edit model: Model, from: Int, to: Int) {
  before = names_in(order)
  expect order.remove_edge(alias(from), alias(to)) == model.edges.has((from, to))
  model.edges.retain(edge => edge != (from, to))
  expect names_in(order) == before
}

fn add_edge(edit order: Order, edit model: Model, from: Int, to: Int) {
  before = names_in(order)
  way_back = distance(model.edges, to, from)
  source = model.fresh_value(from)
  target = model.fresh_value(to)
  is_new = order.add_edge(source, target) catch cycle {
    names = cycle.nodes.map(name_of)
    expect way_back == names.size - 2
    expect names[..2] == [from, to] and names.last() == from
    for at in 2..names.size { expect model.edges.has((names[at - 1], names[at])) }

    // Only an edge from an unknown node to itself has a cycle with no stored value.
    for node in cycle.nodes { expect node == (model.nodes.get(node.name) else source) }
    expect names_in(order) == before
    return
  }

  expect way_back is none and is_new == not model.edges.has((from, to))
  after = names_in(order)
  if before.find(to) is some(low) and before.find(from) is some(high) and low < high {
    // A node may only move if it's between the two ends, and is tied to one of them.
    for at, name in before {
      is_tied =
        distance(model.edges, name, from) is not none or distance(model.edges, to, name) is not none
      expect after[at] == name or (low <= at <= high and is_tied)
    }
  } else {
    expect after == match (before.has(from), before.has(to)) {
      (true, true) => before
      (true, false) => before + [to]
      (false, true) => [from] + before
      (false, false) => before + [from, to]
    }
  }

  model.add(source)
  model.add(target)
  model.edges.push_unique((from, to))
}

fn expect_agreement(order: Order, model: Model) {
  listed = order.nodes()
  expect listed.sorted_by(name_of) == model.nodes.values().sorted_by(name_of)
  expect order.size() == listed.size
  for (from, to) in model.edges { expect order.comes_before(alias(from), alias(to)) }
  for i, a in listed {
    asked = alias(a.name)
    expect order.successors(asked) == listed.filter(b => model.edges.has((a.name, b.name)))
    expect order.predecessors(asked) == listed.filter(b => model.edges.has((b.name, a.name)))
    for j, b in listed { expect order.comes_before(asked, alias(b.name)) == (i < j) }
  }
}

// A question about a missing node fails with the value that was passed, and names the first of two.
fn expect_unknown(order: Order, model: Model, name: Int) {
  node = alias(name)
  expect order.successors(node) fails unknown and unknown.node == node
  expect order.predecessors(node) fails unknown and unknown.node == node
  for other in 0..7 {
    first_missing = if model.nodes.has(other) { node } else { alias(other) }
    expect order.comes_before(alias(other), node) fails unknown and unknown.node == first_missing
    expect order.comes_before(node, alias(other)) fails unknown and unknown.node == node
  }
}

test "any calls on a few nodes follow the rules" (steps: List<Step>) {
  var order = topo_order.keyed_by(name_of), model = Model {}
  for step in steps {
    match step {
      :add_node(node) => add_node(edit order, edit model, node)
      :remove_node(node) => remove_node(edit order, edit model, node)
      :rename_node(node, renamed) => rename_node(edit order, edit model, node, renamed)
      :add_edge(from, to) => add_edge(edit order, edit model, from, to)
      :remove_edge(from, to) => remove_edge(edit order, edit model, from, to)
    }

    expect_agreement(order, model)
    for a in 0..7 {
      expect order.has_node(alias(a)) == model.nodes.has(a)
      expect order.has_successors(alias(a)) == model.edges.any(edge => edge.0 == a)
      if not model.nodes.has(a) { expect_unknown(order, model, a) }
      for b in 0..7 {
        expect order.has_edge(alias(a), alias(b)) == model.edges.has((a, b))
      }
    }
  }
}

// Generated steps remove as much as they add, so they seldom build long paths. These do.
test "long runs that mostly add edges follow the rules" {
  size = each(5, 12, 30)
  var rng = random.new(each(1, 2, 3)), order = topo_order.keyed_by(name_of), model = Model {}
  for _ in 0..300 {
    roll = rng.below(10)
    if roll == 0 {
      remove_node(edit order, edit model, rng.below(size))
    } else if roll <= 2 and rng.choice(model.edges) is some((from, to)) {
      remove_edge(edit order, edit model, from, to)
    } else {
      add_edge(edit order, edit model, rng.below(size), rng.below(size))
    }

    expect_agreement(order, model)
  }
}

// New edges don't use the last three names, so a rename often finds one that isn't taken.
test "long runs that rename linked nodes follow the rules" {
  size = each(5, 12)
  var rng = random.new(each(1, 2, 3)), order = topo_order.keyed_by(name_of), model = Model {}
  for _ in 0..300 {
    (a, b) = (rng.below(size + 3), rng.below(size + 3))
    match rng.below(10) {
      0 => remove_node(edit order, edit model, a)
      1..=4 => rename_node(edit order, edit model, a, b)
      else => add_edge(edit order, edit model, rng.below(size), rng.below(size))
    }

    expect_agreement(order, model)
  }
}
