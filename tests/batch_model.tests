// Checks a batch against a plain list of nodes and one of edges, by the rules in NOTES.md. The
// model never moves a node or refuses an edge, so it gives the order that backward edges are judged
// by.

import random
import topo_order { Change, TopoOrder }
import ./plain_graph { Edge, Node, distance, name_of }

type Order = TopoOrder<Node, Int>

type Model { nodes: List<Node>, edges: List<Edge> }

fn model_of(order: Order) -> Model {
  nodes = order.nodes()
  Model { nodes, edges: nodes.flat_map(a => order.successors(a).map(b => (a.name, b.name))) }
}

fn Model.place(self, name: Int) -> Int? { @nodes.find_where(node => node.name == name) }

// Returns false if the change has nothing to do.
fn Model.make(edit self, change: Change<Node>) -> Bool {
  before = self
  match change {
    :add_node(node) => if @place(node.name) is none { @nodes.push(node) }
    :remove_node(node) => {
      @nodes.retain(other => other.name != node.name)
      @edges.retain(((a, b)) => a != node.name and b != node.name)
    }

    :add_edge(from, to) => {
      if @place(from.name) is none {
        if @place(to.name) is none { @nodes.push(from) } else { @nodes.insert(0, from) }
      }

      if @place(to.name) is none { @nodes.push(to) }
      @edges.push_unique((from.name, to.name))
    }

    :remove_edge(from, to) => @edges.retain(edge => edge != (from.name, to.name))
  }

  self != before
}

// Says whether a place is between the ends of some backward edge.
fn Model.may_move(self, at: Int) -> Bool {
  @edges.any(((a, b)) => @place(a) is some(high) and @place(b) is some(low) and low <= at <= high)
}

fn expect_cycle(model: Model, changes: [Change<Node>], nodes: [Node]) {
  names = nodes.map(name_of)
  expect nodes.all(node => model.nodes.has(node)) and names.first() == names.last()
  expect changes.any(change => change is :add_edge(a, b) and [a.name, b.name] == names[..2])
  for at in 1..names.size { expect model.edges.has((names[at - 1], names[at])) }
  expect distance(model.edges, names[1], names[0]) == names.size - 2
}

fn apply(edit order: Order, changes: [Change<Node>]) {
  before = order
  var model = model_of(order), has_effect = false
  for change in changes {
    if model.make(change) { has_effect = true }
  }

  result = order.apply(changes) catch cycle {
    expect_cycle(model, changes, cycle.nodes)
    expect order == before
    return
  }

  actual = model_of(order)
  expect result == has_effect and order.size() == model.nodes.size
  expect actual.nodes.sorted_by(name_of) == model.nodes.sorted_by(name_of)
  expect actual.edges.sorted() == model.edges.sorted()
  for (a, b) in model.edges { expect (actual.place(a) else -1) < (actual.place(b) else -1) }
  for at, node in model.nodes {
    sources = actual.nodes.filter(other => model.edges.has((other.name, node.name)))
    expect order.predecessors(node) == sources
    if not model.may_move(at) {
      expect actual.nodes[..=at].sorted_by(name_of) == model.nodes[..=at].sorted_by(name_of)
      expect actual.nodes[at] == node
    }
  }
}

// With few names, generated steps often meet.
type Name = Int where 0 <= it < 6
type Step = add_node(Name) | remove_node(Name) | add_edge(Name, Name) | remove_edge(Name, Name)

fn change_for(step: Step, serial: Int) -> Change<Node> {
  match step {
    :add_node(name) => :add_node(Node { name, serial })
    :remove_node(name) => :remove_node(Node { name, serial })
    :add_edge(a, b) => :add_edge(Node { name: a, serial }, Node { name: b, serial: -serial })
    :remove_edge(a, b) => :remove_edge(Node { name: a, serial }, Node { name: b, serial })
  }
}

type Steps = List<Step> where it.size <= 12

test "any batches on a few nodes follow the rules" (batches: List<Steps>) {
  var order = topo_order.keyed_by(name_of)
  for round, steps in batches {
    apply(edit order, List.filled_by(steps.size, at => change_for(steps[at], 100 * round + at + 1)))
  }
}

test "batches follow the rules after nodes have swapped names" (rounds: List<(Steps, Name, Name)>) {
  var order = topo_order.keyed_by(name_of)
  for round, (steps, a, b) in rounds {
    apply(edit order, List.filled_by(steps.size, at => change_for(steps[at], 100 * round + at + 1)))
    for (name, new_name) in [(a, -1), (b, a), (-1, b)] {
      node = Node { name, serial: 0 }
      if order.has_node(node) {
        order.rename_node(node, Node { name: new_name, serial: 100 * round + 99 })
      }
    }
  }
}

// Most edges agree with the names' order, so that a large batch is often accepted.
fn random_change(edit rng: random.Rng, order: Order, size: Int, serial: Int) -> Change<Node> {
  a = Node { name: rng.below(size), serial }
  b = Node { name: rng.below(size), serial: -serial }
  match rng.below(40) {
    0..=2 => :remove_node(a)
    3..=9 => :add_node(a)
    10..=15 => :remove_edge(a, rng.choice(order.successors(a) catch _ { [] }) else b)
    16 => :add_edge(a, b)
    else => if a.name < b.name {
      :add_edge(a, b)
    } else {
      :add_edge(b, Node { ..a, name: a.name + 1 })
    }
  }
}

test "large batches that mostly add edges follow the rules" {
  size = each(8, 20, 50)
  var rng = random.new(each(1, 2, 3))
  for _ in 0..8 {
    var order = topo_order.keyed_by(name_of)
    for round in 0..5 {
      count = rng.below(2 * size)
      apply(
        edit order,
        List.filled_by(count, at => random_change(edit rng, order, size, 1000 * round + at + 1)),
      )
    }
  }
}

fn call(edit order: Order, change: Change<Node>) -> Bool {
  match change {
    :add_node(node) => order.add_node(node)
    :remove_node(node) => order.remove_node(node)
    :add_edge(from, to) => order.add_edge(from, to)
    :remove_edge(from, to) => order.remove_edge(from, to)
  }
}

fn expect_same_as_call(edit single: Order, edit batched: Order, change: Change<Node>) {
  result = call(edit single, change) catch cycle {
    expect batched.apply([change]) fails other and other == cycle
    return
  }

  expect batched.apply([change]) == result and batched == single
}

test "a batch of one change does what the single call does" (steps: List<Step>) {
  var single = topo_order.keyed_by(name_of), batched = topo_order.keyed_by(name_of)
  for at, step in steps {
    expect_same_as_call(edit single, edit batched, change_for(step, at + 1))
  }
}

test "a batch of one change picks the same of several shortest cycles, and moves the same nodes" {
  size = each(8, 30)
  var rng = random.new(each(1, 2, 3))
  var single = topo_order.keyed_by(name_of), batched = topo_order.keyed_by(name_of)
  for serial in 1..500 {
    (a, b) =
      (Node { name: rng.below(size), serial }, Node { name: rng.below(size), serial: -serial })
    change = if rng.below(2) == 0 {
      :add_edge(a, b)
    } else {
      random_change(edit rng, single, size, serial)
    }

    expect_same_as_call(edit single, edit batched, change)
  }
}
