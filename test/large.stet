// Runs large graphs through each call, checks the answers, and prints how long each job took. Its
// argument is the number of nodes.
import random
import topo_order

fn check(holds: Bool, rule: Str) {
  if not holds { panic("broken: {rule}") }
}

fn timed<E>(job: Str, work: fn() fails E) fails E {
  start = Clock.monotonic()
  work()
  Console.print("{(Clock.monotonic() - start).ms()} ms: {job}")
}

fn long_chain(size: Int) {
  var order = topo_order.new<Int>()
  timed("build a chain from its end", () => for n in reverse 1..size { order.add_edge(n - 1, n) })
  timed("list it", () => check(order.nodes() == List.filled_by(size, n => n), "it's in order"))
  timed("refuse a cycle through all of it", () => {
    order.add_edge(size - 1, 0) catch cycle {
      return check(cycle.nodes.size == size + 1, "the cycle has every node")
    }

    check(false, "the edge is refused")
  })

  order.add_node(size)
  timed("move all of it", () => _ = order.add_edge(size, 0))
  check(order.nodes() == [size] + List.filled_by(size, n => n), "the new node is first")
}

// Each of these edges has the rest of a chain beyond both its ends, so a search that strayed from
// between them would take minutes in all, and not milliseconds.
fn short_backward_edges(size: Int) {
  var order = topo_order.new<Int>()
  for n in 0..size { order.add_node(n) }
  for n in 2..size { order.add_edge(n - 2, n) }
  timed("swap each pair of neighbors in two interleaved chains", () => {
    for n in 1..size by 2 { order.add_edge(n, n - 1) }
  })

  for n in 1..size by 2 { check(order.comes_before(n, n - 1), "each pair was swapped") }
}

fn hub(size: Int) {
  var order = topo_order.new<Int>()
  timed("link every node to one", () => for n in 1..size { order.add_edge(n, 0) })
  check(order.predecessors(0).size == size - 1, "the hub has every edge")
  timed("remove them one by one", () => for n in reverse 1..size { order.remove_node(n) })
  check(order.nodes() == [0] and order.predecessors(0) == [], "only the hub is left")
}

fn random_edges(size: Int, count: Int) {
  var rng = random.new(1), order = topo_order.new<Int>(), accepted = List<(Int, Int)>()
  for n in 0..size { order.add_node(n) }
  timed("offer {count} random edges to {size} nodes", () => {
    for _ in 0..count {
      (from, to) = (rng.below(size), rng.below(size))
      order.add_edge(from, to) catch _ { continue }
      accepted.push((from, to))
    }
  })

  for (from, to) in accepted {
    check(order.comes_before(from, to), "each edge points forward")
  }

  timed("remove those edges", () => for (from, to) in accepted { order.remove_edge(from, to) })
}

fn main() {
  size = match Env.args() {
    [arg] => arg.to_int() else panic("the argument is a number")
    else => 200_000
  }

  long_chain(size)
  short_backward_edges(size)
  hub(size)
  random_edges(size, size)
  random_edges(size / 100, size / 20)
}
