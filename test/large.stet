// Runs large graphs through each call, checks the answers, and prints how long each job took. Its
// argument is the number of nodes.
import random
import topo_order { Change, TopoOrder }

fn check(holds: Bool, rule: Str) {
  if not holds { panic("broken: {rule}") }
}

fn timed<E>(job: Str, work: fn() fails E) fails E {
  start = Clock.monotonic()
  work()
  Console.print("{(Clock.monotonic() - start).ms()} ms: {job}")
}

fn long_chain(size: Int) {
  var order = topo_order.new<Int>()
  timed("build a chain from its end", () => for n in reverse 1..size { order.add_edge(n - 1, n) })
  timed("list it", () => check(order.nodes() == List.filled_by(size, n => n), "it's in order"))
  timed("refuse a cycle through all of it", () => {
    order.add_edge(size - 1, 0) catch cycle {
      return check(cycle.nodes.size == size + 1, "the cycle has every node")
    }

    check(false, "the edge is refused")
  })

  order.add_node(size)
  timed("move all of it", () => _ = order.add_edge(size, 0))
  check(order.nodes() == [size] + List.filled_by(size, n => n), "the new node is first")
}

// Each of these edges has the rest of a chain beyond both its ends, so a search that strayed from
// between them would take minutes in all, and not milliseconds.
fn short_backward_edges(size: Int) {
  var order = topo_order.new<Int>()
  for n in 0..size { order.add_node(n) }
  for n in 2..size { order.add_edge(n - 2, n) }
  timed("swap each pair of neighbors in two interleaved chains", () => {
    for n in 1..size by 2 { order.add_edge(n, n - 1) }
  })

  for n in 1..size by 2 { check(order.comes_before(n, n - 1), "each pair was swapped") }
}

fn hub(size: Int) {
  var order = topo_order.new<Int>()
  timed("link every node to one", () => for n in 1..size { order.add_edge(n, 0) })
  check(order.predecessors(0).size == size - 1, "the hub has every edge")
  timed("remove them one by one", () => for n in reverse 1..size { order.remove_node(n) })
  check(order.nodes() == [0] and order.predecessors(0) == [], "only the hub is left")
}

fn renamed_hub(size: Int) {
  var order = topo_order.new<Int>()
  for n in 1..=size { order.add_edge(0, n) }
  count = 10 * size
  timed("rename a node with {size} edges, {count} times", () => {
    for n in 0..count { order.rename_node(-n, -n - 1) }
  })

  others = List.filled_by(size, n => n + 1)
  check(order.nodes() == [-count] + others, "nothing moved")
  check(order.successors(-count) == others, "the hub has every edge")
  check(others.all(n => order.predecessors(n) == [-count]), "each edge leaves the new name")
}

fn random_edges(size: Int, count: Int) {
  var rng = random.new(1), order = topo_order.new<Int>(), accepted = List<(Int, Int)>()
  for n in 0..size { order.add_node(n) }
  timed("offer {count} random edges to {size} nodes", () => {
    for _ in 0..count {
      (from, to) = (rng.below(size), rng.below(size))
      order.add_edge(from, to) catch _ { continue }
      accepted.push((from, to))
    }
  })

  for (from, to) in accepted {
    check(order.comes_before(from, to), "each edge points forward")
  }

  timed("remove those edges", () => for (from, to) in accepted { order.remove_edge(from, to) })
}

fn reversed_chain(size: Int) {
  var order = topo_order.new<Int>(), changes = List<Change<Int>>()
  for n in 0..size { changes.push(:add_node(n)) }
  for n in 1..size { changes.push(:add_edge(n, n - 1)) }
  timed("load a chain whose every edge is backward", () => _ = order.apply(changes))
  check(order.nodes() == List.filled_by(size, n => size - 1 - n), "it's reversed")
}

// The links agree with a shuffled order of the tasks, and are listed in no order.
fn saved_plan(size: Int) {
  var rng = random.new(1), tasks = List.filled_by(size, n => n), links = List<(Int, Int)>()
  rng.shuffle(edit tasks)
  while links.size < 3 * size {
    (a, b) = (rng.below(size), rng.below(size))
    if a < b { links.push((tasks[a], tasks[b])) }
  }

  var order = topo_order.new<Int>(), changes = List<Change<Int>>()
  for n in 0..size { changes.push(:add_node(n)) }
  for (from, to) in links { changes.push(:add_edge(from, to)) }
  circular = changes + [:add_edge(links[0].1, links[0].0)]
  timed("refuse a saved plan with one bad link", () => _ = refusal(edit order, circular))
  check(order.size() == 0, "nothing was added")
  timed("load {size} tasks and {links.size} links", () => _ = order.apply(changes))
  for (from, to) in links {
    check(order.comes_before(from, to), "each link points forward")
  }

  changes.clear()
  for (from, to) in links {
    changes.extend([:add_edge(to, from), :remove_edge(from, to)])
  }

  timed("reverse every link", () => _ = order.apply(changes))
  for (from, to) in links {
    check(order.comes_before(to, from), "each link was reversed")
  }
}

fn chain_of(size: Int) -> TopoOrder<Int, Int> {
  var order = topo_order.new<Int>()
  for n in 1..size { order.add_edge(n - 1, n) }
  order
}

fn refused_batches(edit chain: TopoOrder<Int, Int>, size: Int) {
  mid = size / 2
  timed(
    "refuse a small batch in a chain of {size}, 10,000 times",
    () => for _ in 0..10_000 {
      cycle = refusal(edit chain, [:add_node(-1), :add_edge(mid + 1, mid)])
      check(cycle == [mid + 1, mid, mid + 1], "the cycle is the short one")
    },
  )

  check(chain.nodes() == List.filled_by(size, n => n), "the chain is as it was")
  timed("refuse a batch by a cycle through all of it", () => {
    check(
      refusal(edit chain, [:add_edge(size - 1, 0)]).size == size + 1,
      "the cycle has every node",
    )
  })
}

fn accepted_batch(edit chain: TopoOrder<Int, Int>, size: Int) {
  chain.add_node(size)
  timed("move all of it by a batch", () => _ = chain.apply([:add_edge(size, 0)]))
  check(chain.nodes() == [size] + List.filled_by(size, n => n), "the new node is first")
}

// Returns the cycle for which a batch is refused.
fn refusal(edit order: TopoOrder<Int, Int>, changes: [Change<Int>]) -> List<Int> {
  order.apply(changes) catch cycle { return cycle.nodes }
  panic("broken: the batch is refused")
}

fn main() {
  size = match Env.args() {
    [arg] => arg.to_int() else panic("the argument is a number")
    else => 200_000
  }

  long_chain(size)
  short_backward_edges(size)
  hub(size)
  renamed_hub(size / 2)
  random_edges(size, size)
  random_edges(size / 100, size / 20)
  reversed_chain(size)
  saved_plan(size / 2)

  // These share a chain, so the second also checks that the refusals left it as it was.
  var chain = chain_of(5 * size)
  refused_batches(edit chain, 5 * size)
  accepted_batch(edit chain, 5 * size)
}
