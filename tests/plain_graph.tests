// The nodes and the plain list of edges that both models are made of. This imports nothing from the
// package, so that one slip can't change both the code and what checks it.

// Only the name counts for lookup. Each edit gets its own serial numbers, so the tests can tell
// which value the order has stored.
pub data Node { name: Int, serial: Int }

pub fn name_of(node: Node) -> Int { node.name }

// The names of a source and a target.
pub type Edge = (Int, Int)

// Returns the fewest edges that lead from one node to another.
pub fn distance(edges: [Edge], from: Int, to: Int) -> Int? {
  var reached = Set.of([from]), steps = 0
  while not reached.has(to) {
    next = edges.filter(((a, b)) => reached.has(a) and not reached.has(b))
    if next.is_empty() { return none }
    for (_, b) in next { reached.add(b) }
    steps += 1
  }

  steps
}
