import random
import ./samples { dag_of }

// Arranges a graph's vertices for some more edges.
fn movers(size: Size, edges: [Edge], more: [Edge]) -> List<Size> {
  dag = dag_of(size, edges)
  var draft = Draft.new()
  for (from, to) in more { _ = draft.add_edge(dag, from, to) }
  arrange(dag, draft)
}

test "forward edges move nothing" { expect movers(3, [(0, 1)], [(1, 2), (0, 2)]) == [] }

test "a backward edge moves only what's tied to its ends and lies between them" {
  expect movers(7, [(0, 5), (1, 2), (2, 6), (4, 5)], [(5, 1)]) == [4, 5, 1, 2]
}

test "turning one edge doesn't undo another" {
  expect movers(4, [], [(1, 0), (3, 2), (2, 1)]) == [3, 2, 1, 0]
}

test "a cycle begins with a new edge" {
  expect movers(3, [(0, 1), (1, 2)], [(2, 0)]) fails Circular { cycle: [2, 0, 1, 2] }
  expect movers(1, [], [(0, 0)]) fails Circular { cycle: [0, 0] }
}

test "the shortest way back may leave the refused edge's span" {
  edges: List<Edge> = [(0, 1), (1, 2), (2, 3), (0, 4)]
  expect movers(5, edges, [(3, 0), (4, 3)]) fails Circular { cycle: [3, 0, 4, 3] }
}

// Says whether any vertex can be reached from itself, by taking away those with no edge into them.
fn has_cycle(edges: [Edge]) -> Bool {
  rest = edges.filter(edge => edges.any(other => other.1 == edge.0))
  if rest.size == edges.size { not edges.is_empty() } else { has_cycle(rest) }
}

fn random_edges(edit rng: random.Rng, size: Size, count: Size) -> List<Edge> {
  List.filled_by(count, _ => (Size(rng.below(size)), Size(rng.below(size))))
}

// A small batch seldom uses up its first allowance, so this sets one. With none, the first edges
// are turned one at a time, and with a large one they're all turned at once.
test "the two ways can take over from each other at any point" {
  allowance = each(0, 5, 20, 10_000)
  var rng = random.new(each(1, 2, 3))
  for _ in 0..60 {
    size = 4 + rng.below(20)
    edges = random_edges(edit rng, size, size).filter(((a, b)) => a < b)
    count = 1 + rng.below(size / 2)
    more = random_edges(edit rng, size, count)
    dag = dag_of(size, edges)
    var draft = Draft.new()
    for (from, to) in more { _ = draft.add_edge(dag, from, to) }
    backward = more.filter(((a, b)) => a >= b)
    var layout = Layout.new(dag, draft)
    turn(edit layout, backward, allowance) catch Stuck { edge } {
      expect backward.has(edge) and has_cycle(edges + more)
      expect way_back(edit layout, edge, backward).last() == edge.0
      continue
    }

    expect (edges + more).all(edge => not layout.is_backward(edge))
    for vertex in layout.movers() { expect backward.any(((a, b)) => b <= vertex <= a) }
  }
}
