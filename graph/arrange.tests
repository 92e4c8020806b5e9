import ./samples { dag_of }

// Arranges a graph's vertices for some more edges.
fn movers(size: Size, edges: [Edge], more: [Edge]) -> List<Size> {
  dag = dag_of(size, edges)
  var draft = Draft.new()
  for (from, to) in more { _ = draft.add_edge(dag, from, to) }
  arrange(dag, draft)
}

test "forward edges move nothing" { expect movers(3, [(0, 1)], [(1, 2), (0, 2)]) == [] }

test "a backward edge moves only what's tied to its ends and lies between them" {
  expect movers(7, [(0, 5), (1, 2), (2, 6), (4, 5)], [(5, 1)]) == [4, 5, 1, 2]
}

test "turning one edge doesn't undo another" {
  expect movers(4, [], [(1, 0), (3, 2), (2, 1)]) == [3, 2, 1, 0]
}

test "a cycle begins with a new edge" {
  expect movers(3, [(0, 1), (1, 2)], [(2, 0)]) fails Circular { source: 2, path: [0, 1, 2] }
  expect movers(1, [], [(0, 0)]) fails Circular { source: 0, path: [0] }
}

test "the shortest way back may leave the refused edge's span" {
  edges: List<Edge> = [(0, 1), (1, 2), (2, 3), (0, 4)]
  expect movers(5, edges, [(3, 0), (4, 3)]) fails Circular { source: 3, path: [0, 4, 3] }
}
