import ./samples { dag_of }

test "an edge is only added or removed once, whether or not the graph has it" {
  dag = dag_of(3, [(0, 1)])
  var draft = Draft.new()
  expect not draft.add_edge(dag, 0, 1) and not draft.remove_edge(dag, 2, 1)
  expect draft.remove_edge(dag, 0, 1) and not draft.remove_edge(dag, 0, 1)
  expect draft.add_edge(dag, 2, 1) and not draft.add_edge(dag, 2, 1)
  expect draft.has_edge(dag, 2, 1) and not draft.has_edge(dag, 0, 1)
  expect draft.new_edges() == [(2, 1)]

  expect draft.add_edge(dag, 0, 1) and draft.remove_edge(dag, 2, 1)
  expect draft == Draft.new()
}

test "a dropped vertex loses its old edges and its new ones" {
  dag = dag_of(3, [(0, 1), (0, 2)])
  var draft = Draft.new()
  expect draft.add_edge(dag, 1, 2)
  draft.drop_vertex(1)
  expect not draft.has_edge(dag, 0, 1) and not draft.has_edge(dag, 1, 2)
  expect draft.has_edge(dag, 0, 2) and draft.new_edges() == []
}

test "a new vertex can join either end" {
  dag = dag_of(2, [])
  var draft = Draft.new()
  expect [End.first, :last, :first].map(end => draft.add_vertex(dag, end)) == [2, 3, 4]
  expect [0, 1, 2, 3, 4].sorted_by(vertex => draft.rank(dag, vertex)) == [4, 2, 0, 1, 3]
}
