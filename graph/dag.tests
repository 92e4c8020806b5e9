import ./samples { dag_of }

fn Dag.order(self) -> List<Int> {
  List.filled_by(@ranks.size, vertex => vertex).sorted_by(vertex => @ranks[vertex])
}

test "a vertex can join either end" {
  var dag = dag_of(2, [])
  dag.place(2, :first)
  dag.place(0, :last)
  expect dag.order() == [2, 1, 0]
}

test "a forward edge moves nothing, and is only added once" {
  var dag = dag_of(3, [])
  expect dag.add_edge(0, 2) and not dag.add_edge(0, 2)
  expect dag.has_edge(0, 2) and not dag.has_edge(2, 0) and dag.order() == [0, 1, 2]
}

test "an edge is seen from both its ends" {
  dag = dag_of(3, [(0, 1), (0, 2)])
  expect dag.successors_of(0) == [1, 2] and dag.predecessors_of(2) == [0]
  expect dag.has_successors(0) and not dag.has_successors(1)
}

test "a backward edge moves only what's tied to its ends and lies between them" {
  var dag = dag_of(7, [(0, 5), (1, 2), (2, 6), (4, 5)])
  expect dag.add_edge(5, 1)
  expect dag.order() == [0, 4, 5, 3, 1, 2, 6]
}

test "an edge that would close a cycle is refused, and changes nothing" {
  var dag = dag_of(3, [(0, 1), (1, 2)])
  before = dag
  expect dag.add_edge(2, 0) fails Blocked { path: [0, 1, 2] }
  expect dag.add_edge(1, 1) fails Blocked { path: [1] }
  expect dag == before
}

test "the last ranks that the counter can give are still in order" {
  var dag = Dag { placements: Int.max_value() - 3 }
  dag.place(0, :last)
  dag.place(1, :first)
  dag.place(2, :last)
  expect dag.order() == [1, 0, 2]
  expect dag.add_edge(2, 1) and dag.order() == [2, 0, 1]
}

test "edges are added together, in the order that was found for them" {
  var dag = dag_of(6, [(0, 1), (3, 5)])
  dag.adopt_proposal([(4, 3), (0, 2), (3, 1)], [4, 3, 1])
  expect dag.order() == [0, 4, 2, 3, 1, 5]
  expect dag.has_edge(4, 3) and dag.predecessors_of(1) == [0, 3]
}
