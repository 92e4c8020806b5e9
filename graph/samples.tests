// Small graphs for the tests in this folder.

import ./dag { Dag }

pub fn dag_of(size: Size, edges: [(Size, Size)]) -> Dag {
  var dag = Dag.new()
  for vertex in 0..size { dag.place(vertex, :last) }
  for (from, to) in edges { _ = dag.add_edge(from, to) }
  dag
}
