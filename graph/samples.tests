// Small graphs for the tests in this folder.

import ./dag { Dag }
import ./edge { Edge }

pub fn dag_of(size: Size, edges: [Edge]) -> Dag {
  var dag = Dag.new()
  for vertex in 0..size { dag.place(vertex, :last) }
  for (from, to) in edges { _ = dag.add_edge(from, to) }
  dag
}
