// The facts about paths that the proofs in dag.stet need.

part of dag

// If the backward search found a path, the forward one would have reached its goal along it.
proof fn no_way_back(dag: Dag, late: [Size], path: [Size], from: Size, to: Size) {
  require is_path(dag.predecessors, path, from, to), late.has(to)
  require is_closed(dag.successors, dag.ranks, late, to, from)
  claim late.has(from)

  prove every i in 0..path.size { dag.ranks[path[i]] <= dag.ranks[from] }
  prove every i in 0..path.size {
    dag.ranks[path[path.size - 1 - i]] >= dag.ranks[to] and late.has(path[path.size - 1 - i])
  }
}

// A vertex that both searches reached would lie on a path between the two ends.
proof fn regions_are_apart(
  dag: Dag,
  early: [Size],
  late: [Size],
  from: Size,
  to: Size,
  count: Int,
) {
  require 0 <= count <= early.size
  require grows_from(dag.predecessors, early, from), lies_between(dag.ranks, early, from, to)
  require is_closed(dag.successors, dag.ranks, late, to, from), not late.has(from)
  claim every i in 0..count { not late.has(early[i]) }

  if count > 0 { regions_are_apart(dag, early, late, from, to, count - 1) }
}
