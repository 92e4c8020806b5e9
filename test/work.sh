#!/bin/sh
# Checks that a call's work doesn't depend on the part of the graph that it has no business with.
# Each call is made in the middle of 1,000 nodes and of 100,000. The work is counted, and not timed,
# so a busy machine can't change the verdict.
set -eu

# The even nodes form one chain and the odd ones another, and both run on past the ends of any edge
# that's added. The first and last nodes, -1 and -2, have no edges.
graph='fn two_chains(size: Int) -> TopoOrder<Int, Int> {
  var order = new<Int>()
  order.add_node(-1)
  for n in 0..size { order.add_node(n) }
  for n in 2..size { order.add_edge(n - 2, n) }
  order.add_node(-2)
  order
}
size = each(1000, 100000); mid = size / 2; var order = two_chains(size); true'

# Sets small and large to the work of a line, which has to be true in both graphs.
measure() {
  report=$(printf '%s\n  %s\n' "$graph" "$1" | stet eval topo_order.stet --cost)
  if ! echo "$report" | grep -q '^  .* => true (all 2 cases)$'; then
    printf 'broken: this should be true: %s\n%s\n' "$1" "$report" >&2
    exit 1
  fi

  # The last two counts include the first two, which are for building the graphs.
  set -- "$1" $(echo "$report" | sed -n 's/.*cost for [0-9]*: \([0-9]*\) units.*/\1/p')
  small=$(($4 - $2))
  large=$(($5 - $3))
  echo "$small and $large units: $1"
}

is_local() {
  measure "$1"
  [ "$large" -le $((2 * small)) ] || { echo "broken: its work grows with the graph" >&2; exit 1; }
}

# If the count missed work that does grow, the rest would pass for no reason.
measure 'order.nodes().size == size + 2'
[ "$large" -ge $((50 * small)) ] || { echo "broken: work isn't being counted" >&2; exit 1; }

# Backward edges: one that's accepted, one that's refused, and one that spans the whole order.
is_local 'order.add_edge(mid + 9, mid)'
is_local '(not order.add_edge(mid + 10, mid)) catch cycle { cycle.nodes.size == 7 }'
is_local 'order.add_edge(-2, -1)'

# Forward edges: a long one, and one with a new node at either end.
is_local 'order.add_edge(0, size - 1)'
is_local 'order.add_edge(-3, mid)'
is_local 'order.add_edge(mid, -3)'

is_local 'order.add_node(-3)'
is_local 'order.remove_edge(mid, mid + 2)'
is_local 'order.remove_node(mid)'
is_local 'order.comes_before(0, size - 1) and order.has_edge(mid, mid + 2)'
is_local 'order.successors(mid) == [mid + 2] and order.predecessors(mid) == [mid - 2]'

# A removal sometimes shrinks its ends' sets, so this judges a run of them. A hub that's 100 times
# as large should take about 100 times the work to build and to take apart.
hub='for n in 0..size { order.add_edge(-1, n) }'
measure "$hub; order.successors(-1).all(n => order.remove_edge(-1, n))"
[ "$large" -le $((200 * small)) ] || { echo "broken: a larger hub's edges cost more" >&2; exit 1; }
