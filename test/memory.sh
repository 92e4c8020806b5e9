#!/bin/sh
# Checks that an order's memory depends on how large its graph gets, and not on how long it's been
# edited. Each job is run for 10 rounds and for 100, and every round needs a graph of the same size.
# The memory is counted by stet, so the machine can't change the verdict.
set -eu

jobs='// In each round, another node is the hub. It gains 1,000 edges and loses them again.
fn move_hub(rounds: Int) -> Bool {
  var order = new<Int>()
  for n in 0..1100 { order.add_node(n) }
  for hub in 0..rounds {
    for n in 100..1100 { order.add_edge(hub, n) }
    for n in 100..1100 { order.remove_edge(hub, n) }
  }
  order.successors(0) == []
}'

status=0

# Compares the most heap memory that a job held. It has to return true both times.
stays_level() {
  report=$(printf '%s\nrounds = each(10, 100); %s\n' "$jobs" "$1" | stet eval topo_order.stet --cost)
  if ! echo "$report" | grep -q ' => true (all 2 cases)$'; then
    printf 'broken: this should be true: %s\n%s\n' "$1" "$report" >&2
    exit 1
  fi

  set -- "$1" $(echo "$report" | sed -n 's/.* and \([0-9]*\) bytes of heap.*/\1/p')
  echo "$2 and $3 bytes: $1"
  [ "$3" -le $((3 * $2 / 2)) ] || { echo "broken: its memory grows with each round" >&2; status=1; }
}

stays_level 'move_hub(rounds)'
exit $status
