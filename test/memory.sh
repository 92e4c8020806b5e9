#!/bin/sh
# Checks that an order's memory depends on how large its graph gets, and not on how long it's been
# edited. Each job is run for 10 rounds and for 100, and its graph stays about the same size.
# The memory is counted by stet, so the machine can't change the verdict.
set -eu

jobs='type Direction = outward | inward
type Removal = edges | nodes

// In each round, another node is the hub. It gains 1,000 edges, and then loses all but a few.
fn move_hub(rounds: Int, direction: Direction, removal: Removal, kept: Int) -> Bool {
  var order = new<Int>()
  for n in 0..1100 { order.add_node(n) }
  for hub in 0..rounds {
    var ends = List.filled_by(1000, i => (hub, 100 + i))
    if direction is :inward { ends = ends.map(((a, b)) => (b, a)) }
    for (from, to) in ends { order.add_edge(from, to) }
    for (from, to) in ends[kept..] {
      if removal is :edges { order.remove_edge(from, to) } else { order.remove_node(max(from, to)) }
    }
  }
  order.successors(0).size + order.predecessors(0).size == kept
}

// Each round brings 1,000 nodes that were never seen before, and removes those of the last round.
fn replace_nodes(rounds: Int) -> Bool {
  var order = new<Int>()
  for n in 0..1000 * rounds {
    order.add_edge(n, n + 1)
    order.remove_node(n - 1000)
  }
  order.size() == 1001
}

// In each round, every node of a chain gets a key that was never seen before.
fn rename_nodes(rounds: Int) -> Bool {
  var order = new<Int>()
  for n in 1..1000 { order.add_edge(n - 1, n) }
  for n in 0..1000 * rounds { order.rename_node(n, n + 1000) catch _ { return false } }
  order.nodes() == List.filled_by(1000, n => 1000 * rounds + n)
}

// Each batch gives another hub 1,000 new nodes, and removes those of the last round. One like it is
// refused first.
fn edit_by_batches(rounds: Int) -> Bool {
  var order = new<Int>()
  for n in 0..100 { order.add_node(-1 - n) }
  for round in 0..rounds {
    var changes = List<Change<Int>>()
    for n in 1000 * (round + 1)..1000 * (round + 2) {
      changes.extend([:add_node(n), :add_edge(n, -1 - round), :remove_node(n - 1000)])
    }
    _ = order.apply(changes + [:add_edge(0, 0)]) catch _ { order.apply(changes) catch _ { false } }
  }
  order.size() == 1100
}

// Each round offers 1,000 edges between random nodes and a random hub, which may be refused or move
// things. It then takes back each one in a random way. The hubs are never removed.
fn edit_at_random(rounds: Int, seed: u64) -> Bool {
  var order = new<Int>(), rng = random.new(seed)
  for _ in 0..rounds {
    hub = rng.below(100)
    others = List.filled_by(1000, _ => 100 + rng.below(1000))
    for n in others {
      (from, to) = if rng.below(2) == 0 { (hub, n) } else { (n, hub) }
      order.add_edge(from, to) catch _ { continue }
    }
    for n in others {
      if rng.below(2) == 0 { order.remove_node(n) }
      order.remove_edge(hub, n)
      order.remove_edge(n, hub)
    }
  }
  order.nodes().all(n => order.successors(n) == [])
}'

status=0

# Compares the most heap memory that a job held. It has to return true both times.
stays_level() {
  line="rounds = each(10, 100); $1"
  report=$(printf '%s\n%s\n' "$jobs" "$line" | stet eval topo_order.stet --cost)
  if ! echo "$report" | grep -q ' => true (all 2 cases)$'; then
    printf 'broken: this should be true: %s\n%s\n' "$1" "$report" >&2
    exit 1
  fi

  set -- "$1" $(echo "$report" | sed -n 's/.* and \([0-9]*\) bytes of heap.*/\1/p')
  echo "$2 and $3 bytes: $1"
  [ "$3" -le $((3 * $2 / 2)) ] || { echo "broken: its memory grows with each round" >&2; status=1; }
}

for direction in outward inward; do
  for removal in edges nodes; do
    for kept in 0 20; do
      stays_level "move_hub(rounds, :$direction, :$removal, $kept)"
    done
  done
done

stays_level 'replace_nodes(rounds)'
stays_level 'rename_nodes(rounds)'
stays_level 'edit_by_batches(rounds)'
for seed in 1 2 3; do stays_level "edit_at_random(rounds, $seed)"; done
exit $status
