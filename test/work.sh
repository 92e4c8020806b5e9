#!/bin/sh
# Checks that a call's work doesn't depend on the part of the graph that it has no business with.
# Each call is made in the middle of 1,000 nodes and of 100,000. The work is counted, and not timed,
# so a busy machine can't change the verdict.
set -eu

module=topo_order.stet

# The even nodes form one chain and the odd ones another, and both run on past the ends of any edge
# that's added. The first and last nodes, -1 and -2, have no edges.
graph='fn two_chains(size: Int) -> TopoOrder<Int, Int> {
  var order = new<Int>()
  order.add_node(-1)
  for n in 0..size { order.add_node(n) }
  for n in 2..size { order.add_edge(n - 2, n) }
  order.add_node(-2)
  order
}
size = each(1000, 100000); mid = size / 2; var order = two_chains(size); true'

# Sets small and large to the work of a line, which has to be true in both graphs.
measure() {
  report=$(printf '%s\n  %s\n' "$graph" "$1" | stet eval "$module" --cost)
  if ! echo "$report" | grep -q '^  .* => true (all 2 cases)$'; then
    printf 'broken: this should be true: %s\n%s\n' "$1" "$report" >&2
    exit 1
  fi

  # The last two counts include the first two, which are for building the graphs.
  set -- "$1" $(echo "$report" | sed -n 's/.*cost for [0-9]*: \([0-9]*\) units.*/\1/p')
  small=$(($4 - $2))
  large=$(($5 - $3))
  echo "$small and $large units: $1"
}

is_local() {
  measure "$1"
  [ "$large" -le $((2 * small)) ] || { echo "broken: its work grows with the graph" >&2; exit 1; }
}

# If the count missed work that does grow, the rest would pass for no reason.
measure 'order.nodes().size == size + 2'
[ "$large" -ge $((50 * small)) ] || { echo "broken: work isn't being counted" >&2; exit 1; }

# Backward edges: one that's accepted, one that's refused, and one that spans the whole order.
is_local 'order.add_edge(mid + 9, mid)'
is_local '(not order.add_edge(mid + 10, mid)) catch cycle { cycle.nodes.size == 7 }'
is_local 'order.add_edge(-2, -1)'

# Forward edges: a long one, and one with a new node at either end.
is_local 'order.add_edge(0, size - 1)'
is_local 'order.add_edge(-3, mid)'
is_local 'order.add_edge(mid, -3)'

is_local 'order.add_node(-3)'
is_local 'order.remove_edge(mid, mid + 2)'
is_local 'order.remove_node(mid)'
is_local 'order.rename_node(mid, -3); order.has_edge(-3, mid + 2)'
is_local '{ order.rename_node(mid, 0); false } catch _ { true }'
is_local 'order.comes_before(0, size - 1) and order.has_edge(mid, mid + 2)'
is_local 'order.successors(mid) == [mid + 2] and order.predecessors(mid) == [mid - 2]'

# A removal sometimes shrinks its ends' sets, so this judges a run of them. A hub that's 100 times
# as large should take about 100 times the work to build and to take apart.
hub='for n in 0..size { order.add_edge(-1, n) }'
measure "$hub; order.successors(-1).all(n => order.remove_edge(-1, n))"
[ "$large" -le $((200 * small)) ] || { echo "broken: a larger hub's edges cost more" >&2; exit 1; }

accepted() { is_local "order.apply([$1])"; }

# The second argument is the size of the cycle.
refused() { is_local "(not order.apply([$1])) catch cycle { cycle.nodes.size == $2 }"; }

# A formula that's changed by a batch, and one that's refused.
accepted ':remove_edge(mid - 2, mid), :add_edge(mid + 5, mid), :add_edge(mid + 9, mid)'
refused ':add_node(-3), :add_edge(mid + 10, mid)' 7

# The single calls are quick here, though much of the graph is tied to some backward edge. In the
# first they stop at a cycle, in the second one edge turns the other, and in the third a short edge
# lies within a long one that has nothing to do with it.
refused ':add_edge(mid + 10, mid), :add_edge(-2, mid)' 7
accepted ':add_edge(-2, -1), :add_edge(size - 1, -1)'
accepted ':add_edge(-2, -1), :add_edge(mid + 9, mid)'

# Judges a line that fills a batch and applies it. If the batch and the graph are 100 times as
# large, it should take about 100 times the work.
scales() {
  measure "var batch = List<Change<Int>>(); $1"
  [ "$large" -le $((200 * small)) ] || { echo "broken: larger batches cost more" >&2; exit 1; }
}

# The single calls would take quadratic time on this chain, with or without a cycle at its end.
chain='for n in size..2 * size { batch.extend([:add_node(n), :add_edge(n, n - 1)]) }'
scales "$chain; order.apply(batch)"
closing='batch.push(:add_edge(size - 1, 2 * size - 1))'
scales "$chain; $closing; (not order.apply(batch)) catch _ { true }"

# They would here too. These inputs are so few, beside the cell's dependents, that the first try at
# turning them all at once gives up.
inputs='for n in size..size + size / 100 { batch.extend([:add_node(n), :add_edge(n, 0)]) }'
scales "$inputs; order.apply(batch)"

again='for _ in 0..size { batch.extend([:remove_node(-1), :add_edge(-1, 0)]) }'
scales "$hub; $again; order.apply(batch)"

# Here the cell -2 comes before the input -1, which every other node reads. None of these batches
# has any business with those readers.
graph='fn popular_input(size: Int) -> TopoOrder<Int, Int> {
  var order = new<Int>()
  order.add_node(-2)
  for n in 0..size { order.add_edge(-1, n) }
  order
}
size = each(1000, 100000); var order = popular_input(size); true'

accepted ':add_edge(-1, -2)'
refused ':add_edge(-1, -1)' 2
refused ':remove_node(-1), :add_edge(0, 0)' 2

# Nor has asking whether there are any.
is_local 'order.has_successors(-1)'

# Nor has a rename of that input. The run is long enough to include any upkeep of the table of keys.
renames='for n in 3..300000 { order.rename_node(-n, -n - 1) }'
is_local "order.rename_node(-1, -3); $renames; order.has_edge(-300000, 0)"

# In the sample spreadsheet, a crowd of cells read both blank, which was never set, and filled. The
# cell early comes before those two, c0 is one of the crowd, and new isn't in the sheet yet.
module=demo/main.stet
graph='fn crowded_sheet(size: Int) -> Sheet {
  var sheet = Sheet { order: topo_order.new<Text>() }
  for n in 0..size { sheet.set("c{n}", Formula { inputs: ["blank", "filled"] }) catch _ {} }
  sheet.set("filled", Formula { number: 1 }) catch _ {}
  sheet.set("last", Formula { inputs: ["early"] }) catch _ {}
  sheet
}
fn try_each_change(edit sheet: Sheet, cell: Text, input: Text) -> Bool {
  choices: List<List<Text>> = [[input], [], ["other"], [input, input], ["c1", input, "other"]]
  for before in choices {
    for after in choices {
      sheet.set(cell, Formula { inputs: before }) catch _ { return false }
      sheet.set(cell, Formula { inputs: after }) catch _ { return false }
    }
  }
  sheet.set(cell, Formula { inputs: [input, cell] }) catch _ { return true }
  false
}
size = each(1000, 100000); var sheet = crowded_sheet(size); true'

# No change of a formula has any business with the other readers of its old or new inputs.
for input in filled blank; do
  for cell in early c0 new; do is_local "try_each_change(edit sheet, \"$cell\", \"$input\")"; done
done

# This run is long enough to include any upkeep as the inputs lose their readers.
measure 'for n in 0..size { sheet.set("c{n}", Formula {}) }; not sheet.order.has_node("blank")'
[ "$large" -le $((200 * small)) ] || { echo "broken: more readers cost more each" >&2; exit 1; }
