#!/bin/sh
# Checks how the work of single calls, of batches and of the sample spreadsheet grows with the
# graph. Each line of Stet is run on a graph of 1,000 nodes and on one of 100,000. The work is
# counted, and not timed, so a busy machine can't change the verdict.
set -eu

# --- The graphs ---

# Each of these builds its graph at both sizes, runs the line that it's given, and prints stet's
# report. The line can use `size`.

# The even nodes form one chain and the odd ones another, and both run on past the ends of any edge
# that's added near `mid`. The first and last nodes, -1 and -2, have no edges.
two_chains() {
  stet eval topo_order.stet --cost << END
fn two_chains(size: Int) -> TopoOrder<Int, Int> {
  var order = new<Int>()
  order.add_node(-1)
  for n in 0..size { order.add_node(n) }
  for n in 2..size { order.add_edge(n - 2, n) }
  order.add_node(-2)
  order
}
size = each(1000, 100000); mid = size / 2; var order = two_chains(size); true
  $1
END
}

# The cell -2 comes before the input -1, which every other node reads.
popular_input() {
  stet eval topo_order.stet --cost << END
fn popular_input(size: Int) -> TopoOrder<Int, Int> {
  var order = new<Int>()
  order.add_node(-2)
  for n in 0..size { order.add_edge(-1, n) }
  order
}
size = each(1000, 100000); var order = popular_input(size); true
  $1
END
}

# In the sample spreadsheet, a crowd of cells read both blank, which was never set, and filled. The
# cell early comes before those two, c0 is one of the crowd, and new isn't in the sheet yet.
crowded_sheet() {
  stet eval demo/main.stet --cost << END
fn crowded_sheet(size: Int) -> Sheet {
  var sheet = Sheet { order: topo_order.new<Text>() }
  for n in 0..size { sheet.set("c{n}", Formula { inputs: ["blank", "filled"] }) catch _ {} }
  sheet.set("filled", Formula { number: 1 }) catch _ {}
  sheet.set("last", Formula { inputs: ["early"] }) catch _ {}
  sheet
}
fn try_each_change(edit sheet: Sheet, cell: Text, input: Text) -> Bool {
  choices: List<List<Text>> = [[input], [], ["other"], [input, input], ["c1", input, "other"]]
  for before in choices {
    for after in choices {
      sheet.set(cell, Formula { inputs: before }) catch _ { return false }
      sheet.set(cell, Formula { inputs: after }) catch _ { return false }
    }
  }
  sheet.set(cell, Formula { inputs: [input, cell] }) catch _ { return true }
  false
}
size = each(1000, 100000); var sheet = crowded_sheet(size); true
  $1
END
}

# --- The verdicts ---

# Each of these takes the name of a graph and a line, which has to be true at both sizes.

# Sets small and large to the line's work.
measure() {
  report=$("$1" "$2")
  if ! echo "$report" | grep -q '^  .* => true (all 2 cases)$'; then
    printf 'broken: this should be true: %s\n%s\n' "$2" "$report" >&2
    exit 1
  fi

  # The last two counts include the first two, which are for building the graphs.
  set -- "$2" $(echo "$report" | sed -n 's/.*cost for [0-9]*: \([0-9]*\) units.*/\1/p')
  small=$(($4 - $2))
  large=$(($5 - $3))
  echo "$small and $large units: $1"
}

# The line's work doesn't depend on the part of the graph that it has no business with.
is_local() {
  measure "$1" "$2"
  [ "$large" -le $((2 * small)) ] || { echo "broken: its work grows with the graph" >&2; exit 1; }
}

# The line has 100 times as much to do in the larger graph, and takes about 100 times the work.
is_linear() {
  measure "$1" "$2"
  [ "$large" -le $((200 * small)) ] || { echo "broken: its work outgrows the graph" >&2; exit 1; }
}

# The line's work is known to grow with the graph, and the count shows that.
is_counted() {
  measure "$1" "$2"
  [ "$large" -ge $((50 * small)) ] || { echo "broken: work isn't being counted" >&2; exit 1; }
}

# These take a batch's changes in place of a line. The second also takes the size of the cycle.
accepts_locally() { is_local "$1" "order.apply([$2])"; }

refuses_locally() {
  is_local "$1" "(not order.apply([$2])) catch cycle { cycle.nodes.size == $3 }"
}

# --- Single calls ---

# If the count missed work that does grow, the rest would pass for no reason.
is_counted two_chains 'order.nodes().size == size + 2'

# Backward edges: one that's accepted, one that's refused, and one that spans the whole order.
is_local two_chains 'order.add_edge(mid + 9, mid)'
is_local two_chains '(not order.add_edge(mid + 10, mid)) catch cycle { cycle.nodes.size == 7 }'
is_local two_chains 'order.add_edge(-2, -1)'

# Forward edges: a long one, and one with a new node at either end.
is_local two_chains 'order.add_edge(0, size - 1)'
is_local two_chains 'order.add_edge(-3, mid)'
is_local two_chains 'order.add_edge(mid, -3)'

is_local two_chains 'order.add_node(-3)'
is_local two_chains 'order.remove_edge(mid, mid + 2)'
is_local two_chains 'order.remove_node(mid)'
is_local two_chains 'order.rename_node(mid, -3); order.has_edge(-3, mid + 2)'
is_local two_chains '{ order.rename_node(mid, 0); false } catch _ { true }'
is_local two_chains 'order.comes_before(0, size - 1) and order.has_edge(mid, mid + 2)'
is_local two_chains 'order.successors(mid) == [mid + 2] and order.predecessors(mid) == [mid - 2]'

# Asking whether an input has readers has no business with each of them.
is_local popular_input 'order.has_successors(-1)'

# Nor has a rename of that input. The run is long enough to include any upkeep of the table of keys.
renames='for n in 3..300000 { order.rename_node(-n, -n - 1) }'
is_local popular_input "order.rename_node(-1, -3); $renames; order.has_edge(-300000, 0)"

# A removal sometimes shrinks its ends' sets, so this judges building a hub and taking it all apart.
hub='for n in 0..size { order.add_edge(-1, n) }'
is_linear two_chains "$hub; order.successors(-1).all(n => order.remove_edge(-1, n))"

# --- Small batches ---

# A formula that's changed by a batch, and one that's refused.
accepts_locally two_chains \
  ':remove_edge(mid - 2, mid), :add_edge(mid + 5, mid), :add_edge(mid + 9, mid)'
refuses_locally two_chains ':add_node(-3), :add_edge(mid + 10, mid)' 7

# The single calls are quick here, though much of the graph is tied to some backward edge. In the
# first they stop at a cycle, in the second one edge turns the other, and in the third a short edge
# lies within a long one that has nothing to do with it.
refuses_locally two_chains ':add_edge(mid + 10, mid), :add_edge(-2, mid)' 7
accepts_locally two_chains ':add_edge(-2, -1), :add_edge(size - 1, -1)'
accepts_locally two_chains ':add_edge(-2, -1), :add_edge(mid + 9, mid)'

# None of these has any business with the input's readers.
accepts_locally popular_input ':add_edge(-1, -2)'
refuses_locally popular_input ':add_edge(-1, -1)' 2
refuses_locally popular_input ':remove_node(-1), :add_edge(0, 0)' 2

# --- Batches that grow with the graph ---

batch='var batch = List<Change<Int>>()'

# The single calls would take quadratic time on this chain, with or without a cycle at its end.
chain='for n in size..2 * size { batch.extend([:add_node(n), :add_edge(n, n - 1)]) }'
is_linear two_chains "$batch; $chain; order.apply(batch)"
closing='batch.push(:add_edge(size - 1, 2 * size - 1))'
is_linear two_chains "$batch; $chain; $closing; (not order.apply(batch)) catch _ { true }"

# They would here too. These inputs are so few, beside the cell's dependents, that the first try at
# turning them all at once gives up.
inputs='for n in size..size + size / 100 { batch.extend([:add_node(n), :add_edge(n, 0)]) }'
is_linear two_chains "$batch; $inputs; order.apply(batch)"

# A hub is removed and added again, over and over.
again='for _ in 0..size { batch.extend([:remove_node(-1), :add_edge(-1, 0)]) }'
is_linear two_chains "$batch; $hub; $again; order.apply(batch)"

# --- The sample spreadsheet ---

# No change of a formula has any business with the other readers of its old or new inputs.
for input in filled blank; do
  for cell in early c0 new; do
    is_local crowded_sheet "try_each_change(edit sheet, \"$cell\", \"$input\")"
  done
done

# This run is long enough to include any upkeep as the inputs lose their readers.
is_linear crowded_sheet \
  'for n in 0..size { sheet.set("c{n}", Formula {}) }; not sheet.order.has_node("blank")'
