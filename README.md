# topo_order
A Stet package that keeps your nodes in topological order while edges come and go. An edge that would
close a cycle is refused, and you get that cycle. Use it to order a spreadsheet's recalculation, or
to keep tasks after their prerequisites. It uses the Pearce-Kelly algorithm, so a change only looks
at the part of the order that it affects.

Add it to your program with `stet add PATH/TO/THIS/FOLDER me/topo_order`. An edge from a to b says
that a has to come before b.

```stet
import me/topo_order

fn main() {
  var steps = topo_order.new<Text>()
  steps.add_edge("bake", "frost")
  steps.add_edge("shop", "mix")
  steps.add_edge("mix", "bake")
  Console.print(steps.nodes().join(", "))  // shop, mix, bake, frost

  steps.add_edge("frost", "mix") catch cycle {
    Console.print(cycle.nodes.join(" -> "))  // frost -> mix -> bake -> frost
  }
}
```

With `new`, two nodes are the same if they're equal. To compare them in another way, give
`keyed_by` a function that returns a node's key. A node can then be any value that can be copied.

```stet
import me/topo_order

data Task { code: Text, hours: F64 }

fn code_of(task: Task) -> Text { task.code.upper_ascii() }

fn main() {
  var plan = topo_order.keyed_by(code_of)  // This is a TopoOrder<Task, Text>.
  dig = Task { code: "dig", hours: 6.0 }
  pour = Task { code: "pour", hours: 2.5 }
  plan.add_edge(dig, pour)
  Console.print("{plan.comes_before(Task { ..dig, code: "DIG" }, pour)}")  // true
}
```

demo/main.stet is a small spreadsheet to start from.

## Calls
| Call | What it does |
|-|-|
| `add_node(node)` | Adds a node at the end. If it's already there, the stored one stays. |
| `add_edge(from, to)` | Adds an edge, and either end that's new. It fails with a shortest `Cycle` if it would close one. |
| `remove_edge(from, to)` | Removes an edge, and keeps its ends. |
| `remove_node(node)` | Removes a node and its edges. |
| `nodes()` | Lists every node, in order. |
| `comes_before(a, b)` | Says whether a is earlier in the current order. That needn't mean that b depends on a. |
| `successors(node)`, `predecessors(node)` | List the node's direct neighbors, in order. |
| `has_node(node)`, `has_edge(from, to)`, `size()` | Say what's there. `size` counts the nodes. |

The four calls that edit return false if there was nothing to do, as with a duplicate edge or an
unknown node to remove. `comes_before`, `successors` and `predecessors` fail with `UnknownNode` for
a node that isn't there.

Any value with a node's key names that node, but lists and cycles hold the value that added it.

A cycle's `nodes` begin with the refused edge and end where they began, as in `[c, a, b, c]`. An edge
from a to itself gives `[a, a]`.

## Costs
The lists are sorted when you ask for them, and `remove_node` visits the node's edges. A backward
edge searches the nodes between its ends that are tied to them, looks at their edges, and sorts
those nodes, which at worst is the whole graph. Everything else is a few hash lookups, on
average. The memory of removed nodes and edges is reused.

Many backward edges can take quadratic time. So add nodes in about the right order, or leave it to
`add_edge`, which puts a new end where it needs no search. Putting 40,000 nodes one by one at the
front of a chain took 8 ms with `add_edge` alone, and 38 s if `add_node` was called for each first.

In a graph of a million Int nodes, we measured about 0.15 µs to add a forward edge with its new
node, 20 ms to list the order, and 65 ms for an edge that moves every node. test/large.stet has
these jobs.

## What's proved
- Every edge points forward. `nodes` lists each node once, in the order that `comes_before` reports,
  and `successors` and `predecessors` list exactly a node's neighbors.
- An edge is refused exactly when it would close a cycle. The refusal changes nothing, and its cycle
  is the proposed edge followed by existing ones.
- Each edit adds or removes just the nodes and edges that the table above says, and a new node goes
  where NOTES.md says.
- The value that added a node is never replaced, and is the one that lists and cycles hold.
  `UnknownNode` holds the value that you passed.
- Only a backward edge changes the order of the nodes that are there, and a node that isn't between
  its ends keeps its place relative to every other.
- `add_edge` only searches for a backward edge or one from a node to itself, and at most twice.
  Whether or not a search finds a cycle, it only visits nodes from one end to the other, and none of
  them twice. `add_edge` never loops forever.
- No call panics until about 2^63 nodes have been added to one order, counting removed ones. Then
  `add_node` and `add_edge` may.

## Where the proofs stop
- They're checked for the node types and key functions that this project uses: every call for Int,
  and most also for Text and for a record with a key function. If your own key function panics, so
  does the call. They don't cover running out of memory.
- Your own claims can build on these, but `stet prove` may reject them if your key function can
  panic, even by overflowing. So make a key such as `(row, column)`, and not `row * 1000 + column`.
- They take `has_node` and `has_edge` as the meaning of what's in the graph.
- A visit is a call of `visit` in graph/search.stet, which gets a node's edges. Any other work, such
  as the reordering that follows a search, or any other call's, is only limited by a test.

`stet add` reports that the package has 3 calls of `panic` and 23 unproved guards, because it
doesn't use the claims. One of those panics is for 2^63 nodes. The other two and the guards are still
checked at run time, and within the bounds above they're proved never to fail. Code that's under
`must not panic` can't call `add_node`, `add_edge` or `nodes`, and may be refused other calls.

## What's only tested
- A refusal's cycle is a shortest one, and a backward edge moves only nodes that a path ties to one
  of its ends. tests/model.tests checks these, and each call's answer, against a plain edge list.
- Apart from `nodes`, a whole call does about the same work in a larger graph, on average, given the
  same nodes and edges around it. test/work.sh counts the work of sample calls at two sizes.
- Memory depends on how large the graph gets, and not on how long it's edited (test/memory.sh).
- A failure prints a readable message.
- A program whose key function can panic may still import the package (test/importer.sh).

test/large.stet checks the answers on large graphs. The times that it prints aren't judged.
