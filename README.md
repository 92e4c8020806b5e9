# topo_order
A Stet package that keeps your nodes in topological order while edges come and go. An edge that would
close a cycle is refused, and you get that cycle. Use it to order a spreadsheet's recalculation, or
to keep tasks after their prerequisites. It uses the Pearce-Kelly algorithm, so a change only looks
at the part of the order that it affects.

Add it to your program with `stet add PATH/TO/THIS/FOLDER me/topo_order`. An edge from a to b says
that a has to come before b.

```stet
import me/topo_order

fn main() {
  var steps = topo_order.new<Text>()
  steps.add_edge("bake", "frost")
  steps.add_edge("shop", "mix")
  steps.add_edge("mix", "bake")
  Console.print(steps.nodes().join(", "))  // shop, mix, bake, frost

  steps.add_edge("frost", "mix") catch cycle {
    Console.print(cycle.nodes.join(" -> "))  // frost -> mix -> bake -> frost
  }
}
```

With `new`, two nodes are the same if they're equal. To compare them in another way, give
`keyed_by` a function that returns a node's key. A node can then be any value that can be copied.

```stet
import me/topo_order

data Task { code: Text, hours: F64 }

fn code_of(task: Task) -> Text { task.code.upper_ascii() }

fn main() {
  var plan = topo_order.keyed_by(code_of)  // This is a TopoOrder<Task, Text>.
  dig = Task { code: "dig", hours: 6.0 }
  pour = Task { code: "pour", hours: 2.5 }
  plan.add_edge(dig, pour)
  Console.print("{plan.comes_before(Task { ..dig, code: "DIG" }, pour)}")  // true
}
```

demo/main.stet is a small spreadsheet to start from.

## Calls
| Call | What it does |
|-|-|
| `add_node(node)` | Adds a node at the end. If it's already there, the stored one stays. |
| `add_edge(from, to)` | Adds an edge, and either end that's new. It fails with a shortest `Cycle` if it would close one. |
| `remove_edge(from, to)` | Removes an edge, and keeps its ends. |
| `remove_node(node)` | Removes a node and its edges. |
| `nodes()` | Lists every node, in order. |
| `comes_before(a, b)` | Says whether a is earlier in the current order. That needn't mean that b depends on a. |
| `successors(node)`, `predecessors(node)` | List the node's direct neighbors, in order. |
| `has_node(node)`, `has_edge(from, to)`, `size()` | Say what's there. `size` counts the nodes. |

The four calls that edit return false if there was nothing to do, as with a duplicate edge or an
unknown node to remove. `comes_before`, `successors` and `predecessors` fail with `UnknownNode` for
a node that isn't there.

A cycle's `nodes` begin with the refused edge and end where they began, as in `[c, a, b, c]`. An edge
from a to itself gives `[a, a]`.

## Costs
The lists are sorted when you ask for them, and `remove_node` visits the node's edges. A backward
edge searches the nodes between its ends that are tied to them, and sorts those, which at worst is
the whole graph. Everything else is a few hash lookups. Removed nodes' memory is reused.

In a graph of a million Int nodes, we measured about 0.15 µs to add a forward edge with its new
node, 20 ms to list the order, and 65 ms for an edge that moves every node. test/large.stet has
these jobs.

## What's proved
- Every edge points forward. `nodes` lists each node once, in the order that `comes_before` reports,
  and `successors` and `predecessors` list exactly a node's neighbors.
- An edge is refused exactly when it would close a cycle. The refusal changes nothing, and its cycle
  is the proposed edge followed by existing ones.
- Each edit adds or removes just the nodes and edges that the table above says.
- Only a backward edge changes the order of the nodes that are there, and a node that isn't between
  its ends keeps its place relative to every other.
- `add_edge` never loops forever.

The proofs are about calls that return or fail, and tell nodes apart by their keys. They're checked
for the node types that this project uses: every call for Int, and most also for Text and for a
record with a key function.

## What's only tested
- No call panics. Indexes and the helpers' preconditions are checked at run time.
- A refusal's cycle is a shortest one, a new node goes where NOTES.md says, and the first of two
  nodes with the same key is the one that's kept.
- A search visits only nodes between the edge's ends. That's proved of what a search returns when it
  finds no cycle, but the time that it takes is only measured.

tests/model.tests also checks each call against a plain list of edges.
