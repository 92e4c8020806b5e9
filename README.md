# topo_order
This Stet package keeps your nodes in topological order while edges come and go. An edge that would
close a cycle is refused, and you get that cycle. Use it to order a spreadsheet's recalculation, or
to keep tasks after their prerequisites. It uses the Pearce-Kelly algorithm, so a change only looks
at the part of the order that it affects.

It's proved that every edge points forward, that an edge is refused exactly when it would close a
cycle, and that a refusal changes nothing. Speed and memory are only tested. So are the promises
that a cycle is a shortest one, and that a batch of changes never panics.
[What's proved and what's only tested](#whats-proved-and-whats-only-tested) has the details.

## Getting started
Add the package to your program with `stet add PATH/TO/THIS/FOLDER me/topo_order`. If you have no
program yet, `stet new DIR tool empty` makes one. Then put this in its src/main.stet, and run it
with `stet run`. An edge from a to b says that a has to come before b.

```stet
import me/topo_order

fn main() {
  var steps = topo_order.new<Text>()
  steps.add_edge("bake", "frost")
  steps.add_edge("shop", "mix")
  steps.add_edge("mix", "bake")
  Console.print(steps.nodes().join(", "))  // shop, mix, bake, frost

  steps.add_edge("frost", "mix") catch cycle {
    Console.print(cycle.nodes.join(" -> "))  // frost -> mix -> bake -> frost
  }
}
```

With `new`, two nodes are the same if they're equal. To compare them in another way, give
`keyed_by` a function that returns a node's key. A node can then be any value that can be copied.

```stet
import me/topo_order

data Task { code: Text, hours: F64 }

fn code_of(task: Task) -> Text { task.code.upper_ascii() }

fn main() {
  var plan = topo_order.keyed_by(code_of)  // This is a TopoOrder<Task, Text>.
  dig = Task { code: "dig", hours: 6.0 }
  pour = Task { code: "pour", hours: 2.5 }
  plan.add_edge(dig, pour)
  Console.print("{plan.comes_before(Task { ..dig, code: "DIG" }, pour)}")  // true
}
```

## Loading a saved graph
`apply` makes a batch of changes in one call. It's the fast way to load, since the nodes and edges
may be listed in any order.

```stet
import me/topo_order { Change }

fn main() {
  tasks = ["frost", "bake", "mix", "shop"]
  links = [("bake", "frost"), ("shop", "mix"), ("mix", "bake")]

  var changes = List<Change<Text>>()
  for task in tasks { changes.push(:add_node(task)) }
  for (from, to) in links { changes.push(:add_edge(from, to)) }

  var plan = topo_order.new<Text>()
  plan.apply(changes)
  Console.print(plan.nodes().join(", "))  // shop, mix, bake, frost
}
```

## Replacing a formula
A batch is all or nothing, so a refused formula leaves nothing to undo.

```stet
import me/topo_order { Change, TopoOrder }

fn set_inputs(edit sheet: TopoOrder<Text, Text>, cell: Text, inputs: [Text]) {
  var changes: List<Change<Text>> = [:add_node(cell)]
  if sheet.has_node(cell) {
    for input in sheet.predecessors(cell) { changes.push(:remove_edge(input, cell)) }
  }

  for input in inputs { changes.push(:add_edge(input, cell)) }
  sheet.apply(changes)
}

fn main() {
  var sheet = topo_order.new<Text>()
  set_inputs(edit sheet, "net", ["price"])
  set_inputs(edit sheet, "total", ["net"])
  set_inputs(edit sheet, "net", ["tax", "total"]) catch e {
    Console.print("{e}")  // the edge would close a cycle: total -> net -> total
  }

  Console.print(sheet.nodes().join(", "))  // price, net, total
}
```

## Renaming a node
`rename_node` gives a node a new value. The node keeps its place and its edges.

```stet
import me/topo_order

fn main() {
  var plan = topo_order.new<Text>()
  plan.add_edge("dig", "pour")
  plan.add_edge("pour", "frame")
  plan.rename_node("pour", "slab")
  Console.print(plan.nodes().join(", "))  // dig, slab, frame

  plan.rename_node("slab", "dig") catch e {
    Console.print("{e}")  // another node has the same key as dig
  }
}
```

The old key is then free for a new node. If the new value has the same key, only the stored value
changes, so `plan.rename_node(dig, Task { ..dig, hours: 8.0 })` changes a task's hours.

## The sample spreadsheet
demo/main.stet is a small spreadsheet to start from, in which each cell is a number plus the sum of
some other cells. Run it from this folder with `stet run demo/main.stet`. It fills in five cells,
tries a circular formula, and then changes a cell.

```text
cups = 30, tea = 12, shipping = 5, goods = 42, total = 47
refused: the edge would close a cycle: total -> tea -> goods -> total
shipping = 5, tea = 12, cups = 25, goods = 37, total = 42
```

A cell that was never set counts as 0, and is shown just while a formula reads it. A cell is out of
range if its exact total doesn't fit an Int, or if it reads a cell that's out of range. Its formula
is still accepted, and it prints as `b = out of range` until that's mended.

## Calls
| Call | What it does |
|-|-|
| `add_node(node)` | Adds a node at the end. If it's already there, the stored one stays. |
| `add_edge(from, to)` | Adds an edge, and either end that's new. It fails with a shortest `Cycle` if it would close one. |
| `remove_edge(from, to)` | Removes an edge, and keeps its ends. |
| `remove_node(node)` | Removes a node and its edges. |
| `apply(changes)` | Makes a list of those four changes, or none of them. It fails with a `Cycle` if the end result would have one. |
| `rename_node(node, renamed)` | Gives a node a new value, and moves nothing. It fails with `KeyTaken` if another node has that value's key. It can't be part of a batch. |
| `nodes()` | Lists every node, in order. |
| `comes_before(a, b)` | Says whether a is earlier in the current order. That needn't mean that b depends on a. |
| `successors(node)`, `predecessors(node)` | List the node's direct neighbors, in order. |
| `has_successors(node)` | Says whether any edge leaves the node, without the cost of listing them. It's false for a node that isn't there. |
| `has_node(node)`, `has_edge(from, to)`, `size()` | Say what's there. `size` counts the nodes. |

The four calls that add or remove return false if there was nothing to do, as with a duplicate edge
or an unknown node to remove. `apply` returns false if none of its changes had anything to do.
`rename_node`, `comes_before`, `successors` and `predecessors` fail with `UnknownNode` for a node
that isn't there. A rename that fails changes nothing.

Any value with a node's key names that node, but lists and cycles hold the value that it was last
renamed to, or else the one that added it.

A cycle's `nodes` begin with the refused edge and end where they began, as in `[c, a, b, c]`. An edge
from a to itself gives `[a, a]`.

A `Change` is `:add_node(node)`, `:remove_node(node)`, `:add_edge(from, to)` or
`:remove_edge(from, to)`. A batch leaves the nodes, edges and values that the single calls would, if
they were made in turn and no edge was refused. So it may close a cycle and break it again. Its
`Cycle` begins with an edge that it adds, and goes back by a shortest way in the end result.

New nodes go where the single calls put them. If that leaves edges pointing backward, only nodes
between the ends of those edges move. A batch of one change gives the same answer and order as the
single call, but a longer one may give another order than its single calls would.

## Costs
The lists are sorted when you ask for them, and `remove_node` visits the node's edges. A backward
edge searches the nodes between its ends that are tied to them, looks at their edges, and sorts
those nodes, which at worst is the whole graph. Everything else is a few hash lookups, on
average. The memory of removed nodes and edges is reused.

Many backward edges can take quadratic time if they're added one by one. Putting 40,000 nodes at the
front of a chain took 38 s, with `add_node` and then `add_edge` for each. So put them all in one
batch, which at worst costs about as much as sorting its changes, the nodes that are tied to its
backward edges and lie between their ends, and those nodes' edges. Changing a formula by a batch
costs a few times what the single calls do, however large the graph.

In a graph of a million Int nodes, we measured about 0.15 µs to add a forward edge with its new
node, 20 ms to list the order, and 65 ms for an edge that moves every node. A batch took about 1 µs
to refuse a short cycle, and three times as long as the single call to move every node. Loading
100,000 nodes and 300,000 edges in no order took 0.35 s, and renaming a node with 100,000 edges a
million times took 65 ms. test/large.stet has these jobs.

## What's proved and what's only tested
The single calls are proved to keep a valid order and to change just what you asked for. The same is
proved of every batch that doesn't panic, but it's only tested that no batch does.

### Proved of the single calls
- Every edge points forward. `nodes` lists each node once, in the order that `comes_before` reports,
  and `successors` and `predecessors` list exactly a node's neighbors. `has_successors` is true
  exactly when an edge leaves the node.
- `add_edge` refuses an edge exactly when it would close a cycle. The refusal changes nothing, and
  its cycle is the proposed edge followed by existing ones.
- The four calls that add or remove change just the nodes and edges that the table above says. A new
  node goes last, except that an edge's new source goes first if its target is already there.
- A renamed node keeps its place and its edges under the new key, and no other node changes. A
  rename fails exactly when the node is unknown or another has that key, and then changes nothing.
- The value that added a node, or that it was renamed to, stays until the node is renamed or
  removed, and is the one that lists and cycles hold. `UnknownNode` and `KeyTaken` hold the value
  that you passed.
- Nodes only move when you add a backward edge, whose source is later in the order than its target.
  A node that isn't between its ends keeps its place relative to every other.
- `add_edge` doesn't search if the edge already points forward. Otherwise it makes at most two
  searches. Each goes through only the edge's ends and nodes between them, and none of those twice.
  `add_edge` never loops forever.
- No single call panics, except that `add_node` and `add_edge` may once about 2^63 nodes have been
  added to one order. That counts removed nodes, and up to two for each change in a batch.

### Batches
It's proved that `apply` never loops forever, and only refuses a batch whose end result has a cycle.
Then nothing changes, and you get such a cycle, which begins with an edge that the batch adds and
holds the values that would have been stored. It's also proved that an accepted batch leaves just
the nodes, edges and values that you asked for, and returns whether any change had something to do.

The way that it finds the new order isn't proved, so that order is checked on every call, and a bad
one causes a panic. It's proved that an order only passes if every edge points forward, so a batch
whose end result has a cycle is never accepted. In an order that passes, new nodes go where the
single calls put them, and a node that isn't between the ends of a backward edge keeps its place
relative to every other.

**That a batch doesn't panic is only tested, and a panic could leave it partly made.** It's also
only tested that a batch searches just between the ends of backward edges, that it doesn't take
quadratic time, and that a batch of one change matches the single call.

### Also only tested
- A refusal's cycle goes back by a shortest way, and a backward edge moves only nodes that a path
  ties to one of its ends.
- Apart from `nodes`, a call does about the same work in a larger graph, on average, given the same
  nodes and edges around it. The proofs only limit which nodes `add_edge` searches, and not how long
  any call takes. The times under Costs are measurements, which no test judges.
- Memory depends on how large the graph gets, and not on how long it's edited.
- A failure prints a readable message.
- A program whose key function can panic may still import the package.

### The sample
It's proved that adding up one formula never overflows. Given its inputs' values, it gets the exact
total, or no value just when that total or an input is out of range.

It's only tested that the sheet works out the inputs first, and prints just the cells that its
formulas name, each with the right value. So is the promise that changing a formula takes about the
same work, however many other cells read its inputs. Refusing one still pays for the edges of each
cell that the search goes through.

## Limits and warnings
- The proofs are checked for the node types and key functions that this project uses: every call for
  Int, and most also for Text and for a record with a key function. They trust `has_node` and
  `has_edge` to say what's in the graph, and don't cover running out of memory.
- If your key function panics, so does the call.
- Your own claims can build on the package's, using the terms in order/terms.stet. But `stet prove`
  may reject them if your key function can panic, even by overflowing. So make a key such as
  `(row, column)`, and not `row * 1000 + column`.
- Once your program has claims, its first release proves parts of this package again for your types,
  which takes from several seconds (as for the sample's claims) to a few minutes, and later ones
  are quick. It hasn't hung: two short claims about an edge and a batch took 32 s, against under a
  second with none, and with a key that can overflow, the rejection took 2 minutes 39 s.
- `stet add` reports that the package has 8 calls of `panic` and 44 unproved guards, because it
  doesn't use the claims. One of those panics is for 2^63 nodes. The others and the guards are still
  checked at run time. Within these limits, they're proved never to fail in any call but `apply`.
- Code that's under `must not panic` can't use this package. It can't call `add_node`, `add_edge`,
  `apply` or `nodes`, and may be refused other calls.

## Working on the package
topo_order.stet has the public calls and their claims. order/ has the rest of that module, which
goes between your nodes and numbered vertices, and graph/ has the table of nodes and the algorithms
on those vertices. proved.stet has claims about several calls together, and `stet prove` checks all
the claims. NOTES.md lists the rules that a change has to keep.

`stet test` runs every .tests file. One that lies beside a module tests that module from the inside.
Those in tests/ see only what an importer does, and hold examples, slow models and shared helpers.

test/ is different: it holds scripts, which only run with `stet test --scripts`. They try large
graphs, count work and memory, and add the package to a new program.
