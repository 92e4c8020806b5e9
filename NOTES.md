# Notes

## What must always hold
1. Every edge points forward: nothing is listed before something that it depends on.
2. An edge is refused if it would close a cycle, even from a node to itself, and a batch if its end
   result would have one. Neither is refused for any other reason.
3. A refusal changes nothing, not even the order, so a batch is all or nothing. Its cycle is real: a
   proposed edge, and then edges that exist, or that the batch would have left.
4. No node or edge appears or disappears unless I asked for it, and each node is listed once. A
   batch leaves what its single calls would, made in the list's order with no edge ever refused.
5. Only adding a backward edge searches or moves anything, and then only nodes between its ends. In
   a batch, a backward edge is one that the batch leaves, and that would point backward if new nodes
   went where the single calls put them and nothing moved.
6. The value that comes back for a node is the one that I last renamed it to, or else the one that
   added it. A node that's removed and added again, even within a batch, is a new one.
7. A renamed node keeps its place and its edges, and never replaces another node or merges with one.
8. No call panics, unless the key function does or 2^63 nodes have been added.
9. Memory depends on how large the graph gets, and not on how long it's edited.
10. A batch never takes quadratic time. Changing one formula by a batch, accepted or refused, costs
    about what the single calls do, however large the graph.
11. A rename costs a few lookups on average, however many edges the node has and however large the
    graph is.
12. Changing a formula in the sample takes no longer, on average, because many other cells read one
    of its old or new inputs, blank or not. Refusing a circular one can, if the search for its cycle
    has to go through that input.
13. No number in a formula stops the sample, and it never shows a wrong value: a cell that isn't out
    of range has its exact total, whatever the order of its inputs.

## Other rules
- If both of `comes_before`'s nodes are unknown, `UnknownNode` holds the first.
- Renaming an unknown node fails with `UnknownNode`, even if the new value's key is taken too.
- The cycle for an edge from an unknown node to itself holds the source's value twice.
