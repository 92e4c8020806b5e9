# Notes

## What must always hold
1. Every edge points forward: nothing is listed before something that it depends on.
2. An edge is refused if it would close a cycle, even from a node to itself, and for no other reason.
   A batch is refused if its end result would have a cycle, and for no other reason.
3. A refusal changes nothing, not even the order, so a batch is all or nothing. Its cycle is real: a
   proposed edge, and then edges that exist, or that the batch would have left.
4. No node or edge appears or disappears unless I asked for it, and each node is listed once. A
   batch leaves what its single calls would, made in the list's order with no edge ever refused.
5. Removing an edge, or adding one that already points forward, moves nothing.
6. Adding a backward edge searches and moves only nodes between its ends. A batch searches and moves
   only nodes between the ends of some backward edge. That's an edge that it leaves, and that would
   point backward if new nodes went where the single calls put them and nothing moved.
7. The value that comes back for a node is the one that I last renamed it to, or else the one that
   added it. A node that's removed and added again, even within a batch, is a new one.
8. No call panics, unless the key function does or 2^63 nodes have been added.
9. Memory depends on how large the graph gets, and not on how long it's edited.
10. A batch never takes quadratic time. Changing one formula by a batch, accepted or refused, costs
    about what the single calls do, however large the graph.
11. A renamed node has the same place and the same edges as before, and nothing moves.
12. A rename costs a few lookups on average, however many edges the node has and however large the
    graph is.
13. Changing a formula in the sample takes no longer, on average, because many other cells read one
    of its old or new inputs, blank or not. Refusing a circular one can, if the search for its cycle
    has to go through that input, as README.md's costs say of any node with many edges.
14. No number in a formula stops the sample, and it never shows a wrong value.
15. A rename never replaces another node, or merges with one.

## Other rules
- `UnknownNode` holds the value that was passed. If both nodes are unknown, it holds the first.
- A rename to another node's key fails with `KeyTaken`, which holds the new value, and changes
  nothing.
- Renaming an unknown node fails with `UnknownNode`, even if the new value's key is taken too.
- A node from `add_node` goes last. So does a new end of an edge, except that a new source goes
  first if its target is already there. In a batch, that's judged at the edge's place in the list.
- A refused edge from an unknown node to itself doesn't add that node. Its cycle holds the
  source's value twice.
- A batch of one change gives the same answer and order as the single call. A longer one may give
  another order than its single calls would.
- In the sample, a cell that was never set counts as 0, and is shown just while a formula reads it.
- A cell is out of range if its exact total doesn't fit an Int, or if it reads a cell that's out of
  range. Its formula is still accepted, and it prints as `b = out of range` until that's mended.
  Every other cell has its exact total, whatever the order of its inputs.
