# Notes

## Open questions
- SPEC.md has the user bring "a way to compare nodes for lookup". A Stet type can't define its own
  `==` or hash, so that is taken to be a function from a node to its key. Two nodes are the same if
  their keys are equal. Without such a function, a node is its own key.
- SPEC.md lets a backward edge move only nodes between its ends, even if one end has no edges yet.
  So calling `add_node` for each new prerequisite, before its edge, can take quadratic time. May
  such an end jump to the front or back of the order instead? That would need no search, but it
  would pass nodes that aren't between the ends.
- Should code under `must not panic` be able to use the package? It can't today. The 2^63rd node
  would have to fail or renumber the order, and the checks on slots might have to be proved again by
  each importer.

## What must always hold
1. Every edge points forward: nothing is listed before something that it depends on.
2. An edge is refused if it would close a cycle, even from a node to itself, and for no other reason.
3. A refusal changes nothing, and its cycle is real: the proposed edge, and then edges that exist.
4. No node or edge appears or disappears unless I asked for it, and each node is listed once.
5. Removing an edge, or adding one that already points forward, moves nothing.
6. Adding a backward edge searches and moves only nodes between its ends.
7. The value that added a node is the one that comes back, until the node is removed.
8. No call panics, unless the key function does or 2^63 nodes have been added.
9. Memory depends on how large the graph gets, and not on how long it's edited.

## Other rules
- `UnknownNode` holds the value that was passed. If both nodes are unknown, it holds the first.
- A node from `add_node` goes last. So does a new end of an edge, except that a new source goes
  first if its target is already there.
- A refused edge from an unknown node to itself doesn't add that node. Its cycle holds the
  source's value twice.
