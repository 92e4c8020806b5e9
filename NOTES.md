# Notes

## Open questions
- SPEC.md has the user bring "a way to compare nodes for lookup". A Stet type can't define its own
  `==` or hash, so that is taken to be a function from a node to its key. Two nodes are the same if
  their keys are equal. Without such a function, a node is its own key.

## What must always hold
1. Every edge points forward: nothing is listed before something that it depends on.
2. An edge is refused if it would close a cycle, even from a node to itself, and for no other reason.
3. A refusal changes nothing, and its cycle is real: the proposed edge, and then edges that exist.
4. No node or edge appears or disappears unless I asked for it, and each node is listed once.
5. Removing an edge, or adding one that already points forward, moves nothing.
6. Adding a backward edge searches and moves only nodes between its ends.
7. The value that added a node is the one that comes back, until the node is removed.
8. No call panics, unless the key function does or 2^63 nodes have been added.

## Other rules
- `UnknownNode` holds the value that was passed. If both nodes are unknown, it holds the first.
- A node from `add_node` goes last. So does a new end of an edge, except that a new source goes
  first if its target is already there.
- A refused edge from an unknown node to itself doesn't add that node. Its cycle holds the
  source's value twice.
