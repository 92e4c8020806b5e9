# Reviews

## 2027-01-06, at cd35789
No bug was found in the package.

### What was tried
- 750,000 random batches, mixed with renames, on up to 200 nodes, against a model written for this
  review. Most edges came from a hidden order, and others closed cycles. It checked each answer,
  the stored values, what moved, that cycles were shortest, and that a batch of one change matched
  the single call. Nothing differed or panicked.
- Odd nodes and keys: `none` as either, empty text and lists, the extreme Ints, NaN inside a node,
  variants, Frozen values, and a key function with a bound argument.
- Hard batches on 40,000 and on 400,000 Text nodes: many short backward edges, nested ones, two
  chains zipped together, hubs, a ring, a shuffled chain and grid, and replacing every node. None
  was quadratic, and the slowest, the grid, took 2.4 s. A formula cost about twice the single calls.
- Renames of a hub, to the same key and to a taken one, and in tables of sizes near a power of two.
  Each took under 0.3 µs on average.
- README.md's five examples, from an importing program, and the demo. They print what they should.
- `stet prove --list-claims` calls add_edge's claims weak, saying that they'd hold if it just
  returned false. They wouldn't: with that body, six of them are reported false.

### For the owner to decide
These are slow, but give the right answers.
1. **The demo's `Sheet.set` slows down when many formulas read one blank cell.** Give 40,000 cells a
   formula that reads `rate`, and then set each of them again, still reading `rate`. That took 36 s
   if `rate` had never been set, and 25 ms if it had. Half as many took 8 s, so it's quadratic. The
   demo's own `main` never gets there, but README.md offers it as a start, and doesn't warn of this.
2. **Backward edges that arrive one at a time are quadratic,** as README.md warns. Putting 40,000
   Text nodes at the front of a chain, adding each node and then its edge, took 41 s by single
   calls, and 140 s with a batch for each node. A batch only helps if it holds all the edges.
3. **A backward edge pays for every edge of the nodes that it searches,** as README.md says, even
   those that lead outside its ends. Swapping two neighbors back and forth 500 times took 1 ms when
   one of them had 1,000 later dependents, and 0.84 s when it had a million.
