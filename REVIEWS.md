# Reviews

## 2027-01-06, at cd35789
No bug was found in the package.

### What was tried
- 750,000 random batches, mixed with renames, on up to 200 nodes, against a model written for this
  review. Most edges came from a hidden order, and others closed cycles. It checked each answer,
  the stored values, what moved, that cycles were shortest, and that a batch of one change matched
  the single call. Nothing differed or panicked.
- Odd nodes and keys: `none` as either, empty text and lists, the extreme Ints, NaN inside a node,
  variants, Frozen values, and a key function with a bound argument.
- Hard batches on 40,000 and on 400,000 Text nodes: many short backward edges, nested ones, two
  chains zipped together, hubs, a ring, a shuffled chain and grid, and replacing every node. None
  was quadratic, and the slowest, the grid, took 2.4 s. A formula cost about twice the single calls.
- Renames of a hub, to the same key and to a taken one, and in tables of sizes near a power of two.
  Each took under 0.3 µs on average.
- README.md's five examples, from an importing program, and the demo. They print what they should.
- `stet prove --list-claims` calls add_edge's claims weak, saying that they'd hold if it just
  returned false. They wouldn't: with that body, six of them are reported false.

### For the owner to decide
These are slow, but give the right answers.
1. **The demo's `Sheet.set` slows down when many formulas read one blank cell.** Give 40,000 cells a
   formula that reads `rate`, and then set each of them again, still reading `rate`. That took 36 s
   if `rate` had never been set, and 25 ms if it had. Half as many took 8 s, so it's quadratic. The
   demo's own `main` never gets there, but README.md offers it as a start, and doesn't warn of this.
2. **Backward edges that arrive one at a time are quadratic,** as README.md warns. Putting 40,000
   Text nodes at the front of a chain, adding each node and then its edge, took 41 s by single
   calls, and 140 s with a batch for each node. A batch only helps if it holds all the edges.
3. **A backward edge pays for every edge of the nodes that it searches,** as README.md says, even
   those that lead outside its ends. Swapping two neighbors back and forth 500 times took 1 ms when
   one of them had 1,000 later dependents, and 0.84 s when it had a million.

## 2027-01-06, at 00aa09f
A second review, which looked where the first didn't. No bug was found in the package.

### What was tried
- Every graph on five nodes with no edge from a node to itself, with its backward edges added by one
  batch. Exactly 29,281 of the 1,048,576 were accepted, which is the known number of acyclic ones.
- Every batch of three changes among five nodes, on each of the 64 graphs of four nodes in a fixed
  order: 13.8 million in all. Also 60,000 random batches with a few changes in several parts of a
  graph of 300 to 10,000 nodes. A new model checked each answer, what moved, and that cycles were
  shortest. Nothing differed or panicked.
- An order that had had 4.4 billion nodes added and removed. It still listed and reordered rightly.
- JavaScript and Wasm builds of a caller. They gave the native build's orders for 400 batches, and
  handled a chain of 300,000 nodes. The ticket's case 6 took 1.4 s and 0.25 s.
- Keys in patterns that might hash badly, a node of 8 MB, a key function that holds a large Map, and
  a graph that shrank from a million nodes to five. None was slow, except that a cycle copies its
  nodes, so a refusal through the large one took 2 ms. Formulas with up to 200 inputs cost one to
  three times the single calls on average.
- Copies and Frozen snapshots of an order, and 1,000 tasks that each added one edge of a ring to a
  shared order. Just one was refused.
- Releases of importing programs: with a node whose fields are private, under `must only panic
  explicitly`, and with claims of their own. All passed. As README.md warns, `must not panic` is
  refused, and so are claims with a key that can overflow.
- 100,000 random edits of the demo's sheet, against a plain evaluator. Every value matched.

### For the owner to decide
1. **An importer's own claims are slow to prove.** A release with one short claim about `add_edge`
   and one about `apply`, keyed by `(row, column)`, took about 3 minutes on a busy machine, since it
   proved the package again for those types. One with no claims took 5 s. With the key
   `row * 1000 + column`, the rejection took 7 minutes. README.md doesn't mention the wait.
2. **The demo's `recalculate` panics if a sum doesn't fit an Int.** Make each of 64 cells 1 plus all
   the cells before it, and it stops with an overflow. The demo reads no input, so this only
   matters to someone who starts from it.
