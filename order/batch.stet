// Works out what a list of changes would leave, without touching the order. The terms and lemmas
// that its claims use are in batch_lemmas.stet.

part of topo_order

// Every method has to be given the same order, as it was before the batch.
type Batch<Node: Owned + Copy, Id: Key + Owned + Copy> {
  draft: Draft = Draft.new(),

  // The node of each of the draft's new vertices, and the last of those vertices that each key had.
  new_nodes: List<Node> = [],
  new_vertices: Map<Id, Size> = Map(),

  // Whether any change had something to do, even if a later one undid it.
  has_effect: Bool = false,

  // The changes that it has made so far, for the claims to judge it by.
  changes: ProofOnly<List<Change<Node>>> = proof_only([]),
}

fn Batch.of(order: TopoOrder<Node, Id>, changes: [Change<Node>]) -> Batch<Node, Id> {
  claim result.is_faithful(order) and identical(result.changes, changes)
  claim result.new_nodes.size <= 2 * changes.size
  claim result.has_effect
    == any at in 0..changes.size { order.would_take_effect(changes[..at], changes[at]) }

  var batch = Batch<Node, Id> {}
  for at, change in changes {
    invariant batch.is_faithful(order) and identical(batch.changes, changes[..at])
    invariant batch.new_nodes.size <= 2 * at
    invariant batch.has_effect
      == any i in 0..at { order.would_take_effect(changes[..i], changes[i]) }

    if batch.make(order, change) { batch.has_effect = true }
  }

  batch
}

// Makes one more change, and returns false if it had nothing to do.
fn Batch.make(edit self, order: TopoOrder<Node, Id>, change: Change<Node>) -> Bool {
  spec is_valid = (old self).is_faithful(order)

  claim identical(@changes, old @changes + [change])
  claim if is_valid { result == order.would_take_effect(old @changes, change) }

  // The batch stays faithful. This repeats the parts of is_faithful, because the prover needs them
  // one at a time: as one claim, they take it minutes.
  claim if is_valid { @fits(order) }
  claim if is_valid { @has_its_nodes(order) }
  claim if is_valid { @has_its_values(order) }
  claim if is_valid { @has_its_edges(order) }
  claim if is_valid { @has_its_order(order) }
  claim if is_valid { @was_asked(order) }

  has_effect = match change {
    :add_node(node) => @add_node(order, node)
    :remove_node(node) => @remove_node(order, node)
    :add_edge(from, to) => @add_edge(order, from, to)
    :remove_edge(from, to) => @remove_edge(order, from, to)
  }

  @changes = proof_only(@changes + [change])
  proof if is_valid { edges_stay_asked(order, old self, self, change) }
  has_effect
}

// These four do what the single calls would, except that no edge is refused. They're inline, so
// that make's claims are proved from their bodies.

inline fn Batch.add_node(edit self, order: TopoOrder<Node, Id>, node: Node) -> Bool {
  if @vertex_of(order, node) is not none { return false }
  _ = @insert(order, node, :last)
  true
}

inline fn Batch.remove_node(edit self, order: TopoOrder<Node, Id>, node: Node) -> Bool {
  @draft.drop_vertex(@vertex_of(order, node) else return false)
  true
}

inline fn Batch.add_edge(edit self, order: TopoOrder<Node, Id>, from: Node, to: Node) -> Bool {
  (source, target) = @add_ends(order, from, to)
  spec with_ends = self
  is_new = @draft.add_edge(order.graph, source, target)
  proof if (old self).fits(order) {
    batch_gains_one_edge(order, with_ends, self, from, to, source, target)
  }

  is_new
}

inline fn Batch.remove_edge(edit self, order: TopoOrder<Node, Id>, from: Node, to: Node) -> Bool {
  source = @vertex_of(order, from) else return false
  target = @vertex_of(order, to) else return false
  @draft.remove_edge(order.graph, source, target)
}

// Returns the vertices of an edge's ends, and adds either one that's new, where add_edge puts it.
fn Batch.add_ends(edit self, order: TopoOrder<Node, Id>, from: Node, to: Node) -> Edge {
  spec was = old self
  spec is_valid = was.fits(order)

  // Nothing is removed, and no edge is added.
  claim identical(@changes, was.changes) and @has_effect == was.has_effect
  claim identical(@draft.added, was.draft.added)
    and identical(@draft.cut, was.draft.cut)
    and identical(@draft.dropped, was.draft.dropped)
  claim if is_valid { @fits(order) }

  // The ends have the vertices that are returned, and every node that had a vertex keeps it.
  claim if is_valid {
    every a: Node {
      @vertex_of(order, a)
          == (if order.is_same(a, from) {
            some(result.0)
          } else if order.is_same(a, to) {
            some(result.1)
          } else {
            was.vertex_of(order, a)
          })
        and if was.has_node(order, a) { @vertex_of(order, a) == was.vertex_of(order, a) }
    }
  }

  claim if is_valid {
    @vertex_of(order, from) == result.0 and @vertex_of(order, to) == result.1
  }

  // Only a new end's value is stored, and it brings no edges with it.
  claim if is_valid {
    every a: Node {
      @holds(order, a)
        == if was.has_node(order, a) {
          was.holds(order, a)
        } else {
          identical(a, if order.is_same(a, from) { from } else { to })
        }
    }
  }

  claim if is_valid {
    every a: Node, b: Node { @has_edge(order, a, b) == was.has_edge(order, a, b) }
  }

  // A new target goes last. A new source goes first, or just before a target that's new too.
  claim if is_valid {
    every a: Node, b: Node {
      if @has_node(order, a) and @has_node(order, b) {
        @precedes(order, a, b) == match (was.has_node(order, a), was.has_node(order, b)) {
          (true, true) => was.precedes(order, a, b)
          (true, false) => not was.has_node(order, to)
          (false, true) => was.has_node(order, to)
          (false, false) => order.is_same(a, from) and not order.is_same(b, from)
        }
      }
    }
  }

  source = @vertex_of(order, from)
    else @insert(order, from, if @vertex_of(order, to) is none { :last } else { :first })
  (source, @vertex_of(order, to) else @insert(order, to, :last))
}

// Gives a missing node a new vertex at one end of the order, with no edges, and returns that
// vertex.
fn Batch.insert(edit self, order: TopoOrder<Node, Id>, node: Node, end: End) -> Size {
  spec is_valid = (old self).fits(order) and (old self).vertex_of(order, node) is none

  claim if is_valid { @fits(order) }
  claim if is_valid {
    every a: Node {
      @vertex_of(order, a)
        == if order.is_same(a, node) { some(result) } else { (old self).vertex_of(order, a) }
    }
  }

  claim if is_valid {
    every a: Node {
      @holds(order, a) == ((old self).holds(order, a) or identical(a, node))
    }
  }

  claim if is_valid {
    every a: Node, b: Node { @has_edge(order, a, b) == (old self).has_edge(order, a, b) }
  }

  claim if is_valid {
    every a: Node, b: Node {
      @precedes(order, a, b)
        == ((old self).precedes(order, a, b)
          or if end is :first {
            order.is_same(a, node) and (old self).has_node(order, b)
          } else {
            (old self).has_node(order, a) and order.is_same(b, node)
          })
    }
  }

  vertex = @draft.add_vertex(order.graph, end)
  @new_nodes.push(node)
  @new_vertices[order.table.key(node)] = vertex
  vertex
}

// Returns the vertex that a node has after the changes so far, or none if it would be missing.
fn Batch.vertex_of(self, order: TopoOrder<Node, Id>, node: Node) -> Size? {
  vertex = @new_vertices.get(order.table.key(node)) else try order.table.slot_of(node)
  if @draft.dropped.has(vertex) { none } else { vertex }
}

fn Batch.node_at(self, order: TopoOrder<Node, Id>, vertex: Size) -> Node {
  claim if @fits(order) and not @draft.dropped.has(vertex) {
    @vertex_of(order, result) == vertex and @holds(order, result)
  }

  first_new = order.graph.ranks.size
  if vertex < first_new { order.table.node_at(vertex) } else { @new_nodes[vertex - first_new] }
}

fn Batch.nodes_at(self, order: TopoOrder<Node, Id>, vertices: [Size]) -> List<Node> {
  claim result.size == vertices.size
  claim every i, node in result {
    if @fits(order) and not @draft.dropped.has(vertices[i]) {
      @vertex_of(order, node) == vertices[i] and @holds(order, node)
    }
  }

  vertices.map(vertex => @node_at(order, vertex))
}
