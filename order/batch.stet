// Works out what a list of changes would leave, without touching the order. The terms and lemmas
// that its claims use are in batch_lemmas.stet.

part of topo_order

// Every method has to be given the same order, as it was before the batch.
type Batch<Node: Owned + Copy, Id: Key + Owned + Copy> {
  draft: Draft = Draft.new(),

  // The node of each of the draft's new vertices, and the last of those vertices that each key had.
  new_nodes: List<Node> = [],
  new_vertices: Map<Id, Size> = Map(),

  // Whether any change had something to do, even if a later one undid it.
  has_effect: Bool = false,
  changes: ProofOnly<List<Change<Node>>> = proof_only([]),
}

fn Batch.of(order: TopoOrder<Node, Id>, changes: [Change<Node>]) -> Batch<Node, Id> {
  claim result.is_faithful(order) and identical(result.changes, changes)
  claim result.new_nodes.size <= 2 * changes.size
  claim result.has_effect
    == any at in 0..changes.size { order.would_take_effect(changes[..at], changes[at]) }

  var batch = Batch<Node, Id> {}
  for at, change in changes {
    invariant batch.is_faithful(order) and identical(batch.changes, changes[..at])
    invariant batch.new_nodes.size <= 2 * at
    invariant batch.has_effect
      == any i in 0..at { order.would_take_effect(changes[..i], changes[i]) }

    has_effect = match change {
      :add_node(node) => batch.add_node(order, node)
      :remove_node(node) => batch.remove_node(order, node)
      :add_edge(from, to) => batch.add_edge(order, from, to)
      :remove_edge(from, to) => batch.remove_edge(order, from, to)
    }

    if has_effect { batch.has_effect = true }
  }

  batch
}

fn Batch.vertex_of(self, order: TopoOrder<Node, Id>, node: Node) -> Size? {
  vertex = @new_vertices.get(order.table.key(node)) else try order.table.slot_of(node)
  if @draft.dropped.has(vertex) { none } else { vertex }
}

fn Batch.node_at(self, order: TopoOrder<Node, Id>, vertex: Size) -> Node {
  claim if @fits(order) and not @draft.dropped.has(vertex) {
    @vertex_of(order, result) == vertex and @holds(order, result)
  }

  first_new = order.graph.ranks.size
  if vertex < first_new { order.table.node_at(vertex) } else { @new_nodes[vertex - first_new] }
}

fn Batch.nodes_at(self, order: TopoOrder<Node, Id>, vertices: [Size]) -> List<Node> {
  claim result.size == vertices.size
  claim every i, node in result {
    if @fits(order) and not @draft.dropped.has(vertices[i]) {
      @vertex_of(order, node) == vertices[i] and @holds(order, node)
    }
  }

  vertices.map(vertex => @node_at(order, vertex))
}

// These four do what the single calls would, except that no edge is refused.

fn Batch.add_node(edit self, order: TopoOrder<Node, Id>, node: Node) -> Bool {
  spec is_valid = (old self).is_faithful(order)

  claim if is_valid { @fits(order) }
  claim if is_valid { @has_its_nodes(order) }
  claim if is_valid { @has_its_values(order) }
  claim if is_valid { @has_its_edges(order) }
  claim if is_valid { @has_its_order(order) }
  claim if is_valid { @was_asked(order) }
  claim identical(@changes, old @changes + [:add_node(node)])
  claim if is_valid {
    result == order.would_take_effect(old @changes, :add_node(node))
  }

  @changes = proof_only(@changes + [:add_node(node)])
  if @vertex_of(order, node) is not none { return false }
  _ = @insert(order, node, :last)
  true
}

fn Batch.remove_node(edit self, order: TopoOrder<Node, Id>, node: Node) -> Bool {
  spec is_valid = (old self).is_faithful(order)

  claim if is_valid { @fits(order) }
  claim if is_valid { @has_its_nodes(order) }
  claim if is_valid { @has_its_values(order) }
  claim if is_valid { @has_its_edges(order) }
  claim if is_valid { @has_its_order(order) }
  claim if is_valid { @was_asked(order) }
  claim identical(@changes, old @changes + [:remove_node(node)])
  claim if is_valid {
    result == order.would_take_effect(old @changes, :remove_node(node))
  }

  @changes = proof_only(@changes + [:remove_node(node)])
  @draft.drop_vertex(@vertex_of(order, node) else return false)
  true
}

fn Batch.add_edge(edit self, order: TopoOrder<Node, Id>, from: Node, to: Node) -> Bool {
  spec is_valid = (old self).is_faithful(order)

  claim if is_valid { @fits(order) }
  claim if is_valid { @has_its_nodes(order) }
  claim if is_valid { @has_its_values(order) }
  claim if is_valid { @has_its_edges(order) }
  claim if is_valid { @has_its_order(order) }
  claim if is_valid { @was_asked(order) }
  claim identical(@changes, old @changes + [:add_edge(from, to)])
  claim if is_valid {
    result == order.would_take_effect(old @changes, :add_edge(from, to))
  }

  @changes = proof_only(@changes + [:add_edge(from, to)])
  (source, target) = @add_ends(order, from, to)
  spec with_ends = self
  is_new = @draft.add_edge(order.graph, source, target)
  prove every a: Node { @vertex_of(order, a) == with_ends.vertex_of(order, a) }
  prove every a: Node, b: Node { @precedes(order, a, b) == with_ends.precedes(order, a, b) }
  prove if is_valid {
    with_ends.has_vertex(order, source) and with_ends.has_vertex(order, target)
  }

  prove if is_valid {
    every i: Size, j: Size {
      @draft.has_edge(order.graph, i, j)
        == (with_ends.draft.has_edge(order.graph, i, j) or (i == source and j == target))
    }
  }

  prove if is_valid {
    every a: Node {
      (@vertex_of(order, a) == source) == order.is_same(a, from)
        and (@vertex_of(order, a) == target) == order.is_same(a, to)
    }
  }

  prove if is_valid {
    every a: Node, b: Node {
      @has_edge(order, a, b)
        == (with_ends.has_edge(order, a, b) or (order.is_same(a, from) and order.is_same(b, to)))
    }
  }

  prove if is_valid { is_new == not (old self).has_edge(order, from, to) }
  prove if is_valid {
    every a: Node, b: Node {
      @has_edge(order, a, b)
        == ((old self).has_edge(order, a, b) or (order.is_same(a, from) and order.is_same(b, to)))
    }
  }

  prove if is_valid { @adds(order, @changes[@changes.size - 1], source, target) }
  prove if is_valid {
    every at, change in old @changes {
      every i: Size, j: Size {
        if (old self).adds(order, change, i, j) { @adds(order, @changes[at], i, j) }
      }
    }
  }

  is_new
}

fn Batch.remove_edge(edit self, order: TopoOrder<Node, Id>, from: Node, to: Node) -> Bool {
  spec is_valid = (old self).is_faithful(order)

  claim if is_valid { @fits(order) }
  claim if is_valid { @has_its_nodes(order) }
  claim if is_valid { @has_its_values(order) }
  claim if is_valid { @has_its_edges(order) }
  claim if is_valid { @has_its_order(order) }
  claim if is_valid { @was_asked(order) }
  claim identical(@changes, old @changes + [:remove_edge(from, to)])
  claim if is_valid {
    result == order.would_take_effect(old @changes, :remove_edge(from, to))
  }

  @changes = proof_only(@changes + [:remove_edge(from, to)])
  source = @vertex_of(order, from) else return false
  target = @vertex_of(order, to) else return false
  @draft.remove_edge(order.graph, source, target)
}

// Returns the vertices of an edge's ends, and adds either one that's new, where add_edge puts it.
fn Batch.add_ends(edit self, order: TopoOrder<Node, Id>, from: Node, to: Node) -> Edge {
  spec was = old self
  spec is_valid = was.fits(order)

  claim identical(@changes, was.changes) and @has_effect == was.has_effect
  claim identical(@draft.added, was.draft.added)
    and identical(@draft.cut, was.draft.cut)
    and identical(@draft.dropped, was.draft.dropped)
  claim if is_valid { @fits(order) }
  claim if is_valid {
    every a: Node {
      @vertex_of(order, a)
          == (if order.is_same(a, from) {
            some(result.0)
          } else if order.is_same(a, to) {
            some(result.1)
          } else {
            was.vertex_of(order, a)
          })
        and if was.has_node(order, a) { @vertex_of(order, a) == was.vertex_of(order, a) }
    }
  }

  claim if is_valid {
    @vertex_of(order, from) == result.0 and @vertex_of(order, to) == result.1
  }

  claim if is_valid {
    every a: Node {
      @holds(order, a)
        == if was.has_node(order, a) {
          was.holds(order, a)
        } else {
          identical(a, if order.is_same(a, from) { from } else { to })
        }
    }
  }

  claim if is_valid {
    every a: Node, b: Node { @has_edge(order, a, b) == was.has_edge(order, a, b) }
  }

  claim if is_valid {
    every a: Node, b: Node {
      if @has_node(order, a) and @has_node(order, b) {
        @precedes(order, a, b) == match (was.has_node(order, a), was.has_node(order, b)) {
          (true, true) => was.precedes(order, a, b)
          (true, false) => not was.has_node(order, to)
          (false, true) => was.has_node(order, to)
          (false, false) => order.is_same(a, from) and not order.is_same(b, from)
        }
      }
    }
  }

  source = @vertex_of(order, from)
    else @insert(order, from, if @vertex_of(order, to) is none { :last } else { :first })
  (source, @vertex_of(order, to) else @insert(order, to, :last))
}

fn Batch.insert(edit self, order: TopoOrder<Node, Id>, node: Node, end: End) -> Size {
  spec is_valid = (old self).fits(order) and (old self).vertex_of(order, node) is none

  claim if is_valid { @fits(order) }
  claim if is_valid {
    every a: Node {
      @vertex_of(order, a)
        == if order.is_same(a, node) { some(result) } else { (old self).vertex_of(order, a) }
    }
  }

  claim if is_valid {
    every a: Node {
      @holds(order, a) == ((old self).holds(order, a) or identical(a, node))
    }
  }

  claim if is_valid {
    every a: Node, b: Node { @has_edge(order, a, b) == (old self).has_edge(order, a, b) }
  }

  claim if is_valid {
    every a: Node, b: Node {
      @precedes(order, a, b)
        == ((old self).precedes(order, a, b)
          or if end is :first {
            order.is_same(a, node) and (old self).has_node(order, b)
          } else {
            (old self).has_node(order, a) and order.is_same(b, node)
          })
    }
  }

  vertex = @draft.add_vertex(order.graph, end)
  @new_nodes.push(node)
  @new_vertices[order.table.key(node)] = vertex
  vertex
}
