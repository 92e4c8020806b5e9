// Works out what a list of changes would leave, and then makes just that difference.

part of topo_order

// Every method has to be given the same order, as it was before the batch.
type Batch<Node: Owned + Copy, Id: Key + Owned + Copy> {
  draft: Draft = Draft.new(),

  // The node of each of the draft's new vertices, and the last of those vertices that each key had.
  new_nodes: List<Node> = [],
  new_vertices: Map<Id, Size> = Map(),
}

fn Batch.vertex_of(self, order: TopoOrder<Node, Id>, node: Node) -> Size? {
  vertex = @new_vertices.get(order.table.key(node)) else try order.table.slot_of(node)
  if @draft.dropped.has(vertex) { none } else { vertex }
}

fn Batch.node_at(self, order: TopoOrder<Node, Id>, vertex: Size) -> Node {
  first_new = order.graph.ranks.size
  if vertex < first_new { order.table.node_at(vertex) } else { @new_nodes[vertex - first_new] }
}

// Does what the single call would, except that no edge is refused. It returns false if the change
// has nothing to do.
fn Batch.add(edit self, order: TopoOrder<Node, Id>, change: Change<Node>) -> Bool {
  match change {
    :add_node(node) => {
      if @vertex_of(order, node) is not none { return false }
      _ = @insert(order, node, :last)
      true
    }

    :remove_node(node) => {
      @draft.drop_vertex(@vertex_of(order, node) else return false)
      true
    }

    :add_edge(from, to) => {
      source = @vertex_of(order, from)
        else @insert(order, from, if @vertex_of(order, to) is none { :last } else { :first })
      target = @vertex_of(order, to) else @insert(order, to, :last)
      @draft.add_edge(order.graph, source, target)
    }

    :remove_edge(from, to) => {
      source = @vertex_of(order, from) else return false
      target = @vertex_of(order, to) else return false
      @draft.remove_edge(order.graph, source, target)
    }
  }
}

fn Batch.insert(edit self, order: TopoOrder<Node, Id>, node: Node, end: End) -> Size {
  vertex = @draft.add_vertex(order.graph, end)
  @new_nodes.push(node)
  @new_vertices[order.table.key(node)] = vertex
  vertex
}

// Removals come first, so that their slots can be reused, and their edges don't hold anything back.
fn TopoOrder.commit(edit self, batch: Batch<Node, Id>, movers: [Size]) {
  claim @table.has_keys_of(old @table)

  @remove_old(batch.draft)
  slots = @insert_new(batch)
  edges =
    batch.draft.new_edges().map(((from, to)) => (@slot_for(slots, from), @slot_for(slots, to)))
  @graph.add_edges(edges, movers.map(vertex => @slot_for(slots, vertex)))
}

fn TopoOrder.remove_old(edit self, draft: Draft) {
  claim @table.has_keys_of(old @table)

  for (from, to) in draft.cut { _ = @graph.remove_edge(from, to) }
  for vertex in draft.dropped {
    if vertex < @graph.ranks.size { @remove_node(@table.node_at(vertex)) }
  }
}

// Returns the slot that each new vertex was given, unless it was dropped.
fn TopoOrder.insert_new(edit self, batch: Batch<Node, Id>) -> Map<Size, Size> {
  claim @table.has_keys_of(old @table)

  first_new = @graph.ranks.size
  var slots = Map<Size, Size>()
  for at, node in batch.new_nodes {
    if not batch.draft.dropped.has(first_new + at) {
      slots[first_new + at] = @insert(node, batch.draft.ends[at])
    }
  }

  slots
}

// An old vertex is its own slot.
fn TopoOrder.slot_for(self, slots: Map<Size, Size>, vertex: Size) -> Size {
  slot = slots.get(vertex) else vertex
  if not @table.is_used(slot) { panic("the vertex's node is in the order") }
  slot
}
