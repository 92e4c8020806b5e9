// Finds an order in which all of a draft's edges point forward, or else a cycle.

import ./dag { Dag }
import ./draft { Draft, Edge }
import ./layout { Layout }
import ./stretch { join, stretch_at }

// The source of a new edge, and then a shortest path from its target back to it.
pub data Circular { source: Size, path: List<Size> }

// Returns the vertices that have to trade ranks, in their new order.
pub fn arrange(dag: Dag, draft: Draft) -> List<Size> fails Circular {
  backward = draft.new_edges().filter(((from, to)) => draft.rank(dag, from) >= draft.rank(dag, to))
  if backward.is_empty() { return [] }

  var layout = Layout.new(dag, draft)
  for edge in backward {
    if not turn_one(edit layout, edge) { fail cycle_from(layout, edge, backward) }
  }

  layout.movers()
}

// Makes an edge point forward as Dag.add_edge would, or returns false if that finds a way back. An
// edge that already points forward still does afterward.
fn turn_one(edit layout: Layout, edge: Edge) -> Bool {
  if not layout.is_backward(edge) { return true }
  (from, to) = edge
  span = layout.span(edge)
  late = layout.search([to], :downstream, span, from)
  if late.has(from) { return false }
  early = layout.search([from], :upstream, span)
  layout.rearrange(layout.in_order(early.keys()) + layout.in_order(late.keys()))
  true
}

// Returns a shortest cycle that begins with a backward edge, given that it lies on one.
fn cycle_from(layout: Layout, edge: Edge, backward: [Edge]) -> Circular {
  (from, to) = edge

  // Other backward edges may give a shorter way that strays from between these ends. But it can't
  // use one into its own start, so a formula's other inputs don't widen the search.
  others = backward.filter(other => other.1 != to and layout.is_backward(other))
  stretches = join((others + [edge]).map(each => layout.span(each)))
  stretch = stretch_at(stretches, layout.rank(to)) else panic("the edge's own span has its target")
  path = layout.path(to, from, stretch) else panic("a cycle lies within one stretch")
  Circular { source: from, path }
}
