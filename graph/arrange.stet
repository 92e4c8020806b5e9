// Finds an order in which all of a draft's edges point forward, or else a cycle.
//
// There are two ways to turn the backward edges, and either can be far the slower. One at a time,
// they may search the same vertices over and over. All at once, they may search a long stretch that
// the single calls never would, because an early edge is refused, or happens to turn the later
// ones. So the two ways take turns, with about equal work, and the total is a few times that of the
// quicker.

import ./dag { Dag }
import ./draft { Draft }
import ./edge { Edge, is_backward }
import ./layout { Layout }
import ./stretch { Stretch, join, stretch_at }

// The source of a new edge, and then a shortest path from its target back to it.
pub data Circular { cycle: List<Size> }

// A backward edge that lies on a cycle.
data Stuck { edge: Edge }

// The vertices of a cycle. Any edge between two of them lies on a cycle too.
data Tangle { vertices: Set<Size> }

// Two searches come to an edge and its two ends once each, so with this much work for each new
// edge, a graph that's all new is sorted at the first try.
const work_per_edge = 6

// Returns the vertices that have to trade ranks, in their new order.
pub fn arrange(dag: Dag, draft: Draft) -> List<Size> fails Circular {
  claim if fails Circular { cycle } {
    cycle.size >= 2
      and draft.is_path(dag, cycle, cycle[0], cycle[0])
      and draft.added.has((cycle[0], cycle[1]))
  }

  // This uses the draft's ranks, so that a batch with no backward edge needn't build a layout.
  edges = draft.new_edges()
  backward = edges.filter(edge => is_backward(edge, vertex => draft.rank(dag, vertex)))
  if backward.is_empty() { return [] }

  var layout = Layout.new(dag, draft)
  turn(edit layout, backward, work_per_edge * edges.size) catch Stuck { edge } {
    fail Circular { cycle: [edge.0] + way_back(edit layout, edge, backward) }
  }

  layout.movers()
}

// Makes every edge point forward. No step of this turns a forward edge backward.
fn turn(edit layout: Layout, backward: [Edge], first_allowance: Int) fails Stuck {
  claim if fails Stuck { edge } { backward.has(edge) }

  // This is the work of turning edges one at a time. It about doubles from one try to the next.
  var spent = 0, next_try = 0
  for at, edge in backward {
    if spent >= next_try {
      allowance = first_allowance + spent
      if turn_all(edit layout, backward[at..], allowance) { return }
      next_try = spent + allowance
    }

    before = layout.work
    turn_one(edit layout, edge)
    spent += layout.work - before
  }
}

// Turns an edge as Dag.add_edge would.
fn turn_one(edit layout: Layout, edge: Edge) fails Stuck {
  if not layout.is_backward(edge) { return }
  (from, to) = edge
  span = layout.span(edge)
  late = layout.search([to], :downstream, span, from)
  if late.has(from) { fail Stuck { edge } }
  early = layout.search([from], :upstream, span)
  layout.propose(layout.in_order(early.keys()) + layout.in_order(late.keys()))
}

// Turns the edges with two searches of each stretch, or returns false once that takes more work
// than it's allowed. The stretches that it has finished stay done.
fn turn_all(edit layout: Layout, edges: [Edge], allowance: Int) -> Bool fails Stuck {
  claim if fails Stuck { edge } { edges.has(edge) }

  limit = layout.work + allowance
  backward = edges.filter(edge => layout.is_backward(edge))
  stretches = join(backward.map(edge => layout.span(edge)))
  for stretch, group in backward.group_by(edge => stretch_of(layout, edge, stretches)) {
    late = layout.search(group.map(edge => edge.1), :downstream, stretch, limit: limit)
    early = layout.search(group.map(edge => edge.0), :upstream, stretch, limit: limit)
    if layout.work > limit { return false }

    // As with one edge, what's only early moves toward the front, and what's only late toward the
    // back. What's both has no neighbor in the stretch that stays, so it may go anywhere between
    // them.
    front = layout.in_order(early.keys().filter(vertex => not late.has(vertex)))
    both = layout.in_order(early.keys().filter(vertex => late.has(vertex)))
    back = layout.in_order(late.keys().filter(vertex => not early.has(vertex)))
    middle = sorted(layout, both, stretch) catch Tangle { vertices } {
      edge = edges.first_where(
        each => layout.is_backward(each) and vertices.has(each.0) and vertices.has(each.1)
      )
      fail Stuck { edge: edge else panic("forward edges alone can't form a cycle") }
    }

    layout.propose(front + middle + back)
  }

  true
}

// Lists these vertices so that each comes after those that have an edge to it. It goes depth first,
// on a stack of its own.
fn sorted(layout: Layout, vertices: [Size], stretch: Stretch) -> List<Size> fails Tangle {
  var result = List<Size>(), unseen = Set.of(vertices), stack = vertices.reversed()

  // Each of these is waiting for the next, which has an edge to it.
  var waiting = Set<Size>()
  while stack.pop() is some(vertex) {
    decreases (unseen.size, stack.size)

    if waiting.swap_remove(vertex) {
      result.push(vertex)
    } else if unseen.swap_remove(vertex) {
      waiting.add(vertex)
      stack.push(vertex)
      for source in layout.neighbors(vertex, :upstream, stretch) {
        if waiting.position(source) is some(at) {
          fail Tangle { vertices: Set.of(waiting.keys()[at..]) }
        }

        stack.push(source)
      }
    }
  }

  result
}

// Returns a shortest path from a backward edge's target to its source, given that there is one.
fn way_back(edit layout: Layout, edge: Edge, backward: [Edge]) -> List<Size> {
  claim layout.draft.is_path(layout.dag, result, edge.1, edge.0)

  (from, to) = edge

  // Other backward edges may give a shorter way that strays from between these ends. But it can't
  // use one into its own start, so a formula's other inputs don't widen the search.
  others = backward.filter(other => other.1 != to and layout.is_backward(other))
  stretches = join((others + [edge]).map(each => layout.span(each)))
  stretch = stretch_of(layout, edge, stretches)
  layout.path(to, from, stretch) else panic("a cycle lies within one stretch")
}

fn stretch_of(layout: Layout, edge: Edge, stretches: [Stretch]) -> Stretch {
  stretch_at(stretches, layout.rank(edge.1)) else panic("the edge's own span was joined into one")
}
