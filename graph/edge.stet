// An edge between two numbered vertices.

// Its source, and then its target.
pub type Edge = (Size, Size)

// Says whether a batch would have to turn this edge, given each vertex's rank. An edge from a
// vertex to itself counts, so that the search finds its cycle.
pub inline fn is_backward(edge: Edge, rank_of: fn(Size) -> Int) -> Bool {
  rank_of(edge.0) >= rank_of(edge.1)
}
