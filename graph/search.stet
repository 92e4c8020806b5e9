// The search of the Pearce-Kelly algorithm, which never leaves the part of the order that lies
// between two vertices.

// A path runs from the start to the goal. If there is none, the region has every vertex that the
// search reached, beginning with the start.
pub type Found = path(List<Size>) | region(List<Size>)

// Follows links from start, through the vertices that are ranked between start and goal. It goes
// breadth first, so a path is as short as can be, and a long one needs no stack.
pub fn search(links: [Set<Size>], ranks: [Int], start: Size, goal: Size) -> Found {
  low = min(ranks[start], ranks[goal])
  high = max(ranks[start], ranks[goal])

  // The vertex queue[i] was first reached from the one at queue[parents[i]].
  var queue: List<Size> = [start], parents: List<Size> = [0], seen = Set.of(queue), at: Size = 0
  while at < queue.size {
    vertex = queue[at]
    if vertex == goal { return :path(path_to(at, queue, parents)) }
    for next in links[vertex] {
      if low <= ranks[next] <= high and seen.add(next) {
        queue.push(next)
        parents.push(at)
      }
    }

    at += 1
  }

  :region(queue)
}

// Returns the vertices by which the search got from its start to queue[end].
fn path_to(end: Size, queue: [Size], parents: [Size]) -> List<Size> {
  var path: List<Size> = [queue[end]], at = end
  while at > 0 {
    at = parents[at]
    path.push(queue[at])
  }

  path.reverse()
  path
}
