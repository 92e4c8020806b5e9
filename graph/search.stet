// The search of the Pearce-Kelly algorithm, which never leaves the part of the order that lies
// between two vertices.
//
// This is the single calls' search. It reads the graph's own sets and ranks, which keeps it fast
// and lets it be proved in full. A batch has Layout.search, since its edges aren't in the graph
// yet.
//
// The two have to pick the same of several shortest paths, so that a batch of one edge is refused
// with the single call's cycle. So each goes breadth first, takes neighbors in their set's order,
// and keeps the first way that it finds to a vertex. tests/batch_model.tests compares them.

import ./terms { grows_from, is_between, is_closed, is_link, is_path, lies_between }

// A path runs from the start to the goal. If there is none, the region has every vertex that the
// search reached, beginning with the start.
pub type Found = path(List<Size>) | region(List<Size>)

// Follows links from start, through the vertices that are ranked between start and goal. It goes
// breadth first, so a path is as short as can be, and a long one needs no stack.
pub fn search(links: [Set<Size>], ranks: [Int], start: Size, goal: Size) -> Found {
  require links.size == ranks.size, start < links.size, goal < links.size
  claim terminates

  // Whatever it finds, it only visits vertices in that stretch of the order, and none twice.
  claim before visit(_, vertex) {
    is_between(ranks, vertex, start, goal) and visit(_, vertex) never returned _
  }

  claim if result is :path(path) { is_path(links, path, start, goal) }
  claim if result is :region(region) {
    grows_from(links, region, start)
      and not region.has(goal)
      and lies_between(ranks, region, start, goal)
      and is_closed(links, ranks, region, start, goal)
  }

  low = min(ranks[start], ranks[goal])
  high = max(ranks[start], ranks[goal])

  // The vertex queue[i] was first reached from the one at queue[parents[i]].
  var queue: List<Size> = [start], parents: List<Size> = [0], seen = Set.of(queue)

  // No vertex is queued twice, so the queue runs out before this range does.
  for at in 0..links.size {
    invariant at <= queue.size and is_tree(links, queue, parents) and queue[0] == start
    invariant lies_between(ranks, queue, start, goal)
    invariant every other: Size { seen.has(other) == queue.has(other) }
    invariant every i in 0..at {
      queue[i] != goal and has_seen_all(links[queue[i]], ranks, low, high, seen)
    }

    invariant every visit(_, visited) returned _ { queue[..at].has(visited) }

    if at == queue.size { break }
    vertex = queue[at]
    if vertex == goal { return :path(path_to(at, queue, parents)) }
    neighbors = visit(links, vertex)
    for next in neighbors {
      invariant every other in neighbors {
        if not _rest.has(other) and low <= ranks[other] <= high { seen.has(other) }
      }

      invariant at < queue.size and queue[at] == vertex
      invariant is_tree(links, queue, parents) and queue[0] == start
      invariant lies_between(ranks, queue, start, goal)
      invariant every other: Size { seen.has(other) == queue.has(other) }
      invariant every i in 0..at {
        queue[i] != goal and has_seen_all(links[queue[i]], ranks, low, high, seen)
      }

      invariant every visit(_, visited) returned _ { queue[..at + 1].has(visited) }

      if low <= ranks[next] <= high and seen.add(next) {
        queue.push(next)
        parents.push(at)
      }
    }
  }

  proof pigeonhole_in_range(queue, each => each, 0, links.size)
  :region(queue)
}

// A search reads links only through this function, so that its claim can name the visits.
fn visit(links: [Set<Size>], vertex: Size) -> read Set<Size> {
  require vertex < links.size

  links[vertex]
}

// Returns the vertices by which the search got from its start to queue[end].
fn path_to(end: Size, queue: [Size], parents: [Size]) -> List<Size> {
  require end < queue.size, parents.size == queue.size
  require every i in 1..parents.size { parents[i] < i }
  claim result.size > 0 and result[0] == queue[0] and result[result.size - 1] == queue[end]
  claim every vertex in result { queue.has(vertex) }
  claim every i in 1..result.size { is_parent(queue, parents, result[i - 1], result[i]) }

  var path: List<Size> = [queue[end]], at = end
  while at > 0 {
    invariant path[0] == queue[end] and path[path.size - 1] == queue[at]
    decreases at

    at = parents[at]
    path.push(queue[at])
  }

  path.reverse()
  path
}

spec fn is_parent(queue: [Size], parents: [Size], parent: Size, child: Size) -> Bool {
  any i in 1..min(queue.size, parents.size) {
    queue[i] == child and queue.get(parents[i]) == parent
  }
}

// The queue has no repeats, and each vertex in it is linked to from its parent.
spec fn is_tree(links: [Set<Size>], queue: [Size], parents: [Size]) -> Bool {
  queue.size > 0
    and parents.size == queue.size
    and queue.all_distinct(vertex => vertex)
    and (every vertex in queue { vertex < links.size })
    and every i in 1..queue.size {
      parents[i] < i and is_link(links, queue[parents[i]], queue[i])
    }
}

spec fn has_seen_all(
  vertices: Set<Size>,
  ranks: [Int],
  low: Int,
  high: Int,
  seen: Set<Size>,
) -> Bool {
  every vertex in vertices {
    if ranks.get(vertex) is some(rank) and low <= rank <= high { seen.has(vertex) }
  }
}
