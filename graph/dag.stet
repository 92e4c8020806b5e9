// A directed acyclic graph of numbered vertices, kept in topological order by the algorithm of
// Pearce and Kelly, "A Dynamic Topological Sort Algorithm for Directed Acyclic Graphs" (2006).

part dag_lemmas

import ./edge { Edge }
import ./reorder { reorder, share_ranks }
import ./search { search }
import ./stretch { Stretch, join, stretch_at }
import ./terms {
  are_distinct, are_mirrored, grows_from, is_closed, is_link, is_path, is_spanned, lies_between,
  moves_only_between, point_forward, stay_in_range,
}

// A vertex with a lower rank comes earlier. Ranks may have gaps, so a vertex can join either end of
// the order without disturbing the others.
pub type Dag {
  pub readonly ranks: List<Int> = [],
  pub readonly successors: List<Set<Size>> = [],
  pub readonly predecessors: List<Set<Size>> = [],

  // How many times a vertex has been placed. Every rank is between -placements and placements.
  pub readonly placements: Int = 0,

  // How many edges each vertex has lost since its sets last gave back their spare memory.
  losses: List<Int> = [],
}
  where successors.size == ranks.size
    and predecessors.size == ranks.size
    and losses.size == ranks.size
  claim stay_in_range(@successors) and stay_in_range(@predecessors)
  claim are_mirrored(@successors, @predecessors)
  claim are_distinct(@ranks)
  claim @placements >= 0 and every rank in @ranks { -@placements <= rank <= @placements }
  claim point_forward(@successors, @ranks)
  claim every pub method except [place] { @placements == old @placements }

// So few lost edges aren't worth shrinking a set for, since it would often just grow again.
const few_losses = 16

pub type End = first | last

// The existing edges that lead from a refused edge's target back to its source.
pub data Blocked { path: List<Size> }

pub fn Dag.new() -> Dag {
  claim result.ranks.size == 0 and result.placements == 0

  Dag {}
}

pub fn Dag.has_edge(self, from: Size, to: Size) -> Bool {
  require from < @ranks.size

  @successors[from].has(to)
}

// This file's smallest helpers are inline, so that they add nothing to a call's work.

pub inline fn Dag.has_successors(self, vertex: Size) -> Bool {
  require vertex < @ranks.size

  not @successors[vertex].is_empty()
}

// Lists the vertices that this one has an edge to.
pub inline fn Dag.successors_of(self, vertex: Size) -> List<Size> {
  require vertex < @ranks.size
  claim result.all_distinct(target => target)
  claim every target: Size { result.has(target) == @links(vertex, target) }

  @successors[vertex].keys()
}

// Lists the vertices that have an edge to this one.
pub inline fn Dag.predecessors_of(self, vertex: Size) -> List<Size> {
  require vertex < @ranks.size
  claim result.all_distinct(source => source)
  claim every source: Size { result.has(source) == @links(source, vertex) }

  @predecessors[vertex].keys()
}

fn Dag.is_isolated(self, vertex: Size) -> Bool {
  claim if vertex < @ranks.size
      and every other: Size { not @links(vertex, other) and not @links(other, vertex) } {
    result
  }

  vertex < @ranks.size and @successors[vertex].is_empty() and @predecessors[vertex].is_empty()
}

// Puts a vertex that has no edges at one end of the order. It may be the next new vertex.
pub fn Dag.place(edit self, vertex: Size, end: End) {
  require vertex == @ranks.size or @is_isolated(vertex)
  claim @ranks.size == max(old @ranks.size, vertex + 1) and @placements == old @placements + 1
  claim every a: Size, b: Size { @links(a, b) == (old self).links(a, b) }

  claim every other in 0..old @ranks.size {
    other == vertex
      or (@ranks[other] == (old @ranks)[other]
        and (@ranks[vertex] < @ranks[other]) == (end is :first))
  }

  rank = @new_rank(end, 0)
  @placements = @placements_after(1)
  if vertex < @ranks.size {
    @ranks[vertex] = rank
  } else {
    @ranks.push(rank)
    @successors.push(Set())
    @predecessors.push(Set())
    @losses.push(0)
  }
}

// Returns the rank that place would give a vertex at this end, if so many others were placed first.
// A draft asks this too, since it has to foresee the order that its new vertices will be placed in.
pub inline fn Dag.new_rank(self, end: End, earlier: Size) -> Int {
  count = @placements_after(earlier + 1)
  if end is :first { -count } else { count }
}

inline fn Dag.placements_after(self, more: Int) -> Int {
  @placements.checked_add(more) else out_of_ranks()
}

// Adding a node every nanosecond would take 292 years to get here.
pub fn out_of_ranks() -> never { panic("2^63 nodes have been added to one order") }

// Returns false if the edge was already there.
pub fn Dag.add_edge(edit self, from: Size, to: Size) -> Bool fails Blocked {
  require from < @ranks.size, to < @ranks.size
  claim terminates
  claim if fails { identical(self, old self) }
  claim if fails Blocked { path } { is_path(@successors, path, to, from) }
  claim if succeeds { result == not (old self).links(from, to) }
  claim if succeeds {
    every a: Size, b: Size {
      @links(a, b) == ((old self).links(a, b) or (a == from and b == to))
    }
  }

  claim if (old @ranks)[from] < (old @ranks)[to] { succeeds and @ranks == old @ranks }
  claim moves_only_between(old @ranks, @ranks, from, to)

  // Only a backward edge searches, once from each end, and never past the other.
  claim search.search.calls.size <= 2
  claim before search(links, ranks, start, goal) {
    ranks == old @ranks
      and (identical(links, old @successors) or identical(links, old @predecessors))
      and (old @ranks)[from] >= (old @ranks)[to]
      and ((start, goal) == (to, from) or (start, goal) == (from, to))
  }

  if @ranks[from] >= @ranks[to] { @move_ahead(from, to) }
  @predecessors[to].add(from)
  @successors[from].add(to)
}

// Moves from, and what leads to it, ahead of to, and what that leads to.
fn Dag.move_ahead(edit self, from: Size, to: Size) fails Blocked {
  require from < @ranks.size, to < @ranks.size, @ranks[from] >= @ranks[to]
  claim terminates
  claim if fails { identical(self, old self) }
  claim if fails Blocked { path } { is_path(@successors, path, to, from) }
  claim identical(@successors, old @successors) and identical(@predecessors, old @predecessors)
  claim moves_only_between(old @ranks, @ranks, from, to)
  claim if succeeds { @ranks[from] < @ranks[to] }

  late = match search(@successors, @ranks, to, from) {
    :path(path) => fail Blocked { path }
    :region(region) => region
  }

  backward = search(@predecessors, @ranks, from, to)
  proof if backward is :path(path) { no_way_back(self, late, path, from, to) }

  // This shows that the panic can't happen.
  prove backward is :region(_)
  :region(early) = backward else { panic("the forward search would have found this path") }

  proof regions_are_apart(self, early, late, from, to, early.size)

  // An edge that enters early, or leaves late, has its other end outside the stretch that moves.
  prove every a: Size, b: Size {
    if @links(a, b) and early.has(b) and not early.has(a) { @ranks[a] < @ranks[to] }
  }

  prove every a: Size, b: Size {
    if @links(a, b) and late.has(a) and not late.has(b) { @ranks[b] > @ranks[from] }
  }

  reorder(edit @ranks, early, late)
  prove moves_only_between(old @ranks, @ranks, from, to)
}

// Takes the order that arrange proposed for a batch, and adds the batch's edges with no search. The
// movers are the vertices that trade ranks, in their new order. That order isn't trusted: this
// panics if it breaks a rule.
pub fn Dag.adopt_proposal(edit self, edges: [Edge], movers: [Size]) {
  claim @ranks.size == old @ranks.size
  claim every a: Size, b: Size {
    @links(a, b) == ((old self).links(a, b) or edges.has((a, b)))
  }

  // Two vertices only change places if each is between the ends of a backward edge.
  claim every a in 0..@ranks.size {
    every b in 0..@ranks.size {
      if (old @ranks)[a] < (old @ranks)[b] and @ranks[a] >= @ranks[b] {
        is_spanned(old @ranks, edges, (old @ranks)[a])
          and is_spanned(old @ranks, edges, (old @ranks)[b])
      }
    }
  }

  @move_or_panic(movers, @stretches_of(edges))
  spec moved = @ranks
  for at, (from, to) in edges {
    invariant @ranks == moved and @placements == old @placements
    invariant every a: Size, b: Size {
      @links(a, b) == ((old self).links(a, b) or edges[..at].has((a, b)))
    }

    if @ranks[from] >= @ranks[to] { bad_order() }
    @predecessors[to].add(from)
    @successors[from].add(to)
  }
}

// Lists the parts of the order that lie between the ends of backward edges. This is part of the
// check on arrange, so it doesn't share is_backward with it. Unlike that, it leaves out an edge
// from a vertex to itself, which gives nothing a reason to move, and which its caller panics on.
fn Dag.stretches_of(self, edges: [Edge]) -> List<Stretch> {
  claim every stretch in result {
    every rank: Int {
      if stretch.has(rank) { is_spanned(@ranks, edges, rank) }
    }
  }

  var spans = List<Stretch>()
  for (from, to) in edges {
    if @ranks[from] > @ranks[to] { spans.push(Stretch { low: @ranks[to], high: @ranks[from] }) }
  }

  join(spans)
}

// Puts these vertices in this order, using the ranks that they already hold. It panics if one is
// listed twice, leaves its stretch or passes a neighbor.
fn Dag.move_or_panic(edit self, movers: [Size], stretches: [Stretch]) {
  claim identical(@successors, old @successors) and @placements == old @placements
  claim every vertex in 0..@ranks.size {
    @ranks[vertex] == (old @ranks)[vertex] or any stretch in stretches {
      stretch.has((old @ranks)[vertex]) and stretch.has(@ranks[vertex])
    }
  }

  were = movers.map(vertex => @ranks[vertex])
  if not share_ranks(edit @ranks, movers) { bad_order() }
  for at, vertex in movers {
    (was, rank) = (were[at], @ranks[vertex])
    if not (stretch_at(stretches, was) is some(stretch) and stretch.has(rank)) { bad_order() }

    // A vertex can only have passed neighbors on the side that it moved toward. The search that
    // moved it looked at those too, while there may be any number on the other side.
    if rank > was and @successors[vertex].any(next => @ranks[next] <= rank) { bad_order() }
    if rank < was and @predecessors[vertex].any(next => @ranks[next] >= rank) { bad_order() }
  }
}

fn bad_order() -> never { panic("the order that was found for a batch breaks a rule") }

// Returns false if there was no such edge.
pub fn Dag.remove_edge(edit self, from: Size, to: Size) -> Bool {
  require from < @ranks.size, to < @ranks.size
  claim result == (old self).links(from, to) and @ranks == old @ranks
  claim every a: Size, b: Size {
    @links(a, b) == ((old self).links(a, b) and not (a == from and b == to))
  }

  if not @has_edge(from, to) { return false }
  @successors[from].swap_remove(to)
  @predecessors[to].swap_remove(from)
  @note_loss(from)
  @note_loss(to)
  true
}

// Removes every edge into or out of a vertex.
pub fn Dag.isolate(edit self, vertex: Size) {
  require vertex < @ranks.size
  claim @ranks == old @ranks
  claim every a: Size, b: Size {
    @links(a, b) == ((old self).links(a, b) and a != vertex and b != vertex)
  }

  targets = replace(edit @successors[vertex], Set())
  sources = replace(edit @predecessors[vertex], Set())
  unlink(edit @predecessors, targets, vertex)
  unlink(edit @successors, sources, vertex)
  for target in targets { @note_loss(target) }
  for source in sources { @note_loss(source) }
}

// A set keeps its memory as it empties, so it's shrunk once its vertex has lost more edges than it
// still has. Waiting that long spreads the cost of shrinking over those removals.
fn Dag.note_loss(edit self, vertex: Size) {
  require vertex < @ranks.size
  claim @ranks == old @ranks
  claim every a: Size, b: Size { @links(a, b) == (old self).links(a, b) }

  if @losses[vertex] < max(@successors[vertex].size + @predecessors[vertex].size, few_losses) {
    @losses[vertex] += 1
  } else {
    @successors[vertex].shrink_to_fit()
    @predecessors[vertex].shrink_to_fit()
    @losses[vertex] = 0
  }
}

// Removes the link that each of the neighbors has to a vertex.
fn unlink(edit links: [Set<Size>], neighbors: Set<Size>, vertex: Size) {
  claim every a in 0..links.size {
    every b: Size {
      links[a].has(b) == ((old links)[a].has(b) and not (b == vertex and neighbors.has(a)))
    }
  }

  for neighbor in neighbors {
    invariant every a in 0..links.size {
      every b: Size {
        links[a].has(b)
          == ((old links)[a].has(b) and not (b == vertex and neighbors.has(a) and not _rest.has(a)))
      }
    }

    links[neighbor].swap_remove(vertex)
  }
}

pub spec fn Dag.links(self, from: Size, to: Size) -> Bool { is_link(@successors, from, to) }
