// The accepted edges, kept at both of their ends.

part proofs/precedence

import ./paths { Direction, Edge, Route, is_path }

// How many of a node's edges count as at hand, and as many. These too only affect the speed.
const hops_at_hand = 32
const many_hops = 128

// An edge as one of its ends sees it. `node` is the other end.
pub data Hop { node: Size, turn: Size }

pub type Precedence {
  pub readonly outgoing: List<List<Hop>>,
  pub readonly incoming: List<List<Hop>>,

  // For a node with many incoming edges, just the nodes that they come from. Each of many firsts
  // reads most of these, and that takes as long as their bytes take to load.
  predecessors: List<List<Size>>,

  // In each direction, the last turn that gave a node several edges in a row, as a request to be
  // first or last does.
  fans: List<[Size?; 2]>,
}
  claim @incoming.size == @outgoing.size
  claim @fans.size == @outgoing.size
  claim every node, hops in @outgoing {
    every hop in hops {
      hop.node < @outgoing.size and @incoming[hop.node].has(Hop { node, turn: hop.turn })
    }
  }
  claim every node, hops in @incoming {
    every hop in hops {
      hop.node < @outgoing.size and @outgoing[hop.node].has(Hop { node, turn: hop.turn })
    }
  }
  claim every hops in @outgoing { turns_never_fall(hops) }
  claim every hops in @incoming { turns_never_fall(hops) }
  claim @predecessors.size == @outgoing.size and every node, nodes in @predecessors {
    nodes.is_empty() or are_nodes_of(nodes, @incoming[node])
  }

pub fn Precedence.new(node_count: Size) -> Precedence {
  claim result.outgoing.size == node_count
  claim every edge: Edge { not result.has(edge) }

  Precedence {
    outgoing: List.filled(node_count, []),
    incoming: List.filled(node_count, []),
    predecessors: List.filled(node_count, []),
    fans: List.filled(node_count, [none, none]),
  }
}

// An edge between the two, if it's among the first few of either.
pub fn Precedence.edge_at_hand(self, from: Size, to: Size) -> Edge? {
  proved require from < @outgoing.size and to < @outgoing.size

  claim never panics
  claim if result is some(edge) { @has(edge) and edge.from == from and edge.to == to }

  // If either node has only a few, there's no need to read the other's.
  (out_count, in_count) = (@outgoing[from].size, @incoming[to].size)
  if out_count <= in_count or in_count > hops_at_hand {
    if among_first(@outgoing[from], to) is some(hop) { return edge_of(from, :later, hop) }
    if out_count <= hops_at_hand { return none }
  }

  edge_of(to, :earlier, try among_first(@incoming[to], from))
}

fn among_first(hops: [Hop], node: Size) -> Hop? {
  hops.first_items(hops_at_hand).last_where(hop => hop.node == node)
}

// The first edge that put another node on that side of this one.
pub fn Precedence.first_edge(self, node: Size, direction: Direction) -> Edge? {
  proved require node < @outgoing.size

  claim never panics
  claim match result {
    some(edge) => @has(edge) and edge.near_end(direction) == node
    none => every edge: Edge { not (@has(edge) and edge.near_end(direction) == node) }
  }

  edge_of(node, direction, try @hops(direction)[node].first())
}

// Marks and returns `start`, and every node that a path puts on that side of it. The caller clears
// the marks and keeps the list, so that a short walk is quick however many nodes there are.
pub fn Precedence.walk(
  self,
  start: Size,
  direction: Direction,
  edit is_marked: List<Bool>,
) -> List<Size> {
  proved require start < @outgoing.size and is_marked.size == @outgoing.size
  proved require every mark in is_marked { not mark }

  claim never panics
  claim @has_walked(start, direction, result, result.size, is_marked)

  is_marked[start] = true
  var seen: List<Size> = [start], next: Size = 0
  while next < seen.size {
    decreases @outgoing.size - next
    invariant seen.size + is_marked.count(mark => not mark) <= @outgoing.size
    invariant @has_walked(start, direction, seen, next, is_marked)

    neighbors = @neighbors(seen[next], direction)
    spec current = seen[next]
    spec hops = @hops(direction)[current]
    for at, node in neighbors {
      invariant @has_walked(start, direction, seen, next, is_marked)
      invariant every done in 0..at { is_marked[neighbors[done]] }

      if is_marked[node] { continue }
      proof neighbor_is_reached(self, start, direction, edge_of(current, direction, hops[at]))
      is_marked[node] = true
      seen.push(node)
    }

    next += 1
  }

  seen
}

fn Precedence.neighbors(self, node: Size, direction: Direction) -> List<Size> {
  proved require node < @outgoing.size

  claim never panics
  claim are_nodes_of(result, @hops(direction)[node])

  if direction is :earlier and not @predecessors[node].is_empty() { return @predecessors[node] }
  @hops(direction)[node].map(hop => hop.node)
}

// For each node, the edges that put others on that side of it, in the order in which they were
// added.
pub fn Precedence.hops(self, direction: Direction) -> [List<Hop>] {
  if direction is :earlier { @incoming } else { @outgoing }
}

pub fn edge_of(node: Size, direction: Direction, hop: Hop) -> Edge {
  match direction {
    :earlier => Edge { from: hop.node, to: node, turn: hop.turn }
    :later => Edge { from: node, to: hop.node, turn: hop.turn }
  }
}

// A node that's first or last has an edge for every sibling, and each drop against it would go
// through them all. They're in order, so this bisects them. If it misses one, that only affects the
// speed.
pub fn Precedence.shortcut(self, node: Size, direction: Direction, other: Size) -> Hop? {
  proved require node < @outgoing.size

  claim never panics
  claim if result is some(hop) { @hops(direction)[node].has(hop) and hop.node == other }

  turn = try @fans[node][Int(direction)]
  hops = @hops(direction)[node]
  found = try hops.get(hops.partition_point(hop => (hop.turn, hop.node) < (turn, other)))
  if found.node == other { found } else { none }
}

pub fn Precedence.add(edit self, edge: Edge) {
  proved require edge.from < @outgoing.size and edge.to < @outgoing.size
  proved require @has_none_after(edge.turn)

  claim never panics
  claim @outgoing.size == old @outgoing.size
  claim every other: Edge { @has(other) == (other == edge or (old self).has(other)) }

  Edge { from, to, turn } = edge
  proof hops_are_no_later(self, turn)
  if @outgoing[from].last()?.turn == turn { @fans[from][Int(Direction.later)] = turn }
  if @incoming[to].last()?.turn == turn { @fans[to][Int(Direction.earlier)] = turn }
  @outgoing[from].push(Hop { node: to, turn })

  // Blocks of another size are allocated apart from the outgoing ones. If the two are mixed, a long
  // search misses the cache, and takes half as long again.
  if @incoming[to].is_empty() { @incoming[to].reserve_exact(5) }
  @incoming[to].push(Hop { node: from, turn })
  if not @predecessors[to].is_empty() {
    @predecessors[to].push(from)
  } else if @incoming[to].size > many_hops {
    @predecessors[to] = @incoming[to].map(hop => hop.node)
  }
}

pub spec fn Precedence.has(self, edge: Edge) -> Bool {
  edge.from < @outgoing.size and @outgoing[edge.from].has(Hop { node: edge.to, turn: edge.turn })
}

pub spec fn Precedence.has_none_after(self, turn: Int) -> Bool {
  every edge: Edge {
    if @has(edge) { edge.turn <= turn }
  }
}

// The edges lead between two nodes, and were all there before this turn.
pub spec fn Precedence.can_shorten(self, path: [Edge], turn: Int) -> Bool {
  path.size > 0 and path[0].from != path[path.size - 1].to and @is_like(path, turn, path)
}

pub spec fn Precedence.is_like(self, path: [Edge], turn: Int, other: [Edge]) -> Bool {
  path.size > 0
    and @has_path(other, path[0].from, path[path.size - 1].to)
    and every edge in other { edge.turn < turn }
}

pub spec fn Precedence.is_shortened(self, path: [Edge], turn: Int, chain: [Edge]) -> Bool {
  @is_like(path, turn, chain) and every other: List<Edge> {
    if @is_like(path, turn, other) { chain.size <= other.size }
  }
}

pub spec fn Precedence.has_path(self, edges: [Edge], start: Int, goal: Int) -> Bool {
  is_path(edges, start, goal) and every edge in edges { @has(edge) }
}

pub spec fn Precedence.has_shortest_path(self, edges: [Edge], start: Int, goal: Int) -> Bool {
  @has_path(edges, start, goal) and every other: List<Edge> {
    if @has_path(other, start, goal) { edges.size <= other.size }
  }
}

// The route puts `node` on that side of `start`.
pub spec fn Precedence.has_route(
  self,
  route: Route,
  start: Int,
  direction: Direction,
  node: Int,
) -> Bool {
  if direction is :earlier {
    @has_path(route.edges, node, start)
  } else {
    @has_path(route.edges, start, node)
  }
}

pub spec fn Precedence.reaches(self, start: Int, direction: Direction, node: Int) -> Bool {
  any route: Route { @has_route(route, start, direction, node) }
}

// The marked nodes are those that have been seen, and the start reaches them. Every edge from the
// first `count` of them has been followed.
pub spec fn Precedence.has_walked(
  self,
  start: Size,
  direction: Direction,
  seen: [Size],
  count: Int,
  is_marked: [Bool],
) -> Bool {
  is_marked.size == @outgoing.size
    and start < is_marked.size
    and is_marked[start]
    and (every node, mark in is_marked {
      if mark { seen.has(node) }
    })
    and (every node in seen {
      node < is_marked.size
        and is_marked[node]
        and (node == start or @reaches(start, direction, node))
    })
    and every at, node in seen {
      every edge: Edge {
        if at < count and @has(edge) and edge.near_end(direction) == node {
          is_marked[edge.far_end(direction)]
        }
      }
    }
}
