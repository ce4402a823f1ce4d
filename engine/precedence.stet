// The accepted edges, kept at both of their ends.

part proofs/precedence

import ./paths { Direction, Edge, is_path }

// An edge as one of its ends sees it. `node` is the other end.
pub data Hop { node: Size, turn: Size }

pub type Precedence {
  pub readonly outgoing: List<List<Hop>>,
  pub readonly incoming: List<List<Hop>>,
}
  claim @incoming.size == @outgoing.size
  claim every node, hops in @outgoing {
    every hop in hops {
      hop.node < @outgoing.size and @incoming[hop.node].has(Hop { node, turn: hop.turn })
    }
  }
  claim every node, hops in @incoming {
    every hop in hops {
      hop.node < @outgoing.size and @outgoing[hop.node].has(Hop { node, turn: hop.turn })
    }
  }
  claim every hops in @outgoing { turns_never_fall(hops) }
  claim every hops in @incoming { turns_never_fall(hops) }

pub fn Precedence.new(node_count: Size) -> Precedence {
  claim result.outgoing.size == node_count
  claim every edge: Edge { not result.has(edge) }

  Precedence { outgoing: List.filled(node_count, []), incoming: List.filled(node_count, []) }
}

// The first edge that put another node on that side of this one.
pub fn Precedence.first_edge(self, node: Size, direction: Direction) -> Edge? {
  proved require node < @outgoing.size

  claim never panics
  claim match result {
    some(edge) => @has(edge) and edge.near_end(direction) == node
    none => every edge: Edge { not (@has(edge) and edge.near_end(direction) == node) }
  }

  edge_of(node, direction, try @hops(direction)[node].first())
}

// For each node, the edges that put others on that side of it, in the order in which they were
// added.
pub fn Precedence.hops(self, direction: Direction) -> [List<Hop>] {
  if direction is :earlier { @incoming } else { @outgoing }
}

pub fn edge_of(node: Size, direction: Direction, hop: Hop) -> Edge {
  match direction {
    :earlier => Edge { from: hop.node, to: node, turn: hop.turn }
    :later => Edge { from: node, to: hop.node, turn: hop.turn }
  }
}

pub fn Precedence.add(edit self, edge: Edge) {
  proved require edge.from < @outgoing.size and edge.to < @outgoing.size
  proved require @has_none_after(edge.turn)

  claim never panics
  claim @outgoing.size == old @outgoing.size
  claim every other: Edge { @has(other) == (other == edge or (old self).has(other)) }
  claim every node, hops in old @incoming { hops.is_prefix_of(@incoming[node]) }

  Edge { from, to, turn } = edge
  proof hops_are_no_later(self, turn)
  @outgoing[from].push(Hop { node: to, turn })

  // Blocks of another size are allocated apart from the outgoing ones. If the two are mixed, a long
  // search misses the cache, and takes half as long again.
  if @incoming[to].is_empty() { @incoming[to].reserve_exact(5) }
  @incoming[to].push(Hop { node: from, turn })
}

pub spec fn Precedence.has(self, edge: Edge) -> Bool {
  edge.from < @outgoing.size and @outgoing[edge.from].has(Hop { node: edge.to, turn: edge.turn })
}

pub spec fn Precedence.has_none_after(self, turn: Int) -> Bool {
  every edge: Edge {
    if @has(edge) { edge.turn <= turn }
  }
}

pub spec fn Precedence.has_path(self, edges: [Edge], start: Int, goal: Int) -> Bool {
  is_path(edges, start, goal) and every edge in edges { @has(edge) }
}

spec fn turns_never_fall(hops: [Hop]) -> Bool {
  every j in 0..hops.size {
    every i in 0..j { hops[i].turn <= hops[j].turn }
  }
}
