// Edges between nodes, and what it means for them to form a path or a cycle.

part proofs/paths

// Says that `from` comes before `to`, because of the demand that has this turn.
pub data Edge { from: Size, to: Size, turn: Size }

// A way to go along the order: against the edges, or with them.
pub type Direction = earlier | later

// Where an edge starts and ends, if it's followed in this direction.
pub spec fn Edge.near_end(self, direction: Direction) -> Size {
  if direction is :earlier { @to } else { @from }
}

pub spec fn Edge.far_end(self, direction: Direction) -> Size {
  if direction is :earlier { @from } else { @to }
}

// A path that a claim can say exists, however long it is.
pub spec data Route { edges: List<Edge> }

pub spec fn is_path(edges: [Edge], start: Int, goal: Int) -> Bool {
  edges.size > 0
    and edges[0].from == start
    and edges[edges.size - 1].to == goal
    and every at in 1..edges.size { edges[at - 1].to == edges[at].from }
}

pub spec fn start_of(path: [Edge]) -> Size { path.first()?.from else 0 }
pub spec fn finish_of(path: [Edge]) -> Size { path.last()?.to else 0 }

// The path is made of edges that were accepted before this turn.
pub spec fn is_path_before(
  accepted: [Edge],
  turn: Int,
  path: [Edge],
  start: Int,
  goal: Int,
) -> Bool {
  is_path(path, start, goal) and every edge in path { edge.turn < turn and accepted.has(edge) }
}

// It's such a path, and none is shorter. This is all that the engine means by shortest.
pub spec fn is_shortest_path(
  accepted: [Edge],
  turn: Int,
  path: [Edge],
  start: Int,
  goal: Int,
) -> Bool {
  is_path_before(accepted, turn, path, start, goal) and every other: List<Edge> {
    if is_path_before(accepted, turn, other, start, goal) { path.size <= other.size }
  }
}

// The same two nodes have an accepted edge, of this demand or an earlier one.
pub spec fn is_granted(accepted: [Edge], edge: Edge) -> Bool {
  any own in accepted {
    own.from == edge.from and own.to == edge.to and own.turn <= edge.turn
  }
}

// Accepted edges of earlier demands lead back from the edge's end to its start.
pub spec fn is_blocked(accepted: [Edge], edge: Edge) -> Bool {
  any route: Route {
    is_path_before(accepted, edge.turn, route.edges, edge.to, edge.from)
  }
}

// Edges form no cycle just if the nodes can be ranked so that every edge leads upward.
pub spec data Ranking { ranks: List<Int> }

pub spec fn has_no_cycle(node_count: Int, edges: [Edge]) -> Bool {
  any ranking: Ranking { ranking.fits(node_count, edges) }
}

pub spec fn Ranking.fits(self, node_count: Int, edges: [Edge]) -> Bool {
  @ranks.size == node_count and (every rank in @ranks { rank >= 0 }) and every edge in edges {
    edge.from < node_count and edge.to < node_count and @ranks[edge.from] < @ranks[edge.to]
  }
}

pub spec fn is_part_of(edges: [Edge], accepted: [Edge]) -> Bool {
  every edge in edges { accepted.has(edge) }
}
