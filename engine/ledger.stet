// The edges that have been accepted so far.

import ./paths { Edge, Ranking, Route, is_path }
import ./precedence { Precedence }
import ./search { Finder }
import ./tree { Tree }

pub type Ledger {
  pub readonly edges: List<Edge>,
  pub readonly precedence: Precedence,
  pub readonly ranking: ProofOnly<Ranking>,
  finder: Finder,
}
  claim holds_just(@precedence, @edges)
  claim @finder.fits(@precedence.outgoing.size)
  // The ranking is what shows that the edges form no cycle.
  claim @ranking.fits(@precedence.outgoing.size, @edges)

pub fn Ledger.new(node_count: Size) -> Ledger {
  claim result.edges.is_empty()
  claim result.precedence.outgoing.size == node_count and result.precedence.search_count == 0

  Ledger {
    edges: [],
    precedence: Precedence.new(node_count),
    ranking: proof_only(Ranking { ranks: range_list(0, node_count) }),
    finder: Finder.new(node_count),
  }
}

// Accepts the edge, unless a path leads back from its end to its start. Then it returns such a
// path, with the fewest edges.
pub fn Ledger.accept_or_find_chain(edit self, edge: Edge) -> List<Edge>? {
  proved require edge.from < @precedence.outgoing.size and edge.to < @precedence.outgoing.size
  proved require edge.from != edge.to and @precedence.search_count < Size.largest()
  proved require every each in @edges { each.turn <= edge.turn }

  claim never panics
  claim @precedence.outgoing.size == old @precedence.outgoing.size
  claim @precedence.search_count == old @precedence.search_count + 1
  claim @edges == if result is none { old @edges + [edge] } else { old @edges }
  claim if result is some(chain) { @precedence.has_shortest_path(chain, edge.to, edge.from) }

  chain = @precedence.add_or_find_chain(edge, edit @finder)
  if chain is none {
    @ranking = proof_only(ranking_with(@ranking, @precedence, @edges, edge))
    @edges.push(edge)
  }

  chain
}

// Returns a shortest path between the ends of this one, among the edges of demands before this
// turn.
pub fn Ledger.shorten(edit self, path: [Edge], turn: Size) -> List<Edge> {
  proved require @precedence.can_shorten(path, turn)

  claim never panics
  claim @edges == old @edges and identical(@precedence, old @precedence)
  claim @precedence.is_shortened(path, turn, result)

  @precedence.shorten(path, turn, edit @finder)
}

pub fn Ledger.into_edges(take self) -> List<Edge> { @edges }

// The edges join siblings. Each search either added an edge or was the last of one of the first
// `count` demands, which is why the searches can be counted without overflow.
pub spec fn Ledger.suits(self, tree: Tree, count: Int) -> Bool {
  @precedence.outgoing.size == tree.parents.size
    and @precedence.search_count <= @edges.size + count
    and count <= 1 << 48
    and every edge in @edges { tree.are_siblings(edge.from, edge.to) and edge.turn <= count }
}

pub spec fn holds_just(precedence: Precedence, accepted: [Edge]) -> Bool {
  (every edge in accepted { precedence.has(edge) }) and every edge: Edge {
    if precedence.has(edge) { accepted.has(edge) }
  }
}

// The same two nodes have an accepted edge, of this demand or an earlier one.
pub spec fn is_granted(accepted: [Edge], edge: Edge) -> Bool {
  any own in accepted {
    own.from == edge.from and own.to == edge.to and own.turn <= edge.turn
  }
}

// Accepted edges of earlier demands lead back from the edge's end to its start.
pub spec fn is_blocked(accepted: [Edge], edge: Edge) -> Bool {
  any route: Route { blocks(accepted, route, edge) }
}

pub spec fn blocks(accepted: [Edge], route: Route, edge: Edge) -> Bool {
  is_path(route.edges, edge.to, edge.from)
    and every step in route.edges { step.turn < edge.turn and accepted.has(step) }
}

// Makes room for a new edge, by raising the ranks of the nodes that its search cut off.
spec fn ranking_with(
  ranking: Ranking,
  precedence: Precedence,
  accepted: [Edge],
  edge: Edge,
) -> Ranking {
  require ranking.fits(precedence.outgoing.size, accepted)
  require holds_just(precedence, accepted + [edge]) and precedence.has_cut_off(edge)

  claim result.fits(precedence.outgoing.size, accepted + [edge])

  rise = ranking.ranks[edge.from] + 1
  Ranking {
    ranks: range_list(0, ranking.ranks.size).map(node => {
      ranking.ranks[node] + if precedence.is_beyond(edge, node) { rise } else { 0 }
    }),
  }
}
