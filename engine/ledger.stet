// The edges that have been accepted so far, and the test of whether a new one would close a cycle.
//
// An edge closes a cycle just if a search finds a path back from its end to its start. The levels
// keep that search short, and never change its verdict.

part proofs/ledger

import ./levels { Levels, paths_stay_open }
import ./paths {
  Direction, Edge, Ranking, finish_of, is_closed, is_path_before, is_shortest_path, start_of,
}
import ./precedence { Precedence, hops_are_no_later }
import ./search { Finder, Query }
import ./tree { Tree }
import ./walker { Walker, has_walked }

pub type Ledger {
  pub readonly edges: List<Edge>,
  pub readonly precedence: Precedence,
  pub readonly ranking: ProofOnly<Ranking>,

  // These are kept from one search or walk to the next, to make it quick.
  pub readonly levels: Levels,
  finder: Finder,
  walker: Walker,
}
  claim holds_just(@precedence, @edges)
  claim @levels.fit(@precedence) and @finder.fits(@precedence.outgoing.size)
  claim @walker.fits(@precedence)
  // The ranking is what shows that the edges form no cycle.
  claim @ranking.fits(@precedence.outgoing.size, @edges)

pub fn Ledger.new(node_count: Size) -> Ledger {
  claim result.edges.is_empty()
  claim result.precedence.outgoing.size == node_count and result.levels.search_count == 0

  Ledger {
    edges: [],
    precedence: Precedence.new(node_count),
    ranking: proof_only(Ranking { ranks: range_list(0, node_count) }),
    levels: Levels.new(node_count),
    finder: Finder.new(node_count),
    walker: Walker.new(node_count),
  }
}

// Accepts the edge, unless a path leads back from its end to its start. Then it returns such a
// path, with the fewest edges.
pub fn Ledger.accept_or_find_chain(edit self, edge: Edge) -> List<Edge>? {
  proved require edge.from < @precedence.outgoing.size and edge.to < @precedence.outgoing.size
  proved require edge.from != edge.to and @levels.search_count < Size.largest()
  proved require every each in @edges { each.turn <= edge.turn }

  claim never panics
  claim @precedence.outgoing.size == old @precedence.outgoing.size
  claim @levels.search_count == old @levels.search_count + 1
  claim @edges == if result is none { old @edges + [edge] } else { old @edges }
  claim if result is some(chain) {
    is_shortest_path(@edges, edge.turn + 1, chain, edge.to, edge.from)
  }

  (start, goal) = (edge.to, edge.from)
  ceiling = @levels.look_back(@precedence, start, goal)
  var cut_off = List<Size>()
  if @levels.is_open(start, ceiling) {
    query = Query { start, goal, last_turn: edge.turn, levels: @levels, ceiling }
    proof hops_are_no_later(@precedence, edge.turn)
    proof paths_stay_open(@levels, @precedence, start, goal, ceiling)
    match take @finder.find(@precedence, query) {
      :found(chain) => return chain
      :cut_off(nodes) => cut_off = nodes
    }
  }

  // There's no cycle. What the search went through is raised, so the new edge won't lead down.
  @ranking = proof_only(ranking_with(@ranking, @edges, edge, beyond(@levels, ceiling, cut_off)))
  @levels.raise(cut_off, ceiling)
  @precedence.add(edge)
  @edges.push(edge)
  none
}

// Returns a shortest path between the ends of this one, among the edges of demands before this
// turn.
pub fn Ledger.shorten(edit self, path: [Edge], turn: Size) -> List<Edge> {
  proved require is_path_before(@edges, turn, path, start_of(path), finish_of(path))
  proved require start_of(path) != finish_of(path) and @levels.search_count < Size.largest()

  claim never panics
  claim @is_unchanged_from(old self)
  claim is_shortest_path(@edges, turn, result, start_of(path), finish_of(path))

  (start, goal) = (path[0].from, path[path.size - 1].to)
  ceiling = @levels.by_node[goal] + 1
  query = Query { start, goal, last_turn: turn - 1, levels: @levels, ceiling }
  proof paths_stay_open(@levels, @precedence, start, goal, ceiling)
  prove query.allows(@precedence, path)
  match take @finder.find(@precedence, query) {
    :found(chain) => chain
    :cut_off(_) => panic("the path that was given will do")
  }
}

// Marks and returns `start`, and every node that a path puts on that side of it.
pub fn Ledger.walk(
  edit self,
  start: Size,
  direction: Direction,
  edit is_marked: List<Bool>,
) -> List<Size> {
  proved require start < @precedence.outgoing.size and is_marked.size == @precedence.outgoing.size
  proved require every mark in is_marked { not mark }

  claim never panics
  claim @is_unchanged_from(old self)
  claim has_walked(@precedence, start, direction, result, result.size, is_marked)

  @walker.walk(@precedence, start, direction, edit is_marked)
}

// Tells later searches that the node may have just gained many edges, by going first or last.
pub fn Ledger.note_fan(edit self, node: Size) {
  proved require node < @precedence.outgoing.size

  claim never panics
  claim @is_unchanged_from(old self)

  @finder.fans.note(@precedence, node)
}

pub fn Ledger.into_edges(take self) -> List<Edge> { @edges }

// The edges join siblings. Each search either added an edge or was the last of one of the first
// `count` demands, which is why the searches can be counted without overflow.
pub spec fn Ledger.suits(self, tree: Tree, count: Int) -> Bool {
  @precedence.outgoing.size == tree.parents.size
    and @levels.search_count <= @edges.size + count
    and count <= 1 << 48
    and every edge in @edges { tree.are_siblings(edge.from, edge.to) and edge.turn <= count }
}

// The edges are the same, and no more searches have been counted.
pub spec fn Ledger.is_unchanged_from(self, before: Ledger) -> Bool {
  @edges == before.edges
    and identical(@precedence, before.precedence)
    and @levels.search_count == before.levels.search_count
}

pub spec fn holds_just(precedence: Precedence, accepted: [Edge]) -> Bool {
  (every edge in accepted { precedence.has(edge) }) and every edge: Edge {
    if precedence.has(edge) { accepted.has(edge) }
  }
}
