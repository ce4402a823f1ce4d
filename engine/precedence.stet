// Accepted requests as edges between siblings, and the search for a chain of them.

part proofs/precedence

// Says that `from` comes before `to`, because of the demand with this number.
pub data Edge { from: Size, to: Size, demand: Size }

pub type Precedence {
  pub readonly outgoing: List<List<Edge>>,

  // The last search that reached each node, so that a search needn't clear what the last one left.
  pub readonly last_search: List<Size>,
  pub readonly search_count: Size = 0,
}
  claim every node, edges in @outgoing {
    every edge in edges { edge.from == node and edge.to < @outgoing.size }
  }
  claim @last_search.size == @outgoing.size
  claim every search in @last_search { search <= @search_count }

// A step of a search. `previous` is where the step before it is in the search's queue.
data Step { edge: Edge, previous: Size? }

pub fn Precedence.new(node_count: Size) -> Precedence {
  claim result.outgoing.size == node_count and result.search_count == 0
  claim every edge: Edge { not result.has(edge) }

  Precedence { outgoing: List.filled(node_count, []), last_search: List.filled(node_count, 0) }
}

pub fn Precedence.add(edit self, edge: Edge) {
  proved require edge.from < @outgoing.size and edge.to < @outgoing.size

  claim @outgoing.size == old @outgoing.size and @search_count == old @search_count
  claim every other: Edge { @has(other) == (other == edge or (old self).has(other)) }

  @outgoing[edge.from].push(edge)
}

// Returns a path with the fewest edges from `start` to `goal`, if there's any.
pub fn Precedence.find_chain(edit self, start: Size, goal: Size) -> List<Edge>? {
  proved require start < @outgoing.size and goal < @outgoing.size and start != goal
  proved require @search_count < Size.largest()

  claim never panics
  claim @outgoing == old @outgoing and @search_count == old @search_count + 1
  claim if result is some(chain) {
    @has_path(chain, start, goal) and every other: List<Edge> {
      if @has_path(other, start, goal) { chain.size <= other.size }
    }
  }

  claim if result is none { @has_cut_off(start, goal) }

  @search_count += 1
  @last_search[start] = @search_count
  var queue = List<Step>(), node = start, previous: Size? = none, next: Size = 0

  // For each node that's been reached: how many were before it, and how far it is from the start.
  spec var turns = List.filled(@outgoing.size, 0)
  spec var distances = List.filled(@outgoing.size, 0)
  loop {
    decreases @outgoing.size - next
    invariant queue.size + @last_search.count(search => search != @search_count) < @outgoing.size

    for at, edge in @outgoing[node] {
      invariant queue.size + @last_search.count(search => search != @search_count) < @outgoing.size
      invariant is_search(queue, start) and every step in queue { @has(step.edge) }
      invariant leads_to(queue, start, previous, node)
      invariant @was_reached(node) and not @was_reached(goal) and turns[node] == next
      invariant @has_reached_just(queue, start, turns)
      invariant counts_steps(queue, start, distances)
      invariant @is_breadth_first(turns, distances, node)
      invariant every done in 0..at { @was_reached(@outgoing[node][done].to) }

      if @last_search[edge.to] == @search_count { continue }
      prove every other: List<Edge> {
        if @has_path(other, start, edge.to) { other.size > distances[node] }
      } by {
        if other.size <= distances[node] {
          near_nodes_are_reached(self, turns, distances, node, other, other.size - 1)
        }
      }

      @last_search[edge.to] = @search_count
      queue.push(Step { edge, previous })
      spec turns[edge.to] = queue.size
      spec distances[edge.to] = distances[node] + 1
      if edge.to == goal {
        chain = path_to_last(queue, proof_only(start))
        proof distance_is_length(distances, chain, chain.size - 1)
        return chain
      }
    }

    if next == queue.size { return none }
    (node, previous) = (queue[next].edge.to, next)
    next += 1
  }
}

fn path_to_last(queue: [Step], start: ProofOnly<Size>) -> List<Edge> {
  proved require queue.size > 0 and is_search(queue, start)

  claim is_path(result, start, queue[queue.size - 1].edge.to)
  claim every edge in result {
    any step in queue { step.edge == edge }
  }

  var at: Size = queue.size - 1, path: List<Edge> = [queue[at].edge]
  while queue[at].previous is some(previous) {
    decreases at
    invariant path[0] == queue[queue.size - 1].edge and path[path.size - 1] == queue[at].edge

    at = previous
    path.push(queue[at].edge)
  }

  path.reversed()
}

pub spec fn Precedence.has(self, edge: Edge) -> Bool {
  edge.from < @outgoing.size and @outgoing[edge.from].has(edge)
}

pub spec fn Precedence.has_path(self, edges: [Edge], start: Int, goal: Int) -> Bool {
  is_path(edges, start, goal) and every edge in edges { @has(edge) }
}

// Whether the latest search got to this node.
pub spec fn Precedence.was_reached(self, node: Int) -> Bool {
  0 <= node < @last_search.size and @last_search[node] == @search_count
}

// The latest search has reached all that `start` leads to, and not the goal.
pub spec fn Precedence.has_cut_off(self, start: Int, goal: Int) -> Bool {
  @was_reached(start) and not @was_reached(goal) and every edge: Edge {
    if @has(edge) and @was_reached(edge.from) { @was_reached(edge.to) }
  }
}

// Edges form no cycle just if the nodes can be ranked so that every edge leads upward.
pub spec data Ranking { ranks: List<Int> }

pub spec fn has_no_cycle(node_count: Int, edges: [Edge]) -> Bool {
  any ranking: Ranking { ranking.fits(node_count, edges) }
}

pub spec fn Ranking.fits(self, node_count: Int, edges: [Edge]) -> Bool {
  @ranks.size == node_count and (every rank in @ranks { rank >= 0 }) and every edge in edges {
    edge.from < node_count and edge.to < node_count and @ranks[edge.from] < @ranks[edge.to]
  }
}

pub spec fn is_path(edges: [Edge], start: Int, goal: Int) -> Bool {
  edges.size > 0
    and edges[0].from == start
    and edges[edges.size - 1].to == goal
    and every at in 1..edges.size { edges[at - 1].to == edges[at].from }
}

// Each step sets out from where an earlier one arrived, or from the start.
spec fn is_search(queue: [Step], start: Int) -> Bool {
  every at, step in queue {
    leads_to(queue, start, step.previous, step.edge.from)
      and if step.previous is some(previous) { previous < at }
  }
}

spec fn leads_to(queue: [Step], start: Int, step: Size?, node: Int) -> Bool {
  if step is some(at) { at < queue.size and queue[at].edge.to == node } else { node == start }
}
