// Accepted requests as edges between siblings, and the search for a chain of them.

// Says that `from` comes before `to`, because of the demand with this number.
pub data Edge { from: Size, to: Size, demand: Size }

pub type Precedence {
  pub readonly outgoing: List<List<Edge>>,

  // The last search that reached each node, so that a search needn't clear what the last one left.
  last_search: List<Size>,
  search_count: Size = 0,
}
  claim every node, edges in @outgoing {
    every edge in edges { edge.from == node }
  }

// A step of a search. `previous` is where the step before it is in the search's queue.
data Step { edge: Edge, previous: Size? }

pub fn Precedence.new(node_count: Size) -> Precedence {
  claim every edge: Edge { not result.has(edge) }

  Precedence { outgoing: List.filled(node_count, []), last_search: List.filled(node_count, 0) }
}

pub fn Precedence.add(edit self, edge: Edge) {
  claim every other: Edge { @has(other) == (other == edge or (old self).has(other)) }

  @outgoing[edge.from].push(edge)
}

// Returns a path with the fewest edges from `start` to `goal`, if there's any.
pub fn Precedence.find_chain(edit self, start: Size, goal: Size) -> List<Edge>? {
  claim @outgoing == old @outgoing
  claim if result is some(chain) {
    is_path(chain, start, goal) and every edge in chain { @has(edge) }
  }

  @search_count += 1
  var queue = List<Step>(), node = start, previous: Size? = none, next: Size = 0
  loop {
    invariant is_search(queue, start) and every step in queue { @has(step.edge) }

    for edge in @outgoing[node] {
      invariant leads_to(queue, start, previous, node)

      if @last_search[edge.to] == @search_count { continue }
      @last_search[edge.to] = @search_count
      queue.push(Step { edge, previous })
      if edge.to == goal { return path_to_last(queue, proof_only(start)) }
    }

    if next == queue.size { return none }
    (node, previous) = (queue[next].edge.to, next)
    next += 1
  }
}

fn path_to_last(queue: [Step], start: ProofOnly<Size>) -> List<Edge> {
  proved require queue.size > 0 and is_search(queue, start)

  claim is_path(result, start, queue[queue.size - 1].edge.to)
  claim every edge in result {
    any step in queue { step.edge == edge }
  }

  var at: Size = queue.size - 1, path: List<Edge> = [queue[at].edge]
  while queue[at].previous is some(previous) {
    invariant path[0] == queue[queue.size - 1].edge and path[path.size - 1] == queue[at].edge
    invariant every i in 1..path.size { path[i].to == path[i - 1].from }

    at = previous
    path.push(queue[at].edge)
  }

  path.reversed()
}

pub spec fn Precedence.has(self, edge: Edge) -> Bool {
  edge.from < @outgoing.size and @outgoing[edge.from].has(edge)
}

pub spec fn is_path(edges: [Edge], start: Int, goal: Int) -> Bool {
  edges.size > 0
    and edges[0].from == start
    and edges[edges.size - 1].to == goal
    and every at in 1..edges.size { edges[at - 1].to == edges[at].from }
}

// Each step sets out from where an earlier one arrived, or from the start.
spec fn is_search(queue: [Step], start: Int) -> Bool {
  every step in queue { leads_to(queue, start, step.previous, step.edge.from) }
}

spec fn leads_to(queue: [Step], start: Int, step: Size?, node: Int) -> Bool {
  if step is some(at) { at < queue.size and queue[at].edge.to == node } else { node == start }
}
