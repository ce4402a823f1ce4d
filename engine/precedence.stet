// Accepted requests as edges between siblings, and the search for a chain of them.

// Says that `from` comes before `to`, because of the demand with this number.
pub data Edge { from: Size, to: Size, demand: Size }

pub type Precedence {
  pub readonly outgoing: List<List<Edge>>,

  // The last search that reached each node, so that a search needn't clear what the last one left.
  last_search: List<Size>,
  search_count: Size = 0,
}

// A step of a search. `previous` is where the step before it is in the search's queue.
data Step { edge: Edge, previous: Size? }

pub fn Precedence.new(node_count: Size) -> Precedence {
  Precedence { outgoing: List.filled(node_count, []), last_search: List.filled(node_count, 0) }
}

pub fn Precedence.add(edit self, edge: Edge) { @outgoing[edge.from].push(edge) }

// Returns a path with the fewest edges from `start` to `goal`, if there's any.
pub fn Precedence.find_chain(edit self, start: Size, goal: Size) -> List<Edge>? {
  @search_count += 1
  var queue = List<Step>(), node = start, previous: Size? = none, next: Size = 0
  loop {
    for edge in @outgoing[node] {
      if @last_search[edge.to] == @search_count { continue }
      @last_search[edge.to] = @search_count
      queue.push(Step { edge, previous })
      if edge.to == goal { return path_to_last(queue) }
    }

    if next == queue.size { return none }
    (node, previous) = (queue[next].edge.to, next)
    next += 1
  }
}

fn path_to_last(queue: [Step]) -> List<Edge> {
  var at: Size = queue.size - 1, path: List<Edge> = [queue[at].edge]
  while queue[at].previous is some(previous) {
    at = previous
    path.push(queue[at].edge)
  }

  path.reversed()
}
