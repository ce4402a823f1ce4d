part of search

// The nodes that have been reached are just those of the steps.
spec fn has_just(steps: [Step], is_reached: [Bool], places: [Int]) -> Bool {
  places.size == is_reached.size
    and (every at, step in steps {
      step.hop.node < is_reached.size and is_reached[step.hop.node] and places[step.hop.node] == at
    })
    and every node, place in places {
      if is_reached[node] { 0 <= place < steps.size and steps[place].hop.node == node }
    }
}

spec fn with_item(items: [Int], position: Int, item: Int) -> [Int] {
  claim result.size == items.size
  claim every at, each in result {
    each == if at == position { item } else { items[at] }
  }

  range_list(0, items.size).map(at => if at == position { item } else { items[at] })
}

spec fn Search.origin(self, query: Query) -> Size {
  if @direction is :later { query.start } else { query.goal }
}

spec fn Search.aim(self, query: Query) -> Size {
  if @direction is :later { query.goal } else { query.start }
}

spec fn Search.distance_at(self, at: Int) -> Int {
  if 0 <= at < @steps.size { @distances[@steps[at].hop.node] } else { 0 }
}

spec fn Search.edge_of(self, step: Step) -> Edge {
  from: Size = if step.previous < @steps.size { @steps[step.previous].hop.node } else { 0 }
  edge_of(from, @direction, step.hop)
}

// Each step sets out from an earlier one, and gets one edge further.
spec fn Search.counts_steps(self) -> Bool {
  @distance_at(0) == 0 and every at, step in @steps {
    0 <= @distance_at(at) <= at
      and if at > 0 {
        step.previous < at and @distance_at(at) == @distance_at(step.previous) + 1
      }
  }
}

// The steps begin at the origin, and each follows an edge that counts.
spec fn Search.keeps_to(self, precedence: Precedence, query: Query) -> Bool {
  query.is_about(precedence)
    and @is_reached.size == precedence.outgoing.size
    and @steps.size > 0
    and @steps[0].hop.node == @origin(query)
    and @counts_steps()
    and every at, step in @steps {
      if at > 0 {
        precedence.has(@edge_of(step)) and step.hop.turn <= query.last_turn
      }
    }
}

// Nearer nodes are reached first, and no edge that counts has been passed over.
spec fn Search.is_under_way(
  self,
  precedence: Precedence,
  query: Query,
  next: Int,
  followed: Int,
) -> Bool {
  @keeps_to(precedence, query)
    and not @is_reached[@aim(query)]
    and 0 <= next <= @steps.size
    and (if next < @steps.size {
      0 <= followed <= precedence.hops(@direction)[@steps[next].hop.node].size
    })
    and (every j in 0..@steps.size {
      (if j > 0 { query.is_open(@steps[j].hop.node) })
        and (if next < @steps.size { @distance_at(j) <= @distance_at(next) + 1 })
        and every i in 0..j { @distance_at(i) <= @distance_at(j) }
    })
    and every at, step in @steps {
      every position, hop in precedence.hops(@direction)[step.hop.node] {
        if (at < next or (at == next and position < followed))
            and hop.turn <= query.last_turn
            and query.is_open(hop.node) {
          @is_reached[hop.node] and @distances[hop.node] <= @distances[step.hop.node] + 1
        }
      }
    }
}

// The node is fewer edges from the origin than any path has that the query allows.
spec fn Search.is_nearer(self, precedence: Precedence, query: Query, node: Size) -> Bool {
  node < @distances.size and every path: List<Edge> {
    if query.allows(precedence, path) { @distances[node] < path.size }
  }
}

spec fn Search.has_arrived(self, precedence: Precedence, query: Query) -> Bool {
  @keeps_to(precedence, query)
    and @steps[@steps.size - 1].hop.node == @aim(query)
    and every path: List<Edge> {
      if query.allows(precedence, path) { @distances[@aim(query)] <= path.size }
    }
}

spec fn Search.has_step(self, edge: Edge) -> Bool {
  any at in 1..@steps.size { @edge_of(@steps[at]) == edge }
}

// The edges are those of the steps from the last one back to the one at `at`.
spec fn Search.leads_back(self, edges: [Edge], at: Int) -> Bool {
  0 <= at < @steps.size
    and edges.size + @distance_at(at) == @distance_at(@steps.size - 1)
    and (every edge in edges { @has_step(edge) })
    and (every i in 1..edges.size {
      edges[i - 1].near_end(@direction) == edges[i].far_end(@direction)
    })
    and if edges.is_empty() {
      at == @steps.size - 1
    } else {
      edges[0].far_end(@direction) == @steps[@steps.size - 1].hop.node
        and edges[edges.size - 1].near_end(@direction) == @steps[at].hop.node
    }
}

spec fn Search.is_trail(self, edges: [Edge]) -> Bool {
  if @steps.is_empty() { return false }
  (first, last) = (@steps[0].hop.node, @steps[@steps.size - 1].hop.node)
  edges.size == @distances[last]
    and (every edge in edges { @has_step(edge) })
    and if @direction is :later { is_path(edges, first, last) } else { is_path(edges, last, first) }
}

// A path stays among the reached nodes, as long as it's no further out than the next step.
proof fn near_nodes_are_reached(
  search: Search,
  precedence: Precedence,
  query: Query,
  next: Int,
  followed: Int,
  path: [Edge],
  last: Int,
) {
  spec edge = path[if search.direction is :later { last } else { path.size - 1 - last }]

  require search.is_under_way(precedence, query, next, followed) and query.allows(precedence, path)
  require 0 <= last < path.size and (next == search.steps.size or last < search.distance_at(next))
  decreases last

  claim search.is_reached[edge.far_end(search.direction)]
    and search.distances[edge.far_end(search.direction)] <= last + 1

  if last > 0 {
    near_nodes_are_reached(search, precedence, query, next, followed, path, last - 1)
  }

  node = edge.near_end(search.direction)
  prove precedence.hops(search.direction)[node]
    .has(Hop { node: edge.far_end(search.direction), turn: edge.turn })
}

proof fn unreached_is_further(
  search: Search,
  precedence: Precedence,
  query: Query,
  next: Int,
  followed: Int,
) {
  require search.is_under_way(precedence, query, next, followed)

  claim every path: List<Edge> {
    if query.allows(precedence, path) {
      next < search.steps.size and search.distance_at(next) < path.size
    }
  } by {
    if next == search.steps.size or path.size <= search.distance_at(next) {
      near_nodes_are_reached(search, precedence, query, next, followed, path, path.size - 1)
    }
  }
}
