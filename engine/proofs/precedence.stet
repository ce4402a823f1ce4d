part of precedence

// The marked nodes are those that have been seen, and the first `count` have been looked behind.
spec fn Precedence.has_looked_behind(self, seen: [Size], count: Int, level: Int) -> Bool {
  (every at, node in seen {
    node < @outgoing.size and if at < count { @has_marked(@incoming[node], level) }
  })
    and every node, search in @last_look {
      if search == @search_count { @levels[node] == level and seen.has(node) }
    }
}

spec fn Precedence.has_marked(self, nodes: [Size], level: Int) -> Bool {
  every node in nodes {
    if node < @outgoing.size and @levels[node] == level { @last_look[node] == @search_count }
  }
}

// No open node is above the ceiling, and only an open node leads to one.
spec fn Precedence.is_fenced(self, ceiling: Size) -> Bool {
  (every node, level in @levels {
    if @is_open(node, ceiling) { level <= ceiling }
  })
    and every node, edges in @outgoing {
      every edge in edges {
        if @is_open(edge.to, ceiling) { @is_open(node, ceiling) }
      }
    }
}

// Whether the latest search got to this node.
spec fn Precedence.was_reached(self, node: Int) -> Bool {
  0 <= node < @last_search.size and @last_search[node] == @search_count
}

// The latest search reached just these nodes, which are open and lead to no other that is.
spec fn Precedence.has_run_out(self, nodes: [Size], ceiling: Size) -> Bool {
  (every node in nodes { @was_reached(node) and @is_open(node, ceiling) })
    and every node, edges in @outgoing {
      if @was_reached(node) {
        nodes.has(node) and every edge in edges {
          if @is_open(edge.to, ceiling) { @was_reached(edge.to) }
        }
      }
    }
}

// The nodes that have been reached are the start, whose turn is 0, and the ends of the steps.
spec fn Precedence.has_reached_just(self, queue: [Step], start: Int, turns: [Int]) -> Bool {
  turns.size == @outgoing.size
    and @was_reached(start)
    and turns[start] == 0
    and (every at, step in queue {
      @was_reached(step.edge.from) and @was_reached(step.edge.to) and turns[step.edge.to] == at + 1
    })
    and every node, turn in turns {
      if @was_reached(node) and node != start {
        0 < turn <= queue.size and queue[turn - 1].edge.to == node
      }
    }
}

spec fn counts_steps(queue: [Step], start: Int, distances: [Int]) -> Bool {
  0 <= start < distances.size
    and distances[start] == 0
    and every step in queue { adds_one(distances, step.edge) }
}

spec fn adds_one(distances: [Int], edge: Edge) -> Bool {
  edge.from < distances.size
    and edge.to < distances.size
    and distances[edge.to] == distances[edge.from] + 1
}

// Nearer nodes are reached first, and every edge to an open node has been followed from those that
// are ahead of the current one.
spec fn Precedence.is_breadth_first(
  self,
  ceiling: Size,
  turns: [Int],
  distances: [Int],
  current: Int,
) -> Bool {
  turns.size == @outgoing.size
    and distances.size == @outgoing.size
    and @was_reached(current)
    and (every a in 0..turns.size {
      every b in 0..turns.size {
        if @was_reached(a) and @was_reached(b) and turns[a] <= turns[b] {
          distances[a] <= distances[b]
        }
      }
    })
    and (every node, distance in distances {
      if @was_reached(node) { distance <= distances[current] + 1 }
    })
    and every node, edges in @outgoing {
      if @was_reached(node) and turns[node] < turns[current] {
        every edge in edges {
          if @is_open(edge.to, ceiling) {
            @was_reached(edge.to) and distances[edge.to] <= distances[node] + 1
          }
        }
      }
    }
}

// A path from the start to an open node stays among the reached, if it's no longer than the way to
// the current node.
proof fn near_nodes_are_reached(
  precedence: Precedence,
  ceiling: Size,
  turns: [Int],
  distances: [Int],
  current: Int,
  path: [Edge],
  last: Int,
) {
  require precedence.is_breadth_first(ceiling, turns, distances, current)
  require 0 <= last < path.size and last < distances[current]
  require precedence.has_path(path, path[0].from, path[path.size - 1].to)
  require precedence.is_fenced(ceiling) and precedence.is_open(path[last].to, ceiling)
  require precedence.was_reached(path[0].from) and distances[path[0].from] == 0
  decreases last

  claim precedence.was_reached(path[last].to) and distances[path[last].to] <= last + 1

  if last > 0 {
    near_nodes_are_reached(precedence, ceiling, turns, distances, current, path, last - 1)
  }
}

proof fn distance_is_length(distances: [Int], path: [Edge], last: Int) {
  require 0 <= last < path.size and is_path(path, path[0].from, path[path.size - 1].to)
  require every edge in path { adds_one(distances, edge) }
  decreases last

  claim distances[path[last].to] == distances[path[0].from] + last + 1

  if last > 0 { distance_is_length(distances, path, last - 1) }
}

proof fn unreached_is_further(
  precedence: Precedence,
  ceiling: Size,
  turns: [Int],
  distances: [Int],
  start: Int,
  current: Int,
  node: Size,
) {
  require precedence.is_breadth_first(ceiling, turns, distances, current)
  require node < precedence.outgoing.size and not precedence.was_reached(node)
  require precedence.is_fenced(ceiling) and precedence.is_open(node, ceiling)
  require precedence.was_reached(start) and distances[start] == 0

  claim every other: List<Edge> {
    if precedence.has_path(other, start, node) { other.size > distances[current] }
  } by {
    if other.size <= distances[current] {
      near_nodes_are_reached(precedence, ceiling, turns, distances, current, other, other.size - 1)
    }
  }
}

spec fn Precedence.has_step(self, node: Int, direction: Direction, other: Int) -> Bool {
  any edge: Edge {
    @has(edge) and edge.near_end(direction) == node and edge.far_end(direction) == other
  }
}

proof fn neighbor_is_reached(
  precedence: Precedence,
  start: Size,
  direction: Direction,
  node: Size,
  other: Size,
) {
  require node == start or precedence.reaches(start, direction, node)
  require precedence.has_step(node, direction, other)

  claim precedence.reaches(start, direction, other)

  prove every edge: Edge {
    if precedence.has(edge)
        and edge.near_end(direction) == node
        and edge.far_end(direction) == other {
      precedence.reaches(start, direction, other)
    }
  } by {
    prove precedence.has_route(Route { edges: [edge] }, node, direction, other)
    prove every route: Route {
      if precedence.has_route(route, start, direction, node) {
        precedence.reaches(start, direction, other)
      }
    } by {
      longer = Route {
        edges: if direction is :earlier { [edge] + route.edges } else { route.edges + [edge] },
      }

      prove precedence.has_route(longer, start, direction, other)
    }
  }
}
