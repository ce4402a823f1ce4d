part of precedence

spec fn are_nodes_of(nodes: [Size], hops: [Hop]) -> Bool {
  nodes.size == hops.size and every at, hop in hops { nodes[at] == hop.node }
}

spec fn turns_never_fall(hops: [Hop]) -> Bool {
  every j in 0..hops.size {
    every i in 0..j { hops[i].turn <= hops[j].turn }
  }
}

// The marked nodes are those that have been seen, and the first `count` have been looked behind.
spec fn Precedence.has_looked_behind(self, seen: [Size], count: Int, level: Int) -> Bool {
  (every at, node in seen {
    node < @outgoing.size and if at < count { @has_marked(@incoming[node], level) }
  })
    and every node, search in @last_look {
      if search == @search_count { @levels[node] == level and seen.has(node) }
    }
}

spec fn Precedence.has_marked(self, hops: [Hop], level: Int) -> Bool {
  every hop in hops {
    node = hop.node
    if node < @outgoing.size and @levels[node] == level { @last_look[node] == @search_count }
  }
}

// No open node is above the ceiling, and only an open node leads to one.
spec fn Precedence.is_fenced(self, ceiling: Size) -> Bool {
  (every node, level in @levels {
    if @is_open(node, ceiling) { level <= ceiling }
  })
    and every node, hops in @outgoing {
      every hop in hops {
        if @is_open(hop.node, ceiling) { @is_open(node, ceiling) }
      }
    }
}

// These nodes are open, and lead to no other that is.
pub spec fn Precedence.has_run_out(self, nodes: [Size], ceiling: Size) -> Bool {
  every node in nodes {
    node < @outgoing.size and @is_open(node, ceiling) and every hop in @outgoing[node] {
      if @is_open(hop.node, ceiling) { nodes.has(hop.node) }
    }
  }
}

proof fn hops_are_no_later(precedence: Precedence, turn: Size) {
  require precedence.has_none_after(turn)

  claim every node, hops in precedence.outgoing {
    every hop in hops { hop.turn <= turn }
  } by {
    prove precedence.has(edge_of(node, :later, hop))
  }

  claim every hops in precedence.incoming {
    every hop in hops { hop.turn <= turn }
  }
}

// Every node on the way to an open goal is open too.
proof fn paths_stay_open(precedence: Precedence, query: Query) {
  require query.goal < precedence.outgoing.size and precedence.is_open(query.goal, query.ceiling)
  require precedence.is_fenced(query.ceiling) or precedence.levels[query.goal] < query.ceiling

  claim every path: List<Edge> {
    if precedence.has_path(path, query.start, query.goal) {
      every edge in path {
        precedence.is_open(edge.from, query.ceiling) and precedence.is_open(edge.to, query.ceiling)
      }
    }
  } by {
    path_stays_open(precedence, query, path, 0)
  }
}

proof fn path_stays_open(precedence: Precedence, query: Query, path: [Edge], first: Int) {
  require query.goal < precedence.outgoing.size and precedence.is_open(query.goal, query.ceiling)
  require precedence.has_path(path, query.start, query.goal) and 0 <= first < path.size
  decreases path.size - first

  claim every at in first..path.size {
    precedence.levels[path[at].to] <= precedence.levels[query.goal]
      and if precedence.is_fenced(query.ceiling) { precedence.is_open(path[at].to, query.ceiling) }
  }

  if first + 1 < path.size { path_stays_open(precedence, query, path, first + 1) }
}

proof fn neighbor_is_reached(
  precedence: Precedence,
  start: Size,
  direction: Direction,
  edge: Edge,
) {
  spec node = edge.near_end(direction)
  spec other = edge.far_end(direction)

  require precedence.has(edge) and (node == start or precedence.reaches(start, direction, node))

  claim precedence.reaches(start, direction, other)

  prove precedence.has_route(Route { edges: [edge] }, node, direction, other)
  prove every route: Route {
    if precedence.has_route(route, start, direction, node) {
      precedence.reaches(start, direction, other)
    }
  } by {
    longer = Route {
      edges: if direction is :earlier { [edge] + route.edges } else { route.edges + [edge] },
    }

    prove precedence.has_route(longer, start, direction, other)
  }
}
