part of precedence

spec fn are_nodes_of(nodes: [Size], hops: [Hop]) -> Bool {
  nodes.size == hops.size and every at, hop in hops { nodes[at] == hop.node }
}

spec fn turns_never_fall(hops: [Hop]) -> Bool {
  every j in 0..hops.size {
    every i in 0..j { hops[i].turn <= hops[j].turn }
  }
}

pub proof fn hops_are_no_later(precedence: Precedence, turn: Size) {
  require precedence.has_none_after(turn)

  claim every node, hops in precedence.outgoing {
    every hop in hops { hop.turn <= turn }
  } by {
    prove precedence.has(edge_of(node, :later, hop))
  }

  claim every hops in precedence.incoming {
    every hop in hops { hop.turn <= turn }
  }
}

proof fn neighbor_is_reached(
  precedence: Precedence,
  start: Size,
  direction: Direction,
  edge: Edge,
) {
  spec node = edge.near_end(direction)
  spec other = edge.far_end(direction)

  require precedence.has(edge) and (node == start or precedence.reaches(start, direction, node))

  claim precedence.reaches(start, direction, other)

  prove precedence.has_route(Route { edges: [edge] }, node, direction, other)
  prove every route: Route {
    if precedence.has_route(route, start, direction, node) {
      precedence.reaches(start, direction, other)
    }
  } by {
    longer = Route {
      edges: if direction is :earlier { [edge] + route.edges } else { route.edges + [edge] },
    }

    prove precedence.has_route(longer, start, direction, other)
  }
}
