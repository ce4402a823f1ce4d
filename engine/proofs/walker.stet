part of walker

proof fn neighbor_is_reached(
  precedence: Precedence,
  start: Size,
  direction: Direction,
  edge: Edge,
) {
  spec node = edge.near_end(direction)
  spec other = edge.far_end(direction)

  require precedence.has(edge) and (node == start or reaches(precedence, start, direction, node))

  claim reaches(precedence, start, direction, other)

  prove has_route(precedence, Route { edges: [edge] }, node, direction, other)
  prove every route: Route {
    if has_route(precedence, route, start, direction, node) {
      reaches(precedence, start, direction, other)
    }
  } by {
    longer = Route {
      edges: if direction is :earlier { [edge] + route.edges } else { route.edges + [edge] },
    }

    prove has_route(precedence, longer, start, direction, other)
  }
}
