part of ends

// The demand has no edges yet at this node's level.
spec fn is_untouched(tree: Tree, node: Size, turn: Size, accepted: [Edge]) -> Bool {
  node < tree.parents.size and every edge in accepted {
    tree.are_siblings(edge.from, edge.to)
      and (edge.turn < turn or tree.parents[edge.from] != tree.parents[node])
  }
}

// The edge is this demand's, and has the node pass a sibling.
spec fn is_pass(tree: Tree, node: Size, direction: Direction, turn: Size, edge: Edge) -> Bool {
  edge.turn == turn and tree.are_siblings(edge.from, edge.to) and edge.far_end(direction) == node
}

spec fn has_gained(
  tree: Tree,
  node: Size,
  direction: Direction,
  turn: Size,
  before: [Edge],
  after: [Edge],
) -> Bool {
  is_part_of(before, after) and every edge in after {
    before.has(edge) or is_pass(tree, node, direction, turn, edge)
  }
}

// What `has_moved` says, of one level.
spec fn has_passed(
  tree: Tree,
  node: Size,
  direction: Direction,
  turn: Size,
  before: [Edge],
  after: [Edge],
  obstacle: Edge?,
) -> Bool {
  has_gained(tree, node, direction, turn, before, after)
    and (every edge: Edge {
      if is_pass(tree, node, direction, turn, edge) {
        after.has(edge) or (obstacle is not none and is_blocked(before, edge))
      }
    })
    and if obstacle is some(edge) { before.has(edge) and edge.near_end(direction) == node }
}

proof fn path_stays_marked(path: [Edge], direction: Direction, marks: [Bool], last: Int) {
  require 0 <= last < path.size and is_path(path, start_of(path), finish_of(path))
  require is_closed(path, direction, marks)
  decreases last

  claim if direction is :earlier and marks[path[last].to] { marks[start_of(path)] }
  claim if direction is :later and marks[start_of(path)] { marks[path[last].to] }

  if last > 0 { path_stays_marked(path, direction, marks, last - 1) }
}

proof fn path_stays_in_family(tree: Tree, path: [Edge], last: Int) {
  require 0 <= last < path.size and is_path(path, start_of(path), finish_of(path))
  require every edge in path { tree.are_siblings(edge.from, edge.to) }
  decreases last

  claim every at in 0..=last { tree.parents[path[at].from] == tree.parents[start_of(path)] }

  if last > 0 { path_stays_in_family(tree, path, last - 1) }
}

proof fn marked_are_in_the_way(
  tree: Tree,
  node: Size,
  direction: Direction,
  turn: Size,
  accepted: Ledger,
  marked: [Size],
  marks: [Bool],
) {
  require is_untouched(tree, node, turn, accepted.edges) and marks.size == tree.parents.size
  require has_walked(accepted.precedence, node, direction, marked, marked.size, marks)

  claim is_closed(accepted.edges, direction, marks)
  claim every edge: Edge {
    if is_pass(tree, node, direction, turn, edge) and marks[edge.near_end(direction)] {
      is_blocked(accepted.edges, edge) and has_obstacle(accepted.edges, node, direction)
    }
  } by {
    prove every route: Route {
      if has_route(accepted.precedence, route, node, direction, edge.near_end(direction)) {
        is_blocked(accepted.edges, edge) and has_obstacle(accepted.edges, node, direction)
      }
    } by {
      path_stays_in_family(tree, route.edges, route.edges.size - 1)
    }
  }
}

spec fn has_obstacle(accepted: [Edge], node: Size, direction: Direction) -> Bool {
  any edge in accepted { edge.near_end(direction) == node }
}

// The end moves one node at each level, from its own out to the named group's members.
proof fn next_level(tree: Tree, end: End, node: Size) {
  require end.moves(tree, node)

  claim every other, depth in tree.depths {
    if end.moves(tree, other) {
      (if depth == tree.depths[node] { other == node })
        and if tree.parents[node] == end.group { depth >= tree.depths[node] }
    }
  } by {
    if depth == tree.depths[node] { holders_nest(tree, end.node, node, other) }
  }

  claim if tree.parents[node] != end.group {
    tree.parents[node] is some(group) and end.moves(tree, group)
  }

  if tree.parents[node] is some(group) { within_is_transitive(tree, end.node, node, group) }
}

proof fn one_more_level(
  tree: Tree,
  end: End,
  turn: Size,
  node: Size,
  before: [Edge],
  so_far: [Edge],
  after: [Edge],
  obstacle: Edge?,
  found: Edge?,
) {
  require end.moves(tree, node) and is_untouched(tree, node, turn, so_far)
  require has_moved(tree, end, turn, tree.depths[node], before, so_far, obstacle)
  require has_passed(tree, node, end.direction, turn, so_far, after, found)

  claim has_moved(tree, end, turn, tree.depths[node] - 1, before, after, obstacle else found)
  claim if tree.parents[node] == end.group {
    has_moved(tree, end, turn, -1, before, after, obstacle else found)
  }

  next_level(tree, end, node)
}

// Going outward from `node`, some level has a sibling that the other leaf is within.
pub proof fn passes_outsider(tree: Tree, order: [Size], end: End, node: Size, i: Int, j: Int) {
  require end.is_met(tree, order) and end.moves(tree, node)
  require 0 <= i < order.size and tree.is_within(order[i], node)
  require 0 <= j < order.size and tree.is_leaf(order[j]) and not tree.is_within(order[j], node)
  require if end.group is some(group) { tree.is_within(order[j], group) }
  decreases tree.depths[node]

  claim if end.direction is :earlier { i < j } else { i > j }

  if tree.parents[node] is some(group) and not tree.is_within(order[j], group) {
    next_level(tree, end, node)
    within_is_transitive(tree, order[i], node, group)
    passes_outsider(tree, order, end, group, i, j)
  } else {
    sibling = tree.member_around(order[j], tree.parents[node])
    prove if end.direction is :earlier {
      end.asks_for(tree, node, sibling)
    } else {
      end.asks_for(tree, sibling, node)
    }
  }
}
