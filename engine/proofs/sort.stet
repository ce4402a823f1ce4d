// Why the sort places every node, and in the right order. `places` has each node's position, or the
// number of nodes if it has none yet.

part of layout

spec fn is_sorted(tree: Tree, edges: [Edge], nodes: [Size]) -> Bool {
  nodes.size == tree.parents.size
    and lists_every_node(tree, nodes)
    and (every j in 0..nodes.size {
      every i in 0..j { nodes[i] != nodes[j] }
    })
    and is_outline(tree, nodes)
    and takes_lowest_first(tree, edges, nodes)
    and every edge in edges {
      every i in 0..nodes.size {
        every j in 0..nodes.size {
          if nodes[i] == edge.from and nodes[j] == edge.to { i < j }
        }
      }
    }
}

spec fn is_placed(places: [Int], node: Int) -> Bool {
  0 <= node < places.size and places[node] < places.size
}

// The node isn't placed, but its group has been started.
spec fn is_due(tree: Tree, places: [Int], node: Int) -> Bool {
  0 <= node < tree.parents.size
    and not is_placed(places, node)
    and if tree.parents[node] is some(group) { is_placed(places, group) }
}

spec fn is_free(tree: Tree, edges: [Edge], places: [Int], node: Int) -> Bool {
  is_due(tree, places, node) and every edge in edges {
    if edge.to == node { is_placed(places, edge.from) }
  }
}

// What's true of the nodes that have been placed so far.
spec fn is_begun(tree: Tree, edges: [Edge], nodes: [Size], places: [Int]) -> Bool {
  places.size == tree.parents.size
    and nodes.size <= places.size
    and (every at, node in nodes { node < places.size and places[node] == at })
    and (every node, at in places {
      at == places.size or (0 <= at < nodes.size and nodes[at] == node)
    })
    and is_outline(tree, nodes)
    and (every edge in edges {
      if is_placed(places, edge.to) {
        is_placed(places, edge.from) and places[edge.from] < places[edge.to]
      }
    })
    and leaves_no_group_unfinished(tree, nodes, places)
    and passes_only_the_waiting(tree, edges, nodes, places)
}

// The last node is within every group that's been started and has a member left.
spec fn leaves_no_group_unfinished(tree: Tree, nodes: [Size], places: [Int]) -> Bool {
  every node, parent in tree.parents {
    if is_due(tree, places, node) and parent is some(group) {
      nodes.size > 0 and tree.is_within(nodes[nodes.size - 1], group)
    }
  }
}

spec fn passes_only_the_waiting(tree: Tree, edges: [Edge], nodes: [Size], places: [Int]) -> Bool {
  every at, node in nodes {
    every lower, place in places {
      if tree.are_siblings(node, lower) and lower < node and place > at {
        any edge in edges {
          edge.to == lower and edge.from < places.size and places[edge.from] >= at
        }
      }
    }
  }
}

// The followers are the edges' ends, and the members among the first `count` nodes.
spec fn lists_followers(tree: Tree, edges: [Edge], count: Int, followers: [List<Size>]) -> Bool {
  followers.size == tree.parents.size
    and count <= followers.size
    and (every edge in edges {
      edge.from < followers.size and followers[edge.from].has(edge.to)
    })
    and (every node in 0..count {
      if tree.parents[node] is some(group) { followers[group].has(node) }
    })
    and every node, list in followers {
      every follower in list {
        follower < followers.size
          and (tree.parents[follower] == node
            or any edge in edges { edge.from == node and edge.to == follower })
      }
    }
}

spec fn are_waiting(followers: [List<Size>], places: [Int], waiting: [List<Size>]) -> Bool {
  waiting.size == followers.size and every node, list in waiting {
    if is_placed(places, node) { list.size == 0 } else { list == followers[node] }
  }
}

spec fn counts_waits(waiting: [List<Size>], rest: [Size], wait_counts: [Int]) -> Bool {
  wait_counts.size == waiting.size and every node, count in wait_counts {
    count == waiting.sum(list => list.count_of(node)) + rest.count_of(node)
  }
}

spec fn holds_the_ready(ready: [Size], places: [Int], wait_counts: [Int]) -> Bool {
  (every node in ready { node < wait_counts.size }) and every node, count in wait_counts {
    if is_placed(places, node) {
      count == 0 and ready.count_of(node) == 0
    } else {
      ready.count_of(node) == Int(count == 0)
    }
  }
}

proof fn free_nodes_wait_for_none(
  tree: Tree,
  edges: [Edge],
  followers: [List<Size>],
  places: [Int],
  waiting: [List<Size>],
  wait_counts: [Int],
) {
  require lists_followers(tree, edges, tree.parents.size, followers)
    and are_waiting(followers, places, waiting)
  require counts_waits(waiting, [], wait_counts)

  claim every node, count in wait_counts {
    is_free(tree, edges, places, node) == (not is_placed(places, node) and count == 0)
  }
}

proof fn follower_is_waiting(
  waiting: [List<Size>],
  followers: [Size],
  at: Int,
  wait_counts: [Int],
) {
  require 0 <= at < followers.size
    and followers[at] < wait_counts.size
    and counts_waits(waiting, followers[at..], wait_counts)

  claim wait_counts[followers[at]] > 0
}

proof fn heap_order_is_valid(tree: Tree, nodes: [Size]) {
  require every node in nodes { node < tree.parents.size }

  claim is_strict_weak_order(nodes, (a, b) => goes_first(tree, a, b))
}

// Following edges back from a node that's due can't go on forever, so it ends at a free sibling.
spec fn free_sibling(tree: Tree, edges: [Edge], ranking: Ranking, places: [Int], node: Int) -> Int {
  require ranking.fits(tree.parents.size, edges)
    and every edge in edges { tree.are_siblings(edge.from, edge.to) }
  require is_due(tree, places, node)
  decreases ranking.ranks[node]

  claim is_free(tree, edges, places, result) and tree.parents[result] == tree.parents[node]

  edge =
    edges.first_where(each => each.to == node and not is_placed(places, each.from)) else return node
  free_sibling(tree, edges, ranking, places, edge.from)
}

proof fn some_sibling_is_free(tree: Tree, edges: [Edge], places: [Int], node: Int) {
  require can_be_sorted(tree, edges) and is_due(tree, places, node)

  claim has_free_sibling(tree, edges, places, node)

  prove every ranking: Ranking {
    if ranking.fits(tree.parents.size, edges) { has_free_sibling(tree, edges, places, node) }
  } by {
    prove is_free(tree, edges, places, free_sibling(tree, edges, ranking, places, node))
  }
}

spec fn has_free_sibling(tree: Tree, edges: [Edge], places: [Int], node: Int) -> Bool {
  0 <= node < tree.parents.size and any free, parent in tree.parents {
    is_free(tree, edges, places, free) and parent == tree.parents[node]
  }
}

// The deepest free node can go next, and of those the lowest.
proof fn can_place(tree: Tree, edges: [Edge], nodes: [Size], places: [Int], node: Size) {
  require can_be_sorted(tree, edges)
    and is_begun(tree, edges, nodes, places)
    and is_free(tree, edges, places, node)
  require every other, depth in tree.depths {
    if is_free(tree, edges, places, other) {
      depth < tree.depths[node] or (depth == tree.depths[node] and node <= other)
    }
  }

  claim is_begun(tree, edges, nodes + [node], places.with_item_at(node, nodes.size))

  pigeonhole_in_range(nodes + [node], each => each, 0, places.size)
  prove every other, parent in tree.parents {
    if is_due(tree, places, other) and parent is some(group) { tree.is_within(node, group) }
  } by {
    some_sibling_is_free(tree, edges, places, other)
    if parent is some(group) and tree.parents[node] is some(own) {
      holders_nest(tree, nodes[nodes.size - 1], own, group)
    }
  }
}

proof fn none_is_left(tree: Tree, edges: [Edge], nodes: [Size], places: [Int]) {
  require can_be_sorted(tree, edges) and is_begun(tree, edges, nodes, places)
  require every node in 0..places.size { not is_free(tree, edges, places, node) }

  claim is_sorted(tree, edges, nodes)

  prove every node in 0..places.size { is_placed(places, node) } by {
    is_not_left(tree, edges, places, node)
  }

  pigeonhole_in_range(places, at => at, 0, nodes.size)
}

proof fn is_not_left(tree: Tree, edges: [Edge], places: [Int], node: Int) {
  require can_be_sorted(tree, edges) and 0 <= node < tree.parents.size
  require every each in 0..tree.parents.size { not is_free(tree, edges, places, each) }
  decreases tree.depths[node]

  claim is_placed(places, node)

  if tree.parents[node] is some(group) { is_not_left(tree, edges, places, group) }
  if is_due(tree, places, node) { some_sibling_is_free(tree, edges, places, node) }
}
