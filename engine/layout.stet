// Puts the nodes in one order.

import ./precedence { Edge }
import ./tree { Tree }

// `nodes` is the order, with each group just ahead of its members. `positions` says where each node
// is in it.
pub data Layout { nodes: List<Size>, positions: List<Size> }

// The edges have to join siblings, and form no cycle. Where they leave a choice of sibling, the one
// with the lowest number goes next.
pub fn lay_out(tree: Tree, edges: [Edge]) -> Layout {
  nodes = sort_nodes(tree, edges)
  var positions = List<Size>.filled(tree.node_count(), 0)
  for position, node in nodes { positions[node] = position }
  Layout { nodes, positions }
}

// This is Kahn's topological sort, in which a member also waits for its group.
fn sort_nodes(tree: Tree, edges: [Edge]) -> List<Size> {
  var followers = List<List<Size>>.filled(tree.node_count(), [])
  var wait_counts = List.filled(tree.node_count(), 0)
  for edge in edges {
    followers[edge.from].push(edge.to)
    wait_counts[edge.to] += 1
  }

  var ready = Heap<Size>()
  for node, parent in tree.parents {
    if parent is some(group) {
      followers[group].push(node)
      wait_counts[node] += 1
    }

    if wait_counts[node] == 0 { ready.push(node, (a, b) => goes_first(tree, a, b)) }
  }

  var nodes = List<Size>()
  while ready.pop((a, b) => goes_first(tree, a, b)) is some(node) {
    nodes.push(node)
    for follower in followers[node] {
      wait_counts[follower] -= 1
      if wait_counts[follower] == 0 { ready.push(follower, (a, b) => goes_first(tree, a, b)) }
    }
  }

  nodes
}

// The deeper node goes first, so that a group that has been started is finished before anything
// outside it is placed.
fn goes_first(tree: Tree, a: Size, b: Size) -> Bool { (-tree.depths[a], a) < (-tree.depths[b], b) }
