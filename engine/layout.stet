// Puts the nodes in one order.

part proofs/layout

import ./precedence { Edge }
import ./rules { keeps_groups_together }
import ./tree { Tree, within_is_transitive }

// `nodes` is the order, with each group just ahead of its members. `positions` says where each node
// is in it.
pub data Layout { nodes: List<Size>, positions: List<Size> }

// The edges have to join siblings, and form no cycle. Where they leave a choice of sibling, the one
// with the lowest number goes next.
pub fn lay_out(tree: Tree, edges: [Edge]) -> Layout {
  claim result.has_each_node_once(tree)
  claim keeps_groups_together(tree, result.nodes)
  claim every edge in edges { result.follows(edge) }

  nodes = sort_nodes(tree, edges)
  var positions = List<Size>.filled(tree.node_count(), 0)
  for position, node in nodes { positions[node] = position }

  // The sort isn't proved, so its answer is checked. That takes linear time.
  layout = Layout { nodes, positions }
  if not layout.is_sound(tree, edges) { panic("the accepted requests allow an order") }
  proof outline_keeps_groups_together(tree, layout)
  layout
}

fn Layout.is_sound(self, tree: Tree, edges: [Edge]) -> Bool {
  claim result
    == (@has_each_node_once(tree)
      and is_outline(tree, @nodes)
      and every edge in edges { @follows(edge) })

  count = tree.node_count()
  if @nodes.size != count or @positions.size != count { return false }
  for at, node in @nodes {
    invariant is_outline(tree, @nodes[..at])
    invariant every done in 0..at { @nodes[done] < count and @positions[@nodes[done]] == done }

    if node >= count or @positions[node] != at { return false }
    if tree.parents[node] is some(group) and (at == 0 or not tree.holds(group, @nodes[at - 1])) {
      return false
    }
  }

  for node, at in @positions {
    if at >= count or @nodes[at] != node { return false }
  }

  edges.all(edge => @positions[edge.from] < @positions[edge.to])
}

// This is Kahn's topological sort, in which a member also waits for its group.
fn sort_nodes(tree: Tree, edges: [Edge]) -> List<Size> {
  var followers = List<List<Size>>.filled(tree.node_count(), [])
  var wait_counts = List.filled(tree.node_count(), 0)
  for edge in edges {
    followers[edge.from].push(edge.to)
    wait_counts[edge.to] += 1
  }

  var ready = Heap<Size>()
  for node, parent in tree.parents {
    if parent is some(group) {
      followers[group].push(node)
      wait_counts[node] += 1
    }

    if wait_counts[node] == 0 { ready.push(node, (a, b) => goes_first(tree, a, b)) }
  }

  var nodes = List<Size>()
  while ready.pop((a, b) => goes_first(tree, a, b)) is some(node) {
    nodes.push(node)
    for follower in followers[node] {
      wait_counts[follower] -= 1
      if wait_counts[follower] == 0 { ready.push(follower, (a, b) => goes_first(tree, a, b)) }
    }
  }

  nodes
}

// The deeper node goes first, so that a group that has been started is finished before anything
// outside it is placed.
fn goes_first(tree: Tree, a: Size, b: Size) -> Bool { (-tree.depths[a], a) < (-tree.depths[b], b) }

pub spec fn Layout.has_each_node_once(self, tree: Tree) -> Bool {
  count = tree.parents.size
  @nodes.size == count
    and @positions.size == count
    and (every at, node in @nodes { node < count and @positions[node] == at })
    and every node, at in @positions { at < count and @nodes[at] == node }
}

pub spec fn Layout.follows(self, edge: Edge) -> Bool {
  edge.from < @positions.size
    and edge.to < @positions.size
    and @positions[edge.from] < @positions[edge.to]
}

// As in a table of contents, each member comes right after its group or something within that
// group.
spec fn is_outline(tree: Tree, nodes: [Size]) -> Bool {
  every at, node in nodes {
    node < tree.parents.size
      and if tree.parents[node] is some(group) { at > 0 and tree.is_within(nodes[at - 1], group) }
  }
}
