// How items and groups nest. Both are nodes here, numbered from 0.

import graph

// A node's parent is the group that it's directly in. Nodes with no parent are siblings too.
pub type Tree { pub readonly parents: List<Size?>, pub readonly depths: List<Size> }

// Each of these nodes is directly inside the next, and the last is inside the first.
pub data NestingLoop { nodes: List<Size> }

pub fn Tree.of(parents: [Size?]) -> Tree fails NestingLoop {
  containers = graph.Graph.of(parents, (edges, parent) => {
    if parent is some(group) { edges.add(group) }
  })

  outermost_first = containers.reverse_toposort() catch cycle {
    fail NestingLoop { nodes: cycle.nodes.map(node => Size(node)) }
  }

  var depths = List<Size>.filled(parents.size, 0)
  for node in outermost_first {
    if parents[node] is some(group) { depths[node] = depths[group] + 1 }
  }

  Tree { parents, depths }
}

pub fn Tree.node_count(self) -> Size { @parents.size }

// Returns the two siblings that hold `first` and `second`, or are them. Groups stay together, so
// one node comes before another exactly when its sibling does. There are no such siblings if one
// node is within the other.
pub fn Tree.lift(self, first: Size, second: Size) -> (Size, Size)? {
  var left = first, right = second
  while @parents[left] != @parents[right] {
    if @depths[left] >= @depths[right] { left = @parent(left) } else { right = @parent(right) }
  }

  if left == right { none } else { (left, right) }
}

fn Tree.parent(self, node: Size) -> Size {
  @parents[node] else panic("the deeper of two nodes that aren't siblings is in a group")
}
