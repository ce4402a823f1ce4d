// How items and groups nest. Both are nodes here, numbered from 0.

import graph

// A node's parent is the group that it's directly in. Nodes with no parent are siblings too.
pub type Tree { pub readonly parents: List<Size?>, pub readonly depths: List<Size> }
  claim @depths.size == @parents.size
  claim every node in 0..@parents.size { has_right_depth(@parents, @depths, node) }

// Each of these nodes is directly inside the next, and the last is inside the first.
pub data NestingLoop { nodes: List<Size> }

pub fn Tree.of(parents: [Size?]) -> Tree fails NestingLoop {
  claim if succeeds { result.parents == parents }

  var memberships = List<(Int, Int)>()
  for node, parent in parents {
    invariant every done in 0..node {
      if parents[done] is some(group) { memberships.has((done, group)) }
    }

    if parent is some(group) { memberships.push((node, group)) }
  }

  containers = graph.Graph.from_edges(parents.size, memberships) else panic("a parent is a node")
  outermost_first = containers.reverse_toposort() catch cycle {
    fail NestingLoop { nodes: cycle.nodes.map(node => Size(node)) }
  }

  var depths = List<Size>.filled(parents.size, 0)
  for at, node in outermost_first {
    invariant every done in 0..at { has_right_depth(parents, depths, outermost_first[done]) }

    depths[node] = if parents[node] is some(group) { depths[group] + 1 } else { 0 }
  }

  Tree { parents, depths }
}

pub fn Tree.node_count(self) -> Size { @parents.size }

// Whether `node` is `group`, or is inside it at any depth.
pub fn Tree.holds(self, group: Size, node: Size) -> Bool {
  require node < @node_count()

  claim result == @is_within(node, group)

  var outer = node
  while outer != group { outer = @parents[outer] else return false }

  true
}

// Returns the two siblings that hold `first` and `second`, or are them. Groups stay together, so
// one node comes before another exactly when its sibling does. There are no such siblings if one
// node is within the other.
pub fn Tree.lift(self, first: Size, second: Size) -> (Size, Size)? {
  require first < @node_count() and second < @node_count()

  claim match result {
    some((left, right)) => @lifts_to(first, second, left, right)
    none => @is_within(first, second) or @is_within(second, first)
  }

  var left = first, right = second
  while @parents[left] != @parents[right] {
    invariant @is_within(first, left) and @is_within(second, right)

    // Neither side climbs past the other, so they can only meet where one of them started.
    invariant right == second
      or (@depths[right] >= @depths[left] and (left == first or left != right))
    invariant left == first or (@depths[left] + 1 >= @depths[right] and @parents[right] != left)

    if @depths[left] >= @depths[right] {
      proof within_is_transitive(self, first, left, @parents[left] else 0)
      left = @parent(left)
    } else {
      // The same goes for the other side.
      proof within_is_transitive(self, second, right, @parents[right] else 0)
      right = @parent(right)
    }
  }

  if left == right { none } else { (left, right) }
}

fn Tree.parent(self, node: Size) -> Size {
  @parents[node] else panic("the deeper of two nodes that aren't siblings is in a group")
}

// Whether `inner` is `outer`, or is inside it at any depth.
pub spec fn Tree.is_within(self, inner: Int, outer: Int) -> Bool {
  decreases if 0 <= inner < @depths.size { @depths[inner] } else { 0 }

  claim if result { 0 <= inner < @parents.size and 0 <= outer < @parents.size }
  claim if result { inner == outer or @depths[inner] > @depths[outer] }

  if not 0 <= inner < @parents.size { return false }
  inner == outer or (@parents[inner] is some(group) and @is_within(group, outer))
}

pub spec fn Tree.are_siblings(self, left: Int, right: Int) -> Bool {
  0 <= left < @parents.size
    and 0 <= right < @parents.size
    and left != right
    and @parents[left] == @parents[right]
}

pub spec fn Tree.lifts_to(self, first: Int, second: Int, left: Int, right: Int) -> Bool {
  @are_siblings(left, right) and @is_within(first, left) and @is_within(second, right)
}

spec fn has_right_depth(parents: [Size?], depths: [Size], node: Int) -> Bool {
  if not (0 <= node < parents.size and depths.size == parents.size) { return false }
  match parents[node] {
    some(group) => group < parents.size and depths[node] == depths[group] + 1
    none => depths[node] == 0
  }
}

pub proof fn within_is_transitive(tree: Tree, inner: Int, middle: Int, outer: Int) {
  claim if tree.is_within(inner, middle) and tree.is_within(middle, outer) {
    tree.is_within(inner, outer)
  }
}

pub proof fn siblings_share_nothing(tree: Tree, node: Int, left: Int, right: Int) {
  require tree.are_siblings(left, right)

  claim not (tree.is_within(node, left) and tree.is_within(node, right))
}
