// How items and groups nest. Both are nodes here, numbered from 0.

// A node's parent is the group that it's directly in. Nodes with no parent are siblings too.
pub type Tree { pub readonly parents: List<Size?>, pub readonly depths: List<Size> }
  claim @depths.size == @parents.size
  claim every node in 0..@parents.size { has_right_depth(@parents, @depths, node) }

// Each of these nodes is directly inside the next, and the last is inside the first.
pub data NestingLoop { nodes: List<Size> }

type Visit = unseen | on_path | done

pub fn Tree.of(parents: [Size?]) -> Tree fails NestingLoop {
  proved require are_nodes(parents)

  claim never panics
  claim if succeeds { result.parents == parents }
  claim if fails found { is_loop(parents, found.nodes) }

  var depths = List<Size>.filled(parents.size, 0), visits = List.filled(parents.size, Visit.unseen)
  var path = List<Size>()
  for start in 0..parents.size {
    invariant path.is_empty() and is_walk(parents, depths, visits, path)

    // Climbs to a node whose depth is known, and then fills in the depths on the way back.
    var next: Size? = start
    while next is some(node) and visits[node] is not :done {
      decreases visits.count(visit => visit is :unseen)
      invariant is_walk(parents, depths, visits, path)
      invariant if path.last() is some(top) {
        path[0] == start and next == parents[top]
      } else {
        next == start
      }

      if visits[node] is :on_path {
        fail NestingLoop { nodes: path[(path.find(node) else panic("it's on the path"))..] }
      }

      visits[node] = :on_path
      path.push(node)
      next = parents[node]
    }

    while path.pop() is some(node) {
      invariant is_walk(parents, depths, visits, path)
      invariant every earlier in 0..start { visits[earlier] is :done }
      invariant visits[start] is not :unseen
      invariant if path.last() is some(top) and parents[top] is some(group) {
        visits[group] is :done
      }

      depths[node] = if parents[node] is some(group) { depths[group] + 1 } else { 0 }
      visits[node] = :done
    }
  }

  Tree { parents, depths }
}

pub fn Tree.node_count(self) -> Size { @parents.size }

// Whether `node` is `group`, or is inside it at any depth.
pub fn Tree.holds(self, group: Size, node: Size) -> Bool {
  require node < @node_count()

  claim result == @is_within(node, group)

  var outer = node
  while outer != group {
    decreases @depths[outer]

    outer = @parents[outer] else return false
  }

  true
}

// Returns the two siblings that hold `first` and `second`, or are them. Groups stay together, so
// one node comes before another exactly when its sibling does. There are no such siblings if one
// node is within the other.
pub fn Tree.lift(self, first: Size, second: Size) -> (Size, Size)? {
  require first < @node_count() and second < @node_count()

  claim match result {
    some((left, right)) => @lifts_to(first, second, left, right)
    none => @is_within(first, second) or @is_within(second, first)
  }

  var left = first, right = second
  while @parents[left] != @parents[right] {
    decreases @depths[left] + @depths[right]
    invariant @is_within(first, left) and @is_within(second, right)

    // Neither side climbs past the other, so they can only meet where one of them started.
    invariant right == second
      or (@depths[right] >= @depths[left] and (left == first or left != right))
    invariant left == first or (@depths[left] + 1 >= @depths[right] and @parents[right] != left)

    if @depths[left] >= @depths[right] {
      proof within_is_transitive(self, first, left, @parents[left] else 0)
      left = @parent(left)
    } else {
      // The same goes for the other side.
      proof within_is_transitive(self, second, right, @parents[right] else 0)
      right = @parent(right)
    }
  }

  if left == right { none } else { (left, right) }
}

fn Tree.parent(self, node: Size) -> Size {
  @parents[node] else panic("the deeper of two nodes that aren't siblings is in a group")
}

// Whether `inner` is `outer`, or is inside it at any depth.
pub spec fn Tree.is_within(self, inner: Int, outer: Int) -> Bool {
  decreases if 0 <= inner < @depths.size { @depths[inner] } else { 0 }

  claim if result { 0 <= inner < @parents.size and 0 <= outer < @parents.size }
  claim if result { inner == outer or @depths[inner] > @depths[outer] }

  if not 0 <= inner < @parents.size { return false }
  inner == outer or (@parents[inner] is some(group) and @is_within(group, outer))
}

pub spec fn Tree.are_siblings(self, left: Int, right: Int) -> Bool {
  0 <= left < @parents.size
    and 0 <= right < @parents.size
    and left != right
    and @parents[left] == @parents[right]
}

pub spec fn Tree.lifts_to(self, first: Int, second: Int, left: Int, right: Int) -> Bool {
  @are_siblings(left, right) and @is_within(first, left) and @is_within(second, right)
}

pub spec fn Tree.is_leaf(self, node: Size) -> Bool {
  node < @parents.size and every parent in @parents { parent != node }
}

// The direct member of the group, or the outermost node, that `node` is within.
pub spec fn Tree.member_around(self, node: Size, group: Size?) -> Size {
  require node < @parents.size
    and if group is some(outer) { node != outer and @is_within(node, outer) }
  decreases @depths[node]

  claim @is_within(node, result) and @parents[result] == group

  if @parents[node] != group and @parents[node] is some(parent) {
    @member_around(parent, group)
  } else {
    node
  }
}

pub spec fn are_nodes(parents: [Size?]) -> Bool {
  every parent in parents {
    if parent is some(group) { group < parents.size }
  }
}

// The path leads outward through the nodes that are marked as on it, and the depths of the nodes
// that are done are right.
spec fn is_walk(parents: [Size?], depths: [Size], visits: [Visit], path: [Size]) -> Bool {
  visits.size == parents.size
    and depths.size == parents.size
    and (every node in path { node < parents.size and visits[node] is :on_path })
    and (every depth in depths { depth <= visits.count(visit => visit is :done) })
    and (every at in 1..path.size { parents[path[at - 1]] == path[at] })
    and (every j in 0..path.size {
      every i in 0..j { path[i] != path[j] }
    })
    and (every node, visit in visits {
      if visit is :on_path { path.has(node) }
    })
    and every node, visit in visits {
      if visit is :done {
        has_right_depth(parents, depths, node)
          and if parents[node] is some(group) { visits[group] is :done }
      }
    }
}

pub spec fn is_loop(parents: [Size?], nodes: [Size]) -> Bool {
  nodes.size > 0 and every at, node in nodes {
    node < parents.size and parents[node] == nodes[if at + 1 < nodes.size { at + 1 } else { 0 }]
  }
}

spec fn has_right_depth(parents: [Size?], depths: [Size], node: Int) -> Bool {
  if not (0 <= node < parents.size and depths.size == parents.size) { return false }
  match parents[node] {
    some(group) => group < parents.size and depths[node] == depths[group] + 1
    none => depths[node] == 0
  }
}

pub proof fn within_is_transitive(tree: Tree, inner: Int, middle: Int, outer: Int) {
  claim if tree.is_within(inner, middle) and tree.is_within(middle, outer) {
    tree.is_within(inner, outer)
  }
}

pub proof fn siblings_share_nothing(tree: Tree, node: Int, left: Int, right: Int) {
  require tree.are_siblings(left, right)

  claim not (tree.is_within(node, left) and tree.is_within(node, right))
}

pub proof fn lifted_nodes_are_apart(tree: Tree, first: Int, second: Int, left: Int, right: Int) {
  require tree.lifts_to(first, second, left, right)

  claim not tree.is_within(first, second) and not tree.is_within(second, first)
}

// Of two nodes that hold the same one, one holds the other.
pub proof fn holders_nest(tree: Tree, node: Int, inner: Int, outer: Int) {
  require tree.is_within(node, inner) and tree.is_within(node, outer)
  require tree.depths[inner] >= tree.depths[outer]

  claim tree.is_within(inner, outer)
}

pub proof fn lifting_is_unique(
  tree: Tree,
  first: Int,
  second: Int,
  left: Int,
  right: Int,
  other_left: Int,
  other_right: Int,
) {
  require tree.lifts_to(first, second, left, right)
    and tree.lifts_to(first, second, other_left, other_right)

  claim left == other_left and right == other_right

  if tree.depths[left] >= tree.depths[other_left] {
    holders_nest(tree, first, left, other_left)
    holders_nest(tree, second, right, other_right)
    if tree.parents[left] is some(group) {
      siblings_share_nothing(tree, group, other_left, other_right)
    }
  } else {
    holders_nest(tree, first, other_left, left)
    holders_nest(tree, second, other_right, right)
    if tree.parents[other_left] is some(group) { siblings_share_nothing(tree, group, left, right) }
  }
}
