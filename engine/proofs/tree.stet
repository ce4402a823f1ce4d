part of tree

// The path leads outward through the nodes that are marked as on it.
spec fn is_climb(holders: Holders, visits: [Visit], path: [Size]) -> Bool {
  visits.size == holders.primaries.size
    and (every node in path { node < visits.size and visits[node] is :on_path })
    and (every at in 1..path.size { holders.has(path[at - 1], path[at]) })
    and (every j in 0..path.size {
      every i in 0..j { path[i] != path[j] }
    })
    and every node, visit in visits {
      if visit is :on_path { path.has(node) }
    }
}

// Each node is under the deepest of the holders that it has counted. Those are done, and a node
// that's done has counted them all.
spec fn has_climbed(
  holders: Holders,
  parents: [Size?],
  depths: [Size],
  visits: [Visit],
  done_counts: [Size],
) -> Bool {
  count = holders.primaries.size
  parents.size == count
    and depths.size == count
    and visits.size == count
    and done_counts.size == count
    and (every node, depth in depths {
      depth + Int(visits[node] is :done) <= visits.count(visit => visit is :done)
    })
    and (every node in 0..count {
      has_right_depth(parents, depths, node)
        and if parents[node] is some(group) { holders.has(node, group) and visits[group] is :done }
    })
    and every node in 0..count {
      every at, group in holders.of(node) {
        if at < done_counts[node] or visits[node] is :done {
          visits[group] is :done and depths[group] < depths[node]
        }
      }
    }
}

pub spec fn Tree.is_leaf(self, node: Size) -> Bool {
  node < @parents.size and every parent in @parents { parent != node }
}

// The direct member of the group, or the outermost node, that `node` is within.
pub spec fn Tree.member_around(self, node: Size, group: Size?) -> Size {
  require node < @parents.size
    and if group is some(outer) { node != outer and @is_within(node, outer) }
  decreases @depths[node]

  claim @is_within(node, result) and @parents[result] == group

  if @parents[node] != group and @parents[node] is some(parent) {
    @member_around(parent, group)
  } else {
    node
  }
}

pub proof fn within_is_transitive(tree: Tree, inner: Int, middle: Int, outer: Int) {
  claim if tree.is_within(inner, middle) and tree.is_within(middle, outer) {
    tree.is_within(inner, outer)
  }
}

pub proof fn siblings_share_nothing(tree: Tree, node: Int, left: Int, right: Int) {
  require tree.are_siblings(left, right)

  claim not (tree.is_within(node, left) and tree.is_within(node, right))
}

pub proof fn lifted_nodes_are_apart(tree: Tree, first: Int, second: Int, left: Int, right: Int) {
  require tree.lifts_to(first, second, left, right)

  claim not tree.is_within(first, second) and not tree.is_within(second, first)
}

// Of two nodes that hold the same one, one holds the other.
pub proof fn holders_nest(tree: Tree, node: Int, inner: Int, outer: Int) {
  require tree.is_within(node, inner) and tree.is_within(node, outer)
  require tree.depths[inner] >= tree.depths[outer]

  claim tree.is_within(inner, outer)
}

pub proof fn lifting_is_unique(
  tree: Tree,
  first: Int,
  second: Int,
  left: Int,
  right: Int,
  other_left: Int,
  other_right: Int,
) {
  require tree.lifts_to(first, second, left, right)
    and tree.lifts_to(first, second, other_left, other_right)

  claim left == other_left and right == other_right

  if tree.depths[left] >= tree.depths[other_left] {
    holders_nest(tree, first, left, other_left)
    holders_nest(tree, second, right, other_right)
    if tree.parents[left] is some(group) {
      siblings_share_nothing(tree, group, other_left, other_right)
    }
  } else {
    holders_nest(tree, first, other_left, left)
    holders_nest(tree, second, other_right, right)
    if tree.parents[other_left] is some(group) { siblings_share_nothing(tree, group, left, right) }
  }
}
