part of orders

// Where groups are together, one member of each of two siblings settles the order of all the rest.
// This is why a request can be lifted.
pub proof fn one_pair_orders_siblings(
  tree: Tree,
  order: [Size],
  left: Int,
  right: Int,
  i: Int,
  j: Int,
) {
  require keeps_groups_together(tree, order) and tree.are_siblings(left, right)
  require 0 <= i < j < order.size
    and tree.is_within(order[i], left)
    and tree.is_within(order[j], right)

  claim puts_before(tree, order, left, right)

  prove every node in order {
    not (tree.is_within(node, left) and tree.is_within(node, right))
  } by {
    siblings_share_nothing(tree, node, left, right)
  }
}

pub proof fn members_follow_their_groups(
  tree: Tree,
  order: [Size],
  first: Int,
  second: Int,
  left: Int,
  right: Int,
) {
  require tree.lifts_to(first, second, left, right) and puts_before(tree, order, left, right)

  claim puts_before(tree, order, first, second)

  prove every node in order {
    (if tree.is_within(node, first) { tree.is_within(node, left) })
      and (if tree.is_within(node, second) { tree.is_within(node, right) })
  } by {
    within_is_transitive(tree, node, first, left)

    // The same goes for the other side.
    within_is_transitive(tree, node, second, right)
  }
}
