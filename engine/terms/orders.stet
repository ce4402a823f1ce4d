// What it means for an order of nodes to keep groups together, and to put one node before another.

part proofs/orders

import ../tree { Tree, siblings_share_nothing, within_is_transitive }

pub spec fn lists_every_node(tree: Tree, order: [Size]) -> Bool {
  every node in 0..tree.parents.size {
    any listed in order { listed == node }
  }
}

// Whatever lies between two of a group's members is a member too.
pub spec fn keeps_groups_together(tree: Tree, order: [Size]) -> Bool {
  every group in 0..tree.parents.size {
    every low in 0..order.size {
      every high in low..order.size {
        if tree.is_within(order[low], group) and tree.is_within(order[high], group) {
          every at in low..high { tree.is_within(order[at], group) }
        }
      }
    }
  }
}

// A full order has the groups in it as well as the items, so even an empty group has a place. It
// has every entry exactly once, and keeps each group together with its members.
pub spec fn is_full_order(tree: Tree, order: [Size]) -> Bool {
  order.size == tree.parents.size
    and lists_every_node(tree, order)
    and keeps_groups_together(tree, order)
}

// All that's within `first` comes before all that's within `second`.
pub spec fn puts_before(tree: Tree, order: [Size], first: Int, second: Int) -> Bool {
  every i in 0..order.size {
    every j in 0..order.size {
      if tree.is_within(order[i], first) and tree.is_within(order[j], second) { i < j }
    }
  }
}
