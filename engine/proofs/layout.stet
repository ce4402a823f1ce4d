part of layout

// As in a table of contents, each member comes right after its group or something within that
// group.
spec fn is_outline(tree: Tree, nodes: [Size]) -> Bool {
  every at, node in nodes {
    node < tree.parents.size
      and if tree.parents[node] is some(group) { at > 0 and tree.is_within(nodes[at - 1], group) }
  }
}

proof fn outline_keeps_groups_together(tree: Tree, layout: Layout) {
  require layout.has_each_node_once(tree) and is_outline(tree, layout.nodes)

  claim keeps_groups_together(tree, layout.nodes)

  prove every group in 0..tree.parents.size {
    every high in 0..layout.nodes.size {
      if tree.is_within(layout.nodes[high], group) { is_run(tree, layout, group, high) }
    }
  } by {
    members_run_back_to_group(tree, layout, group, high)
  }
}

// The group is no later than `high`, and all from there to `high` is within it.
spec fn is_run(tree: Tree, layout: Layout, group: Int, high: Int) -> Bool {
  0 <= group < layout.positions.size
    and layout.positions[group] <= high < layout.nodes.size
    and every at in layout.positions[group]..=high { tree.is_within(layout.nodes[at], group) }
}

proof fn members_run_back_to_group(tree: Tree, layout: Layout, group: Int, high: Int) {
  require layout.has_each_node_once(tree) and is_outline(tree, layout.nodes)
  require 0 <= high < layout.nodes.size and tree.is_within(layout.nodes[high], group)
  decreases high

  claim is_run(tree, layout, group, high)

  if layout.nodes[high] != group and tree.parents[layout.nodes[high]] is some(parent) {
    within_is_transitive(tree, layout.nodes[high - 1], parent, group)
    members_run_back_to_group(tree, layout, group, high - 1)
  }
}
