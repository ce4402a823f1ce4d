part of admission

// No order that keeps groups together meets both a refused demand and the demands in its chain.
pub proof fn refusal_is_unavoidable(
  tree: Tree,
  demands: [Demand],
  refusal: Refusal,
  order: [Size],
) {
  require is_justified(tree, demands, refusal)
  require lists_every_node(tree, order) and keeps_groups_together(tree, order)
  require if refusal.chain is some(chain) {
    every edge in chain { meets(tree, order, demands, edge.demand) }
  }

  claim not meets(tree, order, demands, refusal.demand)

  Demand { first, second, .. } = demands[refusal.demand]
  prove order[place(order, first)] == first and order[place(order, second)] == second
  if refusal.chain is some(chain) {
    // Each edge of the chain goes forward, so the refused edge, which leads back, can't.
    prove every edge in chain { place(order, edge.from) < place(order, edge.to) } by {
      edge_goes_forward(tree, demands, edge, order)
    }

    path_goes_forward(order, chain, chain.size - 1)
    edge_goes_forward(
      tree,
      demands,
      Edge { from: chain[chain.size - 1].to, to: chain[0].from, demand: refusal.demand },
      order,
    )
  }
}

spec fn place(order: [Size], node: Size) -> Int {
  claim if order.has(node) { 0 <= result < order.size and order[result] == node }

  order.find_where(listed => listed == node) else order.size
}

proof fn edge_goes_forward(tree: Tree, demands: [Demand], edge: Edge, order: [Size]) {
  require is_lifted(tree, demands, edge)
  require lists_every_node(tree, order) and keeps_groups_together(tree, order)

  claim if meets(tree, order, demands, edge.demand) {
    place(order, edge.from) < place(order, edge.to)
  }

  Demand { first, second, .. } = demands[edge.demand]
  if meets(tree, order, demands, edge.demand) {
    one_pair_orders_siblings(
      tree,
      order,
      edge.from,
      edge.to,
      place(order, first),
      place(order, second),
    )
  }
}

proof fn path_goes_forward(order: [Size], path: [Edge], last: Int) {
  require 0 <= last < path.size and is_path(path, path[0].from, path[path.size - 1].to)
  require every edge in path { place(order, edge.from) < place(order, edge.to) }
  decreases last

  claim place(order, path[0].from) < place(order, path[last].to)

  if last > 0 { path_goes_forward(order, path, last - 1) }
}

pub proof fn chain_rules_out_nesting(tree: Tree, demands: [Demand], refusal: Refusal) {
  require is_justified(tree, demands, refusal)

  spec demand = demands[refusal.demand]

  claim if refusal.chain is not none {
    not tree.is_within(demand.first, demand.second)
      and not tree.is_within(demand.second, demand.first)
  }

  if refusal.chain is some(chain) {
    lifted_nodes_are_apart(
      tree,
      demand.first,
      demand.second,
      chain[chain.size - 1].to,
      chain[0].from,
    )
  }
}
