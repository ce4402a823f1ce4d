part of admission

// No order that keeps groups together meets both a refused demand and the demands in its chain.
pub proof fn refusal_is_unavoidable(
  tree: Tree,
  demands: [Demand],
  refusal: Refusal,
  order: [Size],
) {
  require is_justified(tree, demands, refusal)
  require lists_every_node(tree, order) and keeps_groups_together(tree, order)
  require if refusal.chain is some(chain) {
    every edge in chain { meets(tree, order, demands, edge.demand) }
  }

  claim not meets(tree, order, demands, refusal.demand)

  Demand { first, second, .. } = demands[refusal.demand]
  prove order[place(order, first)] == first and order[place(order, second)] == second
  if refusal.chain is some(chain) {
    // Each edge of the chain goes forward, so the refused edge, which leads back, can't.
    prove every edge in chain { place(order, edge.from) < place(order, edge.to) } by {
      // Its demand is met, and that puts its siblings in order too.
      edge_goes_forward(tree, demands, edge, order)
    }

    path_goes_forward(order, chain, chain.size - 1)
    edge_goes_forward(
      tree,
      demands,
      Edge { from: chain[chain.size - 1].to, to: chain[0].from, demand: refusal.demand },
      order,
    )
  }
}

spec fn place(order: [Size], node: Size) -> Int {
  claim if order.has(node) { 0 <= result < order.size and order[result] == node }

  order.find_where(listed => listed == node) else order.size
}

proof fn edge_goes_forward(tree: Tree, demands: [Demand], edge: Edge, order: [Size]) {
  require is_lifted(tree, demands, edge)
  require lists_every_node(tree, order) and keeps_groups_together(tree, order)

  claim if meets(tree, order, demands, edge.demand) {
    place(order, edge.from) < place(order, edge.to)
  }

  Demand { first, second, .. } = demands[edge.demand]
  if meets(tree, order, demands, edge.demand) {
    one_pair_orders_siblings(
      tree,
      order,
      edge.from,
      edge.to,
      place(order, first),
      place(order, second),
    )
  }
}

proof fn path_goes_forward(order: [Size], path: [Edge], last: Int) {
  require 0 <= last < path.size and is_path(path, path[0].from, path[path.size - 1].to)
  require every edge in path { place(order, edge.from) < place(order, edge.to) }
  decreases last

  claim place(order, path[0].from) < place(order, path[last].to)

  if last > 0 { path_goes_forward(order, path, last - 1) }
}

pub proof fn chain_rules_out_nesting(tree: Tree, demands: [Demand], refusal: Refusal) {
  require is_justified(tree, demands, refusal)

  spec demand = demands[refusal.demand]

  claim if refusal.chain is not none {
    not tree.is_within(demand.first, demand.second)
      and not tree.is_within(demand.second, demand.first)
  }

  if refusal.chain is some(chain) {
    lifted_nodes_are_apart(
      tree,
      demand.first,
      demand.second,
      chain[chain.size - 1].to,
      chain[0].from,
    )
  }
}

proof fn chain_is_shortest(
  tree: Tree,
  demands: [Demand],
  accepted: [Edge],
  refusals: [Refusal],
  precedence: Precedence,
  refusal: Refusal,
) {
  require is_settled(tree, demands, accepted, refusals, refusal.demand)
    and is_justified(tree, demands, refusal)
  require holds_just(precedence, accepted)
  require if refusal.chain is some(chain) {
    precedence.has_shortest_path(chain, chain[0].from, chain[chain.size - 1].to)
  }

  claim is_shortest(tree, demands, refusals, refusal)

  if refusal.chain is some(chain) {
    demand = demands[refusal.demand]
    (start, goal) = (chain[0].from, chain[chain.size - 1].to)
    prove every other: List<Edge> {
      if contradicts(tree, demands, refusal.demand, other) and has_none_refused(refusals, other) {
        precedence.has_path(other, start, goal)
      }
    } by {
      lifting_is_unique(
        tree,
        demand.first,
        demand.second,
        goal,
        start,
        other[other.size - 1].to,
        other[0].from,
      )
      prove every edge in other { accepted.has(edge) } by {
        edge_was_accepted(tree, demands, accepted, refusals, refusal.demand, edge)
      }
    }
  }
}

proof fn edge_was_accepted(
  tree: Tree,
  demands: [Demand],
  accepted: [Edge],
  refusals: [Refusal],
  count: Int,
  edge: Edge,
) {
  require is_settled(tree, demands, accepted, refusals, count)
  require edge.demand < count
    and is_lifted(tree, demands, edge)
    and not is_refused(refusals, edge.demand)

  claim accepted.has(edge)

  if accepted.first_where(each => each.demand == edge.demand) is some(same) {
    demand = demands[edge.demand]
    lifting_is_unique(tree, demand.first, demand.second, edge.from, edge.to, same.from, same.to)
  }
}

proof fn first_refusal_is_first(
  tree: Tree,
  demands: [Demand],
  accepted: [Edge],
  refusals: [Refusal],
  ranking: Ranking,
  refusal: Refusal,
) {
  require is_settled(tree, demands, accepted, refusals, refusal.demand)
    and ranking.fits(tree.parents.size, accepted)

  claim if refusals.is_empty() { is_first(tree, demands, refusal) }

  if refusals.is_empty() {
    prove every other: Refusal {
      if other.demand < refusal.demand { not is_justified(tree, demands, other) }
    } by {
      accepted_has_no_refusal(tree, demands, accepted, ranking, refusal.demand, other)
    }
  }
}

proof fn accepted_has_no_refusal(
  tree: Tree,
  demands: [Demand],
  accepted: [Edge],
  ranking: Ranking,
  count: Int,
  other: Refusal,
) {
  require is_settled(tree, demands, accepted, [], count)
    and ranking.fits(tree.parents.size, accepted)
  require other.demand < count

  claim not is_justified(tree, demands, other)

  if is_justified(tree, demands, other)
      and accepted.first_where(edge => edge.demand == other.demand) is some(own) {
    Demand { first, second, .. } = demands[other.demand]
    lifted_nodes_are_apart(tree, first, second, own.from, own.to)
    if other.chain is some(chain) {
      lifting_is_unique(
        tree,
        first,
        second,
        own.from,
        own.to,
        chain[chain.size - 1].to,
        chain[0].from,
      )
      prove every edge in chain { accepted.has(edge) } by {
        edge_was_accepted(tree, demands, accepted, [], count, edge)
      }

      path_leads_upward(ranking, chain, chain.size - 1)
    }
  }
}

proof fn path_leads_upward(ranking: Ranking, path: [Edge], last: Int) {
  require 0 <= last < path.size and is_path(path, path[0].from, path[path.size - 1].to)
  require ranking.fits(ranking.ranks.size, path)
  decreases last

  claim ranking.ranks[path[0].from] < ranking.ranks[path[last].to]

  if last > 0 { path_leads_upward(ranking, path, last - 1) }
}
