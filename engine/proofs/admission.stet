part of admission

// No order that keeps groups together both meets a refused demand and bears out its chain.
pub proof fn refusal_is_unavoidable(
  tree: Tree,
  demands: [Demand],
  refusal: Refusal,
  order: [Size],
) {
  require is_justified(tree, demands, refusal)
  require lists_every_node(tree, order) and keeps_groups_together(tree, order)
  require if refusal.chain is some(chain) {
    every edge in chain { bears_out(tree, order, demands, edge) }
  }

  claim not meets(tree, order, demands, refusal.demand)

  if demands[refusal.demand].goal is :pair(Pair { first, second }) {
    prove order[place(order, first)] == first and order[place(order, second)] == second
  }

  if refusal.chain is some(chain) {
    // Each edge of the chain goes forward, so the refused edge, which leads back, can't.
    prove every edge in chain { place(order, edge.from) < place(order, edge.to) } by {
      // If its demand is met, that puts its siblings in order too.
      edge_goes_forward(tree, demands, edge, order)
    }

    path_goes_forward(order, chain, chain.size - 1)
    edge_goes_forward(
      tree,
      demands,
      Edge { from: chain[chain.size - 1].to, to: chain[0].from, demand: refusal.demand },
      order,
    )
  }
}

pub spec fn bears_out(tree: Tree, order: [Size], demands: [Demand], edge: Edge) -> Bool {
  meets(tree, order, demands, edge.demand) or puts_before(tree, order, edge.from, edge.to)
}

spec fn place(order: [Size], node: Size) -> Int {
  claim if order.has(node) { 0 <= result < order.size and order[result] == node }

  order.find_where(listed => listed == node) else order.size
}

proof fn edge_goes_forward(tree: Tree, demands: [Demand], edge: Edge, order: [Size]) {
  require is_lifted(tree, demands, edge)
  require lists_every_node(tree, order) and keeps_groups_together(tree, order)

  claim if bears_out(tree, order, demands, edge) { place(order, edge.from) < place(order, edge.to) }

  if demands[edge.demand].goal is :pair(Pair { first, second })
      and meets(tree, order, demands, edge.demand) {
    one_pair_orders_siblings(
      tree,
      order,
      edge.from,
      edge.to,
      place(order, first),
      place(order, second),
    )
  }
}

proof fn path_goes_forward(order: [Size], path: [Edge], last: Int) {
  require 0 <= last < path.size and is_path(path, path[0].from, path[path.size - 1].to)
  require every edge in path { place(order, edge.from) < place(order, edge.to) }
  decreases last

  claim place(order, path[0].from) < place(order, path[last].to)

  if last > 0 { path_goes_forward(order, path, last - 1) }
}

pub proof fn chain_rules_out_nesting(tree: Tree, demands: [Demand], refusal: Refusal) {
  require is_justified(tree, demands, refusal)

  claim if refusal.chain is not none { not demands[refusal.demand].defies_grouping(tree) }

  if refusal.chain is some(chain) {
    asking_fits_grouping(tree, demands[refusal.demand], chain[chain.size - 1].to, chain[0].from)
  }
}

proof fn asking_fits_grouping(tree: Tree, demand: Demand, from: Size, to: Size) {
  require demand.asks_for(tree, from, to)

  claim not demand.defies_grouping(tree)

  if demand.goal is :pair(pair) {
    lifted_nodes_are_apart(tree, pair.first, pair.second, from, to)
  }

  if demand.goal is :end(end) and end.group is some(group) {
    within_is_transitive(tree, end.node, if end.direction is :earlier { from } else { to }, group)
  }
}

proof fn chain_is_shortest(
  tree: Tree,
  demands: [Demand],
  accepted: [Edge],
  precedence: Precedence,
  refusal: Refusal,
) {
  require is_justified(tree, demands, refusal) and holds_just(precedence, accepted)
  require if refusal.chain is some(chain) {
    precedence.has_shortest_path(chain, chain[0].from, chain[chain.size - 1].to)
  }

  claim is_shortest_among(tree, demands, accepted, refusal)

  if refusal.chain is some(chain) and demands[refusal.demand].goal is :pair(pair) {
    (start, goal) = (chain[0].from, chain[chain.size - 1].to)
    prove every other: List<Edge> {
      if contradicts(tree, demands, refusal.demand, other)
          and (every edge in other { accepted.has(edge) }) {
        precedence.has_path(other, start, goal)
      }
    } by {
      lifting_is_unique(
        tree,
        pair.first,
        pair.second,
        goal,
        start,
        other[other.size - 1].to,
        other[0].from,
      )
    }
  }
}

proof fn first_refusal_is_first(
  tree: Tree,
  demands: [Demand],
  accepted: [Edge],
  refusals: [Refusal],
  ranking: Ranking,
  refusal: Refusal,
) {
  require is_settled(tree, demands, accepted, refusals, refusal.demand)
    and ranking.fits(tree.parents.size, accepted)

  claim if refusals.is_empty() { is_first(tree, demands, refusal) }

  if refusals.is_empty() {
    prove every other: Refusal {
      if other.demand < refusal.demand { not is_justified(tree, demands, other) }
    } by {
      accepted_has_no_refusal(tree, demands, accepted, ranking, refusal.demand, other)
    }
  }
}

proof fn accepted_has_no_refusal(
  tree: Tree,
  demands: [Demand],
  accepted: [Edge],
  ranking: Ranking,
  count: Int,
  other: Refusal,
) {
  require is_settled(tree, demands, accepted, [], count)
    and ranking.fits(tree.parents.size, accepted)
  require other.demand < count

  claim not is_justified(tree, demands, other)

  if is_justified(tree, demands, other) {
    if accepted.first_where(edge => edge.demand == other.demand) is some(own) {
      asking_fits_grouping(tree, demands[other.demand], own.from, own.to)
    }

    if other.chain is some(chain) {
      back = Edge { from: chain[chain.size - 1].to, to: chain[0].from, demand: other.demand }
      prove is_lifted(tree, demands, back) and accepted.has(back)
      prove every edge in chain { accepted.has(edge) }
      path_leads_upward(ranking, chain, chain.size - 1)
    }
  }
}

proof fn path_leads_upward(ranking: Ranking, path: [Edge], last: Int) {
  require 0 <= last < path.size and is_path(path, path[0].from, path[path.size - 1].to)
  require ranking.fits(ranking.ranks.size, path)
  decreases last

  claim ranking.ranks[path[0].from] < ranking.ranks[path[last].to]

  if last > 0 { path_leads_upward(ranking, path, last - 1) }
}
