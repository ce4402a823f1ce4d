part of demands

// No order that keeps groups together both meets a refused demand and bears out its chain.
pub proof fn refusal_is_unavoidable(
  tree: Tree,
  demands: [Demand],
  refusal: Refusal,
  order: [Size],
) {
  require is_justified(tree, demands, refusal)
  require lists_every_node(tree, order) and keeps_groups_together(tree, order)
  require if refusal.chain is some(chain) {
    every edge in chain { bears_out(tree, order, demands, edge) }
  }

  claim not meets(tree, order, demands, refusal.turn)

  if demands[refusal.turn].goal is :pair(Pair { first, second }) {
    prove order[place(order, first)] == first and order[place(order, second)] == second
  }

  if refusal.chain is some(chain) {
    // Each edge of the chain goes forward, so the refused edge, which leads back, can't.
    prove every edge in chain { place(order, edge.from) < place(order, edge.to) } by {
      // If its demand is met, that puts its siblings in order too.
      edge_goes_forward(tree, demands, edge, order)
    }

    path_leads_upward(node => place(order, node), chain, chain.size - 1)
    edge_goes_forward(
      tree,
      demands,
      Edge { from: finish_of(chain), to: start_of(chain), turn: refusal.turn },
      order,
    )
  }
}

pub spec fn bears_out(tree: Tree, order: [Size], demands: [Demand], edge: Edge) -> Bool {
  meets(tree, order, demands, edge.turn) or puts_before(tree, order, edge.from, edge.to)
}

spec fn place(order: [Size], node: Size) -> Int {
  claim if order.has(node) { 0 <= result < order.size and order[result] == node }

  order.find_where(listed => listed == node) else order.size
}

proof fn edge_goes_forward(tree: Tree, demands: [Demand], edge: Edge, order: [Size]) {
  require is_lifted(tree, demands, edge)
  require lists_every_node(tree, order) and keeps_groups_together(tree, order)

  claim if bears_out(tree, order, demands, edge) { place(order, edge.from) < place(order, edge.to) }

  if demands[edge.turn].goal is :pair(Pair { first, second })
      and meets(tree, order, demands, edge.turn) {
    one_pair_orders_siblings(
      tree,
      order,
      edge.from,
      edge.to,
      place(order, first),
      place(order, second),
    )
  }
}

pub proof fn followed_pair_is_met(tree: Tree, demands: [Demand], order: [Size], edge: Edge) {
  require is_lifted(tree, demands, edge) and puts_before(tree, order, edge.from, edge.to)

  claim demands[edge.turn].goal is :end(_) or meets(tree, order, demands, edge.turn)

  if demands[edge.turn].goal is :pair(pair) {
    orders.members_follow_their_groups(tree, order, pair.first, pair.second, edge.from, edge.to)
  }
}

// An order of all the nodes can't follow an edge as well as the route that blocks it.
pub proof fn blocked_is_not_followed(tree: Tree, accepted: [Edge], order: [Size], edge: Edge) {
  require lists_every_node(tree, order) and follows_chain(tree, order, accepted)
  require every each in accepted { tree.are_siblings(each.from, each.to) }
  require is_blocked(accepted, edge) and tree.are_siblings(edge.from, edge.to)

  claim not puts_before(tree, order, edge.from, edge.to)

  prove every route: Route {
    if is_path_before(accepted, edge.turn, route.edges, edge.to, edge.from) {
      place(order, edge.to) < place(order, edge.from)
    }
  } by {
    path_leads_upward(node => place(order, node), route.edges, route.edges.size - 1)
  }
}

pub proof fn chain_rules_out_nesting(tree: Tree, demands: [Demand], refusal: Refusal) {
  require is_justified(tree, demands, refusal)

  claim if refusal.chain is not none { not demands[refusal.turn].defies_grouping(tree) }

  if refusal.chain is some(chain) {
    asking_fits_grouping(tree, demands[refusal.turn], finish_of(chain), start_of(chain))
  }
}

pub proof fn asking_fits_grouping(tree: Tree, demand: Demand, from: Size, to: Size) {
  require demand.asks_for(tree, from, to)

  claim not demand.defies_grouping(tree)

  if demand.goal is :pair(pair) {
    lifted_nodes_are_apart(tree, pair.first, pair.second, from, to)
  }

  if demand.goal is :end(end) and end.group is some(group) {
    within_is_transitive(tree, end.node, if end.direction is :earlier { from } else { to }, group)
  }
}

pub proof fn defiance_asks_for_nothing(tree: Tree, demand: Demand) {
  claim every edge: Edge {
    if demand.asks_for(tree, edge.from, edge.to) { not demand.defies_grouping(tree) }
  } by {
    asking_fits_grouping(tree, demand, edge.from, edge.to)
  }
}

pub proof fn asks_for_just(tree: Tree, pair: Pair, lifted: Pair) {
  require tree.lifts_to(pair.first, pair.second, lifted.first, lifted.second)

  claim not tree.is_within(pair.first, pair.second) and not tree.is_within(pair.second, pair.first)
  claim every from: Size {
    every to: Size {
      if tree.lifts_to(pair.first, pair.second, from, to) {
        from == lifted.first and to == lifted.second
      }
    }
  } by {
    lifting_is_unique(tree, pair.first, pair.second, lifted.first, lifted.second, from, to)
  }

  lifted_nodes_are_apart(tree, pair.first, pair.second, lifted.first, lifted.second)
}

pub proof fn pair_has_one_edge(tree: Tree, demands: [Demand], edge: Edge) {
  require is_lifted(tree, demands, edge) and demands[edge.turn].goal is :pair(_)

  claim every other: Edge {
    if other.turn == edge.turn and is_lifted(tree, demands, other) { other == edge }
  }

  if demands[edge.turn].goal is :pair(pair) {
    asks_for_just(tree, pair, Pair { first: edge.from, second: edge.to })
  }
}
