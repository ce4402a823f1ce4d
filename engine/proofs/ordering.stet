// Carries what's proved about numbered nodes and demands over to names and requests.

part of ordering

spec fn honors_demand(entries: [Entry], known: Catalog, order: [Size], number: Int) -> Bool {
  0 <= number < known.sources.size
    and known.sources[number].owner < entries.size
    and honors(
      entries,
      known.tree,
      order,
      entries[known.sources[number].owner].name,
      known.sources[number].request,
    )
}

// The order has some of the layout's nodes, as the layout orders them.
spec fn is_drawn_from(placed: Layout, order: [Size]) -> Bool {
  (every node in order { node < placed.positions.size }) and every j in 0..order.size {
    every i in 0..j { placed.positions[order[i]] < placed.positions[order[j]] }
  }
}

proof fn reported_conflict_is_real(
  entries: [Entry],
  known: Catalog,
  refusal: Refusal,
  conflict: Conflict,
) {
  require known.describes(entries) and is_justified(known.tree, known.demands, refusal)
  require reports(entries, known, refusal, conflict)

  claim is_real(entries, known.tree, conflict)

  prove every order: List<Size> { not escapes(entries, known.tree, conflict, order) } by {
    order_does_not_escape(entries, known, refusal, conflict, order)
  }
}

proof fn order_does_not_escape(
  entries: [Entry],
  known: Catalog,
  refusal: Refusal,
  conflict: Conflict,
  order: [Size],
) {
  require known.describes(entries) and is_justified(known.tree, known.demands, refusal)
  require reports(entries, known, refusal, conflict)

  claim not escapes(entries, known.tree, conflict, order)

  if escapes(entries, known.tree, conflict, order) {
    admission.refusal_is_unavoidable(known.tree, known.demands, refusal, order)
  }
}

proof fn items_keep_their_order(entries: [Entry], nesting: Tree, placed: Layout, indexes: [Size]) {
  require nesting.parents.size == entries.size and placed.has_each_node_once(nesting)
  require keeps_groups_together(nesting, placed.nodes)
  require indexes
    == placed.nodes.filter(node => node < entries.size and entries[node].kind == :item)

  claim is_drawn_from(placed, indexes)
  claim lists_each_item_once(entries, indexes)
  claim keeps_groups_together(nesting, indexes)
}

proof fn accepted_is_honored(
  entries: [Entry],
  known: Catalog,
  placed: Layout,
  indexes: [Size],
  edge: Edge,
) {
  require known.describes(entries) and admission.is_lifted(known.tree, known.demands, edge)
  require placed.has_each_node_once(known.tree) and keeps_groups_together(known.tree, placed.nodes)
  require placed.follows(edge) and is_drawn_from(placed, indexes)

  claim honors_demand(entries, known, indexes, edge.demand)

  demand = known.demands[edge.demand]
  rules.one_pair_orders_siblings(
    known.tree,
    placed.nodes,
    edge.from,
    edge.to,
    placed.positions[edge.from],
    placed.positions[edge.to],
  )
  if demand.goal is :pair(pair) {
    rules.members_follow_their_groups(
      known.tree, placed.nodes, pair.first, pair.second, edge.from, edge.to,
    )
  }
}

// Every demand is settled, the order honors the accepted ones, and the others are reported.
spec fn is_outcome(
  entries: [Entry],
  known: Catalog,
  admitted: Admission,
  order: [Size],
  dropped: [Conflict],
) -> Bool {
  known.describes(entries)
    and is_settled(
      known.tree, known.demands, admitted.accepted, admitted.refusals, known.demands.size,
    )
    and (every edge in admitted.accepted { honors_demand(entries, known, order, edge.demand) })
    and dropped.size == admitted.refusals.size
    and every at, refusal in admitted.refusals { reports(entries, known, refusal, dropped[at]) }
}

proof fn no_request_is_lost(
  entries: [Entry],
  known: Catalog,
  admitted: Admission,
  order: [Size],
  dropped: [Conflict],
) {
  require is_outcome(entries, known, admitted, order, dropped)

  claim every entry in entries {
    every request in entry.requests {
      honors(entries, known.tree, order, entry.name, request)
        or any conflict in dropped { conflict.owner == entry.name and conflict.request == request }
    }
  }
}

proof fn each_drop_is_explained(
  entries: [Entry],
  known: Catalog,
  admitted: Admission,
  order: [Size],
  dropped: [Conflict],
) {
  require is_outcome(entries, known, admitted, order, dropped)

  claim every conflict in dropped {
    conflict.request.strength is not :firm
      and is_real(entries, known.tree, conflict)
      and every link in links_of(conflict) { honors_link(entries, known.tree, order, link) }
  }

  prove every at, conflict in dropped { is_real(entries, known.tree, conflict) } by {
    reported_conflict_is_real(entries, known, admitted.refusals[at], conflict)
  }
}

proof fn full_order_bears_it_out(
  entries: [Entry],
  known: Catalog,
  admitted: Admission,
  placed: Layout,
  dropped: [Conflict],
) {
  require known.describes(entries)
  require is_settled(
    known.tree, known.demands, admitted.accepted, admitted.refusals, known.demands.size,
  )
  require placed.has_each_node_once(known.tree) and keeps_groups_together(known.tree, placed.nodes)
  require every edge in admitted.accepted { placed.follows(edge) }
  require layout.takes_lowest_first(known.tree, admitted.accepted, placed.nodes)
  require are_in_turn(admitted.refusals)
  require every refusal in admitted.refusals {
    is_shortest_among(known.tree, known.demands, admitted.accepted, refusal)
  }

  require dropped.size == admitted.refusals.size
  require every at, refusal in admitted.refusals { reports(entries, known, refusal, dropped[at]) }

  claim is_full_order(known.tree, placed.nodes)
  claim honors_the_rest(entries, known.tree, placed.nodes, dropped)
  claim has_right_drops(entries, known, placed.nodes, dropped)
  claim follows_the_list(known, placed.nodes)

  prove every edge in admitted.accepted {
    honors_demand(entries, known, placed.nodes, edge.demand)
  } by {
    accepted_is_honored(entries, known, placed, placed.nodes, edge)
  }

  prove every edge in admitted.accepted {
    meets(known.tree, placed.nodes, known.demands, edge.demand)
  }

  no_request_is_lost(entries, known, admitted, placed.nodes, dropped)
  each_drop_is_explained(entries, known, admitted, placed.nodes, dropped)
  drops_are_right(entries, known, admitted, placed.nodes, dropped)
}

proof fn drops_are_right(
  entries: [Entry],
  known: Catalog,
  admitted: Admission,
  full: [Size],
  dropped: [Conflict],
) {
  require is_outcome(entries, known, admitted, full, dropped) and is_full_order(known.tree, full)
  require are_in_turn(admitted.refusals)
  require every refusal in admitted.refusals {
    is_shortest_among(known.tree, known.demands, admitted.accepted, refusal)
  }

  claim has_right_drops(entries, known, full, dropped)

  prove every edge in admitted.accepted { meets(known.tree, full, known.demands, edge.demand) }
  prove every refusal in admitted.refusals {
    not meets(known.tree, full, known.demands, refusal.demand)
  } by {
    admission.refusal_is_unavoidable(known.tree, known.demands, refusal, full)
  }

  prove every at, refusal in admitted.refusals {
    explains(entries, known, full, refusal, dropped[at])
  } by {
    admission.chain_rules_out_nesting(known.tree, known.demands, refusal)
  }
}
