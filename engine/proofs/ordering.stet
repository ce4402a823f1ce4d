// Carries what's proved about numbered nodes and demands over to names and requests.

part of ordering

spec fn honors_demand(known: Catalog, order: [Size], turn: Int) -> Bool {
  0 <= turn < known.sources.size
    and known.sources[turn].owner < known.roster.names.size
    and honors(
      known.roster.names,
      known.tree,
      order,
      known.roster.names[known.sources[turn].owner],
      known.sources[turn].request,
    )
}

proof fn honoring_is_meeting(entries: [Entry], known: Catalog, order: [Size], turn: Int) {
  require known.describes(entries) and 0 <= turn < known.demands.size

  claim honors_demand(known, order, turn) == meets(known.tree, order, known.demands, turn)
}

// The order has some of the layout's nodes, as the layout orders them.
spec fn is_drawn_from(placed: Layout, order: [Size]) -> Bool {
  (every node in order { node < placed.positions.size }) and every j in 0..order.size {
    every i in 0..j { placed.positions[order[i]] < placed.positions[order[j]] }
  }
}

proof fn reported_conflict_is_real(
  entries: [Entry],
  known: Catalog,
  refusal: Refusal,
  conflict: Conflict,
) {
  require known.describes(entries) and is_justified(known.tree, known.demands, refusal)
  require reports(known, refusal, conflict)

  claim is_real(entries, known.roster.names, known.tree, conflict)

  prove every order: List<Size> {
    not escapes(known.roster.names, known.tree, conflict, order)
  } by {
    order_does_not_escape(entries, known, refusal, conflict, order)
  }
}

proof fn order_does_not_escape(
  entries: [Entry],
  known: Catalog,
  refusal: Refusal,
  conflict: Conflict,
  order: [Size],
) {
  require known.describes(entries) and is_justified(known.tree, known.demands, refusal)
  require reports(known, refusal, conflict)

  claim not escapes(known.roster.names, known.tree, conflict, order)

  if escapes(known.roster.names, known.tree, conflict, order) {
    honoring_is_meeting(entries, known, order, refusal.turn)
    if refusal.chain is some(chain) {
      prove every edge in chain { bears_out(known.tree, order, known.demands, edge) }
    }

    refusal_is_unavoidable(known.tree, known.demands, refusal, order)
  }
}

proof fn firm_conflict_is_disagreement(
  entries: [Entry],
  names: [Text],
  nesting: Tree,
  conflict: Conflict,
) {
  require conflict.request.strength is :firm and is_real(entries, names, nesting, conflict)

  claim not firm_requests_agree(entries, names, nesting)
}

proof fn items_keep_their_order(entries: [Entry], known: Catalog, placed: Layout, items: [Size]) {
  require known.describes(entries)
  require placed.has_each_node_once(known.tree) and keeps_groups_together(known.tree, placed.nodes)
  require items == items_in(entries, known.roster, placed.nodes)

  claim is_drawn_from(placed, items)
  claim keeps_groups_together(known.tree, items)
  claim every node in items {
    is_item(entries, known.roster, node) and known.tree.is_leaf(node)
  }

  claim every node in 0..known.roster.mains.size {
    if is_item(entries, known.roster, node) { items.has(node) }
  }
}

spec fn mains_of(roster: Roster, nodes: [Size]) -> [Size] {
  nodes.map(node => roster.mains.get(node) else 0)
}

// It makes no difference whether the items are picked out by their nodes or by their main listings.
proof fn mains_of_items(entries: [Entry], roster: Roster, nodes: [Size]) {
  require every node in nodes { node < roster.mains.size }
  decreases nodes.size

  claim mains_of(roster, items_in(entries, roster, nodes)) == mains_of(roster, nodes)
    .filter(index => index < entries.size and entries[index].kind == :item)

  if nodes.size > 0 { mains_of_items(entries, roster, nodes[..nodes.size - 1]) }
}

proof fn items_are_at_their_mains(
  entries: [Entry],
  roster: Roster,
  placed: Layout,
  items: [Size],
  indexes: [Size],
) {
  require roster.describes(entries) and is_drawn_from(placed, items)
  require every node in items { is_item(entries, roster, node) }
  require every node in 0..roster.mains.size {
    if is_item(entries, roster, node) { items.has(node) }
  }

  require indexes == mains_of(roster, items)

  claim nodes_at(roster, indexes) == items
  claim lists_each_item_once(entries, indexes)

  prove every index, node in roster.nodes {
    if is_main(entries, index) { roster.mains[node] == index }
  }
}

proof fn names_come_once(entries: [Entry], roster: Roster, indexes: [Size], order: [Text]) {
  require roster.describes(entries) and lists_each_item_once(entries, indexes)
  require order.size == indexes.size
    and every at, index in indexes { order[at] == entries[index].name }

  claim has_unique_names(order)
  claim every entry in entries { order.has(entry.name) == (entry.kind is :item) }
}

proof fn accepted_are_followed(nesting: Tree, placed: Layout, order: [Size], accepted: [Edge]) {
  require placed.has_each_node_once(nesting) and keeps_groups_together(nesting, placed.nodes)
  require every edge in accepted {
    nesting.are_siblings(edge.from, edge.to) and placed.follows(edge)
  }

  require is_drawn_from(placed, order)

  claim follows_chain(nesting, order, accepted)

  prove every edge in accepted { orders.puts_before(nesting, order, edge.from, edge.to) } by {
    orders.one_pair_orders_siblings(
      nesting,
      placed.nodes,
      edge.from,
      edge.to,
      placed.positions[edge.from],
      placed.positions[edge.to],
    )
  }
}

// Every demand is settled, the order follows the accepted edges, and the refusals are reported.
spec fn is_outcome(
  entries: [Entry],
  known: Catalog,
  admitted: Admission,
  order: [Size],
  dropped: [Conflict],
) -> Bool {
  known.describes(entries)
    and is_settled(
      known.tree, known.demands, admitted.accepted, admitted.refusals, known.demands.size,
    )
    and follows_chain(known.tree, order, admitted.accepted)
    and dropped.size == admitted.refusals.size
    and every at, refusal in admitted.refusals { reports(known, refusal, dropped[at]) }
}

proof fn no_request_is_lost(
  entries: [Entry],
  known: Catalog,
  admitted: Admission,
  order: [Size],
  dropped: [Conflict],
) {
  require is_outcome(entries, known, admitted, order, dropped)

  claim honors_or_reports(entries, known.roster.names, known.tree, order, dropped)

  prove every turn in 0..known.demands.size {
    if not is_refused(admitted.refusals, turn) { honors_demand(known, order, turn) }
  } by {
    admission.unrefused_is_met(known.tree, known.demands, admitted, order, turn)
  }

  prove every name in known.roster.names { is_listed(entries, name) }
}

proof fn ends_are_clear(
  entries: [Entry],
  names: [Text],
  nesting: Tree,
  items: [Size],
  dropped: [Conflict],
) {
  require every node in items { nesting.is_leaf(node) }
  require honors_or_reports(entries, names, nesting, items, dropped)

  claim keeps_ends_clear(entries, names, nesting, items, dropped)

  prove every end: End {
    if end.is_met(nesting, items) { is_clear(nesting, items, end) }
  } by {
    met_end_is_clear(nesting, items, end)
  }
}

proof fn met_end_is_clear(nesting: Tree, items: [Size], end: End) {
  require end.is_met(nesting, items) and every node in items { nesting.is_leaf(node) }

  claim is_clear(nesting, items, end)

  prove every i, own in items {
    every j, other in items {
      if nesting.is_within(own, end.node)
          and not nesting.is_within(other, end.node)
          and (if end.group is some(group) { nesting.is_within(other, group) }) {
        if end.direction is :earlier { i < j } else { i > j }
      }
    }
  } by {
    ends.passes_outsider(nesting, items, end, end.node, i, j)
  }
}

proof fn each_drop_is_explained(
  entries: [Entry],
  known: Catalog,
  admitted: Admission,
  order: [Size],
  dropped: [Conflict],
) {
  require is_outcome(entries, known, admitted, order, dropped)

  claim every conflict in dropped {
    conflict.request.strength is not :firm
      and is_real(entries, known.roster.names, known.tree, conflict)
      and honors_chain(known.roster.names, known.tree, order, conflict)
  }

  prove every at, conflict in dropped {
    is_real(entries, known.roster.names, known.tree, conflict)
  } by {
    reported_conflict_is_real(entries, known, admitted.refusals[at], conflict)
  }

  prove every at, conflict in dropped {
    every step, link in links_of(conflict) {
      honors_link(known.roster.names, known.tree, order, link)
    }
  } by {
    link_is_honored(entries, known, order, admitted.refusals[at], conflict, step)
  }
}

proof fn link_is_honored(
  entries: [Entry],
  known: Catalog,
  order: [Size],
  refusal: Refusal,
  conflict: Conflict,
  step: Int,
) {
  require known.describes(entries) and is_justified(known.tree, known.demands, refusal)
  require reports(known, refusal, conflict) and 0 <= step < links_of(conflict).size
  require if refusal.chain is some(chain) { follows_chain(known.tree, order, chain) }

  claim honors_link(known.roster.names, known.tree, order, links_of(conflict)[step])

  if refusal.chain is some(chain) {
    followed_pair_is_met(known.tree, known.demands, order, chain[step])
  }
}

proof fn full_order_bears_it_out(
  entries: [Entry],
  known: Catalog,
  admitted: Admission,
  placed: Layout,
  dropped: [Conflict],
) {
  require known.describes(entries)
  require is_settled(
    known.tree, known.demands, admitted.accepted, admitted.refusals, known.demands.size,
  )
  require placed.has_each_node_once(known.tree) and keeps_groups_together(known.tree, placed.nodes)
  require every edge in admitted.accepted { placed.follows(edge) }
  require layout.takes_lowest_first(known.tree, admitted.accepted, placed.nodes)
  require are_in_turn(admitted.refusals)
  require dropped.size == admitted.refusals.size
  require every at, refusal in admitted.refusals { reports(known, refusal, dropped[at]) }

  claim is_full_order(known.tree, placed.nodes)
  claim honors_or_reports(entries, known.roster.names, known.tree, placed.nodes, dropped)
  claim every conflict in dropped {
    honors_chain(known.roster.names, known.tree, placed.nodes, conflict)
  }

  claim has_right_drops(known, placed.nodes, dropped)
  claim follows_the_list(known, placed.nodes)
  claim yields_only_to_earlier(known, placed.nodes)

  accepted_are_followed(known.tree, placed, placed.nodes, admitted.accepted)
  prove every edge in admitted.accepted {
    known.demands[edge.turn].goal is :end(_)
      or meets(known.tree, placed.nodes, known.demands, edge.turn)
  } by {
    followed_pair_is_met(known.tree, known.demands, placed.nodes, edge)
  }

  no_request_is_lost(entries, known, admitted, placed.nodes, dropped)
  each_drop_is_explained(entries, known, admitted, placed.nodes, dropped)
  drops_are_right(entries, known, admitted, placed.nodes, dropped)
  gains_are_kept(known, admitted, placed.nodes)
}

proof fn gains_are_kept(known: Catalog, admitted: Admission, full: [Size]) {
  require is_settled(
    known.tree, known.demands, admitted.accepted, admitted.refusals, known.demands.size,
  )
  require follows_chain(known.tree, full, admitted.accepted)

  claim yields_only_to_earlier(known, full)

  prove every edge: Edge {
    every route: Route {
      if is_lifted(known.tree, known.demands, edge)
          and is_path_before(admitted.accepted, edge.turn, route.edges, edge.to, edge.from) {
        is_in_the_way(known, full, route.edges, edge)
      }
    }
  }
}

proof fn drops_are_right(
  entries: [Entry],
  known: Catalog,
  admitted: Admission,
  full: [Size],
  dropped: [Conflict],
) {
  require is_outcome(entries, known, admitted, full, dropped) and is_full_order(known.tree, full)
  require are_in_turn(admitted.refusals)
  claim has_right_drops(known, full, dropped)

  prove every turn in 0..known.demands.size {
    if not is_refused(admitted.refusals, turn) { meets(known.tree, full, known.demands, turn) }
  } by {
    admission.unrefused_is_met(known.tree, known.demands, admitted, full, turn)
  }

  prove every edge: Edge {
    if is_lifted(known.tree, known.demands, edge) and not is_granted(admitted.accepted, edge) {
      not orders.puts_before(known.tree, full, edge.from, edge.to)
    }
  } by {
    blocked_is_not_followed(known.tree, admitted.accepted, full, edge)
  }

  prove every refusal in admitted.refusals {
    not meets(known.tree, full, known.demands, refusal.turn)
  } by {
    refusal_is_unavoidable(known.tree, known.demands, refusal, full)
  }

  prove every at, refusal in admitted.refusals { explains(known, full, refusal, dropped[at]) } by {
    drop_is_explained(known, admitted.accepted, full, refusal, dropped[at])
  }
}

proof fn drop_is_explained(
  known: Catalog,
  accepted: [Edge],
  full: [Size],
  refusal: Refusal,
  conflict: Conflict,
) {
  require admission.is_upheld(known.tree, known.demands, accepted, refusal)
    and reports(known, refusal, conflict)
  require follows_chain(known.tree, full, accepted)
  require every edge in accepted { is_lifted(known.tree, known.demands, edge) }
  require every edge: Edge {
    if is_lifted(known.tree, known.demands, edge) and not is_granted(accepted, edge) {
      not orders.puts_before(known.tree, full, edge.from, edge.to)
    }
  }

  claim explains(known, full, refusal, conflict)

  chain_rules_out_nesting(known.tree, known.demands, refusal)
  prove every other: List<Edge> {
    if contradicts(known.tree, known.demands, refusal.turn, other)
        and follows_chain(known.tree, full, other)
        and refusal.chain is some(chain) {
      chain.size <= other.size
    }
  } by {
    admission.granted_chain_is_no_shorter(known.tree, known.demands, accepted, refusal, other)
  }
}
