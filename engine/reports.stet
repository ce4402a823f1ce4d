// What the claims on `arrange` say of the conflicts that it reports and the order that it chooses.
// An entry may make the same request twice, so a request here is its turn: its position among the
// catalog's demands.

import ../ordering { Conflict, Request }
import ./catalog { Catalog }
import ./demands {
  Refusal, are_in_turn, contradicts, follows_chain, has_shortest_chain, is_justified, is_lifted,
  is_refused, meets,
}
import ./paths { Edge, Route }
import ./rules { puts_before }

// An entry only goes ahead of a sibling that's listed before it if that sibling isn't free to go:
// an honored request, or a gain of a first or last, puts it after something that isn't placed yet.
pub spec fn follows_the_list(known: Catalog, full: [Size]) -> Bool {
  every j in 0..full.size {
    every i in 0..j {
      if known.tree.are_siblings(full[i], full[j]) and full[j] < full[i] {
        any turn, demand in known.demands {
          (demand.goal is :end(_) or meets(known.tree, full, known.demands, turn))
            and any k in i..j { demand.asks_for(known.tree, full[k], full[j]) }
        }
      }
    }
  }
}

// Every two siblings that a request asks for are in that order, even if it's reported, unless
// requests with earlier turns put them the other way around.
pub spec fn yields_only_to_earlier(known: Catalog, full: [Size]) -> Bool {
  every edge: Edge {
    if is_lifted(known.tree, known.demands, edge) {
      puts_before(known.tree, full, edge.from, edge.to)
        or any route: Route { is_in_the_way(known, full, route.edges, edge) }
    }
  }
}

pub spec fn is_in_the_way(known: Catalog, full: [Size], chain: [Edge], edge: Edge) -> Bool {
  contradicts(known.tree, known.demands, edge.turn, chain)
    and chain[0].from == edge.to
    and chain[chain.size - 1].to == edge.from
    and follows_chain(known.tree, full, chain)
}

// `dropped` has just the requests that the full order doesn't honor, once each and in turn. Each is
// explained by links that the order does follow.
pub spec fn has_right_drops(known: Catalog, full: [Size], dropped: [Conflict]) -> Bool {
  any refusals: List<Refusal> {
    are_in_turn(refusals)
      and (every turn in 0..known.demands.size {
        is_refused(refusals, turn) != meets(known.tree, full, known.demands, turn)
      })
      and dropped.size == refusals.size
      and every at, refusal in refusals { explains(known, full, refusal, dropped[at]) }
  }
}

// The conflict is about this refusal, and its cause is the grouping just if the request defies
// that. Otherwise its links lead, end to end, back between two siblings that it asks for. Each is
// of a request that had an earlier turn, and the order follows it. No such chain is shorter.
pub spec fn explains(known: Catalog, order: [Size], refusal: Refusal, conflict: Conflict) -> Bool {
  is_justified(known.tree, known.demands, refusal)
    and reports(known, refusal, conflict)
    and (conflict.cause is :grouping) == known.demands[refusal.turn].defies_grouping(known.tree)
    and (if refusal.chain is some(chain) { follows_chain(known.tree, order, chain) })
    and has_shortest_chain(known.tree, known.demands, order, refusal)
}

// The conflict is the refusal, with names in place of numbers.
pub spec fn reports(known: Catalog, refusal: Refusal, conflict: Conflict) -> Bool {
  names_demand(known, refusal.turn, conflict.owner, conflict.request) and match refusal.chain {
    none => conflict.cause is :grouping
    some(edges) => conflict.cause is :chain(links)
      and links.size == edges.size
      and every at, edge in edges {
        names_demand(known, edge.turn, links[at].owner, links[at].request)
          and names_node(known.roster.names, edge.from, links[at].earlier)
          and names_node(known.roster.names, edge.to, links[at].later)
      }
  }
}

spec fn names_demand(known: Catalog, turn: Int, owner: Text, request: Request) -> Bool {
  0 <= turn < known.sources.size
    and names_node(known.roster.names, known.sources[turn].owner, owner)
    and request == known.sources[turn].request
}

spec fn names_node(names: [Text], node: Int, name: Text) -> Bool {
  0 <= node < names.size and name == names[node]
}
