// What makes a reported conflict right. An entry may make the same request twice, so a request is
// known here by its turn, which is its position among the catalog's demands.

import ../../ordering { Conflict, Entry, Request }
import ../catalog { Catalog }
import ../demands {
  Refusal, are_in_turn, follows_chain, has_shortest_chain, is_justified, is_refused, meets,
}
import ../tree { Tree }
import ./honoring { honors, honors_chain, links_of }
import ./listings { is_at_least, was_requested }
import ./orders { keeps_groups_together, lists_every_node }

// The request and those in its chain were all made, none of those is weaker than it, and no order
// of the entries that keeps groups together honors them all.
pub spec fn is_real(entries: [Entry], names: [Text], tree: Tree, conflict: Conflict) -> Bool {
  was_requested(entries, conflict.owner, conflict.request)
    and (every link in links_of(conflict) {
      was_requested(entries, link.owner, link.request)
        and is_at_least(link.request.strength, conflict.request.strength)
    })
    and every order: List<Size> { not escapes(names, tree, conflict, order) }
}

pub spec fn escapes(names: [Text], tree: Tree, conflict: Conflict, order: [Size]) -> Bool {
  lists_every_node(tree, order)
    and keeps_groups_together(tree, order)
    and honors(names, tree, order, conflict.owner, conflict.request)
    and honors_chain(names, tree, order, conflict)
}

// `dropped` has just the requests that the full order doesn't honor, once each and in turn. Each is
// explained by links that the order does follow.
pub spec fn has_right_drops(known: Catalog, full: [Size], dropped: [Conflict]) -> Bool {
  any refusals: List<Refusal> {
    are_in_turn(refusals)
      and (every turn in 0..known.demands.size {
        is_refused(refusals, turn) != meets(known.tree, full, known.demands, turn)
      })
      and dropped.size == refusals.size
      and every at, refusal in refusals { explains(known, full, refusal, dropped[at]) }
  }
}

// The conflict is about this refusal, and its cause is the grouping just if the request defies
// that. Otherwise its links lead, end to end, back between two siblings that it asks for. Each is
// of a request that had an earlier turn, and the order follows it. No such chain is shorter.
pub spec fn explains(known: Catalog, order: [Size], refusal: Refusal, conflict: Conflict) -> Bool {
  is_justified(known.tree, known.demands, refusal)
    and reports(known, refusal, conflict)
    and (conflict.cause is :grouping) == known.demands[refusal.turn].defies_grouping(known.tree)
    and (if refusal.chain is some(chain) { follows_chain(known.tree, order, chain) })
    and has_shortest_chain(known.tree, known.demands, order, refusal)
}

// The conflict is the refusal, with names in place of numbers.
pub spec fn reports(known: Catalog, refusal: Refusal, conflict: Conflict) -> Bool {
  names_demand(known, refusal.turn, conflict.owner, conflict.request) and match refusal.chain {
    none => conflict.cause is :grouping
    some(edges) => conflict.cause is :chain(links)
      and links.size == edges.size
      and every at, edge in edges {
        names_demand(known, edge.turn, links[at].owner, links[at].request)
          and names_node(known.roster.names, edge.from, links[at].earlier)
          and names_node(known.roster.names, edge.to, links[at].later)
      }
  }
}

spec fn names_demand(known: Catalog, turn: Int, owner: Text, request: Request) -> Bool {
  0 <= turn < known.sources.size
    and names_node(known.roster.names, known.sources[turn].owner, owner)
    and request == known.sources[turn].request
}

spec fn names_node(names: [Text], node: Int, name: Text) -> Bool {
  0 <= node < names.size and name == names[node]
}
