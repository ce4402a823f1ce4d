// What it means for an order to honor the requests. `names` has each entry's name once, at its
// node, and an order is a list of nodes.

import ../../ordering { Conflict, Entry, Link, Request }
import ../catalog { Catalog }
import ../demands { contradicts, follows_chain, is_lifted, meets }
import ../ends { End }
import ../paths { Edge, Route, finish_of, start_of }
import ../tree { Tree }
import ./listings { is_target }
import ./orders { keeps_groups_together, lists_every_node, puts_before }

// All that's within the owner is on the requested side of all that's within the target. For
// first or last, the owner and each group around it, up to the named one, is on that side of each
// of its siblings.
pub spec fn honors(
  names: [Text],
  tree: Tree,
  order: [Size],
  owner: Text,
  request: Request,
) -> Bool {
  if request.scope is not :target {
    return every end: End {
      if is_end_of(names, owner, request, end) { end.is_met(tree, order) }
    }
  }

  every asking in 0..names.size {
    every target in 0..names.size {
      if names[asking] == owner and names[target] == request.target {
        match request.side {
          :before => puts_before(tree, order, asking, target)
          :after => puts_before(tree, order, target, asking)
        }
      }
    }
  }
}

// The request is to be first or last, and the end is the same with numbers in place of names.
pub spec fn is_end_of(names: [Text], owner: Text, request: Request, end: End) -> Bool {
  request.scope is not :target
    and end.node < names.size
    and names[end.node] == owner
    and is_target(names, request, end.group)
    and (end.direction is :earlier) == (request.side is :before)
}

// Every request of every listing is honored, or reported as dropped.
pub spec fn honors_or_reports(
  entries: [Entry],
  names: [Text],
  tree: Tree,
  order: [Size],
  dropped: [Conflict],
) -> Bool {
  every entry in entries {
    every request in entry.requests {
      honors(names, tree, order, entry.name, request) or is_reported(dropped, entry.name, request)
    }
  }
}

pub spec fn is_reported(dropped: [Conflict], owner: Text, request: Request) -> Bool {
  any conflict in dropped { conflict.owner == owner and conflict.request == request }
}

pub spec fn honors_chain(names: [Text], tree: Tree, order: [Size], conflict: Conflict) -> Bool {
  every link in links_of(conflict) { honors_link(names, tree, order, link) }
}

// The order honors the link's request. A first or last request that wasn't met in full can be a
// link too, and then the order has the link's two siblings as it says.
pub spec fn honors_link(names: [Text], tree: Tree, order: [Size], link: Link) -> Bool {
  if honors(names, tree, order, link.owner, link.request) { return true }
  link.request.scope is not :target and every earlier in 0..names.size {
    every later in 0..names.size {
      if names[earlier] == link.earlier and names[later] == link.later {
        puts_before(tree, order, earlier, later)
      }
    }
  }
}

pub spec fn links_of(conflict: Conflict) -> [Link] {
  if conflict.cause is :chain(links) { links } else { [] }
}

// Some order of the items and groups keeps the groups together and honors every firm request.
pub spec fn firm_requests_agree(entries: [Entry], names: [Text], tree: Tree) -> Bool {
  any order: List<Size> {
    lists_every_node(tree, order)
      and keeps_groups_together(tree, order)
      and every entry in entries {
        every request in entry.requests {
          if request.strength is :firm { honors(names, tree, order, entry.name, request) }
        }
      }
  }
}

// This says what first and last are for, without a word about siblings or levels.
pub spec fn keeps_ends_clear(
  entries: [Entry],
  names: [Text],
  tree: Tree,
  items: [Size],
  dropped: [Conflict],
) -> Bool {
  every entry in entries {
    every request in entry.requests {
      every end: End {
        if is_end_of(names, entry.name, request, end) {
          is_clear(tree, items, end) or is_reported(dropped, entry.name, request)
        }
      }
    }
  }
}

// The items within the end's node are on its side of all the others in its group, or in the order.
pub spec fn is_clear(tree: Tree, items: [Size], end: End) -> Bool {
  every i, own in items {
    every j, other in items {
      if tree.is_within(own, end.node)
          and not tree.is_within(other, end.node)
          and (if end.group is some(group) { tree.is_within(other, group) }) {
        if end.direction is :earlier { i < j } else { i > j }
      }
    }
  }
}

// Every two siblings that a request asks for are in that order, even if it's reported, unless
// requests with earlier turns put them the other way around.
pub spec fn yields_only_to_earlier(known: Catalog, full: [Size]) -> Bool {
  every edge: Edge {
    if is_lifted(known.tree, known.demands, edge) {
      puts_before(known.tree, full, edge.from, edge.to)
        or any route: Route { is_in_the_way(known, full, route.edges, edge) }
    }
  }
}

pub spec fn is_in_the_way(known: Catalog, full: [Size], chain: [Edge], edge: Edge) -> Bool {
  contradicts(known.tree, known.demands, edge.turn, chain)
    and start_of(chain) == edge.to
    and finish_of(chain) == edge.from
    and follows_chain(known.tree, full, chain)
}

// An entry only goes ahead of a sibling that's listed before it if that sibling isn't free to go:
// an honored request, or a gain of a first or last, puts it after something that isn't placed yet.
pub spec fn follows_the_list(known: Catalog, full: [Size]) -> Bool {
  every j in 0..full.size {
    every i in 0..j {
      if known.tree.are_siblings(full[i], full[j]) and full[j] < full[i] {
        any turn, demand in known.demands {
          (demand.goal is :end(_) or meets(known.tree, full, known.demands, turn))
            and any k in i..j { demand.asks_for(known.tree, full[k], full[j]) }
        }
      }
    }
  }
}
