// The terms that the claims on `arrange` are written in. `entries` has every listing, and `names`
// has each entry's name once, at its node. An order here is a list of nodes.

import ../ordering { Conflict, Entry, GroupsApart, Link, Problem, Request, Strength }
import ./ends { End }
import ./roster { Roster }
import ./rules { keeps_groups_together, lists_every_node, puts_before }
import ./tree { Tree }

pub spec fn has_unique_names(names: [Text]) -> Bool {
  every j in 0..names.size {
    every i in 0..j { names[i] != names[j] }
  }
}

// The listings have one name, but they're of two kinds, or neither is marked shared.
pub spec fn clash(a: Entry, b: Entry) -> Bool {
  a.name == b.name and (a.kind != b.kind or not (a.is_shared or b.is_shared))
}

// The listing is unmarked, or it's the first of its name and they're all marked.
pub spec fn is_main(entries: [Entry], at: Int) -> Bool {
  0 <= at < entries.size
    and if entries[at].is_shared {
      every other, entry in entries {
        if entry.name == entries[at].name { entry.is_shared and at <= other }
      }
    }
}

pub spec fn is_listed(entries: [Entry], name: Text) -> Bool {
  any entry in entries { entry.name == name }
}

// The request names this entry, or it's about the whole order and there's none.
pub spec fn is_target(names: [Text], request: Request, target: Size?) -> Bool {
  node = target else return request.scope is :rest_of_order
  request.scope is not :rest_of_order and node < names.size and names[node] == request.target
}

pub spec fn says_inside(entries: [Entry], member: Text, group: Text) -> Bool {
  any entry in entries { entry.name == member and entry.inside == group }
}

// The two are the same, or up to `steps` listings lead outward from one to the other.
pub spec fn leads_out(entries: [Entry], inner: Text, outer: Text, steps: Int) -> Bool {
  decreases max(steps, 0)

  inner == outer
    or (steps > 0 and any entry in entries {
      entry.name == inner
        and entry.inside is some(group)
        and leads_out(entries, group, outer, steps - 1)
    })
}

// Neither group is within the other.
pub spec fn are_apart(entries: [Entry], one: Text, other: Text) -> Bool {
  every steps: Size {
    not leads_out(entries, one, other, steps) and not leads_out(entries, other, one, steps)
  }
}

// One of the member's listings names the first group before any names the second.
pub spec fn names_in_turn(entries: [Entry], apart: GroupsApart) -> Bool {
  says_inside(entries, apart.member, apart.second) and any at, entry in entries {
    entry.name == apart.member
      and entry.inside == apart.first
      and not says_inside(entries[..at], apart.member, apart.second)
  }
}

// The entries really have this mistake in them.
pub spec fn has_mistake(entries: [Entry], problem: Problem) -> Bool {
  match problem {
    :firm_conflict(_) => false
    :duplicate_name(name) => any j in 0..entries.size {
      any i in 0..j { entries[i].name == name and clash(entries[i], entries[j]) }
    }
    :unknown_target(asked) => was_requested(entries, asked.owner, asked.request)
      and asked.request.needs_target
      and asked.request.scope is not :rest_of_order
      and not is_listed(entries, asked.request.target)
    :unknown_group(place) =>
      says_inside(entries, place.member, place.group) and not is_listed(entries, place.group)
    :not_a_group(place) => says_inside(entries, place.member, place.group)
      and any entry in entries { entry.name == place.group and entry.kind is :item }
    :group_loop(groups) => groups.size > 0
      and says_inside(entries, groups[groups.size - 1], groups[0])
      and every at in 1..groups.size { says_inside(entries, groups[at - 1], groups[at]) }
    :groups_apart(apart) =>
      names_in_turn(entries, apart) and are_apart(entries, apart.first, apart.second)
  }
}

pub spec fn is_well_formed(entries: [Entry]) -> Bool {
  every problem: Problem { not has_mistake(entries, problem) }
}

// Some order of the items and groups keeps the groups together and honors every firm request.
pub spec fn firm_requests_agree(entries: [Entry], names: [Text], tree: Tree) -> Bool {
  any order: List<Size> {
    lists_every_node(tree, order)
      and keeps_groups_together(tree, order)
      and every entry in entries {
        every request in entry.requests {
          if request.strength is :firm { honors(names, tree, order, entry.name, request) }
        }
      }
  }
}

// Each entry's parent is a group that one of its listings names, and it's within all that they do.
pub spec fn nests_as_listed(entries: [Entry], names: [Text], tree: Tree) -> Bool {
  tree.parents.size == names.size
    and (every node, parent in tree.parents {
      if parent is some(group) {
        group < names.size and says_inside(entries, names[node], names[group])
      }
    })
    and every entry in entries {
      if entry.inside is some(group) {
        is_group(entries, group) and is_member(names, tree, entry.name, group)
      }
    }
}

pub spec fn is_group(entries: [Entry], name: Text) -> Bool {
  is_listed(entries, name) and every entry in entries {
    if entry.name == name { entry.kind is :group }
  }
}

pub spec fn is_member(names: [Text], tree: Tree, member: Text, group: Text) -> Bool {
  every inner in 0..names.size {
    every outer in 0..names.size {
      if names[inner] == member and names[outer] == group {
        inner != outer and tree.is_within(inner, outer)
      }
    }
  }
}

pub spec fn is_at_least(strength: Strength, other: Strength) -> Bool {
  match strength {
    :firm => true
    :priority(priority) => other is :priority(lower) and lower <= priority
  }
}

// These are the positions of the items' main listings, once each.
pub spec fn lists_each_item_once(entries: [Entry], indexes: [Size]) -> Bool {
  (every index in indexes { is_main(entries, index) and entries[index].kind is :item })
    and (every index, entry in entries {
      if is_main(entries, index) and entry.kind is :item {
        any listed in indexes { listed == index }
      }
    })
    and every j in 0..indexes.size {
      every i in 0..j { indexes[i] != indexes[j] }
    }
}

// A full order has the groups in it as well as the items, so even an empty group has a place. It
// has every entry exactly once, and keeps each group together with its members.
pub spec fn is_full_order(tree: Tree, order: [Size]) -> Bool {
  order.size == tree.parents.size
    and lists_every_node(tree, order)
    and keeps_groups_together(tree, order)
}

pub spec fn items_in(entries: [Entry], roster: Roster, order: [Size]) -> [Size] {
  order.filter(node => is_item(entries, roster, node))
}

pub spec fn is_item(entries: [Entry], roster: Roster, node: Size) -> Bool {
  roster.mains.get(node) is some(main) and main < entries.size and entries[main].kind is :item
}

// The nodes of the listings at these positions.
pub spec fn nodes_at(roster: Roster, indexes: [Size]) -> [Size] {
  indexes.map(index => roster.nodes.get(index) else 0)
}

// All that's within the owner is on the requested side of all that's within the target. For
// first or last, the owner and each group around it, up to the named one, is on that side of each
// of its siblings.
pub spec fn honors(
  names: [Text],
  tree: Tree,
  order: [Size],
  owner: Text,
  request: Request,
) -> Bool {
  if request.scope is not :target {
    return every end: End {
      if is_end_of(names, owner, request, end) { end.is_met(tree, order) }
    }
  }

  every asking in 0..names.size {
    every target in 0..names.size {
      if names[asking] == owner and names[target] == request.target {
        match request.side {
          :before => puts_before(tree, order, asking, target)
          :after => puts_before(tree, order, target, asking)
        }
      }
    }
  }
}

// The request is to be first or last, and the end is the same with numbers in place of names.
pub spec fn is_end_of(names: [Text], owner: Text, request: Request, end: End) -> Bool {
  request.scope is not :target
    and end.node < names.size
    and names[end.node] == owner
    and is_target(names, request, end.group)
    and (end.direction is :earlier) == (request.side is :before)
}

pub spec fn honors_chain(names: [Text], tree: Tree, order: [Size], conflict: Conflict) -> Bool {
  every link in links_of(conflict) { honors_link(names, tree, order, link) }
}

// The order honors the link's request. A first or last request that wasn't met in full can be a
// link too, and then the order has the link's two siblings as it says.
pub spec fn honors_link(names: [Text], tree: Tree, order: [Size], link: Link) -> Bool {
  if honors(names, tree, order, link.owner, link.request) { return true }
  link.request.scope is not :target and every earlier in 0..names.size {
    every later in 0..names.size {
      if names[earlier] == link.earlier and names[later] == link.later {
        puts_before(tree, order, earlier, later)
      }
    }
  }
}

// Every request of every listing is honored, or reported as dropped.
pub spec fn honors_or_reports(
  entries: [Entry],
  names: [Text],
  tree: Tree,
  order: [Size],
  dropped: [Conflict],
) -> Bool {
  every entry in entries {
    every request in entry.requests {
      honors(names, tree, order, entry.name, request) or is_reported(dropped, entry.name, request)
    }
  }
}

pub spec fn is_reported(dropped: [Conflict], owner: Text, request: Request) -> Bool {
  any conflict in dropped { conflict.owner == owner and conflict.request == request }
}

// This says what first and last are for, without a word about siblings or levels.
pub spec fn keeps_ends_clear(
  entries: [Entry],
  names: [Text],
  tree: Tree,
  items: [Size],
  dropped: [Conflict],
) -> Bool {
  every entry in entries {
    every request in entry.requests {
      every end: End {
        if is_end_of(names, entry.name, request, end) {
          is_clear(tree, items, end) or is_reported(dropped, entry.name, request)
        }
      }
    }
  }
}

// The items within the end's node are on its side of all the others in its group, or in the order.
pub spec fn is_clear(tree: Tree, items: [Size], end: End) -> Bool {
  every i, own in items {
    every j, other in items {
      if tree.is_within(own, end.node)
          and not tree.is_within(other, end.node)
          and (if end.group is some(group) { tree.is_within(other, group) }) {
        if end.direction is :earlier { i < j } else { i > j }
      }
    }
  }
}

pub spec fn was_requested(entries: [Entry], owner: Text, request: Request) -> Bool {
  any entry in entries { entry.name == owner and entry.requests.has(request) }
}

pub spec fn links_of(conflict: Conflict) -> [Link] {
  if conflict.cause is :chain(links) { links } else { [] }
}

// The request and those in its chain were all made, none of those is weaker than it, and no order
// of the entries that keeps groups together honors them all.
pub spec fn is_real(entries: [Entry], names: [Text], tree: Tree, conflict: Conflict) -> Bool {
  was_requested(entries, conflict.owner, conflict.request)
    and (every link in links_of(conflict) {
      was_requested(entries, link.owner, link.request)
        and is_at_least(link.request.strength, conflict.request.strength)
    })
    and every order: List<Size> { not escapes(names, tree, conflict, order) }
}

pub spec fn escapes(names: [Text], tree: Tree, conflict: Conflict, order: [Size]) -> Bool {
  lists_every_node(tree, order)
    and keeps_groups_together(tree, order)
    and honors(names, tree, order, conflict.owner, conflict.request)
    and honors_chain(names, tree, order, conflict)
}
