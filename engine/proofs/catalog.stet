part of catalog

// The holders are the groups that the first `count` listings name.
spec fn has_holders(entries: [Entry], roster: Roster, holders: Holders, count: Int) -> Bool {
  names = roster.names
  holders.primaries.size == names.size
    and (every node, name in names {
      every group in holders.of(node) { says_inside(entries, name, names[group]) }
    })
    and every at, entry in entries {
      if at < count and entry.inside is some(name) {
        is_group(entries, name)
          and roster.nodes.get(at) is some(node)
          and any group in holders.of(node) { names[group] == name }
      }
    }
}

spec fn are_as_listed(sources: [Source]) -> Bool {
  every j in 0..sources.size {
    every i in 0..j { is_listed_first(sources[i], sources[j]) }
  }
}

spec fn has_targets(entries: [Entry], requests: [Request]) -> Bool {
  every request in requests {
    if request.needs_target and request.scope is not :rest_of_order {
      is_listed(entries, request.target)
    }
  }
}

proof fn nothing_is_wrong(entries: [Entry], roster: Roster, nesting: Tree) {
  require roster.describes(entries) and nests_as_listed(entries, roster.names, nesting)
  require every entry in entries { has_targets(entries, entry.requests) }

  claim is_well_formed(entries)

  prove every problem: Problem { not has_mistake(entries, problem) } by {
    is_no_mistake(entries, roster, nesting, problem)
  }
}

proof fn is_no_mistake(entries: [Entry], roster: Roster, nesting: Tree, problem: Problem) {
  require roster.describes(entries) and nests_as_listed(entries, roster.names, nesting)
  require every entry in entries { has_targets(entries, entry.requests) }

  claim not has_mistake(entries, problem)

  if problem is :groups_apart(apart) and names_in_order(entries, apart) {
    groups_are_not_apart(entries, roster, nesting, apart)
  }

  // Each group in a loop would be deeper than the next.
  if problem is :group_loop(groups) and has_mistake(entries, problem) {
    depths_fall(entries, roster, nesting, groups, groups.size - 1)
    member_is_deeper(entries, roster, nesting, groups[groups.size - 1], groups[0])
  }
}

spec fn depth_of(names: [Text], nesting: Tree, name: Text) -> Int {
  node = names.find(name) else return 0
  nesting.depths.get(node) else 0
}

proof fn member_is_deeper(
  entries: [Entry],
  roster: Roster,
  nesting: Tree,
  member: Text,
  group: Text,
) {
  require roster.describes(entries) and nests_as_listed(entries, roster.names, nesting)
  require says_inside(entries, member, group)

  claim depth_of(roster.names, nesting, member) > depth_of(roster.names, nesting, group)
}

proof fn depths_fall(entries: [Entry], roster: Roster, nesting: Tree, groups: [Text], last: Int) {
  require roster.describes(entries) and nests_as_listed(entries, roster.names, nesting)
  require 0 <= last < groups.size
  require every at in 1..groups.size { says_inside(entries, groups[at - 1], groups[at]) }
  decreases last

  claim depth_of(roster.names, nesting, groups[0]) >= depth_of(roster.names, nesting, groups[last])

  if last > 0 {
    depths_fall(entries, roster, nesting, groups, last - 1)
    member_is_deeper(entries, roster, nesting, groups[last - 1], groups[last])
  }
}

// Both groups hold the same node, so one of them holds the other.
proof fn groups_are_not_apart(entries: [Entry], roster: Roster, nesting: Tree, named: GroupsApart) {
  require roster.describes(entries) and nests_as_listed(entries, roster.names, nesting)
  require says_inside(entries, named.member, named.first)
  require says_inside(entries, named.member, named.second)

  claim not are_apart(entries, named.first, named.second)

  node = node_named(entries, roster, named.member)
  left = node_named(entries, roster, named.first)
  right = node_named(entries, roster, named.second)
  if nesting.depths[left] >= nesting.depths[right] {
    holders_nest(nesting, node, left, right)
    listings_lead_out(entries, roster.names, nesting, left, right)
  } else {
    // The same goes for the other way around.
    holders_nest(nesting, node, right, left)

    // So the listings lead from the second group out to the first.
    listings_lead_out(entries, roster.names, nesting, right, left)
  }
}

spec fn node_named(entries: [Entry], roster: Roster, name: Text) -> Size {
  require roster.describes(entries) and is_listed(entries, name)

  claim result < roster.names.size and roster.names[result] == name

  roster.nodes[entries.find_where(entry => entry.name == name) else 0]
}

proof fn listings_lead_out(
  entries: [Entry],
  names: [Text],
  nesting: Tree,
  inner: Size,
  outer: Size,
) {
  require nests_as_listed(entries, names, nesting) and nesting.is_within(inner, outer)
  decreases nesting.depths[inner]

  claim leads_out(entries, names[inner], names[outer], nesting.depths[inner])

  if inner != outer and nesting.parents[inner] is some(group) {
    listings_lead_out(entries, names, nesting, group, outer)
  }
}

// Nothing further out is a stray, so the tree is right about which of its holders is within which.
proof fn holders_are_apart(
  entries: [Entry],
  roster: Roster,
  holders: Holders,
  nesting: Tree,
  node: Size,
  parent: Size,
  missed: Size,
) {
  require roster.describes(entries) and has_holders(entries, roster, holders, entries.size)
  require nesting.takes_deepest(holders) and node < nesting.parents.size
  require has_no_stray(nesting, holders, nesting.depths[node]) and nesting.parents[node] == parent
  require holders.has(node, missed) and not nesting.is_within(node, missed)

  claim are_apart(entries, roster.names[parent], roster.names[missed])
  claim are_apart(entries, roster.names[missed], roster.names[parent])

  names = roster.names
  prove every steps: Size {
    not leads_out(entries, names[parent], names[missed], steps)
      and not leads_out(entries, names[missed], names[parent], steps)
  } by {
    tree_follows_listings(entries, roster, holders, nesting, parent, missed, steps)
    tree_follows_listings(entries, roster, holders, nesting, missed, parent, steps)
  }
}

spec fn has_no_stray(nesting: Tree, holders: Holders, depth: Int) -> Bool {
  every node in 0..nesting.parents.size {
    if nesting.depths[node] < depth { not nesting.is_stray(holders, node) }
  }
}

proof fn tree_follows_listings(
  entries: [Entry],
  roster: Roster,
  holders: Holders,
  nesting: Tree,
  inner: Size,
  outer: Size,
  steps: Int,
) {
  require roster.describes(entries) and has_holders(entries, roster, holders, entries.size)
  require nesting.takes_deepest(holders)
  require inner < nesting.parents.size and outer < nesting.parents.size
  require has_no_stray(nesting, holders, nesting.depths[inner] + 1)
  decreases nesting.depths[inner]

  claim if leads_out(entries, roster.names[inner], roster.names[outer], steps) {
    nesting.is_within(inner, outer)
  }

  prove every group in holders.of(inner) {
    if leads_out(entries, roster.names[group], roster.names[outer], steps - 1) {
      nesting.is_within(inner, outer)
    }
  } by {
    tree_follows_listings(entries, roster, holders, nesting, group, outer, steps - 1)
    within_is_transitive(nesting, inner, group, outer)
  }
}
