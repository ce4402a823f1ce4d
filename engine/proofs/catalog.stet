part of catalog

proof fn nothing_is_wrong(entries: [Entry], roster: Roster, nesting: Tree) {
  require roster.describes(entries) and nests_as_listed(entries, roster.names, nesting)
  require every entry in entries { has_targets(entries, entry.requests) }

  claim is_well_formed(entries)

  prove every problem: Problem { not has_mistake(entries, problem) } by {
    is_no_mistake(entries, roster, nesting, problem)
  }
}

proof fn is_no_mistake(entries: [Entry], roster: Roster, nesting: Tree, problem: Problem) {
  require roster.describes(entries) and nests_as_listed(entries, roster.names, nesting)
  require every entry in entries { has_targets(entries, entry.requests) }

  claim not has_mistake(entries, problem)

  // Each group in a loop would be deeper than the next.
  if problem is :group_loop(groups) and has_mistake(entries, problem) {
    depths_fall(entries, roster, nesting, groups, groups.size - 1)
    member_is_deeper(entries, roster, nesting, groups[groups.size - 1], groups[0])
  }
}

spec fn depth_of(names: [Text], nesting: Tree, name: Text) -> Int {
  node = names.find(name) else return 0
  nesting.depths.get(node) else 0
}

proof fn member_is_deeper(
  entries: [Entry],
  roster: Roster,
  nesting: Tree,
  member: Text,
  group: Text,
) {
  require roster.describes(entries) and nests_as_listed(entries, roster.names, nesting)
  require says_inside(entries, member, group)

  claim depth_of(roster.names, nesting, member) > depth_of(roster.names, nesting, group)
}

proof fn depths_fall(entries: [Entry], roster: Roster, nesting: Tree, groups: [Text], last: Int) {
  require roster.describes(entries) and nests_as_listed(entries, roster.names, nesting)
  require 0 <= last < groups.size
  require every at in 1..groups.size { says_inside(entries, groups[at - 1], groups[at]) }
  decreases last

  claim depth_of(roster.names, nesting, groups[0]) >= depth_of(roster.names, nesting, groups[last])

  if last > 0 { depths_fall(entries, roster, nesting, groups, last - 1) }
}
