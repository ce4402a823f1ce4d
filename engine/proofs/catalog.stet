part of catalog

proof fn nothing_is_wrong(entries: [Entry], nesting: Tree) {
  require has_unique_names(entries.map(entry => entry.name)) and nests_as_listed(entries, nesting)
  require every entry in entries { has_targets(entries, entry.requests) }

  claim is_well_formed(entries)

  prove every problem: Problem { not has_mistake(entries, problem) } by {
    is_no_mistake(entries, nesting, problem)
  }
}

proof fn is_no_mistake(entries: [Entry], nesting: Tree, problem: Problem) {
  require has_unique_names(entries.map(entry => entry.name)) and nests_as_listed(entries, nesting)
  require every entry in entries { has_targets(entries, entry.requests) }

  claim not has_mistake(entries, problem)

  // Each group in a loop would be deeper than the next.
  if problem is :group_loop(groups) and has_mistake(entries, problem) {
    depths_fall(entries, nesting, groups, groups.size - 1)
    member_is_deeper(entries, nesting, groups[groups.size - 1], groups[0])
  }
}

spec fn depth_of(entries: [Entry], nesting: Tree, name: Text) -> Int {
  node = entries.find_where(entry => entry.name == name) else return 0
  nesting.depths.get(node) else 0
}

proof fn member_is_deeper(entries: [Entry], nesting: Tree, member: Text, group: Text) {
  require has_unique_names(entries.map(entry => entry.name)) and nests_as_listed(entries, nesting)
  require says_inside(entries, member, group)

  claim depth_of(entries, nesting, member) > depth_of(entries, nesting, group)
}

proof fn depths_fall(entries: [Entry], nesting: Tree, groups: [Text], last: Int) {
  require has_unique_names(entries.map(entry => entry.name)) and nests_as_listed(entries, nesting)
  require 0 <= last < groups.size
  require every at in 1..groups.size { says_inside(entries, groups[at - 1], groups[at]) }
  decreases last

  claim depth_of(entries, nesting, groups[0]) >= depth_of(entries, nesting, groups[last])

  if last > 0 { depths_fall(entries, nesting, groups, last - 1) }
}
