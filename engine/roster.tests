import ../ordering { group, item }

fn roster_of(entries: [Entry]) -> Roster { Roster.of(entries, mains_by_name(entries)) }

test "a name that's listed once has a node of its own, marked or not" {
  roster = roster_of([item("a"), group("b").shared(), item("c").shared()])
  expect roster.mains == [0, 1, 2] and roster.nodes == [0, 1, 2]
}

test "the main listing is the unmarked one, or else the first" {
  (a, b) = (item("a"), group("b"))
  roster = roster_of([a.shared(), b.shared(), b.shared(), a, a.shared(), item("c")])
  expect roster.mains == [1, 3, 5] and roster.nodes == [1, 0, 0, 1, 1, 2]
}

test "two unmarked listings clash, and so do two kinds, whatever lies between them" {
  (a, marked) = (item("a"), item("a").shared())
  expect mains_by_name([marked, a, marked, a]) fails :duplicate_name("a")
  expect mains_by_name([marked, a, group("a").shared()]) fails :duplicate_name("a")
  expect mains_by_name([marked, group("a")]) fails :duplicate_name("a")
}
