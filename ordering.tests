import ./tests/answers { problem_with }

fn link(owner: Str, request: Request, earlier: Str, later: Str) -> Link {
  Link { owner, request, earlier, later }
}

test "no entries give an empty order" {
  expect arrange([]) == Arrangement { order: [], indexes: [], dropped: [] }
}

test "items are ordered within and between groups" {
  arrangement = arrange([
    item("router"),
    group("security", [before("router", :firm)]),
    item("auth", [after("session", :priority(5))], inside: "security"),
    item("session", inside: "security"),
  ])

  expect arrangement.order == ["session", "auth", "router"]
  expect arrangement.indexes == [3, 2, 0] and arrangement.dropped.is_empty()
}

test "a request about one member moves all the groups around it" {
  entries = [
    item("a", inside: "inner"),
    item("b", [after("z", :firm)], inside: "inner"),
    item("c", inside: "outer"),
    group("inner", inside: "outer"),
    group("outer"),
    item("z"),
  ]

  expect arrange(entries).order == ["z", "c", "a", "b"]
}

test "the weakest request in a cycle is dropped, with the chain that contradicts it" {
  weak = before("b", :priority(-1))
  strong = before("c", :priority(9))
  firm = after("c", :firm)
  arrangement = arrange([item("a", [weak, firm]), item("b", [strong]), item("c")])
  chain = [link("b", strong, "b", "c"), link("a", firm, "c", "a")]
  expect arrangement.order == ["b", "c", "a"]
  expect arrangement.dropped == [Conflict { owner: "a", request: weak, cause: :chain(chain) }]
}

test "of two equal priorities, the one that's listed first wins" {
  priority = each(Int.min_value(), 0, Int.max_value())
  entries = [
    item("a", [after("b", :priority(priority))]),
    item("b", [after("a", :priority(priority))]),
  ]
  expect arrange(entries).order == ["b", "a"]
}

test "a firm request beats the highest priority" {
  entries = [item("a", [before("b", :priority(Int.max_value())), after("b", :firm)]), item("b")]
  expect arrange(entries).order == ["b", "a"]
}

test "an outsider can't come between two members, and the chain names their group" {
  first = after("a", :priority(2))
  second = before("b", :priority(1))
  arrangement = arrange([
    item("x", [first, second]),
    group("g"),
    item("a", inside: "g"),
    item("b", inside: "g"),
  ])
  expect arrangement.order == ["a", "b", "x"]
  expect arrangement.dropped
    == [Conflict { owner: "x", request: second, cause: :chain([link("x", first, "g", "x")]) }]
}

test "a request about oneself, one's group or one's member conflicts with the grouping" {
  (own, outward, inward) =
    (before("a", :priority(1)), after("g", :priority(2)), before("a", :priority(3)))
  expect arrange([group("g", [inward]), item("a", [own, outward], inside: "g")]).dropped == [
    Conflict { owner: "g", request: inward, cause: :grouping },
    Conflict { owner: "a", request: outward, cause: :grouping },
    Conflict { owner: "a", request: own, cause: :grouping },
  ]
}

test "an empty group still keeps its neighbors in order" {
  entries = [
    item("late", [after("phase", :firm)]),
    group("phase", [after("early", :firm)]),
    item("early"),
  ]
  expect arrange(entries).order == ["early", "late"]
}

test "a chain can pass through an empty group" {
  (into, onward, back) = (before("g", :firm), before("b", :firm), before("a", :priority(1)))
  arrangement = arrange([item("b", [back]), group("g", [onward]), item("a", [into])])
  chain = [link("a", into, "a", "g"), link("g", onward, "g", "b")]
  expect arrangement.order == ["a", "b"]
  expect arrangement.dropped == [Conflict { owner: "b", request: back, cause: :chain(chain) }]
}

test "a request that's made twice is dropped twice, each time with what was accepted by then" {
  (to_b, to_c, back) = (before("b", :firm), before("c", :firm), before("a", :priority(1)))
  shortcut = after("a", :priority(1))
  arrangement = arrange([item("a", [to_b]), item("b", [to_c]), item("c", [back, shortcut, back])])
  expect arrangement.dropped.map(conflict => conflict.cause) == [
    :chain([link("a", to_b, "a", "b"), link("b", to_c, "b", "c")]),
    :chain([link("c", shortcut, "a", "c")]),
  ]
}

test "firm requests that contradict each other fail the call" {
  (ab, ba) = (before("b", :firm), before("a", :firm))
  conflict = Conflict { owner: "b", request: ba, cause: :chain([link("a", ab, "a", "b")]) }
  expect problem_with([item("a", [ab]), item("b", [ba])]) == :firm_conflict(conflict)
  expect arrange([item("a", [ba])]) fails :firm_conflict(Conflict { cause: :grouping, .. })
}

test "entries that make no sense are refused" {
  expect arrange([item("a"), group("a")]) fails :duplicate_name("a")
  expect arrange([item("a", inside: "g")]) fails :unknown_group(Membership {
    member: "a",
    group: "g",
  })

  expect arrange([item("a", inside: "b"), item("b")]) fails :not_a_group(Membership {
    member: "a",
    group: "b",
  })

  expect arrange([group("g", inside: "h"), group("h", inside: "g")]) fails :group_loop(["g", "h"])

  request = before("b", each(Strength.firm, :priority(1)))
  expect arrange([item("a", [request])]) fails :unknown_target(UnknownTarget { owner: "a", .. })
}

test "a request that's marked if_present holds only when its target is listed" {
  asking = item("a", [after("cache", each(Strength.firm, :priority(1))).if_present()])
  expect arrange([asking]) == Arrangement { order: ["a"], indexes: [0], dropped: [] }
  expect arrange([asking, item("cache")]).order == ["cache", "a"]
}

test "if_present changes nothing else about a request" (request: Request) {
  marked = request.if_present()
  expect not marked.needs_target
  expect Request { ..marked, needs_target: request.needs_target } == request
}

test "a firm request that's marked if_present is still firm" {
  entries = [item("a", [after("b", :firm)]), item("b", [after("a", :firm).if_present()])]
  expect arrange(entries) fails :firm_conflict(_)
}

test "a conflict reads as a sentence, which names a group only if a request was lifted to it" {
  entries = [
    group("g"),
    item("a", [before("x", :firm), before("g", :priority(0))], inside: "g"),
    item("x", [before("y", :priority(7))]),
    item("y", [before("g", :priority(2)), after("y", :priority(-1))]),
  ]

  expect arrange(entries).dropped.map(conflict => "{conflict}") == [
    "y before g (priority 2) conflicts with a before x (firm), which puts g before x; x before y (priority 7)",
    "a before g (priority 0) conflicts with the grouping, since one is inside the other",
    "y after y (priority -1) conflicts with the grouping, since they're the same entry",
  ]
}

fn message_for(entries: [Entry]) -> Text { "{problem_with(entries)}" }

test "each problem says what's wrong" {
  expect message_for([item("a", [after("b", :firm)]), item("b", [after("a", :firm)])])
    == "b after a (firm) conflicts with a after b (firm)"
  expect message_for([item("a"), item("a")]) == "two entries are named a"
  expect message_for([item("a", [after("b", :firm)])]) == "a after b (firm) names no item or group"
  expect message_for([item("a", inside: "g")]) == "a is inside g, which isn't listed"
  expect message_for([item("a", inside: "a")]) == "a is inside a, which isn't a group"
  expect message_for([item("a", inside: "b"), item("b")]) == "a is inside b, which isn't a group"
  expect message_for([group("g", inside: "h"), group("h", inside: "g")])
    == "a group is inside itself: g inside h inside g"
  expect message_for([group("g", inside: "i"), group("h", inside: "g"), group("i", inside: "h")])
    == "a group is inside itself: g inside i inside h inside g"
}
