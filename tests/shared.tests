// Examples of names that are listed more than once.

import ordering { Arrangement, Conflict, Entry, Link, after, before, first, group, item, last }
import ./answers { outcome }

test "two plugins list the same group" {
  entries = [
    item("router"),
    group("security").shared(),
    item("auth", inside: "security"),
    item("metrics"),
    group("security", [before("router", :firm)]).shared(),
    item("session", inside: "security"),
  ]

  expect outcome(entries) == ["auth, session, router, metrics at [2, 5, 0, 3]"]
}

test "an entry counts as listed at its unmarked listing, or else at its first" {
  (cache, router, metrics) = (item("cache"), item("router"), item("metrics"))
  expect outcome([cache.shared(), router, cache.shared(), metrics])
    == ["cache, router, metrics at [0, 1, 3]"]
  expect outcome([cache.shared(), router, cache, metrics])
    == ["router, cache, metrics at [1, 2, 3]"]
  expect ordering.arrange([cache, router, cache, metrics]) fails :duplicate_name("cache")
}

test "a listing can ask to be first in a group that only another listing puts it inside" {
  entries = [
    item("router"),
    group("web"),
    item("cors", inside: "web"),
    item("auth", inside: "web"),
    item("auth", [first(:firm, inside: "web")]).shared(),
  ]

  expect outcome(entries) == ["router, auth, cors at [0, 3, 2]"]
}

test "a marked listing puts the main one in its group" {
  entries = [
    item("gzip"),
    item("router"),
    group("output"),
    item("etag", inside: "output"),
    item("gzip", inside: "output").shared(),
  ]

  expect outcome(entries) == ["router, gzip, etag at [1, 0, 3]"]
}

test "equally strong requests take their turns as they're written, whichever listing is main" {
  (won, lost) = (before("logging", :priority(5)), before("auth", :priority(5)))
  link = Link { owner: "auth", request: won, earlier: "auth", later: "logging" }
  expect ordering.arrange([item("logging"), item("auth", [won]), item("logging", [lost]).shared()])
    == Arrangement {
      order: ["auth", "logging"],
      indexes: [1, 0],
      dropped: [Conflict { owner: "logging", request: lost, cause: :chain([link]) }],
    }
}

test "a request that two listings make is reported twice" {
  weak = before("config", :priority(1))
  entries = [
    item("cache", [weak]).shared(),
    item("config"),
    item("cache", [weak, after("config", :firm)]).shared(),
  ]

  report = "cache before config (priority 1) conflicts with cache after config (firm)"
  expect outcome(entries) == ["config, cache at [1, 0]", report, report]
}

test "every plugin can ask that a shared item be last, and is told each time that it isn't" {
  names: List<Text> = ["p0", "p1", "p2"]
  firm = names.flat_map(name => [item(name), item("errors", [last(:firm)]).shared()])
  expect outcome(firm) == ["p0, p1, p2, errors at [0, 2, 4, 1]"]

  weak = names.flat_map(name => [item(name), item("errors", [last(:priority(1))]).shared()])
  report = "errors last (priority 1) conflicts with flush after errors (firm)"
  expect outcome(weak + [item("flush", [after("errors", :firm)])])
    == ["p0, p1, p2, errors, flush at [0, 2, 4, 1, 6]", report, report, report]
}

test "the firm requests of two listings can conflict" {
  entries = [
    item("auth", [before("router", :firm)]),
    item("router"),
    item("auth", [after("router", :firm)]).shared(),
  ]

  expect outcome(entries)
    == ["failed: auth after router (firm) conflicts with auth before router (firm)"]
}

test "an item and a group can't share a name" {
  expect outcome([item("web").shared(), group("web").shared()])
    == ["failed: two entries are named web"]
}

test "the mark changes nothing else about a listing" (entry: Entry) {
  marked = entry.shared()
  expect marked.is_shared and Entry { ..marked, is_shared: entry.is_shared } == entry
}

test "a second listing isn't a sibling of its own entry" {
  entries = [item("a", [first(:firm)]).shared(), item("a", [first(:firm), last(:firm)]).shared()]
  expect outcome(entries) == ["a at [0]"]
}

test "an entry that's put in a group and in one around that goes in the inner one" {
  (one, other) = each(("web", "security"), ("security", "web"))
  entries = [
    group("web"),
    item("auth", inside: one),
    item("router", inside: "web"),
    group("security").shared(),
    item("auth", inside: other).shared(),
    group("security", inside: "web").shared(),
  ]

  expect outcome(entries) == ["router, auth at [2, 1]"]
}

test "listings in groups that are apart can't be one entry" {
  entries = [
    item("auth", inside: "security").shared(),
    item("auth", inside: each("web", "jobs")).shared(),
    group("web"),
    group("jobs"),
    group("security", inside: "web").shared(),
    group("security", inside: "jobs").shared(),
  ]

  expect outcome(entries)
    == ["failed: security is inside both web and jobs, and neither is within the other"]
}

fn failure(member: Str, groups: Str) -> List<Text> {
  ["failed: {member} is inside both {groups}, and neither is within the other"]
}

test "a shared entry in two groups fails with both their names, unless it's a duplicate anyway" {
  groups: List<Entry> = [group("web"), group("jobs")]
  (in_web, in_jobs) = (item("cache", inside: "web"), item("cache", inside: "jobs"))
  expect outcome(groups + [in_web.shared(), in_jobs.shared()]) == failure("cache", "web and jobs")

  duplicate: List<Text> = ["failed: two entries are named cache"]
  expect outcome(groups + [in_web, in_jobs]) == duplicate
  expect outcome(groups + [in_web.shared(), group("cache", inside: "jobs").shared()]) == duplicate
  expect outcome(groups + [in_web.shared(), in_jobs, in_jobs]) == duplicate
}

test "the two groups are apart, and in the order in which the listings first name them" {
  entries = [
    group("app"),
    group("web", inside: "app"),
    group("jobs", inside: "app"),
    item("cache", inside: "app").shared(),
    item("cache", inside: "jobs"),
    item("cache", inside: "web").shared(),
  ]

  expect outcome(entries) == failure("cache", "jobs and web")
}

test "a group that's in two others is named, and not its member" {
  entries = [
    group("web"),
    group("jobs"),
    group("store", inside: "jobs").shared(),
    item("cache", inside: "store"),
    group("store", inside: "web").shared(),
  ]

  expect outcome(entries) == failure("store", "jobs and web")
}

test "two groups aren't apart if one is inside the other" {
  entries = [
    group("web"),
    group("jobs", inside: "web"),
    item("cache", inside: "web").shared(),
    item("router", inside: "web"),
    item("cache", inside: "jobs").shared(),
  ]

  expect outcome(entries) == ["cache, router at [2, 3]"]
}

test "a mistake in a listing that isn't the main one fails the call" {
  expect outcome([item("a"), item("a", [after("b", :priority(0))]).shared()])
    == ["failed: a after b (priority 0) names no item or group"]
  expect outcome([group("g"), item("a", inside: "g"), item("a", inside: "h").shared()])
    == ["failed: a is inside h, which isn't listed"]
  expect outcome([item("a"), item("b"), item("a", inside: "b").shared()])
    == ["failed: a is inside b, which isn't a group"]
  expect outcome([group("g"), group("h", inside: "g"), group("g", inside: "h").shared()])
    == ["failed: a group is inside itself: g inside h inside g"]
}
