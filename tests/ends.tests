// Examples of requests to be first or last.

import ordering {
  Arrangement, Conflict, Entry, Link, Strength, after, before, first, group, item, last,
}
import ./answers { outcome }

test "tracing goes first and errors last, without naming the others" {
  entries = [
    item("errors", [last(:firm)]),
    item("router"),
    item("auth"),
    item("tracing", [first(:priority(1))]),
  ]
  expect outcome(entries) == ["tracing, router, auth, errors at [3, 1, 2, 0]"]
}

fn rivals(metrics: Strength, tracing: Strength) -> List<Entry> {
  [item("router"), item("metrics", [first(metrics)]), item("tracing", [first(tracing)])]
}

test "of two that ask to be first, the weaker comes second" {
  link = Link {
    owner: "tracing",
    request: first(:priority(9)),
    earlier: "tracing",
    later: "metrics",
  }

  expect ordering.arrange(rivals(:priority(5), :priority(9))) == Arrangement {
    order: ["tracing", "metrics", "router"],
    indexes: [2, 1, 0],
    dropped: [Conflict { owner: "metrics", request: first(:priority(5)), cause: :chain([link]) }],
  }
}

test "of two that are equally strong, the first listed wins, and two firm ones fail the call" {
  expect outcome(rivals(:priority(5), :priority(5))) == [
    "metrics, tracing, router at [1, 2, 0]",
    "tracing first (priority 5) conflicts with metrics first (priority 5), which puts metrics before tracing",
  ]

  expect outcome(rivals(:firm, :firm)) == [
    "failed: tracing first (firm) conflicts with metrics first (firm), which puts metrics before tracing",
  ]
}

test "what a reported request gained is a link in a later chain" {
  entries = [
    item("router"),
    item("cache", [before("config", :priority(1))]),
    item("logging", [first(:priority(5)), after("config", :firm)]),
    item("config"),
  ]

  expect outcome(entries) == [
    "config, logging, router, cache at [3, 2, 0, 1]",
    "logging first (priority 5) conflicts with logging after config (firm)",
    "cache before config (priority 1) conflicts with logging after config (firm); logging first (priority 5), which puts logging before cache",
  ]
}

test "the groups around the owner move too, up to the named one" {
  cases: List<(Text?, Text)> = [
    ("security", "router, cors, auth, session at [0, 2, 5, 4]"),
    ("web", "router, auth, session, cors at [0, 5, 4, 2]"),
    (none, "auth, session, cors, router at [5, 4, 2, 0]"),
  ]

  for (inside, order) in cases {
    entries = [
      item("router"),
      group("web"),
      item("cors", inside: "web"),
      group("security", inside: "web"),
      item("session", inside: "security"),
      item("auth", [first(:firm, inside)], inside: "security"),
    ]

    expect outcome(entries) == [order]
  }
}

test "a group still goes last when its member can't be last in it" {
  entries = [
    group("output"),
    item("gzip", [last(:priority(5))], inside: "output"),
    item("etag", [after("gzip", :firm)], inside: "output"),
    item("minify", inside: "output"),
    item("router"),
  ]

  expect outcome(entries) == [
    "router, minify, gzip, etag at [4, 3, 1, 2]",
    "gzip last (priority 5) conflicts with etag after gzip (firm)",
  ]
}

test "a group can only be both first and last if it has no siblings" {
  web = [
    group("web"),
    item("open", [first(:priority(9))], inside: "web"),
    item("close", [last(:priority(5))], inside: "web"),
    item("cors", inside: "web"),
  ]

  expect outcome(web) == ["open, cors, close at [1, 3, 2]"]
  expect outcome(web + [item("router")]) == [
    "open, cors, close, router at [1, 3, 2, 4]",
    "close last (priority 5) conflicts with open first (priority 9), which puts web before router",
  ]
}

test "an empty group is a sibling like any other" {
  solo = item("solo", [first(:firm), last(:firm)])
  expect outcome([solo]) == ["solo at [0]"]
  expect outcome([solo, group("spare")])
    == ["failed: solo last (firm) conflicts with solo first (firm), which puts solo before spare"]
}

test "a group can ask to be first, and a request that's passed by many is reported once" {
  entries = [
    item("z"),
    item("y", [before("g", :firm)]),
    item("x", [before("y", :firm)]),
    group("g", [first(:priority(1))]),
    item("a", inside: "g"),
  ]

  expect outcome(entries)
    == ["x, y, a, z at [2, 1, 4, 0]", "g first (priority 1) conflicts with y before g (firm)"]
}

test "naming another group, an item or oneself conflicts with the grouping" {
  name = each("web", "router", "auth")
  entries = [item("router"), group("web"), item("auth", [first(:priority(1), inside: name)])]
  expect outcome(entries) == [
    "router, auth at [0, 2]",
    "auth first in {name} (priority 1) conflicts with the grouping, since {name} doesn't hold auth",
  ]
}

test "a group can't be last in itself or in its member" {
  name = each("g", "h")
  expect outcome([group("g", [last(:firm, inside: name)]), group("h", inside: "g")])
    == ["failed: g last in {name} (firm) conflicts with the grouping, since {name} doesn't hold g"]
}

test "naming a group that isn't listed fails, unless the request is marked if_present" {
  request = first(:priority(1), inside: "web")
  expect outcome([item("router"), item("auth", [request])])
    == ["failed: auth first in web (priority 1) names no item or group"]
  expect outcome([item("router"), item("auth", [request.if_present()])])
    == ["router, auth at [0, 1]"]
}

test "if_present changes nothing for the whole order" {
  expect outcome([item("router"), item("auth", [first(:firm).if_present()])])
    == ["auth, router at [1, 0]"]
}

test "a group whose name is empty isn't mistaken for the whole order" {
  others = [item("x"), group(""), item("b", inside: "")]
  expect outcome(others + [item("a", [first(:firm)], inside: "")]) == ["a, b, x at [3, 2, 0]"]
  expect outcome(others + [item("a", [first(:firm, inside: "")], inside: "")])
    == ["x, a, b at [0, 3, 2]"]
  expect outcome([item("a", [first(:firm), last(:firm)]), item("")])
    == ["failed: a last (firm) conflicts with a first (firm), which puts a before "]
}
