// Examples in which several rules meet.

import ordering { after, before, first, group, item, last }
import ./answers { outcome }

test "a list of groups alone gives an empty order" {
  entries = [group("web").shared(), group("jobs", [before("web", :priority(1))]).shared()]
  expect outcome(entries) == [" at []"]
}

test "an unknown name is reported ahead of a firm conflict" {
  entries = [item("auth", [before("auth", :firm), after("sesion", :firm)]), item("session")]
  expect outcome(entries) == ["failed: auth after sesion (firm) names no item or group"]
}

test "a duplicate name is reported ahead of another entry's groups that are apart" {
  entries = [
    group("web"),
    group("jobs"),
    item("cache", inside: "web").shared(),
    item("cache", inside: "jobs").shared(),
    item("router"),
    item("router"),
  ]

  expect outcome(entries) == ["failed: two entries are named router"]
}

test "two requests that are lifted to the same siblings are each reported as they were made" {
  requests = [
    after("router", :priority(9)),
    before("auth", :priority(5)),
    before("web", :priority(1)),
  ]
  entries = [
    group("web"),
    item("router", inside: "web"),
    item("auth", inside: "web"),
    item("logging", requests),
  ]

  reason = "logging after router (priority 9), which puts web before logging"
  expect outcome(entries) == [
    "router, auth, logging at [1, 2, 3]",
    "logging before auth (priority 5) conflicts with {reason}",
    "logging before web (priority 1) conflicts with {reason}",
  ]
}

test "a weak first isn't dropped if a stronger one of the same entry has won" {
  entries = [
    item("router"),
    item("metrics", [first(:priority(1))]).shared(),
    item("tracing", [first(:priority(5))]),
    item("metrics", [first(:priority(9))]).shared(),
  ]

  expect outcome(entries) == [
    "metrics, tracing, router at [1, 2, 0]",
    "tracing first (priority 5) conflicts with metrics first (priority 9), which puts metrics before tracing",
  ]
}

test "a first that can't be met is reported at each strength at which it's made" {
  entries = [
    item("tracing", [first(:priority(9)), after("config", :firm)]).shared(),
    item("router"),
    item("config"),
    item("tracing", [first(:priority(2))]).shared(),
  ]

  expect outcome(entries) == [
    "config, tracing, router at [2, 0, 1]",
    "tracing first (priority 9) conflicts with tracing after config (firm)",
    "tracing first (priority 2) conflicts with tracing after config (firm)",
  ]
}

test "nothing can be firmly after an item that's firmly last" {
  expect outcome([item("errors", [last(:firm)]), item("flush", [after("errors", :firm)])]) == [
    "failed: flush after errors (firm) conflicts with errors last (firm), which puts flush before errors",
  ]
}

test "names that differ in case are different names" {
  entries = [
    item("Cache"),
    item("cache", [before("Cache", :firm)]),
    item("café", [before("cache", :priority(1))]),
  ]

  expect outcome(entries) == ["café, cache, Cache at [2, 1, 0]"]
}
