// Checks that a request that every plugin makes costs little more than if one did.

import ordering { Arrangement, Entry, Request, Strength, after, before, first, group, item, last }
import random
import ../tests/timing { check, timed }

const plugin_count = 100_000

// This is several times what any of these inputs should take.
const memory_limit = 500 << 20

fn bounded(shape: Str, entries: [Entry]) -> Arrangement { timed(shape, entries, memory_limit) }

fn plugin_names() -> List<Text> { List.filled_by(plugin_count, at => "p{at}") }

// Each plugin lists its own item, and a shared one that makes this request.
fn with_errors(request_of: fn(Size) -> Request) -> List<Entry> {
  List.filled_by(2 * plugin_count, at => {
    if at % 2 == 0 { item("p{at / 2}") } else { item("errors", [request_of(at / 2)]).shared() }
  })
}

fn check_order(shape: Str, entries: [Entry], order: [Text]) {
  arrangement = bounded(shape, entries)
  check(arrangement.order == order and arrangement.dropped.is_empty(), "errors at that end")
}

fn shared_end() {
  check_order("firmly last", with_errors(_ => last(:firm)), plugin_names() + ["errors"])
  check_order("firmly first", with_errors(_ => first(:firm)), ["errors"] + plugin_names())
  rising = with_errors(at => last(:priority(at)))
  check_order("last at every priority", rising, plugin_names() + ["errors"])
}

fn dropped_end() {
  entries = with_errors(_ => last(:priority(1))) + [item("flush", [after("errors", :firm)])]
  arrangement = bounded("last, but for flush", entries)
  check(arrangement.order == plugin_names() + ["errors", "flush"], "errors next to last")

  report = "errors last (priority 1) conflicts with flush after errors (firm)"
  reports = arrangement.dropped.map(conflict => "{conflict}")
  check(reports == List<Text>.filled(plugin_count, report), "a report for each plugin")
}

// Each plugin's item is in a shared group that's before router, so it can't be after metrics.
fn shared_group() {
  weak = after("metrics", :priority(1))
  entries = [item("router", [before("metrics", :firm)]), item("metrics")]
    + plugin_names().flat_map(name => [
      group("security", [before("router", :firm)]).shared(),
      item(name, [weak], inside: "security"),
    ])

  arrangement = bounded("a group before router", entries)
  check(arrangement.order == plugin_names() + ["router", "metrics"], "the plugins as listed")

  reason = "security before router (firm); router before metrics (firm)"
  reports = plugin_names().map(name => "{name} {weak} conflicts with {reason}")
  check(arrangement.dropped.map(conflict => "{conflict}") == reports, "two links for each plugin")
}

// The same, but both ends of the chain are repeated, so neither is a quick one to search from.
fn two_shared_links() {
  entries = [item("router")] + plugin_names().flat_map(name => [
    group("security", [before("router", :firm)]).shared(),
    item("metrics", [after("router", :firm)]).shared(),
    item(name, [after("metrics", :priority(1))], inside: "security"),
  ])

  check(
    bounded("both links repeated", entries).dropped.size == plugin_count,
    "a drop for each plugin",
  )
}

// A firm row of shared groups, with the innermost of many nested ones in the first and the last.
fn row_of(length: Size, depth: Size) -> List<Entry> {
  var entries = List.filled_by(length, at => {
    group("row{at}", [after("row{at - 1}", :firm).if_present()]).shared()
  })

  for (name, outermost) in [("head", "row0"), ("tail", "row{length - 1}")] {
    for at in 0..depth {
      entries.push(group("{name}{at}", inside: if at == 0 { outermost } else { "{name}{at - 1}" }))
    }

    entries.push(item(name, inside: "{name}{depth - 1}"))
  }

  entries
}

// Each request that head and tail could make about each other, and whether the row rules it out.
fn requests_of(strength: Strength) -> List<(Entry, Bool)> {
  [
    (item("head", [before("tail", strength)]), false),
    (item("tail", [after("head", strength)]), false),
    (item("head", [first(strength)]), false),
    (item("head", [first(strength, inside: "row0")]), false),
    (item("head", [after("tail", strength)]), true),
    (item("tail", [before("head", strength)]), true),
    (item("tail", [before("tail0", strength)]), true),
    (item("head", [last(strength, inside: "tail0")]), true),
    (item("tail", [first(strength)]), true),
  ]
}

// Every plugin makes the same one of those, at any priority. In between, its own items add to the
// dead ends at both ends of the row, so that a new search would be slow from either one.
fn check_any_repeat_is_quick(edit rng: random.Rng, kind: Size) {
  length = 3 + rng.below(4)
  var entries = row_of(length, 20_000 + rng.below(20_000))
  (example, is_dropped) = requests_of(:priority(0))[kind]
  for name in plugin_names() {
    strength: Strength = :priority(rng.below(plugin_count))
    entries.push(requests_of(strength)[kind].0.shared())
    entries.push(item("{name}.a", [after("row0", strength)]))
    entries.push(item("{name}.b", [before("row{length - 1}", strength)]))
  }

  dropped = bounded("repeats of {example.name} {example.requests[0]}", entries).dropped
  count = dropped.count(conflict => conflict.owner == example.name)
  check(count == if is_dropped { plugin_count } else { 0 }, "the same fate for every repeat")
}

fn main() {
  var rng = random.new(1)
  for kind in 0..requests_of(:firm).size { check_any_repeat_is_quick(edit rng, kind) }

  shared_end()
  dropped_end()
  shared_group()
  two_shared_links()
}
