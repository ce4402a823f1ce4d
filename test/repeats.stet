// Checks that a request that every plugin makes costs little more than if one did.

import ordering { Arrangement, Entry, Request, after, before, first, group, item, last }
import ../tests/timing { check }

const plugin_count = 100_000

// This is several times what any of these inputs should take.
const memory_limit = 500 << 20

fn timed(shape: Str, entries: [Entry]) -> Arrangement { timing.timed(shape, entries, memory_limit) }

fn plugin_names() -> List<Text> { List.filled_by(plugin_count, at => "p{at}") }

// Each plugin lists its own item, and a shared one that makes this request.
fn with_errors(request_of: fn(Size) -> Request) -> List<Entry> {
  List.filled_by(2 * plugin_count, at => {
    if at % 2 == 0 { item("p{at / 2}") } else { item("errors", [request_of(at / 2)]).shared() }
  })
}

fn check_order(shape: Str, entries: [Entry], order: [Text]) {
  arrangement = timed(shape, entries)
  check(arrangement.order == order and arrangement.dropped.is_empty(), "errors at that end")
}

fn shared_end() {
  check_order("firmly last", with_errors(_ => last(:firm)), plugin_names() + ["errors"])
  check_order("firmly first", with_errors(_ => first(:firm)), ["errors"] + plugin_names())
  rising = with_errors(at => last(:priority(at)))
  check_order("last at every priority", rising, plugin_names() + ["errors"])
}

fn dropped_end() {
  entries = with_errors(_ => last(:priority(1))) + [item("flush", [after("errors", :firm)])]
  arrangement = timed("last, but for flush", entries)
  check(arrangement.order == plugin_names() + ["errors", "flush"], "errors next to last")

  report = "errors last (priority 1) conflicts with flush after errors (firm)"
  reports = arrangement.dropped.map(conflict => "{conflict}")
  check(reports == List<Text>.filled(plugin_count, report), "a report for each plugin")
}

// Each plugin's item is in a shared group that's before router, so it can't be after metrics.
fn shared_group() {
  weak = after("metrics", :priority(1))
  entries = [item("router", [before("metrics", :firm)]), item("metrics")]
    + plugin_names().flat_map(name => [
      group("security", [before("router", :firm)]).shared(),
      item(name, [weak], inside: "security"),
    ])

  arrangement = timed("a group before router", entries)
  check(arrangement.order == plugin_names() + ["router", "metrics"], "the plugins as listed")

  reason = "security before router (firm); router before metrics (firm)"
  reports = plugin_names().map(name => "{name} {weak} conflicts with {reason}")
  check(arrangement.dropped.map(conflict => "{conflict}") == reports, "two links for each plugin")
}

// The same, but both ends of the chain are repeated, so neither is a quick one to search from.
fn two_shared_links() {
  entries = [item("router")] + plugin_names().flat_map(name => [
    group("security", [before("router", :firm)]).shared(),
    item("metrics", [after("router", :firm)]).shared(),
    item(name, [after("metrics", :priority(1))], inside: "security"),
  ])

  check(
    timed("both links repeated", entries).dropped.size == plugin_count,
    "a drop for each plugin",
  )
}

fn main() {
  shared_end()
  dropped_end()
  shared_group()
  two_shared_links()
}
