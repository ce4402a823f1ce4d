// Checks that one request that's dropped doesn't make all those that agree slow.

import ordering { Entry, before, item }
import random
import tasks
import ../tests/audit

// This is over ten times what any of these inputs should take.
const cpu_limit = 10s

fn check_is_quick(shape: Str, entries: [Entry]) {
  start = Clock.monotonic()
  limits = tasks.Limits { cpu: :total(cpu_limit) }
  arrangement = tasks.isolated(
    limits: limits,
    () => ordering.arrange(entries),
  ) catch tasks.StopReport(report) {
    panic("{shape}: {report}")
  }

  Console.print("{shape}: {Clock.monotonic() - start}")
  audit.check_arrangement(entries, arrangement) catch flaw { panic("{shape}: {flaw.what}") }
  if arrangement.dropped.size != 1 { panic("{shape}: expected one drop") }
}

// Each item asks to be before five of those that are listed just ahead of it. The first one asks,
// more weakly, to be before the last.
fn one_stray(size: Size) -> List<Entry> {
  var rng = random.new(1)
  var entries = List.filled_by(size, at => item("{at}", List.filled_by(min(at, 5), _ => {
    before("{at - 1 - rng.below(min(at, 50))}", :priority(rng.below(100)))
  })))

  entries[0].requests.push(before("{size - 1}", :priority(-1)))
  entries
}

fn main() { check_is_quick("one stray request", one_stray(40_000)) }
