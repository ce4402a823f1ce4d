// Arranges large inputs for the scripts that limit what a call may cost.

import ordering { Arrangement, Entry }
import tasks
import ./audit

// This is about ten times what any of their inputs should take.
const cpu_limit = 10s

pub fn timed(shape: Str, entries: [Entry], memory: Int = Size.max_items()) -> Arrangement {
  start = Clock.monotonic()
  limits = tasks.Limits { cpu: :total(cpu_limit), memory }
  arrangement = tasks.isolated(
    limits: limits,
    () => ordering.arrange(entries),
  ) catch tasks.StopReport(report) {
    panic("{shape}: {report}")
  }

  elapsed = Clock.monotonic() - start
  Console.print("{shape}: {entries.size} entries, {arrangement.dropped.size} dropped, {elapsed}")
  arrangement
}

// The same, and then all of the answer is checked.
pub fn audited(shape: Str, entries: [Entry]) -> Arrangement {
  arrangement = timed(shape, entries)
  audit.check_arrangement(entries, arrangement) catch flaw { panic("{shape}: {flaw.what}") }
  arrangement
}

pub fn check(holds: Bool, what: Str) {
  if not holds { panic("expected {what}") }
}
