// Arranges large inputs for the scripts that limit what a call may cost.

import ordering { Arrangement, Entry }
import tasks

// This is over ten times what any of their inputs should take.
const cpu_limit = 10s

pub fn timed(shape: Str, entries: [Entry], memory: Int = Size.max_items()) -> Arrangement {
  start = Clock.monotonic()
  limits = tasks.Limits { cpu: :total(cpu_limit), memory }
  arrangement = tasks.isolated(
    limits: limits,
    () => ordering.arrange(entries),
  ) catch tasks.StopReport(report) {
    panic("{shape}: {report}")
  }

  Console.print("{shape}: {Clock.monotonic() - start}")
  arrangement
}

pub fn check(holds: Bool, what: Str) {
  if not holds { panic("expected {what}") }
}
