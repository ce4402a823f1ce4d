// Arranges large inputs of several shapes, checks each answer and prints how long it took.

import ordering { Arrangement, Entry, after, before, group, item }
import random

fn timed(shape: Str, entries: [Entry]) -> Arrangement {
  start = Clock.monotonic()
  arrangement = ordering.arrange(entries)
  elapsed = Clock.monotonic() - start
  Console.print("{shape}: {entries.size} entries, {arrangement.dropped.size} dropped, {elapsed}")
  arrangement
}

fn check(holds: Bool, what: Str) {
  if not holds { panic("expected {what}") }
}

// Each item asks to be after the one that's listed before it, and the first after the last.
fn ring(size: Size) {
  entries = List.filled_by(size, at => {
    if at == 0 { return item("0", [after("{size - 1}", :priority(0))]) }
    item("{at}", [after("{at - 1}", :firm)])
  })

  arrangement = timed("one ring", entries)
  check(arrangement.indexes.is_sorted(), "the listed order")
  check(arrangement.dropped[0].cause is :chain(links) and links.size == size - 1, "the whole ring")
}

// The same with every request turned around, so that each search goes through all before it.
fn reversed_ring(size: Size) {
  entries = List.filled_by(size, at => {
    if at == 0 { return item("0", [before("{size - 1}", :priority(0))]) }
    item("{at}", [before("{at - 1}", :firm)])
  })

  check(timed("one ring, reversed", entries).indexes.reversed().is_sorted(), "the opposite order")
}

// Each item asks to be before five of those that are listed just ahead of it.
fn agreeing(size: Size) {
  var rng = random.new(1)
  entries = List.filled_by(size, at => item("{at}", List.filled_by(min(at, 5), _ => {
    before("{at - 1 - rng.below(min(at, 50))}", :priority(rng.below(100)))
  })))

  check(timed("requests that all agree", entries).dropped.is_empty(), "no drops")
}

// Each item asks to be before five others, at random.
fn tangled(size: Size) {
  var rng = random.new(2)
  entries = List.filled_by(size, at => item("{at}", List.filled_by(5, _ => {
    before("{rng.below(size)}", :priority(rng.below(100)))
  })))

  check(timed("random requests", entries).order.size == size, "every item")
}

// Each group is inside the one before it, and the innermost item moves them all.
fn nested(depth: Size) {
  var entries: List<Entry> = [group("0"), item("outside")]
  for at in 1..depth { entries.push(group("{at}", inside: "{at - 1}")) }
  entries.push(item("inside", [after("outside", :firm)], inside: "{depth - 1}"))
  check(timed("deep nesting", entries).order == ["outside", "inside"], "the outsider first")
}

fn main() {
  ring(100_000)
  reversed_ring(10_000)
  agreeing(100_000)
  tangled(5_000)
  nested(100_000)
}
