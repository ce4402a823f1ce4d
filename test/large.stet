// Arranges large inputs of several shapes, audits all of each answer and prints how long it took.

import ordering { Entry, after, before, first, group, item, last }
import random
import ../tests/answers { problem_with }
import ../tests/audit
import ../tests/lists { agreeing }
import ../tests/timing { audited, check }

// Each item asks to be after the one that's listed before it, and the first after the last.
fn ring(size: Size) {
  entries = List.filled_by(size, at => {
    if at == 0 { return item("0", [after("{size - 1}", :priority(0))]) }
    item("{at}", [after("{at - 1}", :firm)])
  })

  arrangement = audited("one ring", entries)
  check(arrangement.indexes.is_sorted(), "the listed order")
  check(arrangement.dropped[0].cause is :chain(links) and links.size == size - 1, "the whole ring")
}

// The same with every request turned around, so that each item leads to all those before it.
fn reversed_ring(size: Size) {
  entries = List.filled_by(size, at => {
    if at == 0 { return item("0", [before("{size - 1}", :priority(0))]) }
    item("{at}", [before("{at - 1}", :firm)])
  })

  check(audited("one ring, reversed", entries).indexes.reversed().is_sorted(), "the opposite order")
}

fn no_conflict(size: Size) {
  check(audited("requests that all agree", agreeing(size)).dropped.is_empty(), "no drops")
}

// Each item asks to be before five others, at random.
fn tangled(size: Size) {
  var rng = random.new(2)
  entries = List.filled_by(size, at => item("{at}", List.filled_by(5, _ => {
    before("{rng.below(size)}", :priority(rng.below(100)))
  })))

  check(audited("random requests", entries).order.size == size, "every item")
}

// Each group is inside the one before it, and the innermost item moves them all.
fn nested(depth: Size) {
  var entries: List<Entry> = [group("0"), item("outside")]
  for at in 1..depth { entries.push(group("{at}", inside: "{at - 1}")) }
  entries.push(item("inside", [after("outside", :firm)], inside: "{depth - 1}"))
  check(audited("deep nesting", entries).order == ["outside", "inside"], "the outsider first")
}

// The same, but each group has an item beside it, and the innermost item asks to pass them all.
fn nested_last(depth: Size) {
  var entries: List<Entry> = [group("0"), item("inside", [last(:firm)], inside: "{depth - 1}")]
  for at in 1..depth {
    entries.extend([group("{at}", inside: "{at - 1}"), item("beside {at}", inside: "{at - 1}")])
  }

  check(audited("last from deep inside", entries).order.last() == "inside", "the innermost last")
}

// Many small groups, each with a member that asks to be first in it.
fn many_firsts(group_count: Size) {
  entries = List.filled_by(group_count, at => "g{at}").flat_map(name => [
    group(name),
    item("{name}.b", inside: name),
    item("{name}.a", [first(:firm, inside: name)], inside: name),
  ])

  check(audited("a first in each group", entries).order[0] == "g0.a", "the asker first")
}

// Each plugin lists the same group and the same helper, and an item of its own.
fn many_plugins(plugin_count: Size) {
  entries = List.filled_by(plugin_count, at => "p{at}").flat_map(name => [
    group("security", inside: "web").shared(),
    item("helper", [after(name, :firm)], inside: "web").shared(),
    item(name, inside: "security"),
  ])

  arrangement = audited("shared by every plugin", entries + [group("web")])
  check(arrangement.order.size == plugin_count + 1, "one helper")
}

// One item is listed inside each of many groups, which only works if they nest.
fn in_every_group(group_count: Size) {
  listings = List.filled_by(group_count, at => item("helper", inside: "{at}").shared())
  apart = List.filled_by(group_count, at => group("{at}"))
  check(
    problem_with(listings + apart) is :groups_apart(found) and found.member == "helper",
    "groups that are apart",
  )

  depth = group_count / 10
  chain = List.filled_by(depth - 1, at => group("{at + 1}", inside: "{at}"))
  entries = listings[..depth] + [group("0")] + chain
  check(audited("inside each of many nested groups", entries).indexes == [0], "the first listing")
}

// Groups side by side, whose members are listed in turn. Each member asks to be before one of its
// own group, and one of another. The groups' numbers put all those requests in order, except that
// one in `stray_odds` names any member at all.
fn side_by_side(group_count: Size, member_count: Size, stray_odds: Size?) {
  var rng = random.new(3)
  var entries = List.filled_by(group_count, at => group("g{at}"))
  for member in 0..member_count {
    for at in 0..group_count {
      var targets = List<Text>()
      if member > 0 { targets.push("{at}.{rng.below(member)}") }
      if at > 0 {
        targets.push("{at - 1 - rng.below(min(at, 20))}.{rng.below(member_count)}")
      }

      if stray_odds is some(odds) and rng.below(odds) == 0 {
        targets.push("{rng.below(group_count)}.{rng.below(member_count)}")
      }

      requests = targets.map(target => before(target, :priority(rng.below(100))))
      entries.push(item("{at}.{member}", requests, inside: "g{at}"))
    }
  }

  shape = if stray_odds is none { "groups that agree" } else { "groups that conflict" }
  check(audited(shape, entries).dropped.is_empty() == (stray_odds is none), "drops only for strays")
}

// Each group holds ten entries, a third of which are groups in turn, and some of those are empty.
// Requests are between any two entries.
fn branching(size: Size) {
  var rng = random.new(4)
  var entries = List.filled_by(size, at => Entry {
    name: "{at}",
    kind: if at % 3 == 0 { :group } else { :item },
    inside: if at < 10 { none } else { "{(at / 10 - 1) * 3}" },
    requests: List.filled_by(3, _ => {
      near = (at + rng.below(21) - 10).clamp(0, size - 1)
      after("{if rng.below(4) == 0 { rng.below(size) } else { near }}", :priority(rng.below(100)))
    }),
  })

  rng.shuffle(edit entries)
  check(not audited("groups within groups", entries).dropped.is_empty(), "some drops")
}

// A ring of firm requests fails the call, and so does a ring of groups.
fn impossible(size: Size) {
  items = List.filled_by(size, at => item("{at}", [after("{(at + size - 1) % size}", :firm)]))
  :firm_conflict(conflict) = problem_with(items) else panic("expected a firm conflict")
  audit.check_firm_conflict(items, conflict) catch flaw { panic("a firm ring: {flaw.what}") }

  groups = List.filled_by(size, at => group("{at}", inside: "{(at + 1) % size}"))
  check(problem_with(groups) == :group_loop(groups.map(entry => entry.name)), "the whole loop")
}

fn main() {
  ring(100_000)
  reversed_ring(100_000)
  no_conflict(100_000)
  tangled(5_000)
  nested(100_000)
  nested_last(50_000)
  many_firsts(35_000)
  many_plugins(35_000)
  in_every_group(50_000)
  side_by_side(10_000, 10, none)
  side_by_side(1_000, 20, 10)
  branching(50_000)
  impossible(100_000)
}
