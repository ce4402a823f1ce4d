// Checks that many drops are quick when their chains pass an item that very many requests name.

import ordering { Entry, after, before, first, item, last }
import random
import ../tests/timing { check, timed }

const crowd_size = 50_000

fn names(prefix: Str, count: Size) -> List<Text> { List.filled_by(count, at => "{prefix}{at}") }

// Swaps before with after, and first with last.
fn mirrored(entries: [Entry]) -> List<Entry> {
  var mirror = copy entries
  for edit entry in mirror {
    for edit request in entry.requests {
      request.side = if request.side is :before { :after } else { :before }
    }
  }

  mirror
}

// The b's can't be before config, since tracing is after that and has gone ahead of them.
fn one_first(tracing_at: Size, last_count: Size) {
  (a_names, b_names) = (names("a", crowd_size), names("b", crowd_size))
  var entries = [item("config")]
    + a_names.map(name => item(name, [after("config", :firm)]))
    + b_names.map(name => item(name, [before("config", :priority(1))]))
  entries.insert(tracing_at, item("tracing", [after("config", :firm), first(:priority(9))]))
  e_names = names("e", last_count)
  entries.append(e_names.map(name => item(name, [last(:priority(5))])))

  shape = "one first at {tracing_at} and {last_count} lasts"
  arrangement = timed(shape, entries)
  front: List<Text> = ["config", "tracing"]
  check(arrangement.order == front + a_names + b_names + e_names.reversed(), "tracing second")

  owners = front[1..] + e_names.filter(name => name != "e0") + b_names
  check(arrangement.dropped.map(conflict => conflict.owner) == owners, "the drops in turn")
  for conflict in arrangement.dropped.last_items(crowd_size) {
    reason = "tracing after config (firm); "
      + "tracing first (priority 9), which puts tracing before {conflict.owner}"
    check("{conflict}".ends_with("(priority 1) conflicts with {reason}"), "a chain through tracing")
  }

  mirror = timed("{shape}, mirrored", mirrored(entries))
  check(mirror.dropped.map(conflict => conflict.owner) == owners, "the same drops in the mirror")
}

// How the end of a row gets ahead of a crowd, and whether it also goes as near to last as it can.
type Lead = by_first | by_request | by_request_and_last

// A firm row of hubs, each with a crowd that's after it. The last hub is also ahead of another
// crowd, whose members all ask to be before the first hub. So each chain has very many dead ends
// beside it one way, and few the other way.
fn row_of_hubs(edit rng: random.Rng, lead: Lead) -> List<Entry> {
  hubs = names("hub", 2 + rng.below(3))
  var entries = List<Entry>()
  for at, hub in hubs {
    entries.push(item(hub, [after("hub{at - 1}", :firm).if_present()]))
    for name in names("{hub}.", 2 * crowd_size / hubs.size) {
      entries.push(item(name, [after(hub, :firm)]))
    }
  }

  leader = hubs[hubs.size - 1]
  edit leading = entries.first_where(entry => entry.name == leader) else panic("it's listed")
  if lead is :by_first { leading.requests.push(first(:priority(9))) }
  if lead is :by_request_and_last { leading.requests.push(last(:priority(9))) }
  for name in names("b", 2 * crowd_size) {
    var asking = item(name, [before("hub0", :priority(rng.below(5)))])
    if lead is not :by_first { asking.requests.push(after(leader, :firm)) }
    entries.push(asking)
  }

  rng.shuffle(edit entries)
  entries
}

fn check_rows_are_quick() {
  var rng = random.new(1)
  for lead in Lead.all {
    for _ in 0..2 {
      entries = row_of_hubs(edit rng, lead)
      dropped = timed("hubs, {lead.name}", entries).dropped
      check(dropped.count(conflict => conflict.owner.starts_with("b")) == 2 * crowd_size, "each b")
      mirror = timed("hubs, {lead.name}, mirrored", mirrored(entries))
      check(mirror.dropped.size == dropped.size, "as many drops in the mirror")
    }
  }
}

fn main() {
  check_rows_are_quick()
  one_first(2 * crowd_size + 1, 9)
  one_first(2 * crowd_size + 1, 0)
  one_first(1, 9)
  one_first(crowd_size + 1, 9)
}
