import ordering { after, before, first, group, item, last }
import random

// Up to 80 entries. Each draw has its own share of groups, of nesting and of firm requests, so that
// some are flat, some deep, some quiet and some tangled.
fn dozens_of_entries(edit rng: random.Rng) -> List<Entry> {
  (group_odds, nesting_odds, firm_odds) = (2 + rng.below(12), 1 + rng.below(4), 2 + rng.below(60))
  var entries = List<Entry>(), groups = List<Text>()
  for number in 0..8 + rng.below(73) {
    inside: Text? = if rng.below(nesting_odds + 1) > 0 { rng.choice(groups) } else { none }
    is_group = rng.below(group_odds) == 0
    entries.push(Entry { name: "e{number}", kind: if is_group { :group } else { :item }, inside })
    if is_group { groups.push("e{number}") }
  }

  for _ in 0..rng.below(4 * entries.size) {
    // A few of the targets are absent.
    target = rng.below(entries.size + 2)
    request = Request {
      side: if rng.below(2) == 0 { :before } else { :after },
      target: "e{target}",
      strength: if rng.below(firm_odds) == 0 { :firm } else { :priority(rng.below(7) - 3) },
      needs_target: target < entries.size and rng.below(4) > 0,
    }

    owner = rng.below(entries.size)
    entries[owner].requests.push(request)
  }

  rng.shuffle(edit entries)
  entries
}

fn arrange_and_check(entries: [Entry]) {
  arrangement = ordering.arrange(entries) catch problem {
    :firm_conflict(conflict) = problem else panic("the entries are well formed")
    check_firm_conflict(entries, conflict)
    return
  }

  check_arrangement(entries, arrangement)
}

test "the answers for dozens of random entries pass the audit" (seed: u64) {
  var rng = random.new(seed)
  for _ in 0..10 { arrange_and_check(dozens_of_entries(edit rng)) }
}

// Up to twelve requests to be first or last, in the whole order or some way out from the owner. A
// few name any entry at all.
fn add_many_ends(edit entries: List<Entry>, edit rng: random.Rng) {
  holders = Map.of(entries, entry => (entry.name, entry.inside))
  for _ in 0..=rng.below(12) {
    owner = rng.below(entries.size)
    var inside: Text? = entries[owner].name
    for _ in 0..=rng.below(4) {
      if inside is some(name) { inside = holders[name] }
    }

    if rng.below(10) == 0 { inside = entries[rng.below(entries.size)].name }
    strength: ordering.Strength = if rng.below(20) == 0 {
      :firm
    } else {
      :priority(rng.below(9) - 4)
    }

    entries[owner].requests.push(
      if rng.below(2) == 0 { first(strength, inside) } else { last(strength, inside) }
    )
  }
}

test "the answers pass the audit when some entries ask to be first or last" (seed: u64) {
  var rng = random.new(seed)
  for _ in 0..10 {
    var entries = dozens_of_entries(edit rng)
    add_many_ends(edit entries, edit rng)
    arrange_and_check(entries)
  }
}

// Spreads some entries over several listings, each in the same group, in one around it or in none.
fn relist_many(edit entries: List<Entry>, edit rng: random.Rng) {
  holders = Map.of(entries, entry => (entry.name, entry.inside))
  for _ in 0..=rng.below(entries.size) {
    edit original = entries[rng.below(entries.size)]
    var inside: Text? = original.name
    for _ in 0..=rng.below(4) {
      if inside is some(name) { inside = holders[name] }
    }

    if rng.below(2) == 0 { original.is_shared = true }
    requests = original.requests.split_off(rng.below(original.requests.size + 1))
    entries.push(Entry { name: original.name, kind: original.kind, requests, inside }.shared())
  }

  rng.shuffle(edit entries)
}

test "the answers pass the audit when some entries are listed several times" (seed: u64) {
  var rng = random.new(seed)
  for _ in 0..10 {
    var entries = dozens_of_entries(edit rng)
    add_many_ends(edit entries, edit rng)
    relist_many(edit entries, edit rng)
    arrange_and_check(entries)
  }
}

// A few entries make their requests many times more, at any priority. So other requests take their
// turns in between, and some of those shorten the chain of one that's dropped.
fn add_repeats(edit entries: List<Entry>, edit rng: random.Rng) {
  for _ in 0..=rng.below(10) {
    edit requests = entries[rng.below(entries.size)].requests
    for _ in 0..rng.below(20) {
      request = rng.choice(requests) else break
      requests.push(Request { ..request, strength: :priority(rng.below(9) - 4) })
    }
  }
}

test "the answers pass the audit when some requests are made many times" (seed: u64) {
  var rng = random.new(seed)
  for _ in 0..10 {
    var entries = dozens_of_entries(edit rng)
    if rng.below(2) == 0 { add_many_ends(edit entries, edit rng) }
    add_repeats(edit entries, edit rng)
    arrange_and_check(entries)
  }
}

fn flaw_in(entries: [Entry], arrangement: Arrangement) -> Text {
  check_arrangement(entries, arrangement) catch flaw { return flaw.what }
  "none"
}

test "the audit refuses an order that ignores an empty group" {
  entries = [item("b"), group("empty", [after("a", :firm), before("b", :firm)]), item("a")]
  expect flaw_in(entries, Arrangement { order: ["b", "a"], indexes: [0, 2], dropped: [] })
    == "the order is wrong"
}

test "the audit refuses a shared item that's there twice, or at the wrong listing" {
  entries = [item("a").shared(), item("a")]
  expect flaw_in(entries, Arrangement { order: ["a"], indexes: [1], dropped: [] }) == "none"
  expect flaw_in(entries, Arrangement { order: ["a"], indexes: [0], dropped: [] })
    == "the order is wrong"
  expect flaw_in(entries, Arrangement { order: ["a", "a"], indexes: [0, 1], dropped: [] })
    == "the order is wrong"
}

test "the audit refuses a missing drop, and a wrong, jumbled or roundabout chain" {
  (to_b, to_c, to_a) = (before("b", :firm), before("c", :firm), before("a", :priority(1)))
  entries = [item("a", [to_b, to_c]), item("b", [to_c]), item("c", [to_a])]
  ab = Link { owner: "a", request: to_b, earlier: "a", later: "b" }
  bc = Link { owner: "b", request: to_c, earlier: "b", later: "c" }
  right = ordering.arrange(entries)
  expect flaw_in(entries, right) == "none"
  expect flaw_in(entries, Arrangement { ..right, dropped: [] })
    == "the requests that were kept contradict each other"

  wrong: List<(ordering.Cause, Text)> = [
    (:grouping, "the kind of cause is wrong"),
    (:chain([ab]), "the chain ends in the wrong place"),
    (:chain([bc, ab]), "a link isn't an accepted request from where the last one ended"),
    (:chain([ab, bc]), "there's a shorter chain"),
  ]

  for (cause, flaw) in wrong {
    dropped: List<Conflict> = [Conflict { owner: "c", request: to_a, cause }]
    expect flaw_in(entries, Arrangement { ..right, dropped }) == flaw
  }
}

test "the audit refuses a first that falls back, isn't reported or has the wrong link" {
  (firm, weak) = (first(:firm), first(:priority(1)))
  entries = [item("a"), item("b", [weak]), item("c", [firm])]
  right = ordering.arrange(entries)
  expect flaw_in(entries, right) == "none"
  expect flaw_in(entries, Arrangement { ..right, indexes: [2, 0, 1] }) == "the order is wrong"
  expect flaw_in(entries, Arrangement { ..right, dropped: [] })
    == "a first or last that can't be met wasn't reported"

  link = Link { owner: "c", request: firm, earlier: "c", later: "a" }
  dropped: List<Conflict> = [Conflict { owner: "b", request: weak, cause: :chain([link]) }]
  expect flaw_in(entries, Arrangement { ..right, dropped }) == "the link isn't in the way"
}
