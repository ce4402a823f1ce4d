// Compares the package with a model that's written from SPEC.md. The model has no graph and lifts
// nothing. It lists every order that keeps the groups together, and each request that it accepts
// crosses some of them out.

import ordering { Conflict, Entry, Link, Membership, Problem, Request, UnknownTarget }
import random

// An order of all the entries, in which a group is a marker just ahead of its members.
type Order = List<Text>

data Ask { owner: Text, request: Request }

fn is_listed(entries: [Entry], name: Str) -> Bool { entries.any(entry => entry.name == name) }

// Everything that's wrong with the entries. A loop is listed once from each of its groups.
fn mistakes(entries: [Entry]) -> List<Problem> {
  var found = List<Problem>()
  for entry in entries {
    name = entry.name
    if entries.count(other => other.name == name) > 1 { found.push(:duplicate_name(name)) }
    for request in entry.requests {
      if request.needs_target and not is_listed(entries, request.target) {
        found.push(:unknown_target(UnknownTarget { owner: name, request }))
      }
    }

    group = entry.inside else continue
    place = Membership { member: name, group }
    if not is_listed(entries, group) { found.push(:unknown_group(place)) }
    if entries.any(other => other.name == group and other.kind == :item) {
      found.push(:not_a_group(place))
    }

    if loop_from(entries, name) is some(groups) { found.push(:group_loop(groups)) }
  }

  found
}

fn loop_from(entries: [Entry], start: Str) -> List<Text>? {
  var names: List<Text> = [start]
  for _ in entries {
    inner = try entries.first_where(entry => entry.name == names[names.size - 1])
    outer = try inner.inside
    if outer == start { return names }
    names.push(outer)
  }

  none
}

// The entry and the groups around it, from the inside out.
fn lineage(entries: [Entry], name: Str) -> List<Text> {
  entry = entries.first_where(each => each.name == name) else panic("no entry is named {name}")
  own: List<Text> = [name]
  if entry.inside is some(group) { own + lineage(entries, group) } else { own }
}

// Where an entry and all that's inside it are in an order.
fn places(entries: [Entry], order: [Text], name: Str) -> List<Int> {
  List.filled_by(order.size, at => Int(at)).filter(at => lineage(entries, order[at]).has(name))
}

// Every way to order these siblings and what's inside them, with those first that come closest to
// the order of the list.
fn all_orders(entries: [Entry], siblings: [Text]) -> List<Order> {
  if siblings.is_empty() { return [[]] }

  var orders = List<Order>()
  for first in siblings {
    members = entries.filter(entry => entry.inside == first).map(entry => entry.name)
    endings = all_orders(entries, siblings.filter(name => name != first))
    for middle in all_orders(entries, members) {
      for ending in endings { orders.push([first] + middle + ending) }
    }
  }

  orders
}

fn ends(ask: Ask) -> (Text, Text) {
  match ask.request.side {
    :before => (ask.owner, ask.request.target)
    :after => (ask.request.target, ask.owner)
  }
}

fn honors(entries: [Entry], order: [Text], ask: Ask) -> Bool {
  (first, second) = ends(ask)
  later = places(entries, order, second)
  places(entries, order, first).all(a => later.all(b => a < b))
}

fn strongest_first(entries: [Entry]) -> List<Ask> {
  asks =
    entries.flat_map(entry => entry.requests.map(request => Ask { owner: entry.name, request }))
  present = asks.filter(ask => is_listed(entries, ask.request.target))
  present.sorted_by(ask => match ask.request.strength {
    :firm => (0, i128(0))
    :priority(priority) => (1, -i128(priority))
  })
}

fn check_link(entries: [Entry], link: Link, accepted: [Ask]) {
  ask = Ask { owner: link.owner, request: link.request }
  expect accepted.has(ask)

  (first, second) = ends(ask)
  expect lineage(entries, first).has(link.earlier) and lineage(entries, second).has(link.later)
  expect lineage(entries, link.earlier)[1..] == lineage(entries, link.later)[1..]
}

// Whether `count` of these requests are enough to cross out all the orders.
fn can_cross_out(entries: [Entry], orders: [Order], asks: [Ask], count: Int) -> Bool {
  order = orders.first() else return true
  count > 0 and asks.any(ask => {
    if honors(entries, order, ask) { return false }
    can_cross_out(entries, orders.filter(each => honors(entries, each, ask)), asks, count - 1)
  })
}

// The report has to be about this request, and be enough on its own to rule it out. No fewer
// requests may be.
fn check_conflict(
  entries: [Entry],
  orders: [Order],
  conflict: Conflict,
  ask: Ask,
  accepted: [Ask],
) {
  expect conflict.owner == ask.owner and conflict.request == ask.request

  honoring = orders.filter(order => honors(entries, order, ask))
  expect (conflict.cause is :grouping) == honoring.is_empty()
  :chain(links) = conflict.cause else return

  for link in links { check_link(entries, link, accepted) }
  for at in 1..links.size { expect links[at - 1].later == links[at].earlier }
  expect lineage(entries, ends(ask).1).has(links[0].earlier)
  expect lineage(entries, ends(ask).0).has(links[links.size - 1].later)

  chain = links.map(link => Ask { owner: link.owner, request: link.request })
  expect not honoring.any(order => chain.all(each => honors(entries, order, each)))
  expect not can_cross_out(entries, honoring, accepted, links.size - 1)
}

fn check_against_model(entries: [Entry]) {
  wrong = mistakes(entries)
  if not wrong.is_empty() {
    _ = ordering.arrange(entries) catch problem {
      expect wrong.has(problem)
      return
    }

    panic("accepted in spite of this: {wrong[0]}")
  }

  outermost = entries.filter(entry => entry.inside is none).map(entry => entry.name)
  orders = all_orders(entries, outermost)

  // Each refusal is kept with the requests that had been accepted by then.
  var possible = copy orders, accepted = List<Ask>(), refused = List<(Ask, List<Ask>)>()
  for ask in strongest_first(entries) {
    remaining = possible.filter(order => honors(entries, order, ask))
    if remaining.is_empty() {
      refused.push((ask, accepted))
    } else {
      possible = remaining
      accepted.push(ask)
    }
  }

  is_impossible = refused.any(((ask, _)) => ask.request.strength == :firm)
  arrangement = ordering.arrange(entries) catch problem {
    expect is_impossible
    :firm_conflict(conflict) = problem else panic("the entries are well formed")
    check_conflict(entries, orders, conflict, refused[0].0, refused[0].1)
    return
  }

  expect not is_impossible
  expect arrangement.order
    == possible[0].filter(name => entries.any(entry => entry.name == name and entry.kind == :item))
  expect arrangement.indexes.map(index => entries[index].name) == arrangement.order
  expect arrangement.dropped.size == refused.size
  for at, (ask, earlier) in refused {
    check_conflict(entries, orders, arrangement.dropped[at], ask, earlier)
  }
}

const priorities: List<Int> = [Int.min_value(), -1, 0, 1, Int.max_value()]

fn random_entries(edit rng: random.Rng) -> List<Entry> {
  var entries = List<Entry>(), groups = List<Text>()
  for number in 0..1 + rng.below(7) {
    // A sixth sibling would make the model slow.
    is_crowded = entries.count(entry => entry.inside is none) == 5
    inside: Text? = if is_crowded or rng.below(2) == 0 { rng.choice(groups) } else { none }
    is_group = rng.below(3) == 0 or (number == 4 and groups.is_empty())
    entries.push(Entry { name: "e{number}", kind: if is_group { :group } else { :item }, inside })
    if is_group { groups.push("e{number}") }
  }

  for _ in 0..rng.below(14) {
    request = Request {
      side: if rng.below(2) == 0 { :before } else { :after },
      target: entries[rng.below(entries.size)].name,
      strength: if rng.below(8) == 0 { :firm } else { :priority(priorities[rng.below(5)]) },
      needs_target: rng.below(4) > 0,
    }

    owner = rng.below(entries.size)
    entries[owner].requests.push(request)
  }

  // These ask for nothing.
  for _ in 0..rng.below(3) {
    edit requests = entries[rng.below(entries.size)].requests
    strength: ordering.Strength = if rng.below(2) == 0 { :firm } else { :priority(0) }
    requests.insert(rng.below(requests.size + 1), ordering.after("absent", strength).if_present())
  }

  rng.shuffle(edit entries)
  entries
}

// Makes one slip of the kind that a user could, which may happen to do no harm.
fn damage(edit entries: List<Entry>, edit rng: random.Rng) {
  other = entries[rng.below(entries.size)].name
  edit entry = entries[rng.below(entries.size)]
  match rng.below(6) {
    0 => entry.name = other
    1 => entry.name = ""
    2 => entry.kind = :item
    3 => entry.requests.push(ordering.before("absent", :priority(0)))
    4 => entry.inside = "absent"
    else => entry.inside = other
  }
}

test "random entries get the model's answer" (seed: u64) {
  var rng = random.new(seed)
  for _ in 0..5 { check_against_model(random_entries(edit rng)) }
}

test "random entries with slips in them get the model's answer" (seed: u64) {
  var rng = random.new(seed)
  for _ in 0..5 {
    var entries = random_entries(edit rng)
    for _ in 0..=rng.below(2) { damage(edit entries, edit rng) }
    check_against_model(entries)
  }
}

test "every way to nest four entries, soundly or not, gets the model's answer" {
  names: List<Text> = ["a", "b", "c", "d", "absent"]
  for choice in 0..12 * 12 * 12 * 12 {
    check_against_model(List.filled_by(4, at => {
      digit = choice / 12.pow(at) % 12
      kind: ordering.Kind = if digit < 6 { :group } else { :item }
      Entry { name: names[at], kind, inside: names.get(digit % 6) }
    }))
  }
}

test "a chain is the shorter way round, whichever was accepted first" {
  (long, short) = each((1, 2), (2, 1), (1, 1))
  (slow, quick) = (ordering.Strength.priority(long), ordering.Strength.priority(short))
  check_against_model([
    ordering.item("a", [ordering.before("b", slow), ordering.before("d", quick)]),
    ordering.item("b", [ordering.before("c", slow)]),
    ordering.item("c", [ordering.before("e", slow)]),
    ordering.item("d", [ordering.before("e", quick)]),
    ordering.item("e", [ordering.before("a", :priority(0))]),
  ])
}

test "every three requests among two nested groups get the model's answer" {
  entries = [
    ordering.item("a", inside: "inner"),
    ordering.group("inner", inside: "outer"),
    ordering.item("b", inside: "outer"),
    ordering.item("c"),
    ordering.group("outer"),
  ]

  for choice in 0..25 * 25 * 25 {
    var asking = List.filled_by(5, at => entries[at])
    for priority, pair in [choice % 25, choice / 25 % 25, choice / 625] {
      asking[pair / 5].requests.push(ordering.before(entries[pair % 5].name, :priority(priority)))
    }

    check_against_model(asking)
  }
}
