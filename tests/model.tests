// Compares the package with a model that's written from SPEC.md. The model has no graph and lifts
// nothing. It lists every order that keeps the groups together, and each request that it accepts
// crosses some of them out.

import ordering { Conflict, Entry, Link, Request }
import random

// An order of all the entries, in which a group is a marker just ahead of its members.
type Order = List<Text>

data Ask { owner: Text, request: Request }

// The entry and the groups around it, from the inside out.
fn lineage(entries: [Entry], name: Str) -> List<Text> {
  entry = entries.first_where(each => each.name == name) else panic("no entry is named {name}")
  own: List<Text> = [name]
  if entry.inside is some(group) { own + lineage(entries, group) } else { own }
}

// Where an entry and all that's inside it are in an order.
fn places(entries: [Entry], order: [Text], name: Str) -> List<Int> {
  List.filled_by(order.size, at => Int(at)).filter(at => lineage(entries, order[at]).has(name))
}

// Every way to order these siblings and what's inside them, with those first that come closest to
// the order of the list.
fn all_orders(entries: [Entry], siblings: [Text]) -> List<Order> {
  if siblings.is_empty() { return [[]] }

  var orders = List<Order>()
  for first in siblings {
    members = entries.filter(entry => entry.inside == first).map(entry => entry.name)
    endings = all_orders(entries, siblings.filter(name => name != first))
    for middle in all_orders(entries, members) {
      for ending in endings { orders.push([first] + middle + ending) }
    }
  }

  orders
}

fn ends(ask: Ask) -> (Text, Text) {
  match ask.request.side {
    :before => (ask.owner, ask.request.target)
    :after => (ask.request.target, ask.owner)
  }
}

fn honors(entries: [Entry], order: [Text], ask: Ask) -> Bool {
  (first, second) = ends(ask)
  later = places(entries, order, second)
  places(entries, order, first).all(a => later.all(b => a < b))
}

fn strongest_first(entries: [Entry]) -> List<Ask> {
  asks =
    entries.flat_map(entry => entry.requests.map(request => Ask { owner: entry.name, request }))
  asks.sorted_by(ask => match ask.request.strength {
    :firm => (0, 0)
    :priority(priority) => (1, -priority)
  })
}

fn check_link(entries: [Entry], link: Link, accepted: [Ask]) {
  ask = Ask { owner: link.owner, request: link.request }
  expect accepted.has(ask)

  (first, second) = ends(ask)
  expect lineage(entries, first).has(link.earlier) and lineage(entries, second).has(link.later)
  expect lineage(entries, link.earlier)[1..] == lineage(entries, link.later)[1..]
}

// The report has to be about this request, and be enough on its own to rule it out.
fn check_conflict(
  entries: [Entry],
  orders: [Order],
  conflict: Conflict,
  ask: Ask,
  accepted: [Ask],
) {
  expect conflict.owner == ask.owner and conflict.request == ask.request

  honoring = orders.filter(order => honors(entries, order, ask))
  expect (conflict.cause is :grouping) == honoring.is_empty()
  :chain(links) = conflict.cause else return

  for link in links { check_link(entries, link, accepted) }
  for at in 1..links.size { expect links[at - 1].later == links[at].earlier }
  chain = links.map(link => Ask { owner: link.owner, request: link.request })
  expect not honoring.any(order => chain.all(each => honors(entries, order, each)))
}

fn check_against_model(entries: [Entry]) {
  outermost = entries.filter(entry => entry.inside is none).map(entry => entry.name)
  orders = all_orders(entries, outermost)

  // Each refusal is kept with the requests that had been accepted by then.
  var possible = copy orders, accepted = List<Ask>(), refused = List<(Ask, List<Ask>)>()
  for ask in strongest_first(entries) {
    remaining = possible.filter(order => honors(entries, order, ask))
    if remaining.is_empty() {
      refused.push((ask, accepted))
    } else {
      possible = remaining
      accepted.push(ask)
    }
  }

  is_impossible = refused.any(((ask, _)) => ask.request.strength == :firm)
  arrangement = ordering.arrange(entries) catch problem {
    expect is_impossible
    :firm_conflict(conflict) = problem else panic("the entries are well formed")
    check_conflict(entries, orders, conflict, refused[0].0, refused[0].1)
    return
  }

  expect not is_impossible
  expect arrangement.order
    == possible[0].filter(name => entries.any(entry => entry.name == name and entry.kind == :item))
  expect arrangement.indexes.map(index => entries[index].name) == arrangement.order
  expect arrangement.dropped.size == refused.size
  for at, (ask, earlier) in refused {
    check_conflict(entries, orders, arrangement.dropped[at], ask, earlier)
  }
}

fn random_entries(edit rng: random.Rng) -> List<Entry> {
  var entries = List<Entry>(), groups = List<Text>()
  for number in 0..1 + rng.below(7) {
    // A sixth sibling would make the model slow.
    is_crowded = entries.count(entry => entry.inside is none) == 5
    inside: Text? = if is_crowded or rng.below(2) == 0 { rng.choice(groups) } else { none }
    is_group = rng.below(3) == 0 or (number == 4 and groups.is_empty())
    entries.push(Entry { name: "e{number}", kind: if is_group { :group } else { :item }, inside })
    if is_group { groups.push("e{number}") }
  }

  for _ in 0..rng.below(14) {
    request = Request {
      side: if rng.below(2) == 0 { :before } else { :after },
      target: entries[rng.below(entries.size)].name,
      strength: if rng.below(8) == 0 { :firm } else { :priority(rng.below(4) - 1) },
    }

    owner = rng.below(entries.size)
    entries[owner].requests.push(request)
  }

  rng.shuffle(edit entries)
  entries
}

test "random entries get the model's answer" (seed: u64) {
  var rng = random.new(seed)
  for _ in 0..5 { check_against_model(random_entries(edit rng)) }
}

test "every three requests among two nested groups get the model's answer" {
  entries = [
    ordering.item("a", inside: "inner"),
    ordering.group("inner", inside: "outer"),
    ordering.item("b", inside: "outer"),
    ordering.item("c"),
    ordering.group("outer"),
  ]

  for choice in 0..25 * 25 * 25 {
    var asking = List.filled_by(5, at => entries[at])
    for priority, pair in [choice % 25, choice / 25 % 25, choice / 625] {
      asking[pair / 5].requests.push(ordering.before(entries[pair % 5].name, :priority(priority)))
    }

    check_against_model(asking)
  }
}
