// Compares the package with a model that's written from the rules. The model has no graph and lifts
// nothing. It lists every order that keeps the groups together, and each request that it accepts
// crosses some of them out. First or last asks for many pairs, and gets each that's still possible.

import ordering { Conflict, Entry, GroupsApart, Link, Membership, Problem, Request, UnknownTarget }
import random

// An order of all the entries, in which a group is a marker just ahead of its members.
type Order = List<Text>

data Ask { owner: Text, request: Request }

// Two entries that a request asks for in this order.
data Pair { ask: Ask, first: Text, second: Text }

fn is_listed(entries: [Entry], name: Str) -> Bool { entries.any(entry => entry.name == name) }

fn is_absent(entries: [Entry], request: Request) -> Bool {
  request.scope != :rest_of_order and not is_listed(entries, request.target)
}

// Everything that's wrong with the entries. A loop is listed once from each of its groups.
fn mistakes(entries: [Entry]) -> List<Problem> {
  var found = List<Problem>()
  for entry in entries {
    name = entry.name
    if not can_be_one(entries, name) { found.push(:duplicate_name(name)) }
    found.append(groups_apart(entries, name))
    for request in entry.requests {
      if request.needs_target and is_absent(entries, request) {
        found.push(:unknown_target(UnknownTarget { owner: name, request }))
      }
    }

    group = entry.inside else continue
    place = Membership { member: name, group }
    if not is_listed(entries, group) { found.push(:unknown_group(place)) }
    if entries.any(other => other.name == group and other.kind == :item) {
      found.push(:not_a_group(place))
    }

    for groups in loops_from(entries, [name]) { found.push(:group_loop(groups)) }
  }

  found
}

// The groups that a name's listings put it inside.
fn named_groups(entries: [Entry], name: Str) -> List<Text> {
  entries.filter(entry => entry.name == name).filter_map(entry => entry.inside)
}

// Every way that the path goes on outward and comes back to its start.
fn loops_from(entries: [Entry], path: [Text]) -> List<List<Text>> {
  var loops = List<List<Text>>()
  for group in named_groups(entries, path[path.size - 1]) {
    if group == path[0] { loops.push(path) }
    if not path.has(group) { loops.append(loops_from(entries, path + [group])) }
  }

  loops
}

// Whether it's the same name, or the listings make it a member at any depth.
fn is_within(entries: [Entry], inner: Str, outer: Str) -> Bool {
  var found = Set.of(List<Text>.filled(1, inner))
  for _ in entries {
    for entry in entries {
      if found.has(entry.name) and entry.inside is some(group) { found.add(group) }
    }
  }

  found.has(outer)
}

fn can_be_one(entries: [Entry], name: Str) -> Bool {
  listings = entries.filter(entry => entry.name == name)
  listings.count(listing => not listing.is_shared) <= 1
    and listings.all(listing => listing.kind == listings[0].kind)
}

// An entry can only be a member of two groups if one of them is within the other. A duplicate name
// is reported as that, whatever it's inside.
fn groups_apart(entries: [Entry], member: Str) -> List<Problem> {
  if not can_be_one(entries, member) { return [] }

  var found = List<Problem>(), earlier = List<Text>()
  for second in named_groups(entries, member) {
    if earlier.has(second) { continue }
    for first in earlier {
      if not is_within(entries, first, second) and not is_within(entries, second, first) {
        found.push(:groups_apart(GroupsApart { member, first, second }))
      }
    }

    earlier.push(second)
  }

  found
}

fn main_listing(listings: [Entry], name: Str) -> Size {
  listings.find_where(listing => listing.name == name and not listing.is_shared)
    else listings.find_where(listing => listing.name == name)
    else panic("no entry is named {name}")
}

// One entry for each name, where its main listing is, in the innermost of its groups. The requests
// are left out, since they take their turns as they're written.
fn merged(listings: [Entry]) -> List<Entry> {
  var entries = List<Entry>()
  for at, listing in listings {
    if at != main_listing(listings, listing.name) { continue }
    groups = named_groups(listings, listing.name)
    inside = groups.first_where(a => groups.all(b => a == b or is_within(listings, a, b)))
    entries.push(Entry { name: listing.name, kind: listing.kind, inside })
  }

  entries
}

// The entry and the groups around it, from the inside out.
fn lineage(entries: [Entry], name: Str) -> List<Text> {
  entry = entries.first_where(each => each.name == name) else panic("no entry is named {name}")
  own: List<Text> = [name]
  if entry.inside is some(group) { own + lineage(entries, group) } else { own }
}

// Where an entry and all that's inside it are in an order.
fn places(entries: [Entry], order: [Text], name: Str) -> List<Int> {
  List.filled_by(order.size, at => Int(at)).filter(at => lineage(entries, order[at]).has(name))
}

// Every way to order these siblings and what's inside them, with those first that come closest to
// the order of the list.
fn all_orders(entries: [Entry], siblings: [Text]) -> List<Order> {
  if siblings.is_empty() { return [[]] }

  var orders = List<Order>()
  for first in siblings {
    members = entries.filter(entry => entry.inside == first).map(entry => entry.name)
    endings = all_orders(entries, siblings.filter(name => name != first))
    for middle in all_orders(entries, members) {
      for ending in endings { orders.push([first] + middle + ending) }
    }
  }

  orders
}

// Returns none if it asks to be first or last in something that doesn't hold the owner.
fn pairs_of(entries: [Entry], ask: Ask) -> List<Pair>? {
  if ask.request.scope == :target { return [pair_of(ask, ask.owner, ask.request.target)] }

  var movers = lineage(entries, ask.owner), pairs = List<Pair>()
  if ask.request.scope == :rest_of_group {
    movers.truncate(1 + try movers[1..].find(ask.request.target))
  }

  for mover in movers {
    for entry in entries {
      if are_siblings(entries, mover, entry.name) { pairs.push(pair_of(ask, mover, entry.name)) }
    }
  }

  pairs
}

fn pair_of(ask: Ask, own: Str, other: Str) -> Pair {
  match ask.request.side {
    :before => Pair { ask, first: own, second: other }
    :after => Pair { ask, first: other, second: own }
  }
}

fn are_siblings(entries: [Entry], one: Str, other: Str) -> Bool {
  one != other and lineage(entries, one)[1..] == lineage(entries, other)[1..]
}

fn honors(entries: [Entry], order: [Text], pair: Pair) -> Bool {
  later = places(entries, order, pair.second)
  places(entries, order, pair.first).all(a => later.all(b => a < b))
}

fn strongest_first(entries: [Entry]) -> List<Ask> {
  asks =
    entries.flat_map(entry => entry.requests.map(request => Ask { owner: entry.name, request }))
  present = asks.filter(ask => not is_absent(entries, ask.request))
  present.sorted_by(ask => match ask.request.strength {
    :firm => (0, i128(0))
    :priority(priority) => (1, -i128(priority))
  })
}

// Whether the pair's two entries are in these two siblings.
fn spans(entries: [Entry], pair: Pair, earlier: Str, later: Str) -> Bool {
  lineage(entries, pair.first).has(earlier)
    and lineage(entries, pair.second).has(later)
    and are_siblings(entries, earlier, later)
}

fn pair_behind(entries: [Entry], link: Link, accepted: [Pair]) -> Pair {
  ask = Ask { owner: link.owner, request: link.request }
  accepted.first_where(pair => pair.ask == ask and spans(entries, pair, link.earlier, link.later))
    else panic("this wasn't accepted: {link}")
}

// Whether `count` of these pairs are enough to cross out all the orders.
fn can_cross_out(entries: [Entry], orders: [Order], pairs: [Pair], count: Int) -> Bool {
  order = orders.first() else return true
  count > 0 and pairs.any(pair => {
    if honors(entries, order, pair) { return false }
    can_cross_out(entries, orders.filter(each => honors(entries, each, pair)), pairs, count - 1)
  })
}

// The report has to be about this request, and be enough on its own to rule it out. No fewer
// links may be.
fn check_conflict(
  entries: [Entry],
  orders: [Order],
  conflict: Conflict,
  ask: Ask,
  accepted: [Pair],
) {
  expect conflict.owner == ask.owner and conflict.request == ask.request

  asked = pairs_of(entries, ask) else {
    expect conflict.cause is :grouping
    return
  }

  honoring = orders.filter(order => asked.all(pair => honors(entries, order, pair)))
  expect (conflict.cause is :grouping) == honoring.is_empty()
  :chain(links) = conflict.cause else return

  for at in 1..links.size { expect links[at - 1].later == links[at].earlier }
  expect asked.any(pair => spans(entries, pair, links[links.size - 1].later, links[0].earlier))

  chain = links.map(link => pair_behind(entries, link, accepted))
  expect not honoring.any(order => chain.all(each => honors(entries, order, each)))
  expect not can_cross_out(entries, honoring, accepted, links.size - 1)
}

fn check_against_model(listings: [Entry]) {
  wrong = mistakes(listings)
  if not wrong.is_empty() {
    _ = ordering.arrange(listings) catch problem {
      expect wrong.has(problem)
      return
    }

    panic("accepted in spite of this: {wrong[0]}")
  }

  entries = merged(listings)
  outermost = entries.filter(entry => entry.inside is none).map(entry => entry.name)
  orders = all_orders(entries, outermost)

  // Each refusal is kept with the pairs that had been accepted by then.
  var possible = copy orders, accepted = List<Pair>(), refused = List<(Ask, List<Pair>)>()
  for ask in strongest_first(listings) {
    asked = pairs_of(entries, ask) else {
      refused.push((ask, accepted))
      continue
    }

    gained = asked.filter(pair => possible.any(order => honors(entries, order, pair)))
    if gained != asked { refused.push((ask, accepted)) }
    possible.retain(order => gained.all(pair => honors(entries, order, pair)))
    accepted.append(gained)
  }

  is_impossible = refused.any(((ask, _)) => ask.request.strength == :firm)
  arrangement = ordering.arrange(listings) catch problem {
    expect is_impossible
    :firm_conflict(conflict) = problem else panic("the entries are well formed")
    check_conflict(entries, orders, conflict, refused[0].0, refused[0].1)
    return
  }

  expect not is_impossible
  expect arrangement.order
    == possible[0].filter(name => entries.any(entry => entry.name == name and entry.kind == :item))
  expect arrangement.indexes == arrangement.order.map(name => main_listing(listings, name))
  expect arrangement.dropped.size == refused.size
  for at, (ask, earlier) in refused {
    check_conflict(entries, orders, arrangement.dropped[at], ask, earlier)
  }
}

const priorities: List<Int> = [Int.min_value(), -1, 0, 1, Int.max_value()]

// Up to seven entries, which is as many as the model can try every order of.
fn a_few_entries(edit rng: random.Rng) -> List<Entry> {
  var entries = List<Entry>(), groups = List<Text>()
  for number in 0..1 + rng.below(7) {
    // A sixth sibling would make the model slow.
    is_crowded = entries.count(entry => entry.inside is none) == 5
    inside: Text? = if is_crowded or rng.below(2) == 0 { rng.choice(groups) } else { none }
    is_group = rng.below(3) == 0 or (number == 4 and groups.is_empty())
    entries.push(Entry { name: "e{number}", kind: if is_group { :group } else { :item }, inside })
    if is_group { groups.push("e{number}") }
  }

  for _ in 0..rng.below(14) {
    request = Request {
      side: if rng.below(2) == 0 { :before } else { :after },
      target: entries[rng.below(entries.size)].name,
      strength: if rng.below(8) == 0 { :firm } else { :priority(priorities[rng.below(5)]) },
      needs_target: rng.below(4) > 0,
    }

    owner = rng.below(entries.size)
    entries[owner].requests.push(request)
  }

  // These ask for nothing.
  for _ in 0..rng.below(3) {
    edit requests = entries[rng.below(entries.size)].requests
    strength: ordering.Strength = if rng.below(2) == 0 { :firm } else { :priority(0) }
    requests.insert(rng.below(requests.size + 1), ordering.after("absent", strength).if_present())
  }

  rng.shuffle(edit entries)
  entries
}

// Adds a few requests to be first or last. Most are in the whole order or a group around the owner.
fn add_a_few_ends(edit entries: List<Entry>, edit rng: random.Rng) {
  for _ in 0..=rng.below(4) {
    owner = rng.below(entries.size)
    inside: Text? = match rng.below(10) {
      0 => "absent"
      1 => entries[rng.below(entries.size)].name
      2..=5 => rng.choice(lineage(entries, entries[owner].name)[1..])
      else => none
    }

    strength: ordering.Strength = if rng.below(8) == 0 {
      :firm
    } else {
      :priority(priorities[rng.below(5)])
    }

    request = if rng.below(2) == 0 {
      ordering.first(strength, inside)
    } else {
      ordering.last(strength, inside)
    }

    edit requests = entries[owner].requests
    requests.insert(
      rng.below(requests.size + 1),
      if rng.below(2) == 0 { request.if_present() } else { request },
    )
  }
}

// Lists a few names again, in the same group, in one around it or in none. Each new listing takes
// over some of the requests, and repeats others.
fn relist_a_few(edit entries: List<Entry>, edit rng: random.Rng) {
  once = copy entries
  for _ in 0..=rng.below(6) {
    edit original = entries[rng.below(entries.size)]
    var relisting = Entry { name: original.name, kind: original.kind, is_shared: true }
    if rng.below(2) == 0 {
      relisting.inside = rng.choice(lineage(once, original.name)[1..])
    }

    if rng.below(2) == 0 { swap(edit relisting.inside, edit original.inside) }
    if rng.below(3) == 0 { original.is_shared = true }

    relisting.requests = original.requests.split_off(rng.below(original.requests.size + 1))
    if rng.below(3) == 0 { relisting.requests.extend(original.requests.first_items(1)) }
    entries.insert(rng.below(entries.size + 1), relisting)
  }
}

// Makes one slip of the kind that a user could, which may happen to do no harm.
fn damage(edit entries: List<Entry>, edit rng: random.Rng) {
  other = entries[rng.below(entries.size)].name
  edit entry = entries[rng.below(entries.size)]
  match rng.below(6) {
    0 => entry.name = other
    1 => entry.name = ""
    2 => entry.kind = :item
    3 => entry.requests.push(ordering.before("absent", :priority(0)))
    4 => entry.inside = "absent"
    else => entry.inside = other
  }
}

test "random entries get the model's answer" (seed: u64) {
  var rng = random.new(seed)
  for _ in 0..5 { check_against_model(a_few_entries(edit rng)) }
}

test "random entries that ask to be first or last get the model's answer" (seed: u64) {
  var rng = random.new(seed)
  for _ in 0..5 {
    var entries = a_few_entries(edit rng)
    add_a_few_ends(edit entries, edit rng)
    check_against_model(entries)
  }
}

test "random entries with slips in them get the model's answer" (seed: u64) {
  var rng = random.new(seed)
  for _ in 0..5 {
    var entries = a_few_entries(edit rng)
    for _ in 0..=rng.below(2) { damage(edit entries, edit rng) }
    check_against_model(entries)
  }
}

test "random entries that are listed several times get the model's answer" (seed: u64) {
  var rng = random.new(seed)
  for _ in 0..3 {
    var entries = a_few_entries(edit rng)
    if rng.below(2) == 0 { add_a_few_ends(edit entries, edit rng) }
    relist_a_few(edit entries, edit rng)
    check_against_model(entries)

    if rng.below(4) == 0 { entries[rng.below(entries.size)].is_shared = false }
    damage(edit entries, edit rng)
    check_against_model(entries)
  }
}

fn answer_to(entries: [Entry]) -> Text {
  arrangement = ordering.arrange(entries) catch problem { return "failed: {problem}" }
  "{arrangement}"
}

test "the mark changes nothing for a name that's listed once" (seed: u64) {
  var rng = random.new(seed)
  var entries = a_few_entries(edit rng)
  add_a_few_ends(edit entries, edit rng)
  if rng.below(2) == 0 { damage(edit entries, edit rng) }

  var marked = copy entries
  for edit entry in marked {
    entry.is_shared = entries.count(other => other.name == entry.name) == 1 and rng.below(2) == 0
  }

  expect answer_to(marked) == answer_to(entries)
}

test "every way to put four shared groups inside each other gets the model's answer" {
  names: List<Text> = ["a", "b", "c", "d"]
  for choice in 0..1 << 12 {
    var entries = names.map(name => ordering.group(name).shared())
    for bit in 0..12 {
      (member, group) = (names[bit / 3], names[(bit / 3 + 1 + bit % 3) % 4])
      if ((choice >> bit) & 1) == 1 { entries.push(ordering.group(member, inside: group).shared()) }
    }

    // The items show where the groups went.
    check_against_model(entries + names.map(name => ordering.item("in {name}", inside: name)))
  }
}

test "every way to nest four entries, soundly or not, gets the model's answer" {
  names: List<Text> = ["a", "b", "c", "d", "absent"]
  for choice in 0..12 * 12 * 12 * 12 {
    check_against_model(List.filled_by(4, at => {
      digit = choice / 12.pow(at) % 12
      kind: ordering.Kind = if digit < 6 { :group } else { :item }
      Entry { name: names[at], kind, inside: names.get(digit % 6) }
    }))
  }
}

test "a chain is the shorter way round, whichever was accepted first" {
  (long, short) = each((1, 2), (2, 1), (1, 1))
  (slow, quick) = (ordering.Strength.priority(long), ordering.Strength.priority(short))
  check_against_model([
    ordering.item("a", [ordering.before("b", slow), ordering.before("d", quick)]),
    ordering.item("b", [ordering.before("c", slow)]),
    ordering.item("c", [ordering.before("e", slow)]),
    ordering.item("d", [ordering.before("e", quick)]),
    ordering.item("e", [ordering.before("a", :priority(0))]),
  ])
}

test "every three requests among two nested groups get the model's answer" {
  entries = [
    ordering.item("a", inside: "inner"),
    ordering.group("inner", inside: "outer"),
    ordering.item("b", inside: "outer"),
    ordering.item("c"),
    ordering.group("outer"),
  ]

  for choice in 0..25 * 25 * 25 {
    var asking = List.filled_by(5, at => entries[at])
    for priority, pair in [choice % 25, choice / 25 % 25, choice / 625] {
      asking[pair / 5].requests.push(ordering.before(entries[pair % 5].name, :priority(priority)))
    }

    check_against_model(asking)
  }
}
