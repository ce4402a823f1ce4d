// Checks all of an answer, for well-formed inputs that are too large for the model that tries every
// order. It shares no code with the engine.
//
// It takes the answer's word for which requests were dropped, and checks that each of those has a
// shortest chain of earlier ones against it, and that the others allow an order. Only the right
// choice of drops passes both. For first and last, it works out for itself who stays in the way.

import ordering { Arrangement, Conflict, Entry, Link, Request }

// Says what's wrong with the answer.
pub data Flaw { what: Text }

data Ask { owner: Size, request: Request }

// An accepted request, as a link from one sibling to `later`.
data Arrow { later: Size, link: Link }

// An entry's node is the position of its main listing. `members` has each group's direct members,
// and then the outermost entries. `earlier` has the start of each arrow that leads to an entry.
type Audit {
  entries: [Entry],
  nodes: Map<Text, Size>,
  parents: List<Size?>,
  members: List<List<Size>>,
  arrows: List<List<Arrow>>,
  earlier: List<List<Size>>,
}

pub fn check_arrangement(entries: [Entry], arrangement: Arrangement) {
  var audit = Audit.new(entries), dropped_count = 0
  for ask in audit.strongest_first() {
    if arrangement.dropped.get(dropped_count) is some(conflict) and audit.is_about(conflict, ask) {
      check(ask.request.strength != :firm, "a firm request was dropped")
      audit.check_cause(conflict, ask)
      if ask.request.scope != :target { _ = audit.gain(ask) }
      dropped_count += 1
    } else {
      audit.accept(ask)
    }
  }

  check(dropped_count == arrangement.dropped.size, "a drop is out of turn")
  indexes = audit.order().filter(node => entries[node].kind == :item)
  check(arrangement.indexes == indexes, "the order is wrong")
  check(arrangement.order == indexes.map(index => entries[index].name), "the names are wrong")
}

pub fn check_firm_conflict(entries: [Entry], conflict: Conflict) {
  check(conflict.request.strength == :firm, "an optional request failed the call")
  var audit = Audit.new(entries)
  for ask in audit.strongest_first() {
    if audit.is_about(conflict, ask) {
      audit.check_cause(conflict, ask)
      _ = audit.order()  // This fails if an earlier firm request couldn't hold.
      return
    }

    audit.accept(ask)
  }

  fail Flaw { what: "nobody made that request" }
}

fn check(holds: Bool, what: Str) {
  if not holds { fail Flaw { what } }
}

fn Audit.new(entries: [Entry]) -> Audit {
  var nodes = Map<Text, Size>()
  for at, entry in entries {
    if not entry.is_shared or not nodes.has(entry.name) { nodes[entry.name] = at }
  }

  var audit = Audit {
    entries,
    nodes,
    parents: List.filled(entries.size, none),
    members: List.filled(entries.size + 1, []),
    arrows: List.filled(entries.size, []),
    earlier: List.filled(entries.size, []),
  }

  while audit.move_inward() {}
  for node in audit.nodes.values().sorted() { audit.members[audit.holder(node)].push(node) }
  audit
}

// Moves entries into the groups that their listings name, where that takes them out of none. It
// says whether any moved.
fn Audit.move_inward(edit self) -> Bool {
  var has_moved = false
  for entry in @entries {
    name = entry.inside else continue
    (node, group) = (@nodes[entry.name], @nodes[name])
    if @parents[node] is some(parent) and (parent == group or not @lineage(group).has(parent)) {
      continue
    }

    @parents[node] = group
    has_moved = true
  }

  has_moved
}

fn Audit.holder(self, node: Size) -> Size { @parents[node] else @entries.size }

fn Audit.strongest_first(self) -> List<Ask> {
  var asks = List<Ask>()
  for entry in @entries {
    for request in entry.requests {
      if request.scope == :rest_of_order or @nodes.has(request.target) {
        asks.push(Ask { owner: @nodes[entry.name], request })
      }
    }
  }

  asks.sorted_by(ask => match ask.request.strength {
    :firm => (0, i128(0))
    :priority(priority) => (1, -i128(priority))
  })
}

fn Audit.is_about(self, conflict: Conflict, ask: Ask) -> Bool {
  conflict.owner == @entries[ask.owner].name and conflict.request == ask.request
}

// The groups around an entry from the outside in, and then the entry.
fn Audit.lineage(self, node: Size) -> List<Size> {
  var nodes: List<Size> = [node]
  while @parents[nodes[nodes.size - 1]] is some(group) { nodes.push(group) }
  nodes.reversed()
}

// The earlier and the later sibling, which are where the two lineages part.
fn Audit.siblings(self, ask: Ask) -> (Size, Size)? {
  (own, other) = (@lineage(ask.owner), @lineage(@nodes[ask.request.target]))
  for at in 0..min(own.size, other.size) {
    if own[at] == other[at] { continue }
    return if ask.request.side == :before { (own[at], other[at]) } else { (other[at], own[at]) }
  }

  none
}

// The owner of a first or last request, and the groups that it takes along. There are none if the
// target doesn't hold it.
fn Audit.movers(self, ask: Ask) -> List<Size> {
  nodes = @lineage(ask.owner)
  if ask.request.scope == :rest_of_order { return nodes }
  at = nodes.find(@nodes[ask.request.target]) else return []
  nodes[at + 1..]
}

// The entry, and all that the arrows put on that side of it.
fn Audit.beyond(self, node: Size, side: ordering.Side) -> Set<Size> {
  var found = Set<Size>(), stack: List<Size> = [node]
  while stack.pop() is some(next) {
    if found.has(next) { continue }
    found.add(next)
    match side {
      :before => stack.extend(@earlier[next])
      :after => stack.append(@arrows[next].map(arrow => arrow.later))
    }
  }

  found
}

// Gives a first or last request all that it can get, and says whether that's all it asked for.
fn Audit.gain(edit self, ask: Ask) -> Bool {
  movers = @movers(ask)
  var is_met = not movers.is_empty()
  for mover in movers {
    beyond = @beyond(mover, ask.request.side)
    if beyond.size > 1 { is_met = false }
    for other in @members[@holder(mover)].filter(node => not beyond.has(node)) {
      match ask.request.side {
        :before => @add_arrow(ask, mover, other)
        :after => @add_arrow(ask, other, mover)
      }
    }
  }

  is_met
}

fn Audit.accept(edit self, ask: Ask) {
  if ask.request.scope != :target {
    check(@gain(ask), "a first or last that can't be met wasn't reported")
    return
  }

  (earlier, later) = @siblings(ask) else fail Flaw { what: "a grouping conflict wasn't reported" }
  @add_arrow(ask, earlier, later)
}

fn Audit.add_arrow(edit self, ask: Ask, earlier: Size, later: Size) {
  link = Link {
    owner: @entries[ask.owner].name,
    request: ask.request,
    earlier: @entries[earlier].name,
    later: @entries[later].name,
  }

  @arrows[earlier].push(Arrow { later, link })
  @earlier[later].push(earlier)
}

fn Audit.check_obstacle(self, conflict: Conflict, ask: Ask) {
  movers = @movers(ask)
  check((conflict.cause is :grouping) == movers.is_empty(), "the kind of cause is wrong")
  :chain(links) = conflict.cause else return
  [link] = links else fail Flaw { what: "a first or last doesn't have one link" }

  (earlier, later) = (@nodes[link.earlier], @nodes[link.later])
  check(@arrows[earlier].any(arrow => arrow.link == link), "the link wasn't accepted")
  check(
    movers.has(if ask.request.side == :before { later } else { earlier }),
    "the link isn't in the way",
  )
}

fn Audit.check_cause(self, conflict: Conflict, ask: Ask) {
  if ask.request.scope != :target {
    @check_obstacle(conflict, ask)
    return
  }

  siblings = @siblings(ask)
  check((conflict.cause is :grouping) == (siblings is none), "the kind of cause is wrong")
  (earlier, later) = siblings else return
  :chain(links) = conflict.cause else return

  var node = later
  for link in links {
    arrow = @arrows[node].first_where(each => each.link == link)
      else fail Flaw { what: "a link isn't an accepted request from where the last one ended" }
    node = arrow.later
  }

  check(node == earlier, "the chain ends in the wrong place")
  check(not @reaches(later, earlier, links.size - 1), "there's a shorter chain")
}

fn Audit.reaches(self, start: Size, goal: Size, link_count: Int) -> Bool {
  var is_reached = List.filled(@entries.size, false), frontier: List<Size> = [start]
  for _ in 0..link_count {
    var next = List<Size>()
    for node in frontier {
      for arrow in @arrows[node] {
        if not replace(edit is_reached[arrow.later], true) { next.push(arrow.later) }
      }
    }

    frontier = next
  }

  is_reached[goal]
}

// All the entries in order, with each group just ahead of its members.
fn Audit.order(self) -> List<Size> {
  var waits = List.filled(@entries.size, 0)
  for arrows in @arrows {
    for arrow in arrows { waits[arrow.later] += 1 }
  }

  var order = List<Size>(), stack = @sort_siblings(@members[@entries.size], edit waits).reversed()
  while stack.pop() is some(node) {
    order.push(node)
    stack.append(@sort_siblings(@members[node], edit waits).reversed())
  }

  check(order.size == @nodes.size, "the requests that were kept contradict each other")
  order
}

// The next sibling is always the first listed one that waits for no other.
fn Audit.sort_siblings(self, siblings: [Size], edit waits: List<Int>) -> List<Size> {
  var free = Heap.of(siblings.filter(node => waits[node] == 0), (a, b) => a < b)
  var sorted = List<Size>()
  while free.pop((a, b) => a < b) is some(node) {
    sorted.push(node)
    for arrow in @arrows[node] {
      waits[arrow.later] -= 1
      if waits[arrow.later] == 0 { free.push(arrow.later, (a, b) => a < b) }
    }
  }

  sorted
}
