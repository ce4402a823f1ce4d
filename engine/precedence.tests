import random
import ./helpers { distance }

fn Precedence.offer(edit self, edge: Edge) -> List<Edge>? {
  var finder = Finder.new(@outgoing.size)
  @add_or_find_chain(edge, edit finder)
}

fn with_edges(node_count: Size, pairs: [(Size, Size)]) -> Precedence {
  var precedence = Precedence.new(node_count)
  for turn, (from, to) in pairs { expect precedence.offer(Edge { from, to, turn }) is none }

  precedence
}

// The chain that refuses an edge from `goal` to `start`. If there's none, that edge is added.
fn turns_between(edit precedence: Precedence, start: Size, goal: Size) -> List<Size>? {
  chain = try precedence.offer(Edge { from: goal, to: start, turn: 99 })
  chain.map(edge => edge.turn)
}

test "the shortest chain is found, though a longer one was added first" {
  var precedence = with_edges(5, [(0, 1), (1, 2), (2, 3), (0, 4), (4, 3)])
  expect turns_between(edit precedence, 0, 3) == [3, 4]
}

test "a search follows edges forward only, and doesn't disturb the next one" {
  var precedence = with_edges(4, [(0, 1), (1, 2)])
  expect turns_between(edit precedence, 0, 3) is none
  expect turns_between(edit precedence, 0, 2) == [0, 1]
  expect turns_between(edit precedence, 2, 0) is none
  expect turns_between(edit precedence, 0, 2) == [99]
}

test "a chain can pass through one demand's many edges, whether or not they're in order" {
  var precedence = with_edges(7, [(0, 1), (5, 6)])
  ends: List<Size> = each([2, 3, 4, 5], [5, 4, 2, 3])
  for to in ends {
    expect precedence.offer(Edge { from: 1, to, turn: 2 }) is none
  }

  for to in ends { expect turns_between(edit precedence, 0, to) == [0, 2] }
  expect turns_between(edit precedence, 0, 6) == [0, 2, 1]
}

test "a walk finds each node on one side of its start, once" {
  precedence = with_edges(6, [(0, 1), (0, 2), (1, 3), (2, 3), (3, 4), (0, 5)])
  var is_marked = List.filled(6, false)
  expect precedence.walk(3, :earlier, edit is_marked) == [3, 1, 2, 0]
  expect is_marked == [true, true, true, true, false, false]

  is_marked = List.filled(6, false)
  expect precedence.walk(1, :later, edit is_marked) == [1, 3, 4]
}

test "a walk finds all of a node's predecessors, however many there are" {
  count: Size = each(many_hops, many_hops + 1, many_hops + 2)
  precedence = with_edges(count + 1, List.filled_by(count, at => (Size(at + 1), Size(0))))
  var is_marked = List.filled(count + 1, false)
  expect precedence.walk(0, :earlier, edit is_marked) == List.filled_by(count + 1, at => Size(at))
}

// Only a large input climbs high enough to look back far, so these start on a higher level.
test "on any level, an edge is refused just if a path leads back" (seed: u64, reach: u8) {
  var rng = random.new(seed), added = List<Edge>()
  (size, level) = (2 + rng.below(20), Size(reach % 12) * levels_per_edge)
  var precedence = Precedence {
    ..Precedence.new(size),
    levels: List.filled(size, level),
    search_count: level,
  }

  var finder = Finder.new(size)
  for turn in 0..4 * size {
    from = rng.below(size)
    edge = Edge { from, to: (from + 1 + rng.below(size - 1)) % size, turn }
    chain = precedence.add_or_find_chain(edge, edit finder)
    expect chain.map(edges => Int(edges.size)) == distance(added, edge.to, edge.from)
    if chain is none { added.push(edge) }
  }
}
