import random
import ./helpers { distance }

fn with_edges(node_count: Size, pairs: [(Size, Size)]) -> Ledger {
  var ledger = Ledger.new(node_count)
  for turn, (from, to) in pairs {
    expect ledger.accept_or_find_chain(Edge { from, to, turn }) is none
  }

  ledger
}

// The chain that refuses an edge from `goal` to `start`. If there's none, that edge is added.
fn turns_between(edit ledger: Ledger, start: Size, goal: Size) -> List<Size>? {
  chain = try ledger.accept_or_find_chain(Edge { from: goal, to: start, turn: 99 })
  chain.map(edge => edge.turn)
}

test "the shortest chain is found, though a longer one was added first" {
  var ledger = with_edges(5, [(0, 1), (1, 2), (2, 3), (0, 4), (4, 3)])
  expect turns_between(edit ledger, 0, 3) == [3, 4]
}

test "a search follows edges forward only, and doesn't disturb the next one" {
  var ledger = with_edges(4, [(0, 1), (1, 2)])
  expect turns_between(edit ledger, 0, 3) is none
  expect turns_between(edit ledger, 0, 2) == [0, 1]
  expect turns_between(edit ledger, 2, 0) is none
  expect turns_between(edit ledger, 0, 2) == [99]
}

test "a chain can pass through one demand's many edges, whether or not they're in order" {
  var ledger = with_edges(7, [(0, 1), (5, 6)])
  ends: List<Size> = each([2, 3, 4, 5], [5, 4, 2, 3])
  for to in ends {
    expect ledger.accept_or_find_chain(Edge { from: 1, to, turn: 2 }) is none
  }

  ledger.note_fan(1)
  for to in ends { expect turns_between(edit ledger, 0, to) == [0, 2] }
  expect turns_between(edit ledger, 0, 6) == [0, 2, 1]
}

// Only a large input climbs high enough to look back far, so these start on a higher level.
test "on any level, an edge is refused just if a path leads back" (seed: u64, reach: u8) {
  var rng = random.new(seed), added = List<Edge>()
  size = 2 + rng.below(20)
  var ledger = Ledger { ..Ledger.new(size), levels: levels.with_reach(size, reach % 12) }
  for turn in 0..4 * size {
    from = rng.below(size)
    edge = Edge { from, to: (from + 1 + rng.below(size - 1)) % size, turn }
    chain = ledger.accept_or_find_chain(edge)
    expect chain.map(edges => Int(edges.size)) == distance(added, edge.to, edge.from)
    if chain is none { added.push(edge) }
  }
}
