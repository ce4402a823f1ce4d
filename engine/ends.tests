import ./helpers { holders_of }

// 0 holds 1 and 4, 1 holds 2 and 3, and 5, 6 and 7 are beside 0.
fn sample() -> Tree { Tree.of(holders_of([[], [0], [1], [1], [0], [], [], []])) }

data Outcome { gains: List<(Size, Size)>, obstacle: (Size, Size)? = none }

fn moved(end: End, pairs: [(Size, Size)] = []) -> Outcome {
  var accepted = Ledger.new(8), mover = Mover.new(sample())
  for (from, to) in pairs {
    expect accepted.accept_or_find_chain(Edge { from, to, turn: 0 }) is none
  }

  obstacle = mover.move(sample(), end, 1, edit accepted)
  expect not mover.is_marked.has(true)
  Outcome {
    gains: accepted.edges.filter(edge => edge.turn == 1).map(edge => (edge.from, edge.to)),
    obstacle: obstacle.map(edge => (edge.from, edge.to)),
  }
}

test "a node passes its siblings at each level inside the named group" {
  expect moved(End { node: 3, group: 1, direction: :earlier }) == Outcome { gains: [(3, 2)] }
  expect moved(End { node: 3, group: 0, direction: :later }) == Outcome { gains: [(2, 3), (4, 1)] }
  expect moved(End { node: 4, group: none, direction: :earlier })
    == Outcome { gains: [(4, 1), (0, 5), (0, 6), (0, 7)] }
}

test "a sibling that a chain puts in the way stays there, and the rest are passed" {
  expect moved(End { node: 4, group: none, direction: :earlier }, [(7, 6), (6, 0)])
    == Outcome { gains: [(4, 1), (0, 5)], obstacle: (6, 0) }
  expect moved(End { node: 4, group: none, direction: :later }, [(4, 1), (7, 0)])
    == Outcome { gains: [(5, 0), (6, 0), (7, 0)], obstacle: (4, 1) }
}

test "only the groups around a node hold it, and the whole order" {
  group: Size = each(0..8)
  expect End { node: 3, group, direction: :earlier }.is_held(sample()) == (group <= 1)
  expect End { node: group, group: none, direction: :earlier }.is_held(sample())
}
