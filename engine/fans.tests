import ./precedence { edge_of }

test "a shortcut finds an edge of a node's latest fan, once that's been noted" {
  direction = each(Direction.all)
  var precedence = Precedence.new(7), fans = Fans.new(7)
  for node in 1..6 {
    precedence.add(edge_of(0, direction, Hop { node, turn: if node <= 2 { 0 } else { 1 } }))
  }

  expect fans.shortcut(precedence, 0, direction, 4) is none

  fans.note(precedence, 0)
  for node in 3..6 {
    expect fans.shortcut(precedence, 0, direction, node) == Hop { node, turn: 1 }
  }

  expect fans.shortcut(precedence, 0, direction, 6) is none
}
