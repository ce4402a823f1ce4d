fn pair(first: Size, second: Size) -> Goal { :pair(Pair { first, second }) }

test "a pair is a repeat the second time, whether it was accepted or refused" {
  var repeats = Repeats.new(), precedence = Precedence.new(2)
  expect not repeats.recognize(pair(0, 1), precedence)
  precedence.add(Edge { from: 0, to: 1, turn: 0 })
  expect not repeats.recognize(pair(1, 0), precedence)

  expect repeats.recognize(pair(1, 0), precedence) and repeats.recognize(pair(0, 1), precedence)
  expect repeats.originals == [0, 1, 1, 3]
}

test "a pair is a repeat however many edges its nodes had before it" {
  count: Size = each(hops_at_hand - 1, hops_at_hand, hops_at_hand + 1)
  var repeats = Repeats.new(), precedence = Precedence.new(2 + count)
  for other in 2..2 + count {
    precedence.add(Edge { from: 0, to: other, turn: 0 })
    precedence.add(Edge { from: other, to: 1, turn: 0 })
  }

  expect not repeats.recognize(pair(0, 1), precedence)
  precedence.add(Edge { from: 0, to: 1, turn: 0 })
  expect repeats.recognize(pair(0, 1), precedence)
}

test "an end repeats only one of the same node, group and direction" {
  end = End { node: 0, group: none, direction: :earlier }
  var repeats = Repeats.new()
  for other in [
    end,
    End { ..end, node: 1 },
    End { ..end, group: 1 },
    End { ..end, direction: :later },
  ] {
    expect not repeats.recognize(:end(other), Precedence.new(2))
  }

  expect repeats.recognize(:end(end), Precedence.new(2)) and repeats.originals == [0, 1, 2, 3, 0]
}
