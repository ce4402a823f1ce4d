fn with_edges(node_count: Size, pairs: [(Size, Size)]) -> Precedence {
  var precedence = Precedence.new(node_count)
  for turn, (from, to) in pairs { precedence.add(Edge { from, to, turn }) }

  precedence
}

test "a walk finds each node on one side of its start, once" {
  precedence = with_edges(6, [(0, 1), (0, 2), (1, 3), (2, 3), (3, 4), (0, 5)])
  var walker = Walker.new(6), is_marked = List.filled(6, false)
  expect walker.walk(precedence, 3, :earlier, edit is_marked) == [3, 1, 2, 0]
  expect is_marked == [true, true, true, true, false, false]

  is_marked = List.filled(6, false)
  expect walker.walk(precedence, 1, :later, edit is_marked) == [1, 3, 4]
}

test "a walk finds all of a node's predecessors, however many there are" {
  count: Size = each(many_hops, many_hops + 1, many_hops + 2)
  precedence = with_edges(count + 1, List.filled_by(count, at => (Size(at + 1), Size(0))))
  var walker = Walker.new(count + 1), is_marked = List.filled(count + 1, false)
  expect walker.walk(precedence, 0, :earlier, edit is_marked)
    == List.filled_by(count + 1, at => Size(at))
}

test "a walk finds the predecessors that were added since the last one" {
  count = many_hops + 4
  var precedence = Precedence.new(count), walker = Walker.new(count)
  for from in 1..count {
    precedence.add(Edge { from, to: 0, turn: from })
    var is_marked = List.filled(count, false)
    expect walker.walk(precedence, 0, :earlier, edit is_marked)
      == List.filled_by(from + 1, at => Size(at))
  }
}
