fn with_edges(node_count: Size, pairs: [(Size, Size)]) -> Precedence {
  var precedence = Precedence.new(node_count)
  for demand, (from, to) in pairs { precedence.add(Edge { from, to, demand }) }
  precedence
}

fn demands_between(edit precedence: Precedence, start: Size, goal: Size) -> List<Size>? {
  (try precedence.find_chain(start, goal)).map(edge => edge.demand)
}

test "the shortest chain is found, though a longer one was added first" {
  var precedence = with_edges(5, [(0, 1), (1, 2), (2, 3), (0, 4), (4, 3)])
  expect demands_between(edit precedence, 0, 3) == [3, 4]
}

test "a search follows edges forward only, and doesn't disturb the next one" {
  var precedence = with_edges(4, [(0, 1), (1, 2)])
  expect demands_between(edit precedence, 2, 0) is none
  expect demands_between(edit precedence, 0, 3) is none
  expect demands_between(edit precedence, 0, 2) == [0, 1]
}
