import ./helpers { holders_of }

fn edges_of(pairs: [(Size, Size)]) -> List<Edge> {
  pairs.map(((from, to)) => Edge { from, to, turn: 0 })
}

test "the lowest node that's free to go is next" {
  tree = Tree.of(holders_of([[], [], []]))
  expect lay_out(tree, []).nodes == [0, 1, 2]
  expect lay_out(tree, edges_of([(2, 0)])) == Layout { nodes: [1, 2, 0], positions: [2, 0, 1] }
}

test "a group is finished before its next sibling starts" {
  tree = Tree.of(holders_of([[], [], [0], [1], [0], [2], [1]]))
  expect lay_out(tree, []).nodes == [0, 2, 5, 4, 1, 3, 6]
  expect lay_out(tree, edges_of([(1, 0), (4, 2)])).nodes == [1, 3, 6, 0, 4, 2, 5]
}

test "an edge may be given twice" {
  expect lay_out(Tree.of(holders_of([[], []])), edges_of([(1, 0), (1, 0)])).nodes == [1, 0]
}

fn is_accepted(nodes: [Size], pairs: [(Size, Size)]) -> Bool {
  positions = List.filled_by(3, node => Size(nodes.find(node) else 0))
  Layout { nodes, positions }.is_sound(Tree.of(holders_of([[], [0], []])), edges_of(pairs))
}

test "the check refuses a lost node, a doubled one, a split group and a broken edge" {
  expect is_accepted([0, 1, 2], [(0, 2)]) and is_accepted([2, 0, 1], [])
  expect not is_accepted([0, 1], [])
  expect not is_accepted([0, 1, 1], [])
  expect not is_accepted([0, 2, 1], [])
  expect not is_accepted([0, 1, 2], [(2, 0)])
}
