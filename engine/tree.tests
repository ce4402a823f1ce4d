import ./helpers { holders_of }

// 0 holds 1 and 4, 1 holds 2 and 3, and 6 holds 5.
fn sample() -> Tree { Tree.of(holders_of([[], [0], [1], [1], [0], [6], []])) }

test "a group may be numbered after its members" { expect sample().depths == [0, 1, 2, 2, 1, 1, 0] }

test "two nodes are lifted to the level where they're siblings" {
  tree = sample()
  expect tree.lift(2, 3) == (2, 3)
  expect tree.lift(2, 4) == (1, 4)
  expect tree.lift(4, 3) == (4, 1)
  expect tree.lift(5, 2) == (6, 0)
  expect tree.lift(0, 6) == (0, 6)
}

test "a node can't be lifted apart from itself or a group that holds it" {
  tree = sample()
  expect tree.lift(2, 2) is none
  expect tree.lift(2, 1) is none
  expect tree.lift(0, 3) is none
}

test "groups that hold each other are refused, without the nodes that merely hang from them" {
  expect Tree.of(holders_of([[0]])) fails NestingLoop { nodes: [0] }
  expect Tree.of(holders_of([[1], [2], [3], [1]])) fails NestingLoop { nodes: [1, 2, 3] }
}

test "a loop can run through any of a node's holders" {
  expect Tree.of(holders_of([[], [0, 2], [0, 1]])) fails NestingLoop { nodes: [1, 2] }
}

test "a node's parent is its deepest holder, even if that one's depth is settled the same way" {
  holders = holders_of([each([1, 2], [2, 1]), [3, 2], [3, 3], []])
  tree = Tree.of(holders)
  expect tree.parents == [1, 2, 3, none] and tree.find_stray(holders) is none
}

test "a node whose holders are apart is a stray, and its members aren't blamed" {
  holders = holders_of([[1, 2, 3], [2, 3], [], []])
  expect Tree.of(holders).find_stray(holders) == 1
}
