import random
import ./ends { End }
import ./helpers { holders_of }
import ./paths { Direction }

fn firm(first: Size, second: Size) -> Demand {
  Demand { goal: :pair(Pair { first, second }), is_firm: true }
}

fn optional(first: Size, second: Size) -> Demand {
  Demand { ..firm(first, second), is_firm: false }
}

fn edge(from: Size, to: Size, turn: Size) -> Edge { Edge { from, to, turn } }

// 0 holds 1 and 2, and 3 and 4 are beside it.
fn sample() -> Tree { Tree.of(holders_of([[], [0], [0], [], []])) }

test "a demand that would close a cycle is refused with the rest of that cycle" {
  admission = admit(sample(), [firm(0, 3), optional(3, 4), optional(4, 0)])
  expect admission.accepted == [edge(0, 3, 0), edge(3, 4, 1)]
  expect admission.refusals == [Refusal { turn: 2, chain: [edge(0, 3, 0), edge(3, 4, 1)] }]
}

test "nothing can come between a group's members" {
  admission = admit(sample(), [optional(1, 3), optional(3, 2)])
  expect admission.refusals == [Refusal { turn: 1, chain: [edge(0, 3, 0)] }]
}

test "a refused demand doesn't count against later ones" {
  expect admit(sample(), [optional(3, 4), optional(4, 3), optional(3, 4)]) == Admission {
    accepted: [edge(3, 4, 0)],
    refusals: [Refusal { turn: 1, chain: [edge(3, 4, 0)] }],
  }
}

test "a demand about one's own group is refused without a chain" {
  expect admit(sample(), [optional(1, 0)]).refusals == [Refusal { turn: 0, chain: none }]
}

test "a firm demand that can't be met fails the call" {
  expect admit(sample(), [firm(3, 4), firm(4, 3)]) fails Refusal { turn: 1, chain: some(_) }
  expect admit(sample(), [firm(3, 3)]) fails Refusal { turn: 0, chain: none }
}

fn to_front(node: Size, group: Size? = none, is_firm: Bool = false) -> Demand {
  Demand { goal: :end(End { node, group, direction: :earlier }), is_firm }
}

test "an end that's refused keeps its gains, which count against later demands" {
  admission = admit(sample(), [firm(4, 3), to_front(3), optional(1, 4)])
  expect admission.accepted == [edge(4, 3, 0), edge(3, 0, 1)]
  expect admission.refusals == [
    Refusal { turn: 1, chain: [edge(4, 3, 0)] },
    Refusal { turn: 2, chain: [edge(4, 3, 0), edge(3, 0, 1)] },
  ]
}

test "an end of a group that doesn't hold its node gains nothing" {
  expect admit(sample(), [to_front(3, 0)])
    == Admission { accepted: [], refusals: [Refusal { turn: 0, chain: none }] }
}

test "a firm end that can't be met in full fails the call" {
  demands = [firm(4, 3), to_front(3, is_firm: true)]
  expect admit(sample(), demands) fails Refusal { turn: 1, chain: some(_) }
}

fn random_goal(edit rng: random.Rng) -> Goal {
  if rng.below(3) > 0 {
    return :pair(Pair { first: rng.below(5), second: rng.below(5) })
  }

  group: Size? = if rng.below(3) == 0 { rng.below(5) } else { none }
  :end(End { node: rng.below(5), group, direction: Direction.all[rng.below(2)] })
}

// Every edge costs memory, and time in each later search.
test "making demands again adds no edge, and repeats their refusals" (seed: u64) {
  var rng = random.new(seed)
  count = 1 + rng.below(8)
  once = List.filled_by(count, _ => Demand { goal: random_goal(edit rng), is_firm: false })
  (single, double) = (admit(sample(), once), admit(sample(), once + once))
  expect double.accepted == single.accepted

  turns = single.refusals.map(refusal => refusal.turn)
  expect double.refusals.map(refusal => refusal.turn)
    == turns + turns.map(turn => Size(turn + count))
}

test "no two pairs that are lifted to the same siblings both have an edge" (seed: u64) {
  var rng = random.new(seed)
  demands = List.filled_by(rng.below(12), _ => optional(rng.below(5), rng.below(5)))
  edges = admit(sample(), demands).accepted
  expect Set.of(edges.map(edge => (edge.from, edge.to))).size == edges.size
}

test "each repeat's chain is the shortest at its own turn" {
  tree = Tree.of(holders_of(List<List<Size>>.filled(5, [])))
  var demands = List.filled_by(4, at => firm(at, at + 1)), sizes = List<Int>()
  for size in reverse 1..5 {
    if size < 4 { demands.push(optional(size - 1, 4)) }
    count = each(0, 1, 2, 5)
    demands.grow_by(count, optional(4, 0))
    sizes.grow_by(count, size)
  }

  expect admit(tree, demands).refusals
      .filter_map(refusal => refusal.chain.map(chain => Int(chain.size)))
    == sizes
}
