fn firm(first: Size, second: Size) -> Demand { Demand { first, second, is_firm: true } }
fn optional(first: Size, second: Size) -> Demand { Demand { first, second, is_firm: false } }
fn edge(from: Size, to: Size, demand: Size) -> Edge { Edge { from, to, demand } }

// 0 holds 1 and 2, and 3 and 4 are beside it.
fn sample() -> Tree { Tree.of([none, 0, 0, none, none]) }

test "a demand that would close a cycle is refused with the rest of that cycle" {
  admission = admit(sample(), [firm(0, 3), optional(3, 4), optional(4, 0)])
  expect admission.accepted == [edge(0, 3, 0), edge(3, 4, 1)]
  expect admission.refusals == [Refusal { demand: 2, chain: [edge(0, 3, 0), edge(3, 4, 1)] }]
}

test "nothing can come between a group's members" {
  admission = admit(sample(), [optional(1, 3), optional(3, 2)])
  expect admission.refusals == [Refusal { demand: 1, chain: [edge(0, 3, 0)] }]
}

test "a refused demand doesn't count against later ones" {
  admission = admit(sample(), [optional(3, 4), optional(4, 3), optional(3, 4)])
  expect admission.accepted == [edge(3, 4, 0), edge(3, 4, 2)]
}

test "a demand about one's own group is refused without a chain" {
  expect admit(sample(), [optional(1, 0)]).refusals == [Refusal { demand: 0, chain: none }]
}

test "a firm demand that can't be met fails the call" {
  expect admit(sample(), [firm(3, 4), firm(4, 3)]) fails Refusal { demand: 1, chain: some(_) }
  expect admit(sample(), [firm(3, 3)]) fails Refusal { demand: 0, chain: none }
}
