part of admission

pub proof fn unrefused_is_met(
  tree: Tree,
  demands: [Demand],
  admitted: Admission,
  order: [Size],
  turn: Size,
) {
  require is_settled(tree, demands, admitted.accepted, admitted.refusals, demands.size)
  require follows_chain(tree, order, admitted.accepted)
  require turn < demands.size and not is_refused(admitted.refusals, turn)

  claim meets(tree, order, demands, turn)

  if demands[turn].goal is :end(end) {
    prove every from in 0..tree.parents.size {
      every to in 0..tree.parents.size {
        if end.asks_for(tree, from, to) { puts_before(tree, order, from, to) }
      }
    } by {
      edge = Edge { from, to, turn }
      prove is_lifted(tree, demands, edge) and is_granted(admitted.accepted, edge)
    }
  } else if admitted.accepted.first_where(each => demands[turn].asks_for(tree, each.from, each.to))
      is some(edge) {
    followed_pair_is_met(tree, demands, order, Edge { ..edge, turn })
  }
}

// What's true once there have been as many turns as `originals` has. The repeats' refusals come
// later.
spec fn has_admitted(
  tree: Tree,
  demands: [Demand],
  originals: [Size],
  accepted: [Edge],
  refusals: [Refusal],
) -> Bool {
  (every turn, original in originals {
    if original == turn { had_its_turn(tree, demands, accepted, refusals, turn) }
  })
    and (every edge in accepted {
      edge.turn < originals.size and is_lifted(tree, demands, edge)
    })
    and are_in_turn(refusals)
    and every refusal in refusals {
      refusal.turn < originals.size and is_upheld(tree, demands, accepted, refusal)
    }
}

// What one demand's turn does to the accepted edges.
spec fn is_turn(
  tree: Tree,
  demands: [Demand],
  turn: Int,
  before: [Edge],
  after: [Edge],
  outcome: Refusal?,
) -> Bool {
  is_part_of(before, after)
    and (every edge in after {
      before.has(edge) or (edge.turn == turn and is_lifted(tree, demands, edge))
    })
    and (every edge: Edge {
      if edge.turn == turn and is_lifted(tree, demands, edge) {
        is_granted(after, edge) or (outcome is not none and is_blocked(before, edge))
      }
    })
    and match outcome {
      none => is_taken_up(tree, demands, after, turn)
      some(refusal) => refusal.turn == turn and rests_on(tree, demands, before, refusal)
    }
}

proof fn pair_had_its_turn(
  tree: Tree,
  demands: [Demand],
  edge: Edge,
  before: [Edge],
  after: [Edge],
  refusal: Refusal,
) {
  require refusal.turn == edge.turn
  require is_lifted(tree, demands, edge) and demands[edge.turn].goal is :pair(_)
  require every each in before { each.turn < edge.turn and is_lifted(tree, demands, each) }
  require after == if refusal.chain is none { before + [edge] } else { before }
  require if refusal.chain is some(edges) {
    is_shortest_path(before, edge.turn + 1, edges, edge.to, edge.from)
  }

  claim is_turn(
    tree,
    demands,
    edge.turn,
    before,
    after,
    if refusal.chain is none { none } else { refusal },
  )

  pair_has_one_edge(tree, demands, edge)
}

proof fn turn_is_admitted(
  tree: Tree,
  demands: [Demand],
  originals: [Size],
  before: [Edge],
  after: [Edge],
  refusals: [Refusal],
  outcome: Refusal?,
) {
  spec turn = originals.size

  require turn < demands.size <= 1 << 48
    and has_admitted(tree, demands, originals, before, refusals)
  require is_turn(tree, demands, turn, before, after, outcome)

  claim if outcome is none {
    has_admitted(tree, demands, originals + [Size(turn)], after, refusals)
  }

  claim if outcome is some(refusal) and not demands[turn].is_firm {
    has_admitted(tree, demands, originals + [Size(turn)], after, refusals + [refusal])
  }

  prove every edge: Edge {
    if is_blocked(before, edge) { is_blocked(after, edge) }
  }

  prove every refusal: Refusal {
    if refusal.turn <= turn and rests_on(tree, demands, before, refusal) {
      rests_on(tree, demands, after, refusal)
    }
  }
}

// Either the repeat has an original, or it's a pair whose edge is there already.
proof fn repeat_can_be_skipped(
  tree: Tree,
  demands: [Demand],
  originals: [Size],
  original: Size,
  lifted: Goal?,
  accepted: [Edge],
  refusals: [Refusal],
) {
  spec turn = originals.size

  require turn < demands.size <= 1 << 48 and is_lift_of(tree, demands[turn].goal, lifted)
  require has_admitted(tree, demands, originals, accepted, refusals)
  require original < turn
    or (original == turn
      and lifted is some(:pair(pair))
      and any edge in accepted { edge.from == pair.first and edge.to == pair.second })

  claim has_admitted(tree, demands, originals + [original], accepted, refusals)

  if original == turn and lifted is some(:pair(pair)) {
    pair_has_one_edge(tree, demands, Edge { from: pair.first, to: pair.second, turn })
  }
}

// A repeat has all that the turn that it repeats has, and is kept from the rest in the same way.
proof fn repeats_had_their_turns(
  tree: Tree,
  demands: [Demand],
  originals: [Size],
  accepted: [Edge],
  once: [Refusal],
  all: [Refusal],
) {
  require are_repeats(tree, demands, originals)
    and has_admitted(tree, demands, originals, accepted, once)
  require every turn, original in originals {
    if is_refused(once, original) { is_refused(all, turn) }
  }

  claim every turn in 0..originals.size { had_its_turn(tree, demands, accepted, all, turn) } by {
    original = originals[turn]
    if original < turn {
      repeat_had_its_turn(tree, demands, accepted, once, all, original, turn)
    }
  }
}

proof fn repeat_had_its_turn(
  tree: Tree,
  demands: [Demand],
  accepted: [Edge],
  once: [Refusal],
  all: [Refusal],
  original: Size,
  turn: Int,
) {
  require original < turn < demands.size
    and repeats.are_alike(tree, demands[original].goal, demands[turn].goal)
  require had_its_turn(tree, demands, accepted, once, original)
  require if is_refused(once, original) { is_refused(all, turn) }

  claim had_its_turn(tree, demands, accepted, all, turn)

  alike_ask_the_same(tree, demands[original], demands[turn])
  prove every edge: Edge {
    if edge.turn == turn and is_lifted(tree, demands, edge) and not is_granted(accepted, edge) {
      is_refused(all, turn) and is_blocked(accepted, edge)
    }
  } by {
    earlier = Edge { ..edge, turn: original }
    prove is_lifted(tree, demands, earlier) and not is_granted(accepted, earlier)
    prove is_blocked(accepted, earlier)
  }
}

proof fn repeats_are_admitted(
  tree: Tree,
  demands: [Demand],
  originals: [Size],
  accepted: [Edge],
  once: [Refusal],
  all: [Refusal],
) {
  require has_firm_first(demands) and are_repeats(tree, demands, originals)
  require has_admitted(tree, demands, originals, accepted, once)
  require every refusal in all { stems_from(originals, accepted, once, refusal) }
  require every turn, original in originals {
    if is_refused(once, original) { is_refused(all, turn) }
  }

  claim is_settled(tree, demands, accepted, all, originals.size)

  repeats_had_their_turns(tree, demands, originals, accepted, once, all)
  prove every again in all {
    every original in once {
      if originals[again.turn] == original.turn and is_renewal(accepted, original, again) {
        is_upheld(tree, demands, accepted, again)
      }
    }
  } by {
    renewal_is_upheld(tree, demands, accepted, original, again)
  }
}

proof fn renewal_is_upheld(
  tree: Tree,
  demands: [Demand],
  accepted: [Edge],
  original: Refusal,
  again: Refusal,
) {
  require has_firm_first(demands) and is_upheld(tree, demands, accepted, original)
  require again.turn < demands.size and is_renewal(accepted, original, again)
  require repeats.are_alike(tree, demands[original.turn].goal, demands[again.turn].goal)
  require every edge in accepted { is_lifted(tree, demands, edge) }

  claim is_upheld(tree, demands, accepted, again)

  alike_ask_the_same(tree, demands[original.turn], demands[again.turn])
}

// A shortest path of accepted edges is also shortest among the chains of all that earlier demands
// ask for, repeats included, as long as those were granted.
pub proof fn granted_chain_is_no_shorter(
  tree: Tree,
  demands: [Demand],
  accepted: [Edge],
  refusal: Refusal,
  other: [Edge],
) {
  require rests_on(tree, demands, accepted, refusal)
  require every edge in accepted { is_lifted(tree, demands, edge) }
  require contradicts(tree, demands, refusal.turn, other)
  require every edge in other { is_granted(accepted, edge) }

  claim if refusal.chain is some(chain) { chain.size <= other.size }

  granted = other.map(edge => grant_of(accepted, edge))
  if refusal.chain is some(chain) and demands[refusal.turn].goal is :pair(pair) {
    asks_for_just(tree, pair, Pair { first: finish_of(chain), second: start_of(chain) })
    prove is_path_before(accepted, refusal.turn, granted, start_of(chain), finish_of(chain))
  }
}

spec fn grant_of(accepted: [Edge], edge: Edge) -> Edge {
  claim result.from == edge.from and result.to == edge.to and result.turn <= edge.turn
  claim if is_granted(accepted, edge) { accepted.has(result) }

  accepted.first_where(own => own.from == edge.from and own.to == edge.to and own.turn <= edge.turn)
    else edge
}

proof fn firm_refusal_is_earliest(
  tree: Tree,
  demands: [Demand],
  originals: [Size],
  accepted: [Edge],
  refusals: [Refusal],
  ranking: Ranking,
  refusal: Refusal,
) {
  require are_repeats(tree, demands, originals)
    and has_admitted(tree, demands, originals, accepted, refusals)
  require refusal.turn == originals.size and ranking.fits(tree.parents.size, accepted)
  require rests_on(tree, demands, accepted, refusal)
  require has_firm_first(demands) and refusal.turn < demands.size and demands[refusal.turn].is_firm

  claim is_earliest(tree, demands, refusal) and has_shortest_chain(tree, demands, [], refusal)

  repeats_had_their_turns(tree, demands, originals, accepted, refusals, [])
  prove every other: Refusal {
    if other.turn < refusal.turn { not is_justified(tree, demands, other) }
  } by {
    accepted_has_no_refusal(tree, demands, accepted, ranking, refusal.turn, other)
  }

  prove every other: List<Edge> {
    if contradicts(tree, demands, refusal.turn, other) and refusal.chain is some(chain) {
      chain.size <= other.size
    }
  } by {
    granted_chain_is_no_shorter(tree, demands, accepted, refusal, other)
  }
}

proof fn accepted_has_no_refusal(
  tree: Tree,
  demands: [Demand],
  accepted: [Edge],
  ranking: Ranking,
  count: Int,
  other: Refusal,
) {
  require is_settled(tree, demands, accepted, [], count)
    and ranking.fits(tree.parents.size, accepted)
  require other.turn < count

  claim not is_justified(tree, demands, other)

  if is_justified(tree, demands, other) {
    if accepted.first_where(edge => demands[other.turn].asks_for(tree, edge.from, edge.to))
        is some(own) {
      asking_fits_grouping(tree, demands[other.turn], own.from, own.to)
    }

    if other.chain is some(chain) {
      back = Edge { from: finish_of(chain), to: start_of(chain), turn: other.turn }
      prove is_lifted(tree, demands, back) and is_granted(accepted, back)
      prove every edge in chain { is_granted(accepted, edge) }
      path_leads_upward(node => ranking.ranks.get(node) else 0, chain, chain.size - 1)
    }
  }
}
