// Decides which requests are accepted.

part proofs/admission

import ./demands {
  Demand, Goal, Pair, Refusal, are_in_turn, asking_fits_grouping, asks_for_just, contradicts,
  defiance_asks_for_nothing, followed_pair_is_met, follows_chain, has_firm_first,
  has_shortest_chain, is_earliest, is_justified, is_lifted, is_refused, meets, pair_has_one_edge,
}
import ./ends { Mover }
import ./ledger { Ledger }
import ./lifter { Lifter, is_lift_of }
import ./paths {
  Edge, Ranking, finish_of, has_no_cycle, is_blocked, is_granted, is_part_of, is_path_before,
  is_shortest_path, path_leads_upward, start_of,
}
import ./repeats { Repeats, alike_ask_the_same, are_repeats, is_renewal, stems_from }
import ./terms/orders { puts_before }
import ./tree { Tree }

pub data Admission { accepted: List<Edge>, refusals: List<Refusal> }

// Goes through the demands in order, and accepts each one that agrees with the grouping and with
// those that it has accepted. It fails at the first firm one that doesn't. An end that's refused
// keeps the edges that it gained.
pub fn admit(tree: Tree, demands: [Demand]) -> Admission fails Refusal {
  proved require has_firm_first(demands) and every demand in demands { demand.is_about(tree) }

  claim never panics
  claim if succeeds {
    is_settled(tree, demands, result.accepted, result.refusals, demands.size)
  }

  claim if succeeds { has_no_cycle(tree.parents.size, result.accepted) }
  claim if succeeds { are_in_turn(result.refusals) }

  claim if fails refusal {
    is_justified(tree, demands, refusal) and demands[refusal.turn].is_firm
  }

  claim if fails refusal {
    has_shortest_chain(tree, demands, [], refusal) and is_earliest(tree, demands, refusal)
  }

  var accepted = Ledger.new(tree.node_count()), mover = Mover.new(tree), refusals = List<Refusal>()
  var lifter = Lifter.new(), repeats = Repeats.new()
  for turn, demand in demands {
    // Every earlier demand is settled, and no later edge can shorten its chain.
    invariant has_admitted(tree, demands, repeats.originals, accepted.edges, refusals)
    invariant accepted.suits(tree, turn) and mover.is_ready(tree) and lifter.describes(tree)
    invariant repeats.originals.size == turn and repeats.describes(tree, demands)

    spec originals = repeats.originals
    lifted = lifter.lift(tree, demand.goal)
    if repeats.recognize(lifted, accepted.precedence) {
      proof repeat_can_be_skipped(
        tree,
        demands,
        originals,
        repeats.originals[turn],
        lifted,
        accepted.edges,
        refusals,
      )
      continue
    }

    spec before = accepted
    outcome = take_turn(tree, demands, turn, lifted, edit mover, edit accepted)
    proof turn_is_admitted(
      tree, demands, originals, before.edges, accepted.edges, refusals, outcome,
    )
    refusal = outcome else continue
    if demand.is_firm {
      proof firm_refusal_is_earliest(
        tree, demands, originals, before.edges, refusals, before.ranking, refusal,
      )
      fail refusal
    }

    refusals.push(refusal)
  }

  spec once = refusals
  all = repeats.refuse_again(refusals, edit accepted)
  proof repeats_are_admitted(tree, demands, repeats.originals, accepted.edges, once, all)
  Admission { accepted: accepted.into_edges(), refusals: all }
}

// Accepts all that it can of one demand, and returns a refusal unless that's the whole of it.
fn take_turn(
  tree: Tree,
  demands: [Demand],
  turn: Size,
  lifted: Goal?,
  edit mover: Mover,
  edit accepted: Ledger,
) -> Refusal? {
  proved require turn < demands.size and demands[turn].is_about(tree)
  proved require is_lift_of(tree, demands[turn].goal, lifted)
  proved require mover.is_ready(tree) and accepted.suits(tree, turn)
  proved require every edge in accepted.edges {
    edge.turn < turn and is_lifted(tree, demands, edge)
  }

  claim never panics
  claim mover.is_ready(tree) and accepted.suits(tree, turn + 1)
  claim is_turn(tree, demands, turn, old accepted.edges, accepted.edges, result)

  proof defiance_asks_for_nothing(tree, demands[turn])
  goal = lifted else return Refusal { turn, chain: none }
  match goal {
    :pair(pair) => {
      edge = Edge { from: pair.first, to: pair.second, turn }
      refusal = Refusal { turn, chain: accepted.accept_or_find_chain(edge) }
      proof pair_had_its_turn(tree, demands, edge, old accepted.edges, accepted.edges, refusal)
      if refusal.chain is none { none } else { refusal }
    }
    :end(end) => {
      if not end.is_held(tree) { return Refusal { turn, chain: none } }
      obstacle = try mover.move(tree, end, turn, edit accepted)
      Refusal { turn, chain: [obstacle] }
    }
  }
}

// Each of the first `count` demands has been accepted, or is optional and was refused for a reason
// that rests on accepted edges alone. Even then it has every edge that earlier ones allow.
pub spec fn is_settled(
  tree: Tree,
  demands: [Demand],
  accepted: [Edge],
  refusals: [Refusal],
  count: Int,
) -> Bool {
  (every turn in 0..count { had_its_turn(tree, demands, accepted, refusals, turn) })
    and (every edge in accepted { edge.turn < count and is_lifted(tree, demands, edge) })
    and every refusal in refusals { is_upheld(tree, demands, accepted, refusal) }
}

pub spec fn had_its_turn(
  tree: Tree,
  demands: [Demand],
  accepted: [Edge],
  refusals: [Refusal],
  turn: Int,
) -> Bool {
  (is_taken_up(tree, demands, accepted, turn) or is_refused(refusals, turn)) and every edge: Edge {
    if edge.turn == turn and is_lifted(tree, demands, edge) and not is_granted(accepted, edge) {
      is_refused(refusals, turn) and is_blocked(accepted, edge)
    }
  }
}

pub spec fn is_upheld(tree: Tree, demands: [Demand], accepted: [Edge], refusal: Refusal) -> Bool {
  rests_on(tree, demands, accepted, refusal) and not demands[refusal.turn].is_firm
}

// The refusal is justified, by a shortest path of the accepted edges if it has a chain.
pub spec fn rests_on(tree: Tree, demands: [Demand], accepted: [Edge], refusal: Refusal) -> Bool {
  is_justified(tree, demands, refusal)
    and if refusal.chain is some(chain) {
      is_shortest_path(accepted, refusal.turn, chain, start_of(chain), finish_of(chain))
    }
}

// A pair has its edge, which may be an earlier demand's. An end needs none if its node has no
// siblings, but it has to be held.
pub spec fn is_taken_up(tree: Tree, demands: [Demand], accepted: [Edge], turn: Int) -> Bool {
  0 <= turn < demands.size and match demands[turn].goal {
    :pair(_) => any edge in accepted { demands[turn].asks_for(tree, edge.from, edge.to) }
    :end(end) => end.moves(tree, end.node)
  }
}
