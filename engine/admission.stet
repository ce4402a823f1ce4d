// Decides which requests are accepted.

part proofs/admission

import ./ledger { Ledger, holds_just }
import ./precedence { Edge, Precedence, Ranking, has_no_cycle, is_path }
import ./rules { keeps_groups_together, lists_every_node, one_pair_orders_siblings, puts_before }
import ./tree { Tree, lifted_nodes_are_apart, lifting_is_unique }

// A request whose names have been looked up. It asks that `first` come before `second`.
pub data Demand { first: Size, second: Size, is_firm: Bool }

// A demand that can't be met. The chain leads from its second node's sibling back to its first's.
// There's no chain if one of its nodes is within the other.
pub data Refusal { demand: Size, chain: List<Edge>? }

pub data Admission { accepted: List<Edge>, refusals: List<Refusal> }

// Goes through the demands in order, and accepts each one that agrees with the grouping and with
// those that it has accepted. It fails at the first firm one that doesn't.
pub fn admit(tree: Tree, demands: [Demand]) -> Admission fails Refusal {
  proved require every demand in demands {
    demand.first < tree.parents.size and demand.second < tree.parents.size
  }

  claim never panics
  claim if succeeds {
    is_settled(tree, demands, result.accepted, result.refusals, demands.size)
  }

  claim if succeeds { has_no_cycle(tree.parents.size, result.accepted) }
  claim if succeeds { are_in_turn(result.refusals) }
  claim if succeeds {
    every refusal in result.refusals { is_shortest(tree, demands, result.refusals, refusal) }
  }

  claim if fails refusal {
    is_justified(tree, demands, refusal) and demands[refusal.demand].is_firm
  }

  claim if fails refusal and has_firm_first(demands) {
    is_shortest(tree, demands, [], refusal) and is_first(tree, demands, refusal)
  }

  var accepted = Ledger.new(tree.node_count()), refusals = List<Refusal>()
  for number, demand in demands {
    invariant accepted.precedence.search_count <= number
    invariant accepted.precedence.outgoing.size == tree.parents.size
    invariant is_settled(tree, demands, accepted.edges, refusals, number)
    invariant are_in_turn(refusals) and every refusal in refusals { refusal.demand < number }

    var chain: List<Edge>? = none
    if tree.lift(demand.first, demand.second) is some((from, to)) {
      chain = accepted.accept_or_find_chain(Edge { from, to, demand: number })
      if chain is none { continue }
    }

    refusal = Refusal { demand: number, chain }
    proof chain_is_shortest(tree, demands, accepted.edges, refusals, accepted.precedence, refusal)
    if demand.is_firm {
      proof first_refusal_is_first(
        tree, demands, accepted.edges, refusals, accepted.ranking, refusal,
      )
      fail refusal
    }

    refusals.push(refusal)
  }

  Admission { accepted: accepted.into_edges(), refusals }
}

pub spec fn has_firm_first(demands: [Demand]) -> Bool {
  every j in 0..demands.size {
    every i in 0..j { demands[i].is_firm or not demands[j].is_firm }
  }
}

// Each of the first `count` demands has been accepted, or is optional and was refused for a reason
// that rests on accepted ones alone.
pub spec fn is_settled(
  tree: Tree,
  demands: [Demand],
  accepted: [Edge],
  refusals: [Refusal],
  count: Int,
) -> Bool {
  (every number in 0..count {
    (any edge in accepted { edge.demand == number }) or is_refused(refusals, number)
  })
    and (every edge in accepted { edge.demand < count and is_lifted(tree, demands, edge) })
    and every refusal in refusals {
      is_justified(tree, demands, refusal)
        and not demands[refusal.demand].is_firm
        and (if refusal.chain is some(chain) {
          every edge in chain { accepted.has(edge) }
        })
    }
}

pub spec fn are_in_turn(refusals: [Refusal]) -> Bool {
  every j in 0..refusals.size {
    every i in 0..j { refusals[i].demand < refusals[j].demand }
  }
}

pub spec fn is_refused(refusals: [Refusal], number: Int) -> Bool {
  any refusal in refusals { refusal.demand == number }
}

pub spec fn is_lifted(tree: Tree, demands: [Demand], edge: Edge) -> Bool {
  edge.demand < demands.size
    and tree.lifts_to(demands[edge.demand].first, demands[edge.demand].second, edge.from, edge.to)
}

// One of the demand's nodes is within the other, or a chain of earlier demands leads back from
// one's sibling to the other's.
pub spec fn is_justified(tree: Tree, demands: [Demand], refusal: Refusal) -> Bool {
  if refusal.demand >= demands.size { return false }
  Demand { first, second, .. } = demands[refusal.demand]
  chain = refusal.chain else return tree.is_within(first, second) or tree.is_within(second, first)
  contradicts(tree, demands, refusal.demand, chain)
}

pub spec fn contradicts(tree: Tree, demands: [Demand], number: Int, chain: [Edge]) -> Bool {
  0 <= number < demands.size
    and chain.size > 0
    and is_path(chain, chain[0].from, chain[chain.size - 1].to)
    and tree.lifts_to(
      demands[number].first,
      demands[number].second,
      chain[chain.size - 1].to,
      chain[0].from,
    )
    and every edge in chain { edge.demand < number and is_lifted(tree, demands, edge) }
}

pub spec fn has_none_refused(refusals: [Refusal], chain: [Edge]) -> Bool {
  every edge in chain { not is_refused(refusals, edge.demand) }
}

// No shorter chain of demands that weren't refused would do.
pub spec fn is_shortest(
  tree: Tree,
  demands: [Demand],
  refusals: [Refusal],
  refusal: Refusal,
) -> Bool {
  chain = refusal.chain else return true
  every other: List<Edge> {
    if contradicts(tree, demands, refusal.demand, other) and has_none_refused(refusals, other) {
      chain.size <= other.size
    }
  }
}

// No demand with an earlier turn could have been refused.
pub spec fn is_first(tree: Tree, demands: [Demand], refusal: Refusal) -> Bool {
  every other: Refusal {
    if is_justified(tree, demands, other) { other.demand >= refusal.demand }
  }
}

pub spec fn meets(tree: Tree, order: [Size], demands: [Demand], number: Int) -> Bool {
  0 <= number < demands.size
    and puts_before(tree, order, demands[number].first, demands[number].second)
}
