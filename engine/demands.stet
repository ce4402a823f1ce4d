// The requests as the engine sees them, and what it takes to refuse one.

part proofs/demands

import ./ends { End }
import ./paths {
  Edge, Route, finish_of, is_blocked, is_path, is_path_before, path_leads_upward, start_of,
}
import ./terms/orders {
  keeps_groups_together, lists_every_node, one_pair_orders_siblings, puts_before,
}
import ./tree { Tree, lifted_nodes_are_apart, lifting_is_unique, within_is_transitive }

// A request whose names have been looked up. Its turn is its position in the list of demands.
pub data Demand { goal: Goal, is_firm: Bool }
pub type Goal = pair(Pair) | end(End)

// Asks that `first` come before `second`.
pub data Pair { first: Size, second: Size }

// A demand that can't be met in full. It asks for two siblings in one order, and the chain puts
// them in the other. There's no chain if it conflicts with the grouping.
pub data Refusal { turn: Size, chain: List<Edge>? }

pub spec fn Demand.is_about(self, tree: Tree) -> Bool {
  match @goal {
    :pair(pair) => pair.first < tree.parents.size and pair.second < tree.parents.size
    :end(end) => end.node < tree.parents.size
  }
}

// Whether the demand asks for these two siblings in this order.
pub spec fn Demand.asks_for(self, tree: Tree, from: Int, to: Int) -> Bool {
  match @goal {
    :pair(pair) => tree.lifts_to(pair.first, pair.second, from, to)
    :end(end) => end.asks_for(tree, from, to)
  }
}

pub spec fn Demand.defies_grouping(self, tree: Tree) -> Bool {
  match @goal {
    :pair(pair) =>
      tree.is_within(pair.first, pair.second) or tree.is_within(pair.second, pair.first)
    :end(end) => not end.moves(tree, end.node)
  }
}

pub spec fn has_firm_first(demands: [Demand]) -> Bool {
  every j in 0..demands.size {
    every i in 0..j { demands[i].is_firm or not demands[j].is_firm }
  }
}

pub spec fn is_lifted(tree: Tree, demands: [Demand], edge: Edge) -> Bool {
  edge.turn < demands.size and demands[edge.turn].asks_for(tree, edge.from, edge.to)
}

pub spec fn meets(tree: Tree, order: [Size], demands: [Demand], turn: Int) -> Bool {
  0 <= turn < demands.size and match demands[turn].goal {
    :pair(pair) => puts_before(tree, order, pair.first, pair.second)
    :end(end) => end.is_met(tree, order)
  }
}

pub spec fn are_in_turn(refusals: [Refusal]) -> Bool {
  every j in 0..refusals.size {
    every i in 0..j { refusals[i].turn < refusals[j].turn }
  }
}

pub spec fn is_refused(refusals: [Refusal], turn: Int) -> Bool {
  any refusal in refusals { refusal.turn == turn }
}

// The demand conflicts with the grouping, or a chain of earlier demands reverses two siblings that
// it asks for. An end's chain has one edge.
pub spec fn is_justified(tree: Tree, demands: [Demand], refusal: Refusal) -> Bool {
  if refusal.turn >= demands.size { return false }
  demand = demands[refusal.turn]
  chain = refusal.chain else return demand.defies_grouping(tree)
  contradicts(tree, demands, refusal.turn, chain) and if demand.goal is :end(_) { chain.size == 1 }
}

pub spec fn contradicts(tree: Tree, demands: [Demand], turn: Int, chain: [Edge]) -> Bool {
  0 <= turn < demands.size
    and chain.size > 0
    and is_path(chain, start_of(chain), finish_of(chain))
    and demands[turn].asks_for(tree, finish_of(chain), start_of(chain))
    and every edge in chain { edge.turn < turn and is_lifted(tree, demands, edge) }
}

pub spec fn follows_chain(tree: Tree, order: [Size], chain: [Edge]) -> Bool {
  every edge in chain { puts_before(tree, order, edge.from, edge.to) }
}

// No shorter chain that the order follows would do. The empty order follows them all. This is what
// `arrange` promises, in terms that need no accepted edges. `granted_chain_is_no_shorter` shows
// that it follows from `is_shortest_path`.
pub spec fn has_shortest_chain(
  tree: Tree,
  demands: [Demand],
  order: [Size],
  refusal: Refusal,
) -> Bool {
  chain = refusal.chain else return true
  every other: List<Edge> {
    if contradicts(tree, demands, refusal.turn, other) and follows_chain(tree, order, other) {
      chain.size <= other.size
    }
  }
}

// No demand with an earlier turn could have been refused.
pub spec fn is_earliest(tree: Tree, demands: [Demand], refusal: Refusal) -> Bool {
  every other: Refusal {
    if is_justified(tree, demands, other) { other.turn >= refusal.turn }
  }
}
