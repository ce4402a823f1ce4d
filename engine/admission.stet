// Decides which requests are accepted.

import graph
import ./precedence { Edge, Precedence }
import ./tree { Tree }

// A request whose names have been looked up. It asks that `first` come before `second`.
pub data Demand { first: Size, second: Size, is_firm: Bool }

// A demand that can't be met. The chain leads from its second node's sibling back to its first's.
// There's no chain if one of its nodes is within the other.
pub data Refusal { demand: Size, chain: List<Edge>? }

pub data Admission { accepted: List<Edge>, refusals: List<Refusal> }

// Goes through the demands in order, and accepts each one that agrees with the grouping and with
// those that it has accepted. It fails at the first firm one that doesn't.
pub fn admit(tree: Tree, demands: [Demand]) -> Admission fails Refusal {
  lifted = demands.map(demand => tree.lift(demand.first, demand.second))
  components = components_of(tree.node_count(), lifted)
  var precedence = Precedence.new(tree.node_count())
  var accepted = List<Edge>(), refusals = List<Refusal>()
  for number, demand in demands {
    var chain: List<Edge>? = none
    if lifted[number] is some((from, to)) {
      // An edge between two components is on no cycle, so it needs no search and is in no chain.
      may_conflict = components[from] == components[to]
      if may_conflict { chain = precedence.find_chain(to, from) }
      if chain is none {
        edge = Edge { from, to, demand: number }
        if may_conflict { precedence.add(edge) }
        accepted.push(edge)
        continue
      }
    }

    refusal = Refusal { demand: number, chain }
    if demand.is_firm { fail refusal }
    refusals.push(refusal)
  }

  Admission { accepted, refusals }
}

// Labels each node with the strongly connected component that it would be in if every demand were
// accepted.
fn components_of(node_count: Size, lifted: [(Size, Size)?]) -> List<u32> {
  var successors = List<List<Int>>.filled(node_count, [])
  for pair in lifted {
    if pair is some((from, to)) { successors[from].push(to) }
  }

  graph.Graph.of_lists(successors).strongly_connected_components().labels
}
