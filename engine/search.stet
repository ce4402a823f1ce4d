// Finds a shortest chain of accepted edges from one node to another.
//
// A node can have an edge to each of its siblings, and a search that meets one goes through them
// all. The same chain is often quick to find from its other end. So one search sets out from each
// end, and they run by turns until either of them arrives.

import ./precedence { Direction, Edge, Hop, Precedence, edge_of }

// How many edges each search may follow at a time. The backward one gets few, so that it adds
// little where it's no help. This only affects the speed.
const forward_share = 256
const backward_share = 16

// Asks for a chain from `start` to `goal`, through the nodes that are open under the ceiling. The
// edges of demands after `last_demand` don't count.
pub data Query { start: Size, goal: Size, ceiling: Size, last_demand: Size }

// If there's no chain, the outcome has all the open nodes that the start leads to.
pub type Outcome = found(List<Edge>) | cut_off(List<Size>)

// It's kept from one query to the next, so that a short search is quick however many nodes there
// are.
pub type Finder { forward: Search, backward: Search }

// A breadth-first search, which can be paused. Its steps are its queue, and the first is where it
// set out. It has followed all the edges of those before `next`, and `followed` of that one's.
type Search {
  direction: Direction,
  is_reached: List<Bool>,
  steps: List<Step> = [],
  next: Size = 0,
  followed: Size = 0,
}

// `previous` is the position of the step that this one set out from.
data Step { hop: Hop, previous: Size }

type Progress = arrived | ran_out | paused

pub fn Finder.new(node_count: Size) -> Finder {
  Finder {
    forward: Search { direction: :later, is_reached: List.filled(node_count, false) },
    backward: Search { direction: :earlier, is_reached: List.filled(node_count, false) },
  }
}

pub fn Finder.find(edit self, precedence: Precedence, query: Query) -> Outcome {
  @forward.begin(query.start)
  @backward.begin(query.goal)
  loop {
    match @forward.advance(precedence, query, forward_share) {
      :arrived => return :found(@forward.chain())
      :ran_out => return :cut_off(@forward.steps.map(step => step.hop.node))
      :paused => {}
    }

    if @backward.advance(precedence, query, backward_share) is :arrived {
      return :found(@backward.chain())
    }
  }
}

fn Search.begin(edit self, origin: Size) {
  for step in @steps { @is_reached[step.hop.node] = false }
  @steps.clear()
  (@next, @followed) = (0, 0)
  @reach(Hop { node: origin, demand: 0 }, 0)
}

fn Search.advance(edit self, precedence: Precedence, query: Query, share: Size) -> Progress {
  aim = if @direction is :later { query.goal } else { query.start }
  hops_by_node = precedence.hops(@direction)
  var next = @next, followed = @followed, hops_left = share
  while next < @steps.size {
    node = @steps[next].hop.node
    hops = hops_by_node[node]
    var end = hops.size
    if end - followed > hops_left {
      if followed == 0
          and precedence.shortcut(node, @direction, aim) is some(hop)
          and hop.demand <= query.last_demand {
        @reach(hop, next)
        return :arrived
      }

      end = followed + hops_left
    }

    for at in followed..end {
      hop = hops[at]
      if @is_reached[hop.node] or not precedence.is_open(hop.node, query.ceiling) { continue }
      if hop.demand > query.last_demand { break }
      @reach(hop, next)
      if hop.node == aim { return :arrived }
    }

    if end < hops.size and hops[end].demand <= query.last_demand {
      (@next, @followed) = (next, end)
      return :paused
    }

    hops_left -= end - followed
    (next, followed) = (next + 1, 0)
  }

  (@next, @followed) = (next, followed)
  :ran_out
}

inline fn Search.reach(edit self, hop: Hop, previous: Size) {
  @is_reached[hop.node] = true
  @steps.push(Step { hop, previous })
}

// The edges between where the search set out and its last step, from the earliest to the latest.
fn Search.chain(self) -> List<Edge> {
  var at = @steps.size - 1, edges = List<Edge>()
  while at > 0 {
    step = @steps[at]
    edges.push(edge_of(@steps[step.previous].hop.node, @direction, step.hop))
    at = step.previous
  }

  if @direction is :later { edges.reverse() }
  edges
}
