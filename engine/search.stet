// Finds a shortest chain of accepted edges from one node to another.
//
// A node can have an edge to each of its siblings, and a search that meets one goes through them
// all. The same chain is often quick to find from its other end. So one search sets out from each
// end, and they alternate until either of them arrives.
//
// Of two chains that are equally short, it's the first to be found that's reported. So that choice
// depends on the shares below, on which nodes are open and on the fans. Nothing else in the answer
// does.

part proofs/search

import ./fans { Fans }
import ./levels { Levels }
import ./paths { Direction, Edge, is_path }
import ./precedence { Hop, Precedence, edge_of }

// How many edges each search may follow at a time. The backward one gets few, so that it adds
// little where it's no help.
const forward_share = 256
const backward_share = 16

// Asks for a chain from `start` to `goal`, through the nodes that are open under the ceiling. The
// edges of turns after `last_turn` don't count.
pub data Query { start: Size, goal: Size, last_turn: Size, levels: read Levels, ceiling: Size }

// If there's no chain, the outcome has all the open nodes that the start leads to.
pub type Outcome = found(List<Edge>) | cut_off(List<Size>)

// It's kept from one query to the next, so that a short search is quick however many nodes there
// are.
pub type Finder { forward: Search, backward: Search, pub fans: Fans }

// A breadth-first search, which can be paused. Its steps are its queue, and the first is where it
// set out. It has followed all the edges of those before `next`, and `followed` of that one's.
type Search {
  direction: Direction,
  is_reached: List<Bool>,
  steps: List<Step> = [],
  next: Size = 0,
  followed: Size = 0,

  // For each node that's been reached: the position of its step, and how far it is from the first.
  places: ProofOnly<List<Int>>,
  distances: ProofOnly<List<Int>>,
}
  claim @places.size == @is_reached.size and @distances.size == @is_reached.size
  claim @steps.size + @is_reached.count(mark => not mark) <= @is_reached.size
  claim has_just(@steps, @is_reached, @places)

// `previous` is the position of the step that this one set out from.
data Step { hop: Hop, previous: Size }

type Progress = arrived | ran_out | paused

fn Query.is_open(self, node: Size) -> Bool {
  proved require node < @levels.by_node.size

  @levels.is_open(node, @ceiling)
}

pub fn Finder.new(node_count: Size) -> Finder {
  claim result.fits(node_count)

  Finder {
    forward: Search.new(node_count, :later),
    backward: Search.new(node_count, :earlier),
    fans: Fans.new(node_count),
  }
}

pub fn Finder.find(edit self, precedence: Precedence, query: Query) -> Outcome {
  proved require @fits(precedence.outgoing.size) and query.is_about(precedence)
  proved require query.is_open(query.start)

  claim never panics
  claim @fits(precedence.outgoing.size)
  claim if result is :found(chain) { query.is_answered_by(precedence, chain) }
  claim every other: List<Edge> {
    if query.allows(precedence, other) { result is :found(chain) and chain.size <= other.size }
  }

  claim if result is :cut_off(nodes) and query.counts_all(precedence) {
    nodes.has(query.start)
      and not nodes.has(query.goal)
      and query.levels.has_run_out(precedence, nodes, query.ceiling)
  }

  @forward.begin(query.start)
  @backward.begin(query.goal)
  loop {
    decreases (precedence.outgoing.size - @forward.next, Size.largest() - @forward.followed)

    // Each search is right on its own, and takes up where it paused.
    invariant @forward.is_under_way(precedence, query, @forward.next, @forward.followed)
      and @backward.is_under_way(precedence, query, @backward.next, @backward.followed)

    match @forward.advance(precedence, @fans, query, forward_share) {
      :arrived => {
        chain = @forward.chain()
        return :found(chain)
      }
      :ran_out => {
        proof unreached_is_further(@forward, precedence, query, @forward.next, @forward.followed)
        return :cut_off(@forward.steps.map(step => step.hop.node))
      }
      :paused => {}
    }

    if @backward.advance(precedence, @fans, query, backward_share) is :arrived {
      chain = @backward.chain()
      return :found(chain)
    }
  }
}

fn Search.new(node_count: Size, direction: Direction) -> Search {
  Search {
    direction,
    is_reached: List.filled(node_count, false),
    places: proof_only(range_list(0, node_count)),
    distances: proof_only(range_list(0, node_count)),
  }
}

fn Search.begin(edit self, origin: Size) {
  proved require origin < @is_reached.size

  claim never panics
  claim @direction == old @direction and @is_reached.size == old @is_reached.size
  claim @steps.size == 1 and @steps[0].hop.node == origin and @distances[origin] == 0
  claim @next == 0 and @followed == 0

  for at, step in @steps {
    invariant every node, mark in @is_reached {
      if mark { (old @is_reached)[node] and @places[node] >= at }
    }

    @is_reached[step.hop.node] = false
  }

  @steps.clear()
  (@next, @followed) = (0, 0)
  @reach(Hop { node: origin, turn: 0 }, 0)
}

// Follows up to `share` more edges.
fn Search.advance(
  edit self,
  precedence: Precedence,
  fans: Fans,
  query: Query,
  share: Size,
) -> Progress {
  proved require @is_under_way(precedence, query, @next, @followed) and 0 < share <= forward_share
  proved require fans.turns.size == precedence.outgoing.size

  claim never panics
  claim @direction == old @direction and @is_reached.size == old @is_reached.size
  claim if result is :arrived {
    @has_arrived(precedence, query)
  } else {
    @is_under_way(precedence, query, @next, @followed)
  }

  claim if result is :ran_out { @next == @steps.size }
  claim if result is :paused { (@next, @followed) > (old @next, old @followed) }

  aim = if @direction is :later { query.goal } else { query.start }
  hops_by_node = precedence.hops(@direction)
  var next = @next, followed = @followed, hops_left = share
  while next < @steps.size {
    decreases @is_reached.size - next
    invariant @direction == old @direction and @is_reached.size == old @is_reached.size
    invariant @is_under_way(precedence, query, next, followed) and hops_left <= share
    invariant next > old @next
      or (next == old @next and followed == old @followed and hops_left == share)

    proof unreached_is_further(self, precedence, query, next, followed)
    node = @steps[next].hop.node
    hops = hops_by_node[node]
    var end = hops.size
    if end - followed > hops_left {
      if followed == 0
          and fans.shortcut(precedence, node, @direction, aim) is some(hop)
          and hop.turn <= query.last_turn {
        @reach(hop, next)
        return :arrived
      }

      end = followed + hops_left
    }

    for at in followed..end {
      invariant @direction == old @direction and @is_reached.size == old @is_reached.size
      invariant next < @steps.size and @steps[next].hop.node == node
      invariant @is_under_way(precedence, query, next, at)
      invariant @is_nearer(precedence, query, node)

      hop = hops[at]
      if @is_reached[hop.node] or not query.is_open(hop.node) { continue }
      if hop.turn > query.last_turn { break }
      @reach(hop, next)
      if hop.node == aim { return :arrived }
    }

    if end < hops.size and hops[end].turn <= query.last_turn {
      (@next, @followed) = (next, end)
      return :paused
    }

    hops_left -= end - followed
    (next, followed) = (next + 1, 0)
  }

  (@next, @followed) = (next, followed)
  :ran_out
}

inline fn Search.reach(edit self, hop: Hop, previous: Size) {
  proved require hop.node < @is_reached.size and not @is_reached[hop.node]
  proved require @steps.is_empty()
    or (previous < @steps.size and @distance_at(previous) <= previous)

  spec distance = if @steps.is_empty() { 0 } else { @distance_at(previous) + 1 }
  @distances = proof_only(with_item(@distances, hop.node, distance))
  @places = proof_only(with_item(@places, hop.node, @steps.size))
  @is_reached[hop.node] = true
  @steps.push(Step { hop, previous })
}

// The edges between where the search set out and its last step, from the earliest to the latest.
fn Search.chain(self) -> List<Edge> {
  proved require @steps.size > 1 and @counts_steps()

  claim never panics
  claim @is_trail(result)

  var at = @steps.size - 1, edges = List<Edge>()
  while at > 0 {
    decreases at
    invariant 0 <= at < @steps.size and @leads_back(edges, at)

    step = @steps[at]
    edges.push(edge_of(@steps[step.previous].hop.node, @direction, step.hop))
    at = step.previous
  }

  if @direction is :later { edges.reverse() }
  edges
}

pub spec fn Finder.fits(self, node_count: Int) -> Bool {
  @forward.direction is :later
    and @backward.direction is :earlier
    and @forward.is_reached.size == node_count
    and @backward.is_reached.size == node_count
    and @fans.turns.size == node_count
}

pub spec fn Query.is_about(self, precedence: Precedence) -> Bool {
  @levels.by_node.size == precedence.outgoing.size
    and @start < precedence.outgoing.size
    and @goal < precedence.outgoing.size
    and @start != @goal
}

pub spec fn Query.counts_all(self, precedence: Precedence) -> Bool {
  every hops in precedence.outgoing {
    every hop in hops { hop.turn <= @last_turn }
  }
}

pub spec fn Query.is_answered_by(self, precedence: Precedence, path: [Edge]) -> Bool {
  precedence.has_path(path, @start, @goal) and every edge in path { edge.turn <= @last_turn }
}

// The path is an answer that keeps to the open nodes.
pub spec fn Query.allows(self, precedence: Precedence, path: [Edge]) -> Bool {
  @is_answered_by(precedence, path) and every edge in path {
    max(edge.from, edge.to) < @levels.by_node.size and @is_open(edge.from) and @is_open(edge.to)
  }
}
