// Finds all the nodes that the accepted edges put on one side of a node.

part proofs/walker

import ./paths { Direction, Edge, Route }
import ./precedence { Hop, Precedence, edge_of }

// How many edges count as many. This only affects the speed.
const many_hops = 128

// For each node with many incoming edges that a walk has passed, just the nodes that they came
// from. Each of many firsts reads most of these, and that takes as long as their bytes take to
// load. Reading whole edges made 3,500 firsts take half as long again.
pub type Walker { predecessors: List<List<Size>> }

pub fn Walker.new(node_count: Size) -> Walker {
  Walker { predecessors: List.filled(node_count, []) }
}

// Marks and returns `start`, and every node that a path puts on that side of it. The caller clears
// the marks and keeps the list, so that a short walk is quick however many nodes there are.
pub fn Walker.walk(
  edit self,
  precedence: Precedence,
  start: Size,
  direction: Direction,
  edit is_marked: List<Bool>,
) -> List<Size> {
  proved require @fits(precedence)
  proved require start < precedence.outgoing.size and is_marked.size == precedence.outgoing.size
  proved require every mark in is_marked { not mark }

  claim never panics
  claim @fits(precedence)
  claim has_walked(precedence, start, direction, result, result.size, is_marked)

  is_marked[start] = true
  var seen: List<Size> = [start], next: Size = 0
  while next < seen.size {
    decreases precedence.outgoing.size - next
    invariant seen.size + is_marked.count(mark => not mark) <= precedence.outgoing.size
    invariant has_walked(precedence, start, direction, seen, next, is_marked)

    current = seen[next]
    hops = precedence.hops(direction)[current]
    has_many = direction is :earlier and hops.size > many_hops
    if has_many { @catch_up(precedence, current) }
    predecessors = @predecessors[current]
    for at in 0..hops.size {
      invariant has_walked(precedence, start, direction, seen, next, is_marked)
      invariant every done in 0..at { is_marked[hops[done].node] }

      node = if has_many { predecessors[at] } else { hops[at].node }
      if is_marked[node] { continue }
      proof neighbor_is_reached(precedence, start, direction, edge_of(current, direction, hops[at]))
      is_marked[node] = true
      seen.push(node)
    }

    next += 1
  }

  seen
}

// Edges are only ever added, so all that's missing is those that came since the last walk.
fn Walker.catch_up(edit self, precedence: Precedence, node: Size) {
  proved require @fits(precedence) and node < precedence.incoming.size

  claim never panics
  claim @fits(precedence) and @predecessors[node].size == precedence.incoming[node].size

  missing = precedence.incoming[node][@predecessors[node].size..]
  @predecessors[node].append(missing.map(hop => hop.node))
}

pub spec fn Walker.fits(self, precedence: Precedence) -> Bool {
  @predecessors.size == precedence.incoming.size
    and every node, known in @predecessors { begins(known, precedence.incoming[node]) }
}

// The nodes are those of the first so many hops.
spec fn begins(nodes: [Size], hops: [Hop]) -> Bool {
  nodes.size <= hops.size and every at, node in nodes { node == hops[at].node }
}

// The route puts `node` on that side of `start`.
pub spec fn has_route(
  precedence: Precedence,
  route: Route,
  start: Int,
  direction: Direction,
  node: Int,
) -> Bool {
  if direction is :earlier {
    precedence.has_path(route.edges, node, start)
  } else {
    precedence.has_path(route.edges, start, node)
  }
}

pub spec fn reaches(precedence: Precedence, start: Int, direction: Direction, node: Int) -> Bool {
  any route: Route { has_route(precedence, route, start, direction, node) }
}

// The marked nodes are those that have been seen, and the start reaches them. Every edge from the
// first `count` of them has been followed.
pub spec fn has_walked(
  precedence: Precedence,
  start: Size,
  direction: Direction,
  seen: [Size],
  count: Int,
  is_marked: [Bool],
) -> Bool {
  is_marked.size == precedence.outgoing.size
    and start < is_marked.size
    and is_marked[start]
    and (every node, mark in is_marked {
      if mark { seen.has(node) }
    })
    and (every node in seen {
      node < is_marked.size
        and is_marked[node]
        and (node == start or reaches(precedence, start, direction, node))
    })
    and every at, node in seen {
      every edge: Edge {
        if at < count and precedence.has(edge) and edge.near_end(direction) == node {
          is_marked[edge.far_end(direction)]
        }
      }
    }
}
