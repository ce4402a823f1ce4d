// Lets a search skip through the edges of a node that went first or last.
//
// Such a node gains an edge for every sibling in one turn, and those edges are called a fan. Each
// drop against it would go through them all. They're in the order of the siblings, so they can be
// bisected instead.

import ./paths { Direction }
import ./precedence { Hop, Precedence }

// For each node and direction, the turn of its latest fan.
pub type Fans { pub readonly turns: List<[Size?; 2]> }

pub fn Fans.new(node_count: Size) -> Fans { Fans { turns: List.filled(node_count, [none, none]) } }

// Notes the node's latest edges as a fan, if there are several of one turn.
pub fn Fans.note(edit self, precedence: Precedence, node: Size) {
  proved require node < precedence.outgoing.size and @turns.size == precedence.outgoing.size

  claim never panics
  claim @turns.size == old @turns.size

  for direction in Direction.all {
    [one, other] = precedence.hops(direction)[node].last_items(2) else continue
    if one.turn == other.turn { @turns[node][Int(direction)] = one.turn }
  }
}

// The edge to `other` in the node's latest fan. If this misses one, a search still finds it.
pub fn Fans.shortcut(
  self,
  precedence: Precedence,
  node: Size,
  direction: Direction,
  other: Size,
) -> Hop? {
  proved require node < precedence.outgoing.size and @turns.size == precedence.outgoing.size

  claim never panics
  claim if result is some(hop) {
    precedence.hops(direction)[node].has(hop) and hop.node == other
  }

  turn = try @turns[node][Int(direction)]
  hops = precedence.hops(direction)[node]
  found = try hops.get(hops.partition_point(hop => (hop.turn, hop.node) < (turn, other)))
  if found.node == other { found } else { none }
}
