// Narrows down which nodes a search for a cycle has to go through.
//
// Each node has a level, and no edge leads down. So an edge that leads up can't close a cycle, and
// any other needs only a search of the nodes that are low enough to lead back, which are called
// open. If that finds no chain, those nodes are raised. With m edges, levels stay near the square
// root of m, which limits how often a node is searched in vain. This is Bender, Fineman, Gilbert
// and Tarjan's method, from "A New Approach to Incremental Cycle Detection and Related Problems".

part proofs/levels

import ./paths { Edge, start_of }
import ./precedence { Hop, Precedence }

// A look back may follow one edge for every so many levels.
const levels_per_edge = 16

pub type Levels {
  pub readonly by_node: List<Size>,

  // The last search that saw each node by looking back from its goal. So a search needn't clear
  // what the last one left.
  last_look: List<Size>,
  pub readonly search_count: Size = 0,
}
  claim @last_look.size == @by_node.size
  claim every level in @by_node { level <= @search_count }
  claim every search in @last_look { search <= @search_count }

pub fn Levels.new(node_count: Size) -> Levels {
  claim result.by_node.size == node_count and result.search_count == 0

  Levels { by_node: List.filled(node_count, 0), last_look: List.filled(node_count, 0) }
}

// Begins a search, by narrowing down which nodes could be on the way to its goal, and returns its
// ceiling. That's the goal's own level if it can soon mark all the nodes there that lead to the
// goal, and otherwise the one above.
pub fn Levels.look_back(edit self, precedence: Precedence, start: Size, goal: Size) -> Size {
  proved require @fit(precedence) and start < @by_node.size and goal < @by_node.size
  proved require @search_count < Size.largest()

  claim never panics
  claim @by_node == old @by_node and @search_count == old @search_count + 1
  claim @by_node[goal] <= result <= @by_node[goal] + 1 and result <= @search_count
  claim @is_open(goal, result) and @is_fenced(precedence, result)

  @search_count += 1
  level = @by_node[goal]
  if @by_node[start] > level { return level + 1 }

  @last_look[goal] = @search_count
  var seen: List<Size> = [goal], next: Size = 0, edges_left = level / levels_per_edge
  while next < seen.size {
    decreases edges_left + seen.size - next

    // The seen nodes are a queue, and those before `next` have been looked behind.
    invariant @has_looked_behind(precedence, seen, next, level)

    node = seen[next]
    for at, hop in precedence.incoming[node] {
      invariant @has_looked_behind(precedence, seen, next, level)
      invariant @has_marked(precedence.incoming[node][..at], level)

      if edges_left == 0 { return level + 1 }
      edges_left -= 1
      if @by_node[hop.node] == level and @last_look[hop.node] != @search_count {
        @last_look[hop.node] = @search_count
        seen.push(hop.node)
      }
    }

    next += 1
  }

  level
}

// Whether the latest look back leaves it open that this node leads to the goal.
pub fn Levels.is_open(self, node: Size, ceiling: Size) -> Bool {
  proved require node < @by_node.size

  @by_node[node] < ceiling or @last_look[node] == @search_count
}

// Puts the nodes that a search went through in vain on its ceiling.
pub fn Levels.raise(edit self, nodes: [Size], ceiling: Size) {
  proved require ceiling <= @search_count and every node in nodes { node < @by_node.size }

  claim never panics
  claim @by_node.size == old @by_node.size and @search_count == old @search_count
  claim every node, level in @by_node {
    level == if nodes.has(node) { ceiling } else { (old @by_node)[node] }
  }

  for node in nodes { @by_node[node] = ceiling }
}

// Each node has a level, and no edge leads down.
pub spec fn Levels.fit(self, precedence: Precedence) -> Bool {
  @by_node.size == precedence.outgoing.size and every node, hops in precedence.outgoing {
    every hop in hops { @by_node[node] <= @by_node[hop.node] }
  }
}

// No open node is above the ceiling, and only an open node leads to one.
pub spec fn Levels.is_fenced(self, precedence: Precedence, ceiling: Size) -> Bool {
  @by_node.size == precedence.outgoing.size
    and (every node, level in @by_node {
      if @is_open(node, ceiling) { level <= ceiling }
    })
    and every node, hops in precedence.outgoing {
      every hop in hops {
        if @is_open(hop.node, ceiling) { @is_open(node, ceiling) }
      }
    }
}

// These nodes are open, and lead to no other that is.
pub spec fn Levels.has_run_out(self, precedence: Precedence, nodes: [Size], ceiling: Size) -> Bool {
  @by_node.size == precedence.outgoing.size and every node in nodes {
    node < @by_node.size and @is_open(node, ceiling) and every hop in precedence.outgoing[node] {
      if @is_open(hop.node, ceiling) { nodes.has(hop.node) }
    }
  }
}
