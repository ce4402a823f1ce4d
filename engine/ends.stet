// Moves a node as near to the front or the back as the accepted edges allow.

part proofs/ends

import ./ledger { Ledger }
import ./paths {
  Direction, Edge, Route, finish_of, is_blocked, is_closed, is_part_of, is_path, start_of,
}
import ./terms/orders { puts_before }
import ./tree { Tree, holders_nest, within_is_transitive }
import ./walker { has_route, has_walked }

// Asks that `node` be as far in this direction as it can be within `group`, or within the whole
// order if that's none.
pub data End { node: Size, group: Size?, direction: Direction }

// Whether the node is inside the group, at any depth.
pub fn End.is_held(self, tree: Tree) -> Bool {
  proved require @node < tree.parents.size

  claim never panics
  claim result == @moves(tree, @node)

  group = @group else return true
  group != @node and tree.holds(group, @node)
}

// What one call of `move` can hand on to the next. No node is marked between calls.
pub type Mover { families: List<List<Size>>, is_marked: List<Bool> }

pub fn Mover.new(tree: Tree) -> Mover {
  claim never panics
  claim result.is_ready(tree)

  var families = List<List<Size>>.filled(tree.node_count() + 1, [])
  for node in 0..tree.node_count() {
    invariant are_families(tree, families, node)

    families[family_of(tree, node)].push(node)
  }

  Mover { families, is_marked: List.filled(tree.node_count(), false) }
}

// A family is a group's direct members, and has that group's number. The outermost nodes are the
// last family.
fn family_of(tree: Tree, node: Size) -> Size { tree.parents[node] else tree.node_count() }

// Has the node, and each group around it inside the named one, pass all the siblings that it can.
// If any can't be passed, it returns one of the edges that are in the way.
pub fn Mover.move(edit self, tree: Tree, end: End, turn: Size, edit accepted: Ledger) -> Edge? {
  proved require @is_ready(tree) and end.moves(tree, end.node) and accepted.suits(tree, turn)
  proved require every edge in accepted.edges { edge.turn < turn }

  claim never panics
  claim @is_ready(tree) and accepted.suits(tree, turn)
  claim has_moved(tree, end, turn, -1, old accepted.edges, accepted.edges, result)

  var node = end.node, obstacle: Edge? = none
  loop {
    decreases tree.depths[node]

    // The levels inside this one are done, and the rest are untouched.
    invariant has_moved(
      tree,
      end,
      turn,
      tree.depths[node],
      old accepted.edges,
      accepted.edges,
      obstacle,
    )

    spec so_far = accepted.edges
    found = @pass_siblings(tree, node, end.direction, turn, edit accepted)
    proof one_more_level(
      tree,
      end,
      turn,
      node,
      old accepted.edges,
      so_far,
      accepted.edges,
      obstacle,
      found,
    )
    proof next_level(tree, end, node)
    obstacle = obstacle else found
    if tree.parents[node] == end.group { return obstacle }
    node = tree.parents[node] else panic("the named group holds the node")
  }
}

fn Mover.pass_siblings(
  edit self,
  tree: Tree,
  node: Size,
  direction: Direction,
  turn: Size,
  edit accepted: Ledger,
) -> Edge? {
  proved require @is_ready(tree) and node < tree.parents.size and accepted.suits(tree, turn)
  proved require is_untouched(tree, node, turn, accepted.edges)

  claim never panics
  claim @is_ready(tree) and accepted.suits(tree, turn)
  claim has_passed(tree, node, direction, turn, old accepted.edges, accepted.edges, result)

  obstacle = accepted.precedence.first_edge(node, direction)

  // One walk finds all the siblings that can't be passed, which saves a search for each.
  marked = accepted.walk(node, direction, edit @is_marked)
  spec family = @families[family_of(tree, node)]
  spec marks = @is_marked
  proof marked_are_in_the_way(tree, node, direction, turn, accepted, marked, marks)
  for at, sibling in @families[family_of(tree, node)] {
    invariant accepted.suits(tree, turn) and is_closed(accepted.edges, direction, marks)
    invariant has_gained(tree, node, direction, turn, old accepted.edges, accepted.edges)
    invariant every done in 0..at {
      marks[family[done]] or accepted.edges.has(edge_past(node, family[done], direction, turn))
    }

    if @is_marked[sibling] { continue }
    chain = accepted.accept_or_find_chain(edge_past(node, sibling, direction, turn))
    if chain is some(edges) {
      proof path_stays_marked(edges, direction, marks, edges.size - 1)
      panic("only a marked sibling has a chain")
    }
  }

  accepted.note_fan(node)
  for at, each in marked {
    invariant every other, mark in @is_marked {
      if mark { marks[other] and not marked[..at].has(other) }
    }

    @is_marked[each] = false
  }

  obstacle
}

fn edge_past(node: Size, sibling: Size, direction: Direction, turn: Size) -> Edge {
  match direction {
    :earlier => Edge { from: node, to: sibling, turn }
    :later => Edge { from: sibling, to: node, turn }
  }
}

// Whether this is the end's node, or a group around it that's inside the named one.
pub spec fn End.moves(self, tree: Tree, node: Int) -> Bool {
  tree.is_within(@node, node)
    and if @group is some(group) { node != group and tree.is_within(node, group) }
}

pub spec fn End.asks_for(self, tree: Tree, from: Int, to: Int) -> Bool {
  tree.are_siblings(from, to) and @moves(tree, if @direction is :earlier { from } else { to })
}

pub spec fn End.is_met(self, tree: Tree, order: [Size]) -> Bool {
  @moves(tree, @node) and every from in 0..tree.parents.size {
    every to in 0..tree.parents.size {
      if @asks_for(tree, from, to) { puts_before(tree, order, from, to) }
    }
  }
}

pub spec fn Mover.is_ready(self, tree: Tree) -> Bool {
  are_families(tree, @families, tree.parents.size)
    and @is_marked.size == tree.parents.size
    and every mark in @is_marked { not mark }
}

// At each level deeper than `depth`, the end has gained just the edges that it asks for and that
// aren't blocked. If any is blocked, there's an obstacle.
pub spec fn has_moved(
  tree: Tree,
  end: End,
  turn: Size,
  depth: Int,
  before: [Edge],
  after: [Edge],
  obstacle: Edge?,
) -> Bool {
  is_part_of(before, after)
    and (every edge in after {
      before.has(edge)
        or (edge.turn == turn
          and end.asks_for(tree, edge.from, edge.to)
          and tree.depths[edge.from] > depth)
    })
    and (every edge: Edge {
      if edge.turn == turn
          and end.asks_for(tree, edge.from, edge.to)
          and tree.depths[edge.from] > depth {
        after.has(edge) or (obstacle is not none and is_blocked(before, edge))
      }
    })
    and if obstacle is some(edge) { before.has(edge) and end.asks_for(tree, edge.to, edge.from) }
}

// The families have the first `count` nodes in them.
spec fn are_families(tree: Tree, families: [List<Size>], count: Int) -> Bool {
  families.size == tree.parents.size + 1
    and (every node, parent in tree.parents {
      if node < count { families[parent else tree.parents.size].has(node) }
    })
    and every number, family in families {
      every node in family {
        node < tree.parents.size and (tree.parents[node] else tree.parents.size) == number
      }
    }
}
