// Moves a node as near to the front or the back as the accepted edges allow.

import ./ledger { Ledger }
import ./precedence { Direction, Edge }
import ./rules { puts_before }
import ./tree { Tree }

// Asks that `node` be as far in this direction as it can be within `group`, or within the whole
// order if that's none.
pub data End { node: Size, group: Size?, direction: Direction }

// Whether the node is inside the group, at any depth.
pub fn End.is_held(self, tree: Tree) -> Bool {
  group = @group else return true
  group != @node and tree.holds(group, @node)
}

// What one call of `move` can hand on to the next. No node is marked between calls.
pub type Mover { families: List<List<Size>>, is_marked: List<Bool> }

pub fn Mover.new(tree: Tree) -> Mover {
  var families = List<List<Size>>.filled(tree.node_count() + 1, [])
  for node in 0..tree.node_count() { families[family_of(tree, node)].push(node) }
  Mover { families, is_marked: List.filled(tree.node_count(), false) }
}

// A family is a group's direct members, and has that group's number. The outermost nodes are the
// last family.
fn family_of(tree: Tree, node: Size) -> Size { tree.parents[node] else tree.node_count() }

// Has the node, and each group around it inside the named one, pass all the siblings that it can.
// If any can't be passed, it returns one of the edges that are in the way.
pub fn Mover.move(edit self, tree: Tree, end: End, demand: Size, edit accepted: Ledger) -> Edge? {
  var node = end.node, obstacle: Edge? = none
  loop {
    found = @pass_siblings(tree, node, end.direction, demand, edit accepted)
    obstacle = obstacle else found
    if tree.parents[node] == end.group { return obstacle }
    node = tree.parents[node] else panic("the named group holds the node")
  }
}

fn Mover.pass_siblings(
  edit self,
  tree: Tree,
  node: Size,
  direction: Direction,
  demand: Size,
  edit accepted: Ledger,
) -> Edge? {
  obstacle = accepted.precedence.first_edge(node, direction)

  // One walk finds all the siblings that can't be passed, which saves a search for each.
  marked = accepted.precedence.walk(node, direction, edit @is_marked)
  for sibling in @families[family_of(tree, node)] {
    if @is_marked[sibling] { continue }
    chain = accepted.accept_or_find_chain(edge_past(node, sibling, direction, demand))
    if chain is not none { panic("only a marked sibling has a chain") }
  }

  for each in marked { @is_marked[each] = false }
  obstacle
}

fn edge_past(node: Size, sibling: Size, direction: Direction, demand: Size) -> Edge {
  match direction {
    :earlier => Edge { from: node, to: sibling, demand }
    :later => Edge { from: sibling, to: node, demand }
  }
}

// Whether this is the end's node, or a group around it that's inside the named one.
pub spec fn End.moves(self, tree: Tree, node: Int) -> Bool {
  tree.is_within(@node, node)
    and if @group is some(group) { node != group and tree.is_within(node, group) }
}

pub spec fn End.asks_for(self, tree: Tree, from: Int, to: Int) -> Bool {
  tree.are_siblings(from, to) and @moves(tree, if @direction is :earlier { from } else { to })
}

pub spec fn End.is_met(self, tree: Tree, order: [Size]) -> Bool {
  @moves(tree, @node) and every from in 0..tree.parents.size {
    every to in 0..tree.parents.size {
      if @asks_for(tree, from, to) { puts_before(tree, order, from, to) }
    }
  }
}
