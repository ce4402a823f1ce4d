// Puts the nodes in one order.

part proofs/layout, proofs/sort

import ./paths { Edge, Ranking, has_no_cycle }
import ./terms/orders { keeps_groups_together, lists_every_node }
import ./tree { Tree, holders_nest, within_is_transitive }

// `nodes` is the order, with each group just ahead of its members. `positions` says where each node
// is in it.
pub data Layout { nodes: List<Size>, positions: List<Size> }

// Where the edges leave a choice of sibling, the one with the lowest number goes next.
pub fn lay_out(tree: Tree, edges: [Edge]) -> Layout {
  proved require can_be_sorted(tree, edges)

  claim never panics
  claim result.has_each_node_once(tree)
  claim takes_lowest_first(tree, edges, result.nodes)
  claim keeps_groups_together(tree, result.nodes)
  claim every edge in edges { result.follows(edge) }

  nodes = sort_nodes(tree, edges)
  var positions = List<Size>.filled(tree.node_count(), 0)
  for position, node in nodes {
    invariant every done in 0..position { positions[nodes[done]] == done }

    positions[node] = position
  }

  // This check is proved to pass. It takes linear time, and doesn't rely on the heap's claims.
  layout = Layout { nodes, positions }
  if not layout.is_sound(tree, edges) { panic("the accepted requests allow an order") }
  proof outline_keeps_groups_together(tree, layout)
  layout
}

fn Layout.is_sound(self, tree: Tree, edges: [Edge]) -> Bool {
  proved require every edge in edges {
    edge.from < tree.parents.size and edge.to < tree.parents.size
  }

  claim never panics
  claim result
    == (@has_each_node_once(tree)
      and is_outline(tree, @nodes)
      and every edge in edges { @follows(edge) })

  count = tree.node_count()
  if @nodes.size != count or @positions.size != count { return false }
  for at, node in @nodes {
    invariant is_outline(tree, @nodes[..at])
    invariant every done in 0..at { @nodes[done] < count and @positions[@nodes[done]] == done }

    if node >= count or @positions[node] != at { return false }
    if tree.parents[node] is some(group) and (at == 0 or not tree.holds(group, @nodes[at - 1])) {
      return false
    }
  }

  for node, at in @positions {
    if at >= count or @nodes[at] != node { return false }
  }

  edges.all(edge => @positions[edge.from] < @positions[edge.to])
}

// This is Kahn's topological sort, in which a member also waits for its group.
fn sort_nodes(tree: Tree, edges: [Edge]) -> List<Size> {
  proved require can_be_sorted(tree, edges)

  claim is_sorted(tree, edges, result)

  (followers, first_counts) = waits_of(tree, edges)
  var wait_counts = first_counts, ready = Heap<Size>(), nodes = List<Size>()
  for node, count in wait_counts {
    invariant every each in ready.items() { each < node }
    invariant every each in 0..tree.parents.size {
      ready.items().count_of(each) == Int(each < node and wait_counts[each] == 0)
    }

    invariant is_heap(ready.items(), (a, b) => goes_first(tree, a, b))

    if count == 0 { ready.push(node, (a, b) => goes_first(tree, a, b)) }
  }

  // Where each node has been placed, and the followers that are still waiting for it.
  spec var places = List.filled(tree.parents.size, Int(tree.parents.size))
  spec var waiting = followers
  while ready.pop((a, b) => goes_first(tree, a, b)) is some(node) {
    decreases tree.parents.size - nodes.size
    invariant is_begun(tree, edges, nodes, places)
    invariant are_waiting(followers, places, waiting)
    invariant counts_waits(waiting, [], wait_counts)
    invariant holds_the_ready(ready.items(), places, wait_counts)
    invariant is_heap(ready.items(), (a, b) => goes_first(tree, a, b))

    proof free_nodes_wait_for_none(tree, edges, followers, places, waiting, wait_counts)
    proof can_place(tree, edges, nodes, places, node)
    spec places[node] = nodes.size
    spec waiting[node] = []
    nodes.push(node)
    for at, follower in followers[node] {
      invariant counts_waits(waiting, followers[node][at..], wait_counts)
      invariant holds_the_ready(ready.items(), places, wait_counts)
      invariant is_heap(ready.items(), (a, b) => goes_first(tree, a, b))

      proof follower_is_waiting(waiting, followers[node], at, wait_counts)
      prove not is_placed(places, follower) and ready.items().count_of(follower) == 0
      proof heap_order_is_valid(tree, ready.items() + [follower])
      wait_counts[follower] -= 1
      if wait_counts[follower] == 0 { ready.push(follower, (a, b) => goes_first(tree, a, b)) }
    }
  }

  proof free_nodes_wait_for_none(tree, edges, followers, places, waiting, wait_counts)
  proof none_is_left(tree, edges, nodes, places)
  nodes
}

// For each node: those that wait for it, and the number of times that it waits for another.
fn waits_of(tree: Tree, edges: [Edge]) -> (List<List<Size>>, List<Int>) {
  proved require can_be_sorted(tree, edges)

  claim lists_followers(tree, edges, tree.parents.size, result.0)
    and counts_waits(result.0, [], result.1)

  var followers = List<List<Size>>.filled(tree.node_count(), [])
  var wait_counts = List.filled(tree.node_count(), 0)
  for at, edge in edges {
    invariant lists_followers(tree, edges[..at], 0, followers)
      and counts_waits(followers, [], wait_counts)

    followers[edge.from].push(edge.to)
    wait_counts[edge.to] += 1
  }

  for node, parent in tree.parents {
    invariant lists_followers(tree, edges, node, followers)
      and counts_waits(followers, [], wait_counts)

    if parent is some(group) {
      followers[group].push(node)
      wait_counts[node] += 1
    }
  }

  (followers, wait_counts)
}

// The deeper node goes first, so that a group that has been started is finished before anything
// outside it is placed.
fn goes_first(tree: Tree, a: Size, b: Size) -> Bool { (-tree.depths[a], a) < (-tree.depths[b], b) }

pub spec fn can_be_sorted(tree: Tree, edges: [Edge]) -> Bool {
  (every edge in edges { tree.are_siblings(edge.from, edge.to) })
    and has_no_cycle(tree.parents.size, edges)
}

// A node only goes ahead of a lower sibling if that one is still waiting for an edge.
pub spec fn takes_lowest_first(tree: Tree, edges: [Edge], nodes: [Size]) -> Bool {
  every j in 0..nodes.size {
    every i in 0..j {
      if tree.are_siblings(nodes[i], nodes[j]) and nodes[j] < nodes[i] {
        any edge in edges {
          edge.to == nodes[j] and any k in i..j { nodes[k] == edge.from }
        }
      }
    }
  }
}

pub spec fn Layout.has_each_node_once(self, tree: Tree) -> Bool {
  count = tree.parents.size
  @nodes.size == count
    and @positions.size == count
    and (every at, node in @nodes { node < count and @positions[node] == at })
    and every node, at in @positions { at < count and @nodes[at] == node }
}

pub spec fn Layout.follows(self, edge: Edge) -> Bool {
  edge.from < @positions.size
    and edge.to < @positions.size
    and @positions[edge.from] < @positions[edge.to]
}
