// How items and groups nest. Both are nodes here, numbered from 0.

part proofs/tree

import ./holders { Holders }

// A node's parent is the group that it's directly in. Nodes with no parent are siblings too.
pub type Tree { pub readonly parents: List<Size?>, pub readonly depths: List<Size> }
  claim @depths.size == @parents.size
  claim every node in 0..@parents.size { has_right_depth(@parents, @depths, node) }

// Each of these nodes is said to be inside the next, and the last inside the first.
pub data NestingLoop { nodes: List<Size> }

type Visit = unseen | on_path | done

// Each node's deepest holder becomes its parent. `find_stray` tells whether that puts it within the
// others.
pub fn Tree.of(holders: Holders) -> Tree fails NestingLoop {
  claim never panics
  claim if succeeds { result.takes_deepest(holders) }
  claim if fails found { is_loop(holders, found.nodes) }

  count = holders.primaries.size
  var parents = List<Size?>.filled(count, none), depths = List<Size>.filled(count, 0)
  var visits = List.filled(count, Visit.unseen), path = List<Size>()

  // How many of each node's holders are known to be done.
  var done_counts = List<Size>.filled(count, 0)
  for start in 0..count {
    invariant path.is_empty() and is_climb(holders, visits, path)
    invariant has_climbed(holders, parents, depths, visits, done_counts)
    invariant every earlier in 0..start { visits[earlier] is :done }

    if visits[start] is :done { continue }
    visits[start] = :on_path
    path.push(start)

    // Climbs to nodes whose depths are known, and fills in the depths on the way back.
    while path.last() is some(node) {
      decreases 2 * visits.count(visit => visit is :unseen) + path.size
      invariant is_climb(holders, visits, path)
      invariant has_climbed(holders, parents, depths, visits, done_counts)
      invariant every earlier in 0..start { visits[earlier] is :done }
      invariant visits[start] is not :unseen

      while holders.get(node, done_counts[node]) is some(group) and visits[group] is :done {
        decreases holders.of(node).size - done_counts[node]
        invariant has_climbed(holders, parents, depths, visits, done_counts)

        done_counts[node] += 1
        if depths[group] >= depths[node] {
          parents[node] = group
          depths[node] = depths[group] + 1
        }
      }

      if holders.get(node, done_counts[node]) is some(group) {
        if visits[group] is :on_path {
          fail NestingLoop { nodes: path[(path.find(group) else panic("it's on the path"))..] }
        }

        visits[group] = :on_path
        path.push(group)
      } else {
        visits[node] = :done
        _ = path.pop()
      }
    }
  }

  Tree { parents, depths }
}

// Finds a node that isn't within all of its holders. It takes an outermost one, since what's inside
// a stray can be a stray for that reason alone.
pub fn Tree.find_stray(self, holders: Holders) -> Size? {
  proved require @takes_deepest(holders)

  claim never panics
  claim if result is some(found) { found < @parents.size and @is_stray(holders, found) }
  claim every node in 0..@parents.size {
    if @is_stray(holders, node) { result is some(found) and @depths[found] <= @depths[node] }
  }

  var stray: Size? = none
  for node, _ in holders.others {
    invariant every done in 0..@parents.size {
      if @is_stray(holders, done) and not _rest.has(done) {
        stray is some(found) and @depths[found] <= @depths[done]
      }
    }

    if stray is some(found) and @depths[found] <= @depths[node] { continue }
    if @missed_holder(holders, node) is not none { stray = node }
  }

  stray
}

// The first of the node's holders that it isn't within.
pub fn Tree.missed_holder(self, holders: Holders, node: Size) -> Size? {
  proved require node < @parents.size and @parents.size == holders.primaries.size

  claim never panics
  claim match result {
    some(group) => holders.has(node, group) and not @is_within(node, group)
    none => not @is_stray(holders, node)
  }

  primary = try holders.primaries[node]
  if not @holds(primary, node) { return primary }
  (try holders.others.get(node)).first_where(group => not @holds(group, node))
}

pub fn Tree.node_count(self) -> Size { @parents.size }

// Whether `node` is `group`, or is inside it at any depth.
pub fn Tree.holds(self, group: Size, node: Size) -> Bool {
  require node < @node_count()

  claim result == @is_within(node, group)

  var outer = node
  while outer != group {
    decreases @depths[outer]

    outer = @parents[outer] else return false
  }

  true
}

// Returns the two siblings that hold `first` and `second`, or are them. Groups stay together, so
// one node comes before another exactly when its sibling does. There are no such siblings if one
// node is within the other.
pub fn Tree.lift(self, first: Size, second: Size) -> (Size, Size)? {
  require first < @node_count() and second < @node_count()

  claim match result {
    some((left, right)) => @lifts_to(first, second, left, right)
    none => @is_within(first, second) or @is_within(second, first)
  }

  var left = first, right = second
  while @parents[left] != @parents[right] {
    decreases @depths[left] + @depths[right]
    invariant @is_within(first, left) and @is_within(second, right)

    // Neither side climbs past the other, so they can only meet where one of them started.
    invariant right == second
      or (@depths[right] >= @depths[left] and (left == first or left != right))
    invariant left == first or (@depths[left] + 1 >= @depths[right] and @parents[right] != left)

    if @depths[left] >= @depths[right] {
      proof within_is_transitive(self, first, left, @parents[left] else 0)
      left = @parent(left)
    } else {
      // The same goes for the other side.
      proof within_is_transitive(self, second, right, @parents[right] else 0)
      right = @parent(right)
    }
  }

  if left == right { none } else { (left, right) }
}

fn Tree.parent(self, node: Size) -> Size {
  @parents[node] else panic("the deeper of two nodes that aren't siblings is in a group")
}

// Whether `inner` is `outer`, or is inside it at any depth.
pub spec fn Tree.is_within(self, inner: Int, outer: Int) -> Bool {
  decreases if 0 <= inner < @depths.size { @depths[inner] } else { 0 }

  claim if result { 0 <= inner < @parents.size and 0 <= outer < @parents.size }
  claim if result { inner == outer or @depths[inner] > @depths[outer] }

  if not 0 <= inner < @parents.size { return false }
  inner == outer or (@parents[inner] is some(group) and @is_within(group, outer))
}

pub spec fn Tree.are_siblings(self, left: Int, right: Int) -> Bool {
  0 <= left < @parents.size
    and 0 <= right < @parents.size
    and left != right
    and @parents[left] == @parents[right]
}

pub spec fn Tree.lifts_to(self, first: Int, second: Int, left: Int, right: Int) -> Bool {
  @are_siblings(left, right) and @is_within(first, left) and @is_within(second, right)
}

// Each node is deeper than all of its holders, and its parent is one of them.
pub spec fn Tree.takes_deepest(self, holders: Holders) -> Bool {
  @parents.size == holders.primaries.size and every node in 0..@parents.size {
    (if @parents[node] is some(parent) { holders.has(node, parent) })
      and every group in holders.of(node) { @depths[group] < @depths[node] }
  }
}

pub spec fn Tree.is_stray(self, holders: Holders, node: Int) -> Bool {
  any group in holders.of(node) { not @is_within(node, group) }
}

pub spec fn is_loop(holders: Holders, nodes: [Size]) -> Bool {
  nodes.size > 0 and every at, node in nodes {
    holders.has(node, nodes[if at + 1 < nodes.size { at + 1 } else { 0 }])
  }
}

spec fn has_right_depth(parents: [Size?], depths: [Size], node: Int) -> Bool {
  if not (0 <= node < parents.size and depths.size == parents.size) { return false }
  match parents[node] {
    some(group) => group < parents.size and depths[node] == depths[group] + 1
    none => depths[node] == 0
  }
}
