// The groups that each node is said to be inside.

// Few nodes have more than one, and a list for each would slow down every call.
pub type Holders { pub readonly firsts: List<Size?>, pub readonly others: Map<Size, List<Size>> }
  claim every first in @firsts {
    if first is some(group) { group < @firsts.size }
  }
  claim every node, groups in @others {
    node < @firsts.size
      and @firsts[node] is not none
      and every group in groups { group < @firsts.size }
  }

pub fn Holders.new(node_count: Size) -> Holders {
  claim result.firsts.size == node_count
  claim every node in 0..node_count { result.of(node).is_empty() }

  Holders { firsts: List.filled(node_count, none), others: Map() }
}

pub fn Holders.add(edit self, node: Size, group: Size) {
  proved require node < @firsts.size and group < @firsts.size

  claim @firsts.size == old @firsts.size
  claim every member in 0..@firsts.size {
    every holder in 0..@firsts.size {
      @has(member, holder)
        == ((old self).has(member, holder) or (member == node and holder == group))
    }
  }

  match @firsts[node] {
    none => @firsts[node] = group
    some(first) => if first != group { @others.get_or_insert(node, []).push(group) }
  }
}

// The node's holder at this position, counting from 0.
pub fn Holders.get(self, node: Size, at: Size) -> Size? {
  proved require node < @firsts.size

  claim result == @of(node).get(at)
  claim if result is not none { at < Size.largest() }

  if at == 0 { return @firsts[node] }
  if @others.is_empty() { return none }  // This saves a hash for each node of most lists.
  (try @others.get(node)).get(at - 1)
}

pub spec fn Holders.of(self, node: Int) -> [Size] {
  claim every group in result { group < @firsts.size }

  first = (@firsts.get(node) else none) else return []
  if @others.get(node) is some(groups) { [first] + groups } else { [first] }
}

pub spec fn Holders.has(self, node: Int, group: Size) -> Bool { @of(node).has(group) }
