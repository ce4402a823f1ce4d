// The groups that each node is said to be inside.

// A node's primary holder is the one that was added first. Few nodes have others, and a list for
// each would slow down every call.
pub type Holders { pub readonly primaries: List<Size?>, pub readonly others: Map<Size, List<Size>> }
  claim every primary in @primaries {
    if primary is some(group) { group < @primaries.size }
  }
  claim every node, groups in @others {
    node < @primaries.size
      and @primaries[node] is not none
      and every group in groups { group < @primaries.size }
  }

pub fn Holders.new(node_count: Size) -> Holders {
  claim result.primaries.size == node_count
  claim every node in 0..node_count { result.of(node).is_empty() }

  Holders { primaries: List.filled(node_count, none), others: Map() }
}

pub fn Holders.add(edit self, node: Size, group: Size) {
  proved require node < @primaries.size and group < @primaries.size

  claim @primaries.size == old @primaries.size
  claim every member in 0..@primaries.size {
    every holder in 0..@primaries.size {
      @has(member, holder)
        == ((old self).has(member, holder) or (member == node and holder == group))
    }
  }

  match @primaries[node] {
    none => @primaries[node] = group
    some(primary) => if primary != group { @others.get_or_insert(node, []).push(group) }
  }
}

// The node's holder at this position, counting from 0.
pub fn Holders.get(self, node: Size, at: Size) -> Size? {
  proved require node < @primaries.size

  claim result == @of(node).get(at)
  claim if result is not none { at < Size.largest() }

  if at == 0 { return @primaries[node] }
  if @others.is_empty() { return none }  // This saves a hash for each node of most lists.
  (try @others.get(node)).get(at - 1)
}

pub spec fn Holders.of(self, node: Int) -> [Size] {
  claim every group in result { group < @primaries.size }

  primary = (@primaries.get(node) else none) else return []
  if @others.get(node) is some(groups) { [primary] + groups } else { [primary] }
}

pub spec fn Holders.has(self, node: Int, group: Size) -> Bool { @of(node).has(group) }
