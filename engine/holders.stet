// The groups that each node is said to be inside.

// Few nodes have more than one, and a list for each would slow down every call.
pub type Holders { pub readonly firsts: List<Size?>, pub readonly others: Map<Size, List<Size>> }
  claim every first in @firsts {
    if first is some(group) { group < @firsts.size }
  }
  claim every node, groups in @others {
    node < @firsts.size
      and @firsts[node] is not none
      and every group in groups { group < @firsts.size }
  }

pub fn Holders.new(node_count: Size) -> Holders {
  Holders { firsts: List.filled(node_count, none), others: Map() }
}

pub fn Holders.add(edit self, node: Size, group: Size) {
  proved require node < @firsts.size and group < @firsts.size

  claim @firsts.size == old @firsts.size
  claim every member in 0..@firsts.size {
    every holder in 0..@firsts.size {
      @has(member, holder)
        == ((old self).has(member, holder) or (member == node and holder == group))
    }
  }

  match @firsts[node] {
    none => @firsts[node] = group
    some(first) => if first != group { @others.get_or_insert(node, []).push(group) }
  }
}

// The node's holder at this position, counting from 0.
pub fn Holders.get(self, node: Size, at: Size) -> Size? {
  proved require node < @firsts.size

  if at == 0 { return @firsts[node] }
  if @others.is_empty() { return none }  // This saves a hash for each node of most lists.
  (try @others.get(node)).get(at - 1)
}

pub spec fn Holders.has(self, node: Size, group: Size) -> Bool {
  node < @firsts.size
    and (@firsts[node] == group or (@others.get(node) is some(groups) and groups.has(group)))
}
