part of paths

// No edge leads in this direction from a marked node to one that isn't.
pub spec fn is_closed(edges: [Edge], direction: Direction, marks: [Bool]) -> Bool {
  every edge in edges {
    edge.from < marks.size
      and edge.to < marks.size
      and if marks[edge.near_end(direction)] { marks[edge.far_end(direction)] }
  }
}

// If each edge leads to a higher rank, so does the path up to any one of them.
pub proof fn path_leads_upward(rank_of: pure fn(Size) -> Int, path: [Edge], last: Int) {
  require 0 <= last < path.size and is_path(path, start_of(path), finish_of(path))
  require every edge in path { rank_of(edge.from) < rank_of(edge.to) }
  decreases last

  claim rank_of(start_of(path)) < rank_of(path[last].to)

  if last > 0 { path_leads_upward(rank_of, path, last - 1) }
}
