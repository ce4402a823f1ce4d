part of levels

// The marked nodes are those that have been seen, and the first `count` have been looked behind.
spec fn Levels.has_looked_behind(
  self,
  precedence: Precedence,
  seen: [Size],
  count: Int,
  level: Int,
) -> Bool {
  @by_node.size == precedence.outgoing.size
    and (every at, node in seen {
      node < @by_node.size and if at < count { @has_marked(precedence.incoming[node], level) }
    })
    and every node, search in @last_look {
      if search == @search_count { @by_node[node] == level and seen.has(node) }
    }
}

spec fn Levels.has_marked(self, hops: [Hop], level: Int) -> Bool {
  every hop in hops {
    node = hop.node
    if node < @by_node.size and @by_node[node] == level { @last_look[node] == @search_count }
  }
}

// Every node on the way to an open goal is open too.
pub proof fn paths_stay_open(
  levels: Levels,
  precedence: Precedence,
  start: Size,
  goal: Size,
  ceiling: Size,
) {
  require levels.fit(precedence) and goal < levels.by_node.size and levels.is_open(goal, ceiling)
  require levels.is_fenced(precedence, ceiling) or levels.by_node[goal] < ceiling

  claim every path: List<Edge> {
    if precedence.has_path(path, start, goal) {
      every edge in path {
        levels.is_open(edge.from, ceiling) and levels.is_open(edge.to, ceiling)
      }
    }
  } by {
    path_stays_open(levels, precedence, goal, ceiling, path, 0)
  }
}

proof fn path_stays_open(
  levels: Levels,
  precedence: Precedence,
  goal: Size,
  ceiling: Size,
  path: [Edge],
  from: Int,
) {
  require levels.fit(precedence) and goal < levels.by_node.size and levels.is_open(goal, ceiling)
  require 0 <= from < path.size and precedence.has_path(path, start_of(path), goal)
  decreases path.size - from

  claim every at in from..path.size {
    levels.by_node[path[at].to] <= levels.by_node[goal]
      and if levels.is_fenced(precedence, ceiling) { levels.is_open(path[at].to, ceiling) }
  }

  if from + 1 < path.size {
    path_stays_open(levels, precedence, goal, ceiling, path, from + 1)
  }
}
