// Puts every node on the level from which a look back may follow this many edges.
pub fn with_reach(node_count: Size, edge_count: Size) -> Levels {
  level = edge_count * levels_per_edge
  Levels { ..Levels.new(node_count), by_node: List.filled(node_count, level), search_count: level }
}
