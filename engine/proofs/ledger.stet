part of ledger

// For each node, whether a search has shown that it doesn't lead to the goal.
spec fn beyond(levels: Levels, ceiling: Size, cut_off: [Size]) -> [Bool] {
  claim result.size == levels.by_node.size
  claim every node, is_beyond in result {
    is_beyond == (not levels.is_open(node, ceiling) or cut_off.has(node))
  }

  range_list(0, levels.by_node.size)
    .map(node => not levels.is_open(node, ceiling) or cut_off.has(node))
}

// Makes room for an edge that leads into a set of nodes that no edge leaves, by raising their
// ranks.
spec fn ranking_with(ranking: Ranking, accepted: [Edge], edge: Edge, is_beyond: [Bool]) -> Ranking {
  require ranking.fits(is_beyond.size, accepted) and max(edge.from, edge.to) < is_beyond.size
  require is_beyond[edge.to] and not is_beyond[edge.from] and is_closed(accepted, :later, is_beyond)

  claim result.fits(is_beyond.size, accepted + [edge])

  rise = ranking.ranks[edge.from] + 1
  Ranking {
    ranks: range_list(0, ranking.ranks.size).map(node => {
      ranking.ranks[node] + if is_beyond[node] { rise } else { 0 }
    }),
  }
}
