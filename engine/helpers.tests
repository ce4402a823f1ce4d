import ./holders { Holders }
import ./paths { Edge }

pub fn holders_of(lists: [List<Size>]) -> Holders {
  var holders = Holders.new(lists.size)
  for node, groups in lists {
    for group in groups { holders.add(node, group) }
  }

  holders
}

// The fewest edges that lead from `start` to `goal`.
pub fn distance(edges: [Edge], start: Size, goal: Size) -> Int? {
  var frontier = Set<Size>.of([start]), count = 0
  while not frontier.has(goal) {
    if frontier.is_empty() { return none }
    frontier = Set.of(edges.filter(edge => frontier.has(edge.from)).map(edge => edge.to))
    count += 1
  }

  count
}
