import random
import ./helpers { distance }
import ./ledger { Ledger }

// A few nodes whose edges lead to higher ones. Some also have more dead ends, on either side, than
// a search follows at a time.
fn random_edges(edit rng: random.Rng, size: Size, dead_end_count: Size) -> List<Edge> {
  var pairs = List<(Size, Size)>()
  for node in 0..size {
    if node > 0 {
      for _ in 0..rng.below(3) { pairs.push((node - 1 - rng.below(min(node, 4)), node)) }
    }

    if rng.below(3) == 0 {
      for at in 0..dead_end_count { pairs.push((node, size + at)) }
    }

    if rng.below(6) == 0 {
      for at in 0..dead_end_count { pairs.push((size + dead_end_count + at, node)) }
    }
  }

  rng.shuffle(edit pairs)
  List.filled_by(pairs.size, turn => Edge { from: pairs[turn].0, to: pairs[turn].1, turn })
}

test "whichever search arrives, the chain is a shortest one, in order" (seed: u64) {
  var rng = random.new(seed)
  (size, dead_end_count) = (2 + rng.below(9), forward_share + rng.below(forward_share))
  edges = random_edges(edit rng, size, dead_end_count)
  var accepted = Ledger.new(size + 2 * dead_end_count)
  var finder = Finder.new(size + 2 * dead_end_count)
  for edge in edges { expect accepted.accept_or_find_chain(edge) is none }

  for goal in 0..size {
    for start in 0..goal {
      last_turn = if rng.below(2) == 0 { edges.size } else { rng.below(edges.size + 1) }
      usable = edges.first_items(last_turn + 1)
      query = Query { start, goal, last_turn, levels: accepted.levels, ceiling: Size.largest() }
      match finder.find(accepted.precedence, query) {
        :found(chain) => {
          expect distance(usable, start, goal) == Int(chain.size)
          expect chain.all(edge => usable[edge.turn] == edge)
          expect [start] + chain.map(edge => edge.to) == chain.map(edge => edge.from) + [goal]
        }
        :cut_off(_) => expect distance(usable, start, goal) is none
      }
    }
  }
}
