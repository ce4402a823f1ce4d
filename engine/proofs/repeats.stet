part of repeats

// Each repeat has the same lifted goal as the turn that it repeats.
pub spec fn are_repeats(tree: Tree, demands: [Demand], originals: [Size]) -> Bool {
  originals.size <= demands.size and every turn, original in originals {
    original <= turn
      and originals[original] == original
      and if original < turn { are_alike(tree, demands[original].goal, demands[turn].goal) }
  }
}

pub spec fn are_alike(tree: Tree, one: Goal, other: Goal) -> Bool {
  any lifted: Goal {
    is_lift_of(tree, one, lifted) and is_lift_of(tree, other, lifted)
  }
}

pub spec fn Repeats.describes(self, tree: Tree, demands: [Demand]) -> Bool {
  are_repeats(tree, demands, @originals)
    and (every pair, turn in @pairs { is_lift_of(tree, demands[turn].goal, :pair(pair)) })
    and (if @new_pair is some(pair) {
      is_lift_of(tree, demands[@originals.size - 1].goal, :pair(pair))
    })
    and every end, turn in @ends { demands[turn].goal == :end(end) }
}

pub proof fn alike_ask_the_same(tree: Tree, one: Demand, other: Demand) {
  require are_alike(tree, one.goal, other.goal)

  claim (one.goal is :end(_)) == (other.goal is :end(_))
  claim one.defies_grouping(tree) == other.defies_grouping(tree)
  claim every from: Size {
    every to: Size {
      one.asks_for(tree, from, to) == other.asks_for(tree, from, to)
    }
  }

  if one.goal is :pair(a) and other.goal is :pair(b) {
    prove every lifted: Pair {
      if is_lift_of(tree, one.goal, :pair(lifted)) and is_lift_of(tree, other.goal, :pair(lifted)) {
        not one.defies_grouping(tree) and not other.defies_grouping(tree) and every from: Size {
          every to: Size {
            one.asks_for(tree, from, to) == other.asks_for(tree, from, to)
          }
        }
      }
    } by {
      asks_for_just(tree, a, lifted)
      asks_for_just(tree, b, lifted)
    }
  }
}

spec fn Repeats.all_stem_from(
  self,
  accepted: [Edge],
  once: [Refusal],
  by_turn: [Refusal?],
) -> Bool {
  by_turn.size == @originals.size and every turn, outcome in by_turn {
    if outcome is some(refusal) {
      refusal.turn == turn and stems_from(@originals, accepted, once, refusal)
    }
  }
}

spec fn are_later(turns: [Size], original: Int) -> Bool {
  every j in 0..turns.size {
    original < turns[j] and every i in 0..j { turns[i] < turns[j] }
  }
}

// The map has the repeats among the first `count` turns.
spec fn Repeats.has_later_turns(self, later_turns: Map<Size, List<Size>>, count: Int) -> Bool {
  (every original, turns in later_turns {
    are_later(turns, original) and every turn in turns {
      turn < count and turn < @originals.size and @originals[turn] == original
    }
  })
    and every turn, original in @originals {
      if original < turn < count { later_turns.get(original) is some(turns) and turns.has(turn) }
    }
}

spec fn are_probes(
  accepted: [Edge],
  path: [Edge],
  turns: [Size],
  probes: [Probe],
  from: Int,
) -> Bool {
  every j, probe in probes {
    from <= probe.at < turns.size
      and is_shortest_path(accepted, turns[probe.at], probe.chain, start_of(path), finish_of(path))
      and every i in 0..j { probes[i].at > probe.at }
  }
}
