// Deals with demands that ask for just what an earlier one did.
//
// A repeat can't gain anything, since the first of its kind gained all that could be had. It's met
// if that one was, and otherwise it's refused as well. So only the first has to be admitted.

import ./admission { Goal, Refusal }

// `firsts` has, for each turn so far, the first turn that had the same goal.
pub type Repeats { by_goal: Map<Goal, Size> = Map(), pub readonly firsts: List<Size> = [] }

pub fn Repeats.new() -> Repeats { Repeats {} }

// Records the next turn's goal, and says whether it's a repeat.
pub fn Repeats.add(edit self, goal: Goal) -> Bool {
  turn = @firsts.size
  first = if goal is :end(_) { @by_goal.get_or_insert(goal, turn) } else { turn }
  @firsts.push(first)
  first < turn
}

// Takes the refusals of first turns, and puts those of their repeats among them.
pub fn Repeats.refuse_again(self, take refusals: List<Refusal>) -> List<Refusal> {
  later_turns = @later_turns()
  if later_turns.is_empty() { return refusals }

  var by_turn = List<Refusal?>.filled(@firsts.size, none)
  for refusal in take refusals {
    if later_turns.get(refusal.demand) is some(turns) {
      for turn in turns {
        by_turn[turn] = Refusal { demand: turn, chain: refusal.chain }
      }
    }

    turn = refusal.demand
    by_turn[turn] = refusal
  }

  var all = List<Refusal>()
  for outcome in take by_turn {
    if take outcome is some(refusal) { all.push(refusal) }
  }

  all
}

// For each first turn that has repeats, their turns.
fn Repeats.later_turns(self) -> Map<Size, List<Size>> {
  var turns = Map<Size, List<Size>>()
  for turn, first in @firsts {
    if first < turn { turns.get_or_insert(first, []).push(turn) }
  }

  turns
}
