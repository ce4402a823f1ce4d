// Deals with demands that ask for just what an earlier one did.
//
// A repeat can't gain anything, since the first of its kind gained all that could be had. It's met
// if that one was, and otherwise it's refused as well. So only the first has to be admitted.

import ./admission { Goal, Pair, Refusal }
import ./ends { End }
import ./ledger { Ledger }
import ./precedence { Edge }
import ./tree { Tree }

// Lifting a pair through this many levels is about as quick as looking it up. This only affects the
// speed.
const few_levels = 16

pub type Repeats {
  // For each turn so far, the remembered turn that it repeats, or else itself.
  pub readonly firsts: List<Size> = [],

  // The first turn of each goal that's remembered.
  pairs: Map<Pair, Size> = Map(),
  ends: Map<End, Size> = Map(),
  lifts: Map<Pair, (Size, Size)?> = Map(),
}

// A shortest chain as of the turn at this position among a goal's repeats.
data Probe { at: Size, chain: List<Edge> }

pub fn Repeats.new() -> Repeats { Repeats {} }

// Lifts a pair to two siblings, if there are any, and leaves an end as it is. A pair from deep
// inside groups is only lifted once, however often it's asked for.
pub fn Repeats.lift(edit self, tree: Tree, goal: Goal) -> Goal? {
  :pair(pair) = goal else return goal
  (first, second) = try if tree.depths[pair.first] + tree.depths[pair.second] <= few_levels {
    tree.lift(pair.first, pair.second)
  } else {
    @lifts.get_or_insert_by(pair, () => tree.lift(pair.first, pair.second))
  }

  :pair(Pair { first, second })
}

// Records the next turn, and says whether its lifted goal is one that's remembered.
pub fn Repeats.add(edit self, lifted: Goal?) -> Bool {
  turn = @firsts.size
  first = match lifted {
    some(:pair(pair)) => @pairs.get(pair) else turn
    some(:end(end)) => @ends.get(end) else turn
    none => turn
  }

  @firsts.push(first)
  first < turn
}

// Remembers the goal of a turn that's over. Most are pairs whose edges are at hand, and hashing
// those too would slow down a list without repeats by a third.
pub fn Repeats.remember(edit self, lifted: Goal?, turn: Size, accepted: Ledger) {
  match lifted {
    some(:pair(pair)) if not accepted.precedence.has_at_hand(pair.first, pair.second) =>
      @pairs[pair] = turn
    some(:end(end)) => @ends[end] = turn
    else => {}
  }
}

// Takes the refusals of first turns, and puts those of their repeats among them.
pub fn Repeats.refuse_again(
  self,
  take refusals: List<Refusal>,
  edit accepted: Ledger,
) -> List<Refusal> {
  later_turns = @later_turns()
  if later_turns.is_empty() { return refusals }

  var by_turn = List<Refusal?>.filled(@firsts.size, none)
  for refusal in take refusals {
    if later_turns.get(refusal.demand) is some(turns) {
      for again in take refuse_at(turns, refusal, edit accepted) {
        turn = again.demand
        by_turn[turn] = again
      }
    }

    turn = refusal.demand
    by_turn[turn] = refusal
  }

  var all = List<Refusal>()
  for outcome in take by_turn {
    if take outcome is some(refusal) { all.push(refusal) }
  }

  all
}

// Refuses the same goal at each of these later turns. Edges that were accepted in between may give
// a shorter chain, but never a longer one. So one search at a later turn can show that a chain will
// do for all the turns up to that one, and where it doesn't, this bisects them.
fn refuse_at(turns: [Size], first: Refusal, edit accepted: Ledger) -> List<Refusal> {
  first_chain = first.chain else return turns.map(turn => Refusal { demand: turn, chain: none })
  (start, goal) = (first_chain[0].from, first_chain[first_chain.size - 1].to)
  var chain = first_chain, refusals = List<Refusal>()

  // Each probe is at an earlier turn than the one under it.
  var probes = List<Probe>()
  for at, turn in turns {
    loop {
      ahead: Size = match probes.last() {
        none => turns.size - 1
        some(probe) if probe.at > at and probe.chain.size < chain.size => (at + probe.at) / 2
        some(_) => break
      }

      probes.push(Probe { at: ahead, chain: accepted.chain_before(turns[ahead], start, goal) })
    }

    if probes[probes.size - 1].at == at and probes.pop() is some(probe) {
      if probe.chain.size < chain.size { chain = probe.chain }
    }

    refusals.push(Refusal { demand: turn, chain })
  }

  refusals
}

// For each first turn that has repeats, their turns.
fn Repeats.later_turns(self) -> Map<Size, List<Size>> {
  var turns = Map<Size, List<Size>>()
  for turn, first in @firsts {
    if first < turn { turns.get_or_insert(first, []).push(turn) }
  }

  turns
}
