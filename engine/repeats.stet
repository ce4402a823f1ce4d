// Recognizes the demands that ask for just what an earlier one did, and settles them.
//
// A repeat can't gain anything, since its original gained all that could be had. So it's never
// admitted. It's met if its original was, and otherwise it's refused as well. `recognize` picks the
// repeats out as the turns go by, and `refuse_again` adds their refusals at the end.

part proofs/repeats

import ./demands { Demand, Goal, Pair, Refusal, are_in_turn, asks_for_just, is_refused }
import ./ends { End }
import ./ledger { Ledger }
import ./lifter { is_lift_of }
import ./paths { Edge, finish_of, is_path_before, is_shortest_path, start_of }
import ./precedence { Hop, Precedence, edge_of }
import ./tree { Tree }

// How many of a node's edges count as at hand. If a first or last gave a pair an edge that's
// further in, the pair gets another. So this can decide between equally short chains, but nothing
// else.
const hops_at_hand = 32

pub type Repeats {
  // For each turn so far, the remembered turn that it repeats, or else itself.
  pub readonly originals: List<Size> = [],

  // The original turn of each goal that's remembered.
  pairs: Map<Pair, Size> = Map(),
  ends: Map<End, Size> = Map(),

  // The latest turn's pair, if that was new. What became of it isn't known until the next turn.
  new_pair: Pair? = none,
}
  claim every turn, original in @originals { original <= turn and @originals[original] == original }
  claim every _, turn in @pairs { turn < @originals.size and @originals[turn] == turn }
  claim every _, turn in @ends { turn < @originals.size and @originals[turn] == turn }
  claim if @new_pair is not none {
    @originals.size > 0 and @originals[@originals.size - 1] == @originals.size - 1
  }

// A shortest chain as of the turn at this position among a goal's repeats.
data Probe { at: Size, chain: List<Edge> }

pub fn Repeats.new() -> Repeats { Repeats {} }

// Records the next turn, and says whether its lifted goal is a repeat. `precedence` has the edges
// of all the turns before it.
//
// Most repeated pairs are known by their edge, which is at hand. Such a pair is met already, so it
// needs no original. Only the other goals are remembered, since hashing every pair would slow down
// a list without repeats by a third.
pub fn Repeats.recognize(edit self, lifted: Goal?, precedence: Precedence) -> Bool {
  proved require if @new_pair is some(pair) {
    max(pair.first, pair.second) < precedence.outgoing.size
  }

  proved require if lifted is some(:pair(pair)) {
    max(pair.first, pair.second) < precedence.outgoing.size
  }

  turn = @originals.size
  if @new_pair.take() is some(pair) and edge_at_hand(precedence, pair) is none {
    @pairs[pair] = turn - 1
  }

  original = match lifted {
    some(:pair(pair)) => @pairs.get(pair) else turn
    some(:end(end)) => @ends.get_or_insert(end, turn)
    none => turn
  }

  @originals.push(original)
  if original < turn { return true }

  some(:pair(pair)) = lifted else return false
  if edge_at_hand(precedence, pair) is not none { return true }
  @new_pair = pair
  false
}

// An edge between the two, if it's among the earliest few of either.
fn edge_at_hand(precedence: Precedence, pair: Pair) -> Edge? {
  proved require max(pair.first, pair.second) < precedence.outgoing.size

  claim never panics
  claim if result is some(edge) {
    precedence.has(edge) and edge.from == pair.first and edge.to == pair.second
  }

  // If either node has only a few, there's no need to read the other's.
  (outgoing, incoming) = (precedence.outgoing[pair.first], precedence.incoming[pair.second])
  if outgoing.size <= incoming.size or incoming.size > hops_at_hand {
    if hop_at_hand(outgoing, pair.second) is some(hop) { return edge_of(pair.first, :later, hop) }
    if outgoing.size <= hops_at_hand { return none }
  }

  edge_of(pair.second, :earlier, try hop_at_hand(incoming, pair.first))
}

fn hop_at_hand(hops: [Hop], node: Size) -> Hop? {
  hops.first_items(hops_at_hand).last_where(hop => hop.node == node)
}

// Takes the refusals of originals, and puts those of their repeats among them.
pub fn Repeats.refuse_again(
  self,
  take refusals: List<Refusal>,
  edit accepted: Ledger,
) -> List<Refusal> {
  proved require accepted.levels.search_count < Size.largest()
  proved require are_in_turn(refusals) and every refusal in refusals {
    refusal.turn < @originals.size and can_renew(accepted.edges, refusal)
  }

  claim never panics
  claim accepted.is_unchanged_from(old accepted)
  claim are_in_turn(result)
  claim every refusal in result { stems_from(@originals, accepted.edges, refusals, refusal) }

  claim every turn, original in @originals {
    if is_refused(refusals, original) { is_refused(result, turn) }
  }

  spec once = refusals
  spec edges = accepted.edges
  later_turns = @later_turns()
  if later_turns.is_empty() { return refusals }

  var by_turn = List<Refusal?>.filled(@originals.size, none)
  for done, refusal in take refusals {
    invariant accepted.is_unchanged_from(old accepted)
    invariant @all_stem_from(edges, once, by_turn)
    invariant every turn, original in @originals {
      if is_refused(once[..done], original) { by_turn[turn] is not none }
    }

    if later_turns.get(refusal.turn) is some(turns) {
      spec before = by_turn
      for at, again in take refuse_at(turns, refusal, edit accepted) {
        invariant @all_stem_from(edges, once, by_turn)
        invariant every turn, outcome in before {
          if outcome is not none or turns[..at].has(turn) { by_turn[turn] is not none }
        }

        turn = again.turn
        by_turn[turn] = again
      }
    }

    turn = refusal.turn
    by_turn[turn] = refusal
  }

  var all = List<Refusal>()
  spec outcomes = by_turn
  for turn, outcome in take by_turn {
    invariant are_in_turn(all)
    invariant every refusal in all {
      refusal.turn < turn and stems_from(@originals, edges, once, refusal)
    }

    invariant every done in 0..turn {
      if outcomes[done] is not none { is_refused(all, done) }
    }

    if take outcome is some(refusal) { all.push(refusal) }
  }

  all
}

// Refuses the same goal at each of these later turns. Edges that were accepted in between may give
// a shorter chain, but never a longer one. So one search at a later turn can show that a chain will
// do for all the turns up to that one, and where it doesn't, this bisects them.
fn refuse_at(turns: [Size], original: Refusal, edit accepted: Ledger) -> List<Refusal> {
  proved require accepted.levels.search_count < Size.largest()
  proved require can_renew(accepted.edges, original) and are_later(turns, original.turn)

  claim never panics
  claim accepted.is_unchanged_from(old accepted)
  claim result.size == turns.size and every at, again in result {
    again.turn == turns[at] and is_renewal(accepted.edges, original, again)
  }

  spec edges = accepted.edges
  original_chain = original.chain else return turns.map(turn => Refusal { turn, chain: none })
  var chain = original_chain, refusals = List<Refusal>()

  // Each probe is at an earlier turn than the one under it.
  var probes = List<Probe>()
  for at, turn in turns {
    invariant are_probes(edges, original_chain, turns, probes, at)
    invariant is_path_before(
      edges,
      if at == 0 { original.turn } else { turns[at - 1] },
      chain,
      start_of(original_chain),
      finish_of(original_chain),
    )
    invariant refusals.size == at and every done, again in refusals {
      again.turn == turns[done] and is_renewal(edges, original, again)
    }

    loop {
      decreases if probes.last() is some(probe) { probe.at } else { turns.size }
      invariant are_probes(edges, original_chain, turns, probes, at)

      ahead: Size = match probes.last() {
        none => turns.size - 1
        some(probe) if probe.at > at and probe.chain.size < chain.size => (at + probe.at) / 2
        some(_) => break
      }

      probes.push(Probe { at: ahead, chain: accepted.shorten(original_chain, turns[ahead]) })
    }

    if probes[probes.size - 1].at == at and probes.pop() is some(probe) {
      if probe.chain.size < chain.size { chain = probe.chain }
    }

    refusals.push(Refusal { turn, chain })
  }

  refusals
}

// For each original that has repeats, their turns.
fn Repeats.later_turns(self) -> Map<Size, List<Size>> {
  claim @has_later_turns(result, @originals.size)

  var turns = Map<Size, List<Size>>()
  for turn, original in @originals {
    invariant @has_later_turns(turns, turn)

    if original < turn { turns.get_or_insert(original, []).push(turn) }
  }

  turns
}

// Its chain, if it has one, leads between two nodes by edges of earlier turns.
spec fn can_renew(accepted: [Edge], refusal: Refusal) -> Bool {
  chain = refusal.chain else return true
  start_of(chain) != finish_of(chain)
    and is_path_before(accepted, refusal.turn, chain, start_of(chain), finish_of(chain))
}

// It's the same refusal at a later turn, with a chain that's as short as can be by then.
pub spec fn is_renewal(accepted: [Edge], original: Refusal, again: Refusal) -> Bool {
  original.turn < again.turn and match original.chain {
    none => again.chain is none
    some(path) => again.chain is some(chain)
      and is_shortest_path(accepted, again.turn, chain, start_of(path), finish_of(path))
  }
}

// The refusal is one of these, or renews one for a repeat.
pub spec fn stems_from(
  originals: [Size],
  accepted: [Edge],
  once: [Refusal],
  refusal: Refusal,
) -> Bool {
  refusal.turn < originals.size and any original in once {
    refusal == original
      or (originals[refusal.turn] == original.turn and is_renewal(accepted, original, refusal))
  }
}
