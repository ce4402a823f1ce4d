part of precedence

pub proof fn hops_are_no_later(precedence: Precedence, turn: Size) {
  require precedence.has_none_after(turn)

  claim every node, hops in precedence.outgoing {
    every hop in hops { hop.turn <= turn }
  } by {
    prove precedence.has(edge_of(node, :later, hop))
  }

  claim every hops in precedence.incoming {
    every hop in hops { hop.turn <= turn }
  }
}
