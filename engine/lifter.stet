// Lifts each goal to the level where its nodes are siblings.

import ./demands { Demand, Goal, Pair }
import ./tree { Tree }

// Lifting a pair through this many levels is about as quick as looking it up. This only affects the
// speed.
const few_levels = 16

// Lifting takes a step for each level. So what a pair from deep inside groups came to is kept, in
// case it's asked for again.
pub type Lifter { lifts: Map<Pair, (Size, Size)?> = Map() }

pub fn Lifter.new() -> Lifter { Lifter {} }

// Lifts a pair to two siblings, if there are any, and leaves an end as it is.
pub fn Lifter.lift(edit self, tree: Tree, goal: Goal) -> Goal? {
  proved require @describes(tree) and Demand { goal, is_firm: false }.is_about(tree)

  claim never panics
  claim @describes(tree) and is_lift_of(tree, goal, result)

  :pair(pair) = goal else return goal
  (first, second) = try if tree.depths[pair.first] + tree.depths[pair.second] <= few_levels {
    tree.lift(pair.first, pair.second)
  } else {
    @lifts.get_or_insert_by(pair, () => tree.lift(pair.first, pair.second))
  }

  :pair(Pair { first, second })
}

pub spec fn Lifter.describes(self, tree: Tree) -> Bool {
  every pair, lifted in @lifts {
    match lifted {
      none => tree.is_within(pair.first, pair.second) or tree.is_within(pair.second, pair.first)
      some((left, right)) => tree.lifts_to(pair.first, pair.second, left, right)
    }
  }
}

pub spec fn is_lift_of(tree: Tree, goal: Goal, lifted: Goal?) -> Bool {
  :pair(pair) = goal else return lifted == goal
  match lifted {
    none => tree.is_within(pair.first, pair.second) or tree.is_within(pair.second, pair.first)
    some(:pair(siblings)) => tree.lifts_to(pair.first, pair.second, siblings.first, siblings.second)
    some(:end(_)) => false
  }
}
