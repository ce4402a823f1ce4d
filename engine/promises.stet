// The terms that the claims on `arrange` are written in. An order here is a list of positions in
// `entries`.

import ../ordering { Entry, Strength }
import ./tree { Tree }

pub spec fn has_unique_names(entries: [Entry]) -> Bool {
  every j in 0..entries.size {
    every i in 0..j { entries[i].name != entries[j].name }
  }
}

// Each entry's parent is the group that it says it's inside.
pub spec fn nests_as_listed(entries: [Entry], tree: Tree) -> Bool {
  tree.parents.size == entries.size and every node, entry in entries {
    match tree.parents[node] {
      none => entry.inside is none
      some(group) => group < entries.size
        and entry.inside == entries[group].name
        and entries[group].kind is :group
    }
  }
}

pub spec fn is_at_least(strength: Strength, other: Strength) -> Bool {
  match strength {
    :firm => true
    :priority(priority) => other is :priority(lower) and lower <= priority
  }
}
