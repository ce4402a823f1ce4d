// What a list of entries says, and the mistakes that it can have. `entries` has every listing, and
// `names` has each entry's name once, at its node.

import ../../ordering { Entry, GroupsApart, Problem, Request, Strength }
import ../tree { Tree }

pub spec fn has_unique_names(names: [Text]) -> Bool {
  every j in 0..names.size {
    every i in 0..j { names[i] != names[j] }
  }
}

// The listings have one name, but they're of two kinds, or neither is marked shared.
pub spec fn clash(a: Entry, b: Entry) -> Bool {
  a.name == b.name and (a.kind != b.kind or not (a.is_shared or b.is_shared))
}

pub spec fn has_no_clash(entries: [Entry]) -> Bool {
  every j in 0..entries.size {
    every i in 0..j { not clash(entries[i], entries[j]) }
  }
}

// The listing is unmarked, or it's the first of its name and they're all marked.
pub spec fn is_main(entries: [Entry], at: Int) -> Bool {
  0 <= at < entries.size
    and if entries[at].is_shared {
      every other, entry in entries {
        if entry.name == entries[at].name { entry.is_shared and at <= other }
      }
    }
}

pub spec fn is_listed(entries: [Entry], name: Text) -> Bool {
  any entry in entries { entry.name == name }
}

pub spec fn was_requested(entries: [Entry], owner: Text, request: Request) -> Bool {
  any entry in entries { entry.name == owner and entry.requests.has(request) }
}

// The request names this entry, or it's about the whole order and there's none.
pub spec fn is_target(names: [Text], request: Request, target: Size?) -> Bool {
  node = target else return request.scope is :rest_of_order
  request.scope is not :rest_of_order and node < names.size and names[node] == request.target
}

pub spec fn says_inside(entries: [Entry], member: Text, group: Text) -> Bool {
  any entry in entries { entry.name == member and entry.inside == group }
}

// The two are the same, or up to `steps` listings lead outward from one to the other.
pub spec fn leads_out(entries: [Entry], inner: Text, outer: Text, steps: Int) -> Bool {
  decreases max(steps, 0)

  inner == outer
    or (steps > 0 and any entry in entries {
      entry.name == inner
        and entry.inside is some(group)
        and leads_out(entries, group, outer, steps - 1)
    })
}

// Neither group is within the other.
pub spec fn are_apart(entries: [Entry], one: Text, other: Text) -> Bool {
  every steps: Size {
    not leads_out(entries, one, other, steps) and not leads_out(entries, other, one, steps)
  }
}

// One of the member's listings names the first group before any names the second.
pub spec fn names_in_order(entries: [Entry], apart: GroupsApart) -> Bool {
  says_inside(entries, apart.member, apart.second) and any at, entry in entries {
    entry.name == apart.member
      and entry.inside == apart.first
      and not says_inside(entries[..at], apart.member, apart.second)
  }
}

// The entries really have this mistake in them.
pub spec fn has_mistake(entries: [Entry], problem: Problem) -> Bool {
  match problem {
    :firm_conflict(_) => false
    :duplicate_name(name) => any j in 0..entries.size {
      any i in 0..j { entries[i].name == name and clash(entries[i], entries[j]) }
    }
    :unknown_target(asked) => was_requested(entries, asked.owner, asked.request)
      and asked.request.needs_target
      and asked.request.scope is not :rest_of_order
      and not is_listed(entries, asked.request.target)
    :unknown_group(place) =>
      says_inside(entries, place.member, place.group) and not is_listed(entries, place.group)
    :not_a_group(place) => says_inside(entries, place.member, place.group)
      and any entry in entries { entry.name == place.group and entry.kind is :item }
    :group_loop(groups) => groups.size > 0
      and says_inside(entries, groups[groups.size - 1], groups[0])
      and every at in 1..groups.size { says_inside(entries, groups[at - 1], groups[at]) }
    :groups_apart(apart) =>
      names_in_order(entries, apart) and are_apart(entries, apart.first, apart.second)
  }
}

pub spec fn is_well_formed(entries: [Entry]) -> Bool {
  every problem: Problem { not has_mistake(entries, problem) }
}

// Each entry's parent is a group that one of its listings names, and it's within all that they do.
pub spec fn nests_as_listed(entries: [Entry], names: [Text], tree: Tree) -> Bool {
  tree.parents.size == names.size
    and (every node, parent in tree.parents {
      if parent is some(group) {
        group < names.size and says_inside(entries, names[node], names[group])
      }
    })
    and every entry in entries {
      if entry.inside is some(group) {
        is_group(entries, group) and is_member(names, tree, entry.name, group)
      }
    }
}

pub spec fn is_group(entries: [Entry], name: Text) -> Bool {
  is_listed(entries, name) and every entry in entries {
    if entry.name == name { entry.kind is :group }
  }
}

pub spec fn is_member(names: [Text], tree: Tree, member: Text, group: Text) -> Bool {
  every inner in 0..names.size {
    every outer in 0..names.size {
      if names[inner] == member and names[outer] == group {
        inner != outer and tree.is_within(inner, outer)
      }
    }
  }
}

pub spec fn is_at_least(strength: Strength, other: Strength) -> Bool {
  match strength {
    :firm => true
    :priority(priority) => other is :priority(lower) and lower <= priority
  }
}
