// Looks up the entries' names. An entry's node is its position in the list.

part proofs/catalog

import ../ordering { Entry, Membership, Problem, Request, Strength, UnknownTarget }
import ./promises {
  has_mistake, has_unique_names, is_listed, is_well_formed, says_inside, is_at_least, is_target,
  nests_as_listed,
}
import ./admission { Demand, Goal, Pair }
import ./ends { End }
import ./tree { Tree, are_nodes }

// The demands are in the order of admission, and each has its source at the same position.
pub data Catalog { tree: Tree, demands: List<Demand>, sources: List<Source> }

// `position` is where the request is among its owner's. One about the whole order has no target.
pub data Source { owner: Size, position: ProofOnly<Size>, target: Size?, request: Request }

pub fn Catalog.of(entries: [Entry]) -> Catalog fails Problem {
  claim never panics
  claim if succeeds { result.describes(entries) }
  claim if succeeds { is_well_formed(entries) }
  claim if fails problem { has_mistake(entries, problem) }

  nodes = nodes_by_name(entries)
  parents = find_parents(entries, nodes)
  holders = parents.map(parent => if parent is some(group) { [group] } else { List<Size>() })
  nesting = Tree.of(holders) catch e { fail :group_loop(e.nodes.map(node => entries[node].name)) }

  // The sort is stable, so requests of equal strength stay as they were listed.
  var sources = find_targets(entries, nodes)
  sources.sort_with((a, b) => is_stronger(a.request.strength, b.request.strength))

  proof nothing_is_wrong(entries, nesting)
  Catalog { tree: nesting, demands: sources.map(demand_of), sources }
}

fn nodes_by_name(entries: [Entry]) -> Map<Text, Size> fails Problem {
  claim if succeeds { is_index(entries, result) }
  claim if fails problem { has_mistake(entries, problem) }

  var nodes = Map<Text, Size>()
  for node, entry in entries {
    if nodes.has(entry.name) { fail :duplicate_name(entry.name) }
    nodes[entry.name] = node
  }

  nodes
}

fn find_parents(entries: [Entry], nodes: Map<Text, Size>) -> List<Size?> fails Problem {
  proved require is_index(entries, nodes)

  entries.map(entry => find_parent(entries, nodes, entry))
}

fn find_parent(entries: [Entry], nodes: Map<Text, Size>, entry: Entry) -> Size? fails Problem {
  proved require is_index(entries, nodes)

  claim never panics

  group = try entry.inside
  parent = nodes.get(group) else fail :unknown_group(Membership { member: entry.name, group })
  if entries[parent].kind != :group { fail :not_a_group(Membership { member: entry.name, group }) }
  parent
}

fn find_targets(entries: [Entry], nodes: Map<Text, Size>) -> List<Source> fails Problem {
  proved require is_index(entries, nodes)

  claim if succeeds {
    every source in result { is_source(entries, source) }
  }

  claim if succeeds { are_as_listed(result) }
  claim if succeeds {
    every owner, entry in entries { has_sources(entries, result, owner, entry.requests) }
  }

  claim if succeeds {
    every entry in entries { has_targets(entries, entry.requests) }
  }

  claim if fails problem { has_mistake(entries, problem) }

  var sources = List<Source>()
  for owner, entry in entries {
    for at, request in entry.requests {
      invariant every source in sources { is_source(entries, source) }
      invariant are_as_listed(sources)
      invariant every source in sources {
        source.owner < owner or (source.owner == owner and source.position < at)
      }

      invariant every done in 0..owner {
        has_sources(entries, sources, done, entries[done].requests)
      }

      if request.scope is :rest_of_order {
        sources.push(Source { owner, position: proof_only(at), target: none, request })
      } else if nodes.get(request.target) is some(target) {
        sources.push(Source { owner, position: proof_only(at), target, request })
      } else if request.needs_target {
        fail :unknown_target(UnknownTarget { owner: entry.name, request })
      }
    }
  }

  sources
}

table is_stronger(a: Strength, b: Strength) -> Bool {
  _            | :firm        => false
  :firm        | _            => true
  :priority(x) | :priority(y) => x > y
}

fn demand_of(source: Source) -> Demand {
  Demand { goal: goal_of(source), is_firm: source.request.strength == :firm }
}

fn goal_of(source: Source) -> Goal {
  if source.request.scope is :target and source.target is some(target) {
    return match source.request.side {
      :before => :pair(Pair { first: source.owner, second: target })
      :after => :pair(Pair { first: target, second: source.owner })
    }
  }

  match source.request.side {
    :before => :end(End { node: source.owner, group: source.target, direction: :earlier })
    :after => :end(End { node: source.owner, group: source.target, direction: :later })
  }
}

// The catalog has the entries' nesting, and all of their requests but those whose targets are
// absent, once each and in the order of their turns.
pub spec fn Catalog.describes(self, entries: [Entry]) -> Bool {
  has_unique_names(entries.map(entry => entry.name))
    and nests_as_listed(entries, @tree)
    and @demands.size == @sources.size
    and (every number, source in @sources {
      is_source(entries, source) and asks_the_same(@demands[number], source)
    })
    and (every owner, entry in entries { has_sources(entries, @sources, owner, entry.requests) })
    and every later in 0..@sources.size {
      every earlier in 0..later { has_earlier_turn(@sources[earlier], @sources[later]) }
    }
}

// The stronger request has the earlier turn. Of two that are as strong, the first listed does.
spec fn has_earlier_turn(a: Source, b: Source) -> Bool {
  is_at_least(a.request.strength, b.request.strength)
    and if a.request.strength == b.request.strength { is_listed_first(a, b) }
}

spec fn is_listed_first(a: Source, b: Source) -> Bool {
  a.owner < b.owner or (a.owner == b.owner and a.position < b.position)
}

spec fn are_as_listed(sources: [Source]) -> Bool {
  every j in 0..sources.size {
    every i in 0..j { is_listed_first(sources[i], sources[j]) }
  }
}

spec fn is_index(entries: [Entry], nodes: Map<Text, Size>) -> Bool {
  (every node, entry in entries { nodes.get(entry.name) is some(found) and found == node })
    and every name, node in nodes { node < entries.size and entries[node].name == name }
}

spec fn is_source(entries: [Entry], source: Source) -> Bool {
  source.owner < entries.size
    and source.position < entries[source.owner].requests.size
    and entries[source.owner].requests[source.position] == source.request
    and is_target(entries, source.request, source.target)
}

spec fn has_sources(entries: [Entry], sources: [Source], owner: Int, requests: [Request]) -> Bool {
  every at, request in requests {
    if request.scope is :rest_of_order or is_listed(entries, request.target) {
      any source in sources { source.owner == owner and source.position == at }
    }
  }
}

spec fn has_targets(entries: [Entry], requests: [Request]) -> Bool {
  every request in requests {
    if request.needs_target and request.scope is not :rest_of_order {
      is_listed(entries, request.target)
    }
  }
}

spec fn asks_the_same(demand: Demand, source: Source) -> Bool {
  demand.is_firm == (source.request.strength is :firm) and match demand.goal {
    :pair(pair) => source.request.scope is :target and match source.request.side {
      :before => source.owner == pair.first and source.target == pair.second
      :after => source.target == pair.first and source.owner == pair.second
    }
    :end(end) => source.request.scope is not :target
      and end.node == source.owner
      and end.group == source.target
      and (end.direction is :earlier) == (source.request.side is :before)
  }
}
