// Looks up the entries' names.

part proofs/catalog

import ../ordering { Entry, GroupsApart, Membership, Problem, Request, Strength, UnknownTarget }
import ./demands { Demand, Goal, Pair }
import ./ends { End }
import ./holders { Holders }
import ./roster { Roster, is_index, mains_by_name }
import ./terms/listings {
  are_apart, has_mistake, is_at_least, is_group, is_listed, is_target, is_well_formed, leads_out,
  names_in_order, nests_as_listed, says_inside,
}
import ./tree { Tree, holders_nest, within_is_transitive }

// The demands are in the order of admission, and each has its source at the same position.
pub data Catalog { roster: Roster, tree: Tree, demands: List<Demand>, sources: List<Source> }

// The owner and the target are nodes, and a request about the whole order has no target. It's
// written in the listing at `listing`, where it has this `position` among the requests.
pub data Source {
  owner: Size,
  listing: ProofOnly<Size>,
  position: ProofOnly<Size>,
  target: Size?,
  request: Request,
}

pub fn Catalog.of(entries: [Entry]) -> Catalog fails Problem {
  claim never panics
  claim if succeeds { result.describes(entries) }
  claim if succeeds { is_well_formed(entries) }
  claim if fails problem { has_mistake(entries, problem) }

  by_name = mains_by_name(entries)
  roster = Roster.of(entries, by_name)
  nesting = nest(entries, roster, find_holders(entries, by_name, roster))

  // The sort is stable, so requests of equal strength stay as they were written.
  var sources = find_targets(entries, by_name, roster)
  sources.sort_with((a, b) => is_stronger(a.request.strength, b.request.strength))

  proof nothing_is_wrong(entries, roster, nesting)
  Catalog { roster, tree: nesting, demands: sources.map(demand_of), sources }
}

// For each node, the groups that its listings put it inside.
fn find_holders(entries: [Entry], by_name: Map<Text, Size>, roster: Roster) -> Holders
    fails Problem {
  proved require is_index(entries, by_name) and roster.describes(entries)

  claim never panics
  claim if succeeds { has_holders(entries, roster, result, entries.size) }
  claim if fails problem { has_mistake(entries, problem) }

  var holders = Holders.new(roster.mains.size)
  for at, entry in entries {
    invariant has_holders(entries, roster, holders, at)

    group = entry.inside else continue
    main = by_name.get(group) else fail :unknown_group(Membership { member: entry.name, group })
    if entries[main].kind != :group { fail :not_a_group(Membership { member: entry.name, group }) }
    holders.add(roster.nodes[at], roster.nodes[main])
  }

  holders
}

fn nest(entries: [Entry], roster: Roster, holders: Holders) -> Tree fails Problem {
  proved require roster.describes(entries) and has_holders(entries, roster, holders, entries.size)

  claim never panics
  claim if succeeds { nests_as_listed(entries, roster.names, result) }
  claim if fails problem { has_mistake(entries, problem) }

  nesting = Tree.of(holders) catch e {
    fail :group_loop(e.nodes.map(node => roster.main(entries, node).name))
  }

  // Listings that put a name in two groups can only be one entry if one group is within the other.
  if nesting.find_stray(holders) is some(node) {
    parent = nesting.parents[node] else panic("a stray has holders")
    missed = nesting.missed_holder(holders, node) else panic("a stray misses a holder")
    proof holders_are_apart(entries, roster, holders, nesting, node, parent, missed)
    (one, other) = (roster.main(entries, parent).name, roster.main(entries, missed).name)
    fail :groups_apart(as_named(entries, roster.main(entries, node).name, one, other))
  }

  nesting
}

// Puts two of a member's groups in the order in which its listings first name them.
fn as_named(entries: [Entry], member: Text, one: Text, other: Text) -> GroupsApart {
  proved require says_inside(entries, member, one) and says_inside(entries, member, other)

  claim never panics
  claim names_in_order(entries, result)
  claim (result.first, result.second) == (one, other)
    or (result.first, result.second) == (other, one)

  at = entries.find_where(
    entry => entry.name == member and (entry.inside == one or entry.inside == other)
  ) else panic("a listing names each of them")
  (first, second) = if entries[at].inside == one { (one, other) } else { (other, one) }
  GroupsApart { member, first, second }
}

fn find_targets(entries: [Entry], by_name: Map<Text, Size>, roster: Roster) -> List<Source>
    fails Problem {
  proved require is_index(entries, by_name) and roster.describes(entries)

  claim if succeeds {
    every source in result { is_source(entries, roster.names, source) }
  }

  claim if succeeds { are_as_listed(result) }
  claim if succeeds {
    every listing, entry in entries { has_sources(entries, result, listing, entry.requests) }
  }

  claim if succeeds {
    every entry in entries { has_targets(entries, entry.requests) }
  }

  claim if fails problem { has_mistake(entries, problem) }

  var sources = List<Source>()
  for listing, entry in entries {
    for at, request in entry.requests {
      invariant every source in sources {
        source.listing < listing or (source.listing == listing and source.position < at)
      }

      invariant every done in 0..listing {
        has_sources(entries, sources, done, entries[done].requests)
      }

      invariant has_targets(entries, entry.requests[..at])

      target: Size? = if request.scope is :rest_of_order {
        none
      } else if by_name.get(request.target) is some(main) {
        roster.nodes[main]
      } else if request.needs_target {
        fail :unknown_target(UnknownTarget { owner: entry.name, request })
      } else {
        continue
      }

      sources.push(Source {
        owner: roster.nodes[listing],
        listing: proof_only(listing),
        position: proof_only(at),
        target,
        request,
      })
    }
  }

  sources
}

table is_stronger(a: Strength, b: Strength) -> Bool {
  _            | :firm        => false
  :firm        | _            => true
  :priority(x) | :priority(y) => x > y
}

fn demand_of(source: Source) -> Demand {
  Demand { goal: goal_of(source), is_firm: source.request.strength == :firm }
}

fn goal_of(source: Source) -> Goal {
  if source.request.scope is :target and source.target is some(target) {
    return match source.request.side {
      :before => :pair(Pair { first: source.owner, second: target })
      :after => :pair(Pair { first: target, second: source.owner })
    }
  }

  match source.request.side {
    :before => :end(End { node: source.owner, group: source.target, direction: :earlier })
    :after => :end(End { node: source.owner, group: source.target, direction: :later })
  }
}

// The catalog has the entries' nesting, and all of their requests but those whose targets are
// absent, once each and in the order of their turns.
pub spec fn Catalog.describes(self, entries: [Entry]) -> Bool {
  @roster.describes(entries)
    and nests_as_listed(entries, @roster.names, @tree)
    and @demands.size == @sources.size
    and (every turn, source in @sources {
      is_source(entries, @roster.names, source) and asks_the_same(@demands[turn], source)
    })
    and (every listing, entry in entries {
      has_sources(entries, @sources, listing, entry.requests)
    })
    and every later in 0..@sources.size {
      every earlier in 0..later { has_earlier_turn(@sources[earlier], @sources[later]) }
    }
}

// The stronger request has the earlier turn. Of two that are as strong, the first written does.
spec fn has_earlier_turn(a: Source, b: Source) -> Bool {
  is_at_least(a.request.strength, b.request.strength)
    and if a.request.strength == b.request.strength { is_listed_first(a, b) }
}

spec fn is_listed_first(a: Source, b: Source) -> Bool {
  a.listing < b.listing or (a.listing == b.listing and a.position < b.position)
}

spec fn is_source(entries: [Entry], names: [Text], source: Source) -> Bool {
  source.listing < entries.size
    and source.owner < names.size
    and names[source.owner] == entries[source.listing].name
    and source.position < entries[source.listing].requests.size
    and entries[source.listing].requests[source.position] == source.request
    and is_target(names, source.request, source.target)
}

spec fn has_sources(
  entries: [Entry],
  sources: [Source],
  listing: Int,
  requests: [Request],
) -> Bool {
  every at, request in requests {
    if request.scope is :rest_of_order or is_listed(entries, request.target) {
      any source in sources { source.listing == listing and source.position == at }
    }
  }
}

spec fn asks_the_same(demand: Demand, source: Source) -> Bool {
  demand.is_firm == (source.request.strength is :firm) and match demand.goal {
    :pair(pair) => source.request.scope is :target and match source.request.side {
      :before => source.owner == pair.first and source.target == pair.second
      :after => source.target == pair.first and source.owner == pair.second
    }
    :end(end) => source.request.scope is not :target
      and end.node == source.owner
      and end.group == source.target
      and (end.direction is :earlier) == (source.request.side is :before)
  }
}
