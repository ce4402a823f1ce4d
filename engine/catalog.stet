// Looks up the entries' names. An entry's node is its position in the list.

import ../ordering { Entry, Membership, Problem, Request, Strength, UnknownTarget }
import ./admission { Demand }
import ./tree { Tree }

// The demands are in the order of admission, and each has its source at the same position.
pub data Catalog { tree: Tree, demands: List<Demand>, sources: List<Source> }

pub data Source { owner: Size, target: Size, request: Request }

pub fn Catalog.of(entries: [Entry]) -> Catalog fails Problem {
  nodes = nodes_by_name(entries)
  parents = find_parents(entries, nodes)
  nesting = Tree.of(parents) catch e { fail :group_loop(e.nodes.map(node => entries[node].name)) }

  // The sort is stable, so requests of equal strength stay as they were listed.
  var sources = find_targets(entries, nodes)
  sources.sort_with((a, b) => is_stronger(a.request.strength, b.request.strength))
  Catalog { tree: nesting, demands: sources.map(demand_of), sources }
}

fn nodes_by_name(entries: [Entry]) -> Map<Text, Size> fails Problem {
  var nodes = Map<Text, Size>()
  for node, entry in entries {
    if nodes.has(entry.name) { fail :duplicate_name(entry.name) }
    nodes[entry.name] = node
  }

  nodes
}

fn find_parents(entries: [Entry], nodes: Map<Text, Size>) -> List<Size?> fails Problem {
  entries.map(entry => find_parent(entries, nodes, entry))
}

fn find_parent(entries: [Entry], nodes: Map<Text, Size>, entry: Entry) -> Size? fails Problem {
  group = try entry.inside
  parent = nodes.get(group) else fail :unknown_group(Membership { member: entry.name, group })
  if entries[parent].kind != :group { fail :not_a_group(Membership { member: entry.name, group }) }
  parent
}

fn find_targets(entries: [Entry], nodes: Map<Text, Size>) -> List<Source> fails Problem {
  var sources = List<Source>()
  for owner, entry in entries {
    for request in entry.requests {
      if nodes.get(request.target) is some(target) {
        sources.push(Source { owner, target, request })
      } else if request.needs_target {
        fail :unknown_target(UnknownTarget { owner: entry.name, request })
      }
    }
  }

  sources
}

table is_stronger(a: Strength, b: Strength) -> Bool {
  _            | :firm        => false
  :firm        | _            => true
  :priority(x) | :priority(y) => x > y
}

fn demand_of(source: Source) -> Demand {
  is_firm = source.request.strength == :firm
  match source.request.side {
    :before => Demand { first: source.owner, second: source.target, is_firm }
    :after => Demand { first: source.target, second: source.owner, is_firm }
  }
}
