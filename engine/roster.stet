// Works out which listings are one entry, and gives each entry a number, which is its node.

import ../ordering { Entry, Problem }
import ./terms/listings { has_mistake, has_no_clash, has_unique_names, is_main }

// `mains` has the position of each node's main listing, and the nodes are in the order of those.
// `nodes` has each listing's node, and `names` has each node's name.
pub data Roster { mains: List<Size>, nodes: List<Size>, names: ProofOnly<List<Text>> }

// The position of each name's main listing.
pub fn mains_by_name(entries: [Entry]) -> Map<Text, Size> fails Problem {
  claim never panics
  claim if succeeds { is_index(entries, result) }
  claim if fails problem { has_mistake(entries, problem) }

  var mains = Map<Text, Size>()
  for at, entry in entries {
    invariant is_index(entries[..at], mains)

    if mains.get(entry.name) is some(main) {
      if not can_be_one(entries[main], entry) { fail :duplicate_name(entry.name) }
      if entry.is_shared { continue }
    }

    mains[entry.name] = at
  }

  mains
}

fn can_be_one(a: Entry, b: Entry) -> Bool { a.kind == b.kind and (a.is_shared or b.is_shared) }

pub fn Roster.of(entries: [Entry], by_name: Map<Text, Size>) -> Roster {
  proved require is_index(entries, by_name)

  claim never panics
  claim result.describes(entries)

  // Most lists have each name once, and needn't be read again.
  has_relistings = by_name.size < entries.size
  var mains = List<Size>(), nodes = List<Size>.filled(entries.size, 0)
  mains.reserve(by_name.size)
  for at, entry in entries {
    invariant every node, main in mains {
      main < at and is_main(entries, main) and nodes[main] == node
    }

    invariant every done in 0..at {
      if is_main(entries, done) { nodes[done] < mains.size and mains[nodes[done]] == done }
    }

    if has_relistings and by_name[entry.name] != at { continue }
    nodes[at] = mains.size
    mains.push(at)
  }

  if has_relistings {
    for at, entry in entries {
      invariant every done in 0..entries.size {
        if done < at or is_main(entries, done) {
          nodes[done] < mains.size and entries[mains[nodes[done]]].name == entries[done].name
        }
      }

      nodes[at] = nodes[by_name[entry.name]]
    }
  }

  Roster { mains, nodes, names: proof_only(mains.map(main => entries[main].name)) }
}

pub fn Roster.main(self, entries: [Entry], node: Size) -> read Entry {
  proved require node < @mains.size and @mains[node] < entries.size

  entries[@mains[node]]
}

// No two listings clash, and the map leads from each of their names to its main listing.
pub spec fn is_index(entries: [Entry], by_name: Map<Text, Size>) -> Bool {
  has_no_clash(entries)
    and by_name.size <= entries.size
    and (every at, entry in entries {
      by_name.get(entry.name) is some(main) and if by_name.size == entries.size { main == at }
    })
    and every name, main in by_name { is_main(entries, main) and entries[main].name == name }
}

// There's one node for each name, in the order of the main listings.
pub spec fn Roster.describes(self, entries: [Entry]) -> Bool {
  @nodes.size == entries.size
    and @names.size == @mains.size
    and has_unique_names(@names)
    and has_no_clash(entries)
    and (every at, node in @nodes { node < @names.size and @names[node] == entries[at].name })
    and (every node, main in @mains { is_main(entries, main) and @nodes[main] == node })
    and is_rising(@mains)
}

spec fn is_rising(positions: [Size]) -> Bool {
  every j in 0..positions.size {
    every i in 0..j { positions[i] < positions[j] }
  }
}
