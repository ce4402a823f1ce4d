// One more claim on `arrange`. The others are in ordering.stet.

import graph
import ./ordering { Arrangement, Entry, Problem }

// No input makes this package's own code panic. The graph package isn't proved not to as it finds
// components, and it does above 2^30 entries. The claim is here because it has to name that
// package's private functions, which a program that imports this one shouldn't depend on.
pub fn arrange_without_panic(entries: [Entry]) -> Arrangement fails Problem {
  claim never panics except [
    graph.Graph.add,
    graph.Graph.end_node,
    graph.Graph.checked,
    graph.Graph.strongly_connected_components,
    graph.components_of,
  ]

  ordering.arrange(entries)
}
