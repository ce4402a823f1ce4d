// Accepted requests as edges between siblings, and the search for a chain of them.
//
// Each node has a level, and no edge leads down. So an edge that leads up can't close a cycle, and
// any other needs only a search of the nodes that are low enough to lead back. If that finds no
// chain, those nodes are raised. With m edges, levels stay near the square root of m, which limits
// how often a node is searched in vain. This is Bender, Fineman, Gilbert and Tarjan's method, from
// "A New Approach to Incremental Cycle Detection and Related Problems".

part proofs/precedence

// A look back may follow one edge for every so many levels. This only affects the speed.
const levels_per_edge = 16

// Says that `from` comes before `to`, because of the demand with this number.
pub data Edge { from: Size, to: Size, demand: Size }

// A way to go along the order: against the edges, or with them.
pub type Direction = earlier | later

pub type Precedence {
  pub readonly outgoing: List<List<Edge>>,
  incoming: List<List<Size>>,
  levels: List<Size>,

  // The last demand that gave each node several edges in a row, as a request to be first does.
  fans: List<Size?>,

  // The last search that reached each node, and the last that saw it by looking back from its goal.
  // So a search needn't clear what the last one left.
  last_search: List<Size>,
  last_look: List<Size>,
  pub readonly search_count: Size = 0,
}
  claim @incoming.size == @outgoing.size and @levels.size == @outgoing.size
  claim @fans.size == @outgoing.size
  claim @last_search.size == @outgoing.size and @last_look.size == @outgoing.size
  claim every node, edges in @outgoing {
    every edge in edges {
      edge.from == node
        and edge.to < @outgoing.size
        and @incoming[edge.to].has(node)
        and @levels[node] <= @levels[edge.to]
    }
  }
  claim every node, sources in @incoming {
    every source in sources {
      source < @outgoing.size and any edge in @outgoing[source] { edge.to == node }
    }
  }
  claim every level in @levels { level <= @search_count }
  claim every search in @last_search { search <= @search_count }
  claim every search in @last_look { search <= @search_count }

// A step of a search. `previous` is where the step before it is in the search's queue.
data Step { edge: Edge, previous: Size? }

// A search ends with a chain to its goal, or else with all the nodes that it reached.
type Outcome = found(List<Edge>) | cut_off(List<Size>)

pub fn Precedence.new(node_count: Size) -> Precedence {
  claim result.outgoing.size == node_count and result.search_count == 0
  claim every edge: Edge { not result.has(edge) }

  Precedence {
    outgoing: List.filled(node_count, []),
    incoming: List.filled(node_count, []),
    levels: List.filled(node_count, 0),
    fans: List.filled(node_count, none),
    last_search: List.filled(node_count, 0),
    last_look: List.filled(node_count, 0),
  }
}

// Adds the edge, unless a path leads back from its end to its start. Then it returns such a path,
// with the fewest edges.
pub fn Precedence.add_or_find_chain(edit self, edge: Edge) -> List<Edge>? {
  proved require edge.from < @outgoing.size and edge.to < @outgoing.size and edge.from != edge.to
  proved require @search_count < Size.largest()

  claim never panics
  claim @outgoing.size == old @outgoing.size and @search_count == old @search_count + 1
  claim every other: Edge {
    @has(other) == ((old self).has(other) or (result is none and other == edge))
  }

  claim if result is some(chain) { @has_shortest_path(chain, edge.to, edge.from) }
  claim if result is none { @has_cut_off(edge) }

  ceiling = @look_back(edge.to, edge.from)
  if @is_open(edge.to, ceiling) {
    match take @search(edge.to, edge.from, ceiling) {
      :found(chain) => return chain
      :cut_off(nodes) => @raise(nodes, ceiling)
    }
  }

  @add(edge)
  none
}

// The first edge that put another node on that side of this one.
pub fn Precedence.first_edge(self, node: Size, direction: Direction) -> Edge? {
  proved require node < @outgoing.size

  claim never panics
  claim match result {
    some(edge) => @has(edge) and edge.near_end(direction) == node
    none => every edge: Edge { not (@has(edge) and edge.near_end(direction) == node) }
  }

  match direction {
    :earlier => @outgoing[try @incoming[node].first()].first_where(edge => edge.to == node)
    :later => @outgoing[node].first()
  }
}

// Marks and returns `start`, and every node that a path puts on that side of it. The caller clears
// the marks and keeps the list, so that a short walk is quick however many nodes there are.
pub fn Precedence.walk(
  self,
  start: Size,
  direction: Direction,
  edit is_marked: List<Bool>,
) -> List<Size> {
  proved require start < @outgoing.size and is_marked.size == @outgoing.size
  proved require every mark in is_marked { not mark }

  claim never panics
  claim @has_walked(start, direction, result, result.size, is_marked)

  is_marked[start] = true
  var seen: List<Size> = [start], next: Size = 0
  while next < seen.size {
    decreases @outgoing.size - next
    invariant seen.size + is_marked.count(mark => not mark) <= @outgoing.size
    invariant @has_walked(start, direction, seen, next, is_marked)

    neighbors = @neighbors(seen[next], direction)
    spec current = seen[next]
    for at, node in neighbors {
      invariant @has_walked(start, direction, seen, next, is_marked)
      invariant every done in 0..at { is_marked[neighbors[done]] }

      if is_marked[node] { continue }
      proof neighbor_is_reached(self, start, direction, current, node)
      is_marked[node] = true
      seen.push(node)
    }

    next += 1
  }

  seen
}

fn Precedence.neighbors(self, node: Size, direction: Direction) -> List<Size> {
  proved require node < @outgoing.size

  claim never panics
  claim every other in result { other < @outgoing.size and @has_step(node, direction, other) }
  claim every edge: Edge {
    if @has(edge) and edge.near_end(direction) == node { result.has(edge.far_end(direction)) }
  }

  match direction {
    :earlier => @incoming[node]
    :later => @outgoing[node].map(edge => edge.to)
  }
}

// Begins a search, by narrowing down which nodes could be on the way to its goal. If it can soon
// mark all those on the goal's own level, it returns that level, and otherwise the one above.
fn Precedence.look_back(edit self, start: Size, goal: Size) -> Size {
  proved require start < @outgoing.size and goal < @outgoing.size
  proved require @search_count < Size.largest()

  claim never panics
  claim @outgoing == old @outgoing and @search_count == old @search_count + 1
  claim every search in @last_search { search < @search_count }
  claim @levels[goal] <= result <= @levels[goal] + 1 and result <= @search_count
  claim @is_open(goal, result) and @is_fenced(result)

  @search_count += 1
  level = @levels[goal]
  if @levels[start] > level { return level + 1 }

  @last_look[goal] = @search_count
  var seen: List<Size> = [goal], next: Size = 0, edges_left = level / levels_per_edge
  while next < seen.size {
    decreases edges_left + seen.size - next
    invariant @has_looked_behind(seen, next, level)

    node = seen[next]
    for at, earlier in @incoming[node] {
      invariant @has_looked_behind(seen, next, level)
      invariant @has_marked(@incoming[node][..at], level)

      if edges_left == 0 { return level + 1 }
      edges_left -= 1
      if @levels[earlier] == level and @last_look[earlier] != @search_count {
        @last_look[earlier] = @search_count
        seen.push(earlier)
      }
    }

    next += 1
  }

  level
}

// Whether the latest look back leaves it open that this node leads to the goal.
fn Precedence.is_open(self, node: Size, ceiling: Size) -> Bool {
  @levels[node] < ceiling or @last_look[node] == @search_count
}

// Goes through the open nodes breadth first.
fn Precedence.search(edit self, start: Size, goal: Size, ceiling: Size) -> Outcome {
  proved require start < @outgoing.size and goal < @outgoing.size and start != goal
  proved require every search in @last_search { search < @search_count }
  proved require @is_open(start, ceiling) and @is_open(goal, ceiling) and @is_fenced(ceiling)

  claim never panics
  claim @outgoing == old @outgoing and @search_count == old @search_count
  claim @levels == old @levels and @last_look == old @last_look
  claim if result is :found(chain) { @has_shortest_path(chain, start, goal) }
  claim if result is :cut_off(nodes) {
    @was_reached(start) and not @was_reached(goal) and @has_run_out(nodes, ceiling)
  }

  @last_search[start] = @search_count
  var queue = List<Step>(), node = start, previous: Size? = none, next: Size = 0

  // For each node that's been reached: how many were before it, and how far it is from the start.
  spec var turns = List.filled(@outgoing.size, 0)
  spec var distances = List.filled(@outgoing.size, 0)
  loop {
    decreases @outgoing.size - next
    invariant leads_to(queue, start, previous, node)
    invariant @was_reached(node) and not @was_reached(goal) and turns[node] == next
    invariant @has_reached_just(queue, start, turns)
    invariant counts_steps(queue, start, distances)

    if @shortcut(node, goal) is some(edge) {
      proof unreached_is_further(self, ceiling, turns, distances, start, node, goal)
      queue.push(Step { edge, previous })
      spec distances[goal] = distances[node] + 1
      chain = path_to_last(queue, proof_only(start))
      proof distance_is_length(distances, chain, chain.size - 1)
      return :found(chain)
    }

    for at, edge in @outgoing[node] {
      invariant queue.size + @last_search.count(search => search != @search_count) < @outgoing.size
      invariant is_search(queue, start)
        and every step in queue { @has(step.edge) and @is_open(step.edge.to, ceiling) }
      invariant leads_to(queue, start, previous, node)
      invariant @was_reached(node) and not @was_reached(goal) and turns[node] == next
      invariant @has_reached_just(queue, start, turns)
      invariant @is_breadth_first(ceiling, turns, distances, node)
      invariant every done in 0..at {
        if @is_open(@outgoing[node][done].to, ceiling) { @was_reached(@outgoing[node][done].to) }
      }

      if @last_search[edge.to] == @search_count or not @is_open(edge.to, ceiling) { continue }
      proof unreached_is_further(self, ceiling, turns, distances, start, node, edge.to)
      @last_search[edge.to] = @search_count
      queue.push(Step { edge, previous })
      spec turns[edge.to] = queue.size
      spec distances[edge.to] = distances[node] + 1
      if edge.to == goal {
        chain = path_to_last(queue, proof_only(start))
        proof distance_is_length(distances, chain, chain.size - 1)
        return :found(chain)
      }
    }

    if next == queue.size { return :cut_off([start] + queue.map(step => step.edge.to)) }
    (node, previous) = (queue[next].edge.to, next)
    next += 1
  }
}

// A node that's first has an edge to every sibling, and each drop against it would go through them
// all. They're in order, so this bisects them. If it misses one, that only affects the speed.
fn Precedence.shortcut(self, node: Size, goal: Size) -> Edge? {
  proved require node < @outgoing.size

  claim never panics
  claim if result is some(edge) { @has(edge) and edge.from == node and edge.to == goal }

  demand = try @fans[node]
  at = @outgoing[node].partition_point(edge => (edge.demand, edge.to) < (demand, goal))
  found = try @outgoing[node].get(at)
  if found.to == goal { found } else { none }
}

fn Precedence.raise(edit self, nodes: [Size], ceiling: Size) {
  proved require @is_fenced(ceiling) and @has_run_out(nodes, ceiling) and ceiling <= @search_count

  claim every node, level in @levels {
    level == if @was_reached(node) { ceiling } else { (old @levels)[node] }
  }

  for at, node in nodes {
    invariant every each, level in @levels {
      level == if nodes[..at].has(each) { ceiling } else { (old @levels)[each] }
    }

    @levels[node] = ceiling
  }
}

fn Precedence.add(edit self, edge: Edge) {
  proved require edge.from < @outgoing.size and edge.to < @outgoing.size
  proved require @levels[edge.from] <= @levels[edge.to]

  claim @outgoing.size == old @outgoing.size
  claim every other: Edge { @has(other) == (other == edge or (old self).has(other)) }

  if @outgoing[edge.from].last()?.demand == edge.demand { @fans[edge.from] = edge.demand }
  @outgoing[edge.from].push(edge)
  @incoming[edge.to].push(edge.from)
}

fn path_to_last(queue: [Step], start: ProofOnly<Size>) -> List<Edge> {
  proved require queue.size > 0 and is_search(queue, start)

  claim is_path(result, start, queue[queue.size - 1].edge.to)
  claim every edge in result {
    any step in queue { step.edge == edge }
  }

  var at: Size = queue.size - 1, path: List<Edge> = [queue[at].edge]
  while queue[at].previous is some(previous) {
    decreases at
    invariant path[0] == queue[queue.size - 1].edge and path[path.size - 1] == queue[at].edge

    at = previous
    path.push(queue[at].edge)
  }

  path.reversed()
}

pub spec fn Precedence.has(self, edge: Edge) -> Bool {
  edge.from < @outgoing.size and @outgoing[edge.from].has(edge)
}

pub spec fn Precedence.has_path(self, edges: [Edge], start: Int, goal: Int) -> Bool {
  is_path(edges, start, goal) and every edge in edges { @has(edge) }
}

pub spec fn Precedence.has_shortest_path(self, edges: [Edge], start: Int, goal: Int) -> Bool {
  @has_path(edges, start, goal) and every other: List<Edge> {
    if @has_path(other, start, goal) { edges.size <= other.size }
  }
}

// Where an edge starts and ends, if it's followed in this direction.
pub spec fn Edge.near_end(self, direction: Direction) -> Size {
  if direction is :earlier { @to } else { @from }
}

pub spec fn Edge.far_end(self, direction: Direction) -> Size {
  if direction is :earlier { @from } else { @to }
}

// The route puts `node` on that side of `start`.
pub spec fn Precedence.has_route(
  self,
  route: Route,
  start: Int,
  direction: Direction,
  node: Int,
) -> Bool {
  if direction is :earlier {
    @has_path(route.edges, node, start)
  } else {
    @has_path(route.edges, start, node)
  }
}

pub spec fn Precedence.reaches(self, start: Int, direction: Direction, node: Int) -> Bool {
  any route: Route { @has_route(route, start, direction, node) }
}

// The marked nodes are those that have been seen, and the start reaches them. Every edge from the
// first `count` of them has been followed.
pub spec fn Precedence.has_walked(
  self,
  start: Size,
  direction: Direction,
  seen: [Size],
  count: Int,
  is_marked: [Bool],
) -> Bool {
  is_marked.size == @outgoing.size
    and start < is_marked.size
    and is_marked[start]
    and (every node, mark in is_marked {
      if mark { seen.has(node) }
    })
    and (every node in seen {
      node < is_marked.size
        and is_marked[node]
        and (node == start or @reaches(start, direction, node))
    })
    and every at, node in seen {
      every edge: Edge {
        if at < count and @has(edge) and edge.near_end(direction) == node {
          is_marked[edge.far_end(direction)]
        }
      }
    }
}

// The edge that was just added leads into a set of nodes that no edge leaves.
pub spec fn Precedence.has_cut_off(self, added: Edge) -> Bool {
  @is_beyond(added, added.to) and not @is_beyond(added, added.from) and every edge: Edge {
    if @has(edge) and @is_beyond(added, edge.from) { @is_beyond(added, edge.to) }
  }
}

// Whether the latest search showed that this node doesn't lead to the edge's start.
pub spec fn Precedence.is_beyond(self, added: Edge, node: Int) -> Bool {
  if not (0 <= node < @levels.size and added.from < @levels.size and added.to < @levels.size) {
    return false
  }

  level = @levels[added.from]
  @levels[node] > level
    or (@levels[node] == level
      and @levels[added.to] == level
      and (@was_reached(node) or @last_look[node] != @search_count))
}

// Edges form no cycle just if the nodes can be ranked so that every edge leads upward.
pub spec data Ranking { ranks: List<Int> }

pub spec fn has_no_cycle(node_count: Int, edges: [Edge]) -> Bool {
  any ranking: Ranking { ranking.fits(node_count, edges) }
}

pub spec fn Ranking.fits(self, node_count: Int, edges: [Edge]) -> Bool {
  @ranks.size == node_count and (every rank in @ranks { rank >= 0 }) and every edge in edges {
    edge.from < node_count and edge.to < node_count and @ranks[edge.from] < @ranks[edge.to]
  }
}

pub spec data Route { edges: List<Edge> }

pub spec fn is_path(edges: [Edge], start: Int, goal: Int) -> Bool {
  edges.size > 0
    and edges[0].from == start
    and edges[edges.size - 1].to == goal
    and every at in 1..edges.size { edges[at - 1].to == edges[at].from }
}

// Each step sets out from where an earlier one arrived, or from the start.
spec fn is_search(queue: [Step], start: Int) -> Bool {
  every at, step in queue {
    leads_to(queue, start, step.previous, step.edge.from)
      and if step.previous is some(previous) { previous < at }
  }
}

spec fn leads_to(queue: [Step], start: Int, step: Size?, node: Int) -> Bool {
  if step is some(at) { at < queue.size and queue[at].edge.to == node } else { node == start }
}
