// Finds the cycles in the open zone.
//
// Room before the wall is never regained, so only a cycle of edges that don't push returns to the
// same state. Its nodes all have the same walls, and it's a cycle of states for each of them. A
// cycle that pushes is a spiral, which ends in the corner.
import ./components { Components }
import ./graph { Graph, Node }
import ./open_zone { OpenZone }
import ./poses { Hop }
import ./walls { Walls }

pub type OpenCycles {
  // A node's edges go with the first of its pose's hops, in order.
  graph: Graph,

  // By all of the edges, so that a spiral is within one of them.
  pub readonly groups: Components,

  // By the edges that don't push. It's left out if there's no spiral, and so would be the same.
  exact: Components? = none,

  spirals: Set<u32> = Set(),  // the groups that have one
}

pub simd fn OpenCycles.of(open: OpenZone) -> OpenCycles {
  graph = graph_of(open, _ => true)
  groups = Components.by_passes(graph)
  var cycles = OpenCycles { graph, groups }
  for group in cycles.groups.split(cycles.groups.on_cycles) {
    if cycles.least_push(open, group) is not none { cycles.spirals.add(cycles.groups.of(group[0])) }
  }

  if cycles.spirals.size > 0 {
    cycles.exact = Components.new(graph_of(open, hop => hop.push == 0))
  }

  cycles
}

inline fn graph_of(open: OpenZone, is_kept: fn(Hop) -> Bool) -> Graph {
  var graph = Graph.new()
  for node in 0..open.runs.size {
    open.each_edge(node, (target, hop) => if is_kept(hop) { graph.add_edge(target) })
    graph.end_node()
  }

  graph
}

// It does what the zone's own `each_edge` does, without looking up the targets again.
pub inline fn OpenCycles.each_edge(self, open: OpenZone, node: Node, visit: fn(Node, Hop)) {
  targets = @graph.targets_of(node)
  if targets.is_empty() { return }
  hops = open.poses.hops_from(open.runs[node].pose)[..targets.size]
  for index, target in targets { visit(target, hops[index]) }
}

// Passes walls along the edges until none are new, beginning with `walls` at each of the `starts`.
// `pass_on` gets an edge's node, those of its walls that may be new, its target and its push, and
// returns the target's that are new.
//
// A node waits for all that lead to it, so that it takes many walls at once. Within a group, each
// round goes from the nearest nodes to the farthest, and so gets as far as the next lunge.
pub inline fn OpenCycles.flow(
  self,
  open: OpenZone,
  starts: [Node],
  walls: Walls,
  pass_on: fn(Node, Walls, Node, Int) -> Walls,
) {
  var fresh = List.filled(open.runs.size, Walls.empty()), queue = Heap<Turn>()
  for node in starts { fresh[node] = walls }
  order = @groups.order.reversed()
  for group in @groups.split(order) {
    for member in group {
      if not fresh[member].is_empty() { queue.push(Turn { round: 0, node: member }, goes_first) }
    }

    while queue.pop(goes_first) is some(Turn { round, node }) {
      own = replace(edit fresh[node], Walls.empty())
      @each_edge(open, node, (target, hop) => {
        added = pass_on(node, own, target, hop.push).open_part()
        if added.is_empty() { return }
        if fresh[target].is_empty() and @groups.are_joined(node, target) {
          queue.push(Turn { round: round + u32(Int(target >= node)), node: target }, goes_first)
        }

        fresh[target] = fresh[target].hull(added)
      })
    }
  }
}

type Turn { round: u32, node: Node }

inline fn goes_first(a: Turn, b: Turn) -> Bool {
  if a.round != b.round { a.round < b.round } else { a.node > b.node }
}

// Returns the least that an edge from one of the nodes pushes within its group, if any does.
pub fn OpenCycles.least_push(self, open: OpenZone, nodes: [Node]) -> Int? {
  var least: Int? = none
  for node in nodes {
    @each_edge(open, node, (target, hop) => {
      if hop.push > 0 and @groups.are_joined(node, target) {
        least = min(least else hop.push, Int(hop.push))
      }
    })
  }

  least
}

// Says whether a group's nodes can come back to themselves, with or without a push.
pub inline fn OpenCycles.has_cycle(self, group: [Node]) -> Bool {
  group.size > 1 or @graph.targets_of(group[0]).has(group[0])
}

pub fn OpenCycles.has_spiral(self) -> Bool { @exact is not none }

pub fn OpenCycles.is_on_spiral(self, node: Int) -> Bool { @spirals.has(@groups.of(node)) }

pub inline fn OpenCycles.components(self) -> read Components {
  if @exact is some(exact) { exact } else { @groups }
}
