// Finds the cycles in the open zone.
//
// Room before the wall is never regained, so only a cycle of edges that don't push returns to the
// same state. Its nodes all have the same walls, and it's a cycle of states for each of them. A
// cycle that pushes is a spiral, which ends in the corner.
import ./components { Components }
import ./graph { Graph, Node }
import ./open_zone { OpenZone }
import ./poses { Hop }

pub type OpenCycles {
  // A node's edges go with the first of its pose's hops, in order.
  graph: Graph,

  // By all of the edges, so that a spiral is within one of them.
  pub readonly groups: Components,

  // By the edges that don't push. It's left out if there's no spiral, and so would be the same.
  exact: Components? = none,
}

pub fn OpenCycles.of(open: OpenZone) -> OpenCycles {
  graph = graph_of(open, _ => true)
  groups = Components.by_passes(graph)
  var cycles = OpenCycles { graph, groups }
  if cycles.least_push(open, cycles.groups.on_cycles) is not none {
    cycles.exact = Components.new(graph_of(open, hop => hop.push == 0))
  }

  cycles
}

inline fn graph_of(open: OpenZone, is_kept: fn(Hop) -> Bool) -> Graph {
  var graph = Graph.new()
  for node in 0..open.runs.size {
    open.each_edge(node, (target, hop) => if is_kept(hop) { graph.add_edge(target) })
    graph.end_node()
  }

  graph
}

// It does what the zone's own `each_edge` does, without looking up the targets again.
pub inline fn OpenCycles.each_edge(self, open: OpenZone, node: Node, visit: fn(Node, Hop)) {
  targets = @graph.targets_of(node)
  if targets.is_empty() { return }
  hops = open.poses.hops_from(open.runs[node].pose)[..targets.size]
  for index, target in targets { visit(target, hops[index]) }
}

// Returns the least that an edge from one of the nodes pushes within its group, if any does.
pub fn OpenCycles.least_push(self, open: OpenZone, nodes: [Node]) -> Int? {
  var least: Int? = none
  for node in nodes {
    @each_edge(open, node, (target, hop) => {
      if hop.push > 0 and @groups.are_joined(node, target) {
        least = min(least else hop.push, Int(hop.push))
      }
    })
  }

  least
}

pub fn OpenCycles.has_spiral(self) -> Bool { @exact is not none }

pub inline fn OpenCycles.components(self) -> read Components {
  if @exact is some(exact) { exact } else { @groups }
}

// Says whether there's a way back from the end of an edge to its beginning.
pub inline fn OpenCycles.has_edge(self, node: Node, target: Node, hop: Hop) -> Bool {
  hop.push == 0 and @components().are_joined(node, target)
}
