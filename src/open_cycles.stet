// Finds the cycles in the open zone.
//
// Room before the wall is never regained, so only a cycle of edges that don't push returns to the
// same state. Its nodes all have the same walls, and it's a cycle of states for each of them. A
// cycle that pushes is a spiral, which ends in the corner.
import ./components { Components }
import ./graph { Graph, Node }
import ./open_zone { OpenZone }
import ./poses { Hop }

pub type OpenCycles {
  pub readonly graph: Graph,

  // By all of the edges, so that a spiral is within one of them.
  pub readonly groups: Components,

  // By the edges that don't push. It's left out if there's no spiral, and so would be the same.
  exact: Components? = none,
}

pub fn OpenCycles.of(open: OpenZone) -> OpenCycles {
  graph = open.graph()
  groups = Components.new(graph)
  var cycles = OpenCycles { graph, groups }
  if cycles.least_push(open, cycles.groups.on_cycles) is not none {
    var level = Graph.new()
    for node in 0..open.runs.size {
      cycles.each_edge(open, u32(node), (target, hop) => if hop.push == 0 {
        level.add_edge(target)
      })

      level.end_node()
    }

    cycles.exact = Components.new(level)
  }

  cycles
}

// Visits the target and the hop of each of a node's edges.
pub inline fn OpenCycles.each_edge(self, open: OpenZone, node: Node, visit: fn(Node, Hop)) {
  targets = @graph.targets_of(node)
  hops = open.poses.hops_from(open.runs[node].pose)[..targets.size]
  for index, target in targets { visit(target, hops[index]) }
}

// Returns the least that an edge from one of the nodes pushes within its group, if any does.
pub fn OpenCycles.least_push(self, open: OpenZone, nodes: [Node]) -> Int? {
  var least: Int? = none
  for node in nodes {
    @each_edge(open, node, (target, hop) => {
      if hop.push > 0 and @groups.are_joined(node, target) {
        least = min(least else hop.push, Int(hop.push))
      }
    })
  }

  least
}

pub fn OpenCycles.has_spiral(self) -> Bool { @exact is not none }

pub inline fn OpenCycles.components(self) -> read Components {
  if @exact is some(exact) { exact } else { @groups }
}

// Says whether there's a way back from the end of an edge to its beginning.
pub inline fn OpenCycles.has_edge(self, node: Node, target: Node, hop: Hop) -> Bool {
  hop.push == 0 and @components().are_joined(node, target)
}
