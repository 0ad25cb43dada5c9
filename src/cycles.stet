// Finds which states can come back to each other.
//
// Room before the wall is never regained, so only a cycle of edges that don't push returns to the
// same state. Its nodes all have the same walls, and it's a cycle of states for each of them. A
// cycle that pushes is a spiral, which ends in the corner.
import ./components { Components }
import ./graph { Graph, Node }
import ./poses { Hop }
import ./state_graph { StateGraph }

pub type Cycles {
  // By all of the edges, so that a spiral is within one of them.
  pub readonly groups: Components,

  // By the edges that don't push. It's left out if there's no spiral, and so would be the same.
  exact: Components?,
}

pub fn Cycles.of(found: StateGraph) -> Cycles {
  groups = Components.new(found.graph)
  var has_spiral = false
  for node in 0..found.open_count {
    found.each_edge(u32(node), (target, hop) => {
      if hop.push > 0 and groups.are_joined(node, target) { has_spiral = true }
    })
  }

  Cycles { groups, exact: if has_spiral { Components.new(without_pushes(found)) } else { none } }
}

fn without_pushes(found: StateGraph) -> Graph {
  var graph = Graph.new()
  for node in 0..found.graph.size() {
    found.each_edge(u32(node), (target, hop) => if hop.push == 0 { graph.add_edge(target) })
    graph.end_node()
  }

  graph
}

pub fn Cycles.has_spiral(self) -> Bool { @exact is not none }

// Two states can reach each other just if they have the same wall, and their nodes are joined here.
pub inline fn Cycles.components(self) -> read Components {
  if @exact is some(exact) { exact } else { @groups }
}

// Says whether there's a way back from the end of an edge to its beginning.
pub inline fn Cycles.has_edge(self, node: Node, target: Node, hop: Hop) -> Bool {
  hop.push == 0 and @components().are_joined(node, target)
}
