// A part of the state graph, with its nodes numbered anew and its edges written out.
import ./components { Components }
import ./graph { Graph, Node }
import ./links { Link }
import ./state_graph { NodeId, StateGraph }

// `link_indexes` has each edge's place among the links from its node.
pub type Part {
  pub readonly graph: Graph = Graph.new(),
  pub readonly originals: List<NodeId> = [],
  link_indexes: List<u16> = [],
}

pub fn Part.new() -> Part { Part {} }

// Nodes are written in order: each one's edges, and then `end_node`.
pub inline fn Part.add_edge(edit self, target: Node, link_index: u16) {
  @graph.add_edge(target)
  @link_indexes.push(link_index)
}

pub inline fn Part.end_node(edit self, original: NodeId) {
  @graph.end_node()
  @originals.push(original)
}

// Visits the target, the link and its index for each of a node's edges.
pub inline fn Part.each_edge(self, graph: StateGraph, node: Int, visit: fn(Node, Link, u16)) {
  targets = @graph.targets_of(node)
  if targets.is_empty() { return }
  links = graph.links_from(@originals[node])
  link_indexes = @link_indexes[@graph.first_edge(node)..][..targets.size]
  for index, target in targets {
    visit(target, links[link_indexes[index]], link_indexes[index])
  }
}

// Returns the edges that are on cycles, of those that `is_kept` accepts. The components have to be
// by those edges.
pub inline fn Part.cycles_in(
  self,
  graph: StateGraph,
  components: Components,
  is_kept: fn(Link) -> Bool,
) -> Part {
  var part = Part {}
  numbers = components.number_cyclic_nodes()
  for node in components.on_cycles {
    @each_edge(graph, node, (target, link, link_index) => {
      if components.are_joined(node, target) and is_kept(link) {
        part.add_edge(numbers[target], link_index)
      }
    })

    part.end_node(@originals[node])
  }

  part
}
