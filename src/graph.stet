// A directed graph, with the targets of all of its edges in one list.

pub type Node = u32

// Node n's edges are those from bounds[n] up to bounds[n + 1].
pub type Graph { bounds: List<Size>, targets: List<Node> }

pub fn Graph.new() -> Graph { Graph { bounds: [0], targets: [] } }

pub fn Graph.size(self) -> Int { @bounds.size - 1 }

pub inline fn Graph.targets_of(self, node: Int) -> [Node] {
  @targets[@bounds[node]..@bounds[node + 1]]
}

// Returns how many edges the nodes before this one have.
pub inline fn Graph.first_edge(self, node: Int) -> Int { @bounds[node] }

// Nodes are written in order: each one's edges, and then `end_node`.
pub inline fn Graph.add_edge(edit self, target: Node) { @targets.push(target) }

pub inline fn Graph.end_node(edit self) { @bounds.push(@targets.size) }
