// A directed graph of states, with all of its edges in one list.
import ../move_set { MoveId, max_moves }

pub type Node = u32

const no_move = max_moves

// A run of frames. A move may be pressed in the first, and one may hit in the last.
pub type Edge {
  pub readonly target: Node,
  pub readonly frames: u16,
  pub readonly score: u16,
  press_code: u8,
  hit_code: u8,
}

pub fn Edge.new(target: Node, frames: Int, press: MoveId?, hit: MoveId?, score: Int = 0) -> Edge {
  Edge {
    target,
    frames: u16(frames),
    score: u16(score),
    press_code: u8(press else no_move),
    hit_code: u8(hit else no_move),
  }
}

pub fn Edge.with_target(self, target: Node) -> Edge { Edge { ..self, target } }

pub fn Edge.press(self) -> MoveId? { decode(@press_code) }

pub fn Edge.hit(self) -> MoveId? { decode(@hit_code) }

pub fn Edge.input_count(self) -> Int { Int(@press_code != no_move) }

fn decode(code: u8) -> MoveId? {
  if code == no_move { none } else { Int(code) }
}

// Node n's edges are those from bounds[n] up to bounds[n + 1].
pub type Graph { bounds: List<Int>, pub readonly edges: List<Edge> }

pub fn Graph.new() -> Graph { Graph { bounds: [0], edges: [] } }

pub fn Graph.size(self) -> Int { @bounds.size - 1 }

pub fn Graph.edges_from(self, node: Int) -> [Edge] { @edges[@bounds[node]..@bounds[node + 1]] }

// Nodes are written in order: each one's edges, and then `end_node`.
pub fn Graph.add_edge(edit self, edge: Edge) { @edges.push(edge) }

pub fn Graph.end_node(edit self) { @bounds.push(@edges.size) }

test "an edge keeps what it's given" (target: Node, frames: u16, press: MoveId?, hit: MoveId?) {
  edge = Edge.new(target, frames, press, hit)
  expect edge.target == target
    and edge.frames == frames
    and edge.press() == press
    and edge.hit() == hit
}
