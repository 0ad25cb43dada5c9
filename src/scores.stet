// The most that a finite combo can still score from each place and wall.
import ./cycles { Cycles }
import ./lanes { Lane }
import ./open_scores { OpenScores }
import ./settled_scores { SettledScores }
import ./state_graph { NodeId, StateGraph }

pub type Scores { width: Width }

type Width = short(Zones<u16>) | medium(Zones<u32>) | long(Zones<Int>)
type Zones<T> { open: OpenScores<T>, settled: SettledScores<T> }

pub fn Scores.of(graph: StateGraph, cycles: Cycles) -> Scores {
  if Zones<u16>.of(graph, cycles) is some(zones) { return Scores { width: :short(zones) } }
  if Zones<u32>.of(graph, cycles) is some(zones) { return Scores { width: :medium(zones) } }

  Scores { width: :long(Zones<Int>.of(graph, cycles) else panic("an Int is never full")) }
}

// The wall has to be one of the node's own.
pub inline fn Scores.from(
  self,
  graph: StateGraph,
  node: NodeId,
  is_inside: Bool,
  wall: Int,
) -> Int {
  match @width {
    :short(zones) => zones.from(graph, node, is_inside, wall)
    :medium(zones) => zones.from(graph, node, is_inside, wall)
    :long(zones) => zones.from(graph, node, is_inside, wall)
  }
}

// Returns how many of the walls just above one have the same score as it, up to `most`. They have
// to be the node's own.
pub inline fn Scores.count_alike(self, node: NodeId, is_inside: Bool, wall: Int, most: Int) -> Int {
  if most == 0 { return 0 }
  match @width {
    :short(zones) => zones.open.count_alike(u32(node), is_inside, wall, most)
    :medium(zones) => zones.open.count_alike(u32(node), is_inside, wall, most)
    :long(zones) => zones.open.count_alike(u32(node), is_inside, wall, most)
  }
}

fn Zones.of<T: Lane>(graph: StateGraph, cycles: Cycles) -> Zones<T>? {
  settled = try SettledScores<T>.of(graph, cycles)
  Zones { open: try OpenScores<T>.of(graph, cycles, settled), settled }
}

inline fn Zones.from<T: Lane>(
  self,
  graph: StateGraph,
  node: NodeId,
  is_inside: Bool,
  wall: Int,
) -> Int {
  if graph.is_open(node) {
    @open.at(u32(node), is_inside, wall).score()
  } else {
    @settled.at(graph.slot_of(node), is_inside).score()
  }
}
