// Finds which states can come back to each other.
//
// Room before the wall is never regained, so in the open zone only a cycle of edges that don't push
// returns to the same state. Its nodes all have the same walls, and it's a cycle of states for each
// of them. A cycle that pushes is a spiral, which ends in the corner.
//
// In the settled zone, a cycle of states needs a cycle of poses. Few hops are on one, so only their
// edges are written out.
import parallel
import ./components { Components }
import ./graph { Graph, Node }
import ./open_zone { OpenZone }
import ./parts { Part }
import ./poses { Hop, PoseId }
import ./settled_zone { block_size, each_bit }
import ./state_graph { NodeId, StateGraph }

pub type OpenCycles {
  pub readonly graph: Graph,

  // By all of the edges, so that a spiral is within one of them.
  pub readonly groups: Components,

  // By the edges that don't push. It's left out if there's no spiral, and so would be the same.
  exact: Components? = none,
}

// The states of settled poses that can all reach each other, and the edges among them.
pub data Knot { part: Part, components: Components }

pub type SettledCycles {
  pub readonly pose_groups: Components,

  // One for each of the groups that has a cycle, in their order.
  pub readonly knots: List<Knot>,
}

pub type Cycles {
  pub readonly open: OpenCycles,
  pub readonly settled: SettledCycles,

  // It's empty if no state can come back.
  loop_ids: List<LoopId> = [],
}

// Two states can reach each other just if they have the same wall, and a loop id that isn't 0.
pub type LoopId = u32

pub fn Cycles.of(found: StateGraph) -> Cycles {
  (open, settled) =
    parallel.both_complete(() => OpenCycles.of(found.open), () => SettledCycles.of(found))
  var loop_ids = List<LoopId>(), count: LoopId = 0
  number_loops(found, open.components(), node => node, edit loop_ids, edit count)
  for knot in settled.knots {
    number_loops(
      found,
      knot.components,
      node => knot.part.originals[node],
      edit loop_ids,
      edit count,
    )
  }

  Cycles { open, settled, loop_ids }
}

inline fn number_loops(
  found: StateGraph,
  components: Components,
  original: fn(Node) -> NodeId,
  edit ids: List<LoopId>,
  edit count: LoopId,
) {
  nodes = components.on_cycles
  if nodes.size > 0 and ids.is_empty() { ids = List.filled(found.id_count(), 0) }
  for index, node in nodes {
    if index == 0 or not components.are_joined(node, nodes[index - 1]) { count += 1 }
    ids[original(node)] = count
  }
}

pub inline fn Cycles.loop_id(self, node: NodeId) -> LoopId {
  if @loop_ids.is_empty() { 0 } else { @loop_ids[node] }
}

// Returns all of the edges that are on cycles of states, in parts that no cycle crosses.
pub fn Cycles.parts(self, found: StateGraph) -> List<Part> {
  var parts =
    parallel.map(@settled.knots, knot => knot.part.cycles_in(found, knot.components, _ => true))
  parts.push(@open.part(found.open))
  parts
}

fn OpenCycles.of(open: OpenZone) -> OpenCycles {
  graph = open.graph()
  groups = Components.new(graph)
  var cycles = OpenCycles { graph, groups }
  if cycles.least_push(open, cycles.groups.on_cycles) is not none {
    var level = Graph.new()
    for node in 0..open.runs.size {
      cycles.each_edge(open, u32(node), (target, hop) => if hop.push == 0 {
        level.add_edge(target)
      })

      level.end_node()
    }

    cycles.exact = Components.new(level)
  }

  cycles
}

// Visits the target and the hop of each of a node's edges.
pub inline fn OpenCycles.each_edge(self, open: OpenZone, node: Node, visit: fn(Node, Hop)) {
  targets = @graph.targets_of(node)
  hops = open.poses.hops_from(open.runs[node].pose)[..targets.size]
  for index, target in targets { visit(target, hops[index]) }
}

// Returns the least that an edge from one of the nodes pushes within its group, if any does.
pub fn OpenCycles.least_push(self, open: OpenZone, nodes: [Node]) -> Int? {
  var least: Int? = none
  for node in nodes {
    @each_edge(open, node, (target, hop) => {
      if hop.push > 0 and @groups.are_joined(node, target) {
        least = min(least else hop.push, Int(hop.push))
      }
    })
  }

  least
}

pub fn OpenCycles.has_spiral(self) -> Bool { @exact is not none }

pub inline fn OpenCycles.components(self) -> read Components {
  if @exact is some(exact) { exact } else { @groups }
}

// Says whether there's a way back from the end of an edge to its beginning.
pub inline fn OpenCycles.has_edge(self, node: Node, target: Node, hop: Hop) -> Bool {
  hop.push == 0 and @components().are_joined(node, target)
}

fn OpenCycles.part(self, open: OpenZone) -> Part {
  var part = Part.new()
  numbers = @components().number_cyclic_nodes()
  for node in @components().on_cycles {
    @each_edge(open, node, (target, hop) => {
      if @has_edge(node, target, hop) { part.add_edge(numbers[target], hop.link_index) }
    })

    part.end_node(node)
  }

  part
}

fn SettledCycles.of(found: StateGraph) -> SettledCycles {
  zone = found.settled
  var graph = Graph.new()
  for pose in 0..zone.poses.size() {
    for hop in zone.poses.hops_from(u32(pose)) { graph.add_edge(hop.target) }
    graph.end_node()
  }

  pose_groups = Components.new(graph)
  groups = pose_groups.on_cycles.chunks_by(pose => pose_groups.of(pose))

  // A knot's states are numbered in the order of its poses, and then of energy.
  var first_nodes = List.filled(zone.blocks.size, u32(0))
  for poses in groups {
    var count: u32 = 0
    for pose in poses {
      zone.each_block(pose, (slot, block) => {
        first_nodes[slot / block_size] = count
        count += u32(block.energies.count_ones())
      })
    }
  }

  knots = parallel.map(groups, poses => Knot.of(found, pose_groups, poses, first_nodes))
  SettledCycles { pose_groups, knots }
}

simd fn Knot.of(
  found: StateGraph,
  pose_groups: Components,
  poses: [PoseId],
  first_nodes: [Node],
) -> Knot {
  zone = found.settled
  var part = Part.new()
  for pose in poses {
    hops = zone.poses.hops_from(pose).filter(hop => pose_groups.are_joined(pose, hop.target))
    zone.each_block(pose, (first_slot, block) => each_bit(block.energies, bit => {
      energy = block.first_energy + u16(bit)
      for hop in hops {
        if hop.cost > energy { break }
        slot = zone.slot_of(hop.target, hop.energy_after(energy, zone.meter))
        below = zone.blocks[slot / block_size].energies & ((u64(1) << (slot % block_size)) - 1)
        part.add_edge(first_nodes[slot / block_size] + u32(below.count_ones()), hop.link_index)
      }

      part.end_node(found.settled_node(first_slot + bit))
    }))
  }

  components = Components.new(part.graph)
  Knot { part, components }
}
