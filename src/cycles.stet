// Says which states can come back to each other, in either zone.
//
// Only a loop id says whether a state is on a loop. The ids are made from the graph's components,
// but those leave out the states that a loop only passes, which passes.stet adds.
import parallel
import ./components { Components }
import ./graph { Node }
import ./knots { SettledCycles }
import ./parts { Part }
import ./passes { Passes }
import ./state_graph { NodeId, StateGraph }

pub type Cycles {
  pub readonly settled: SettledCycles,

  // It's empty if no state can come back.
  loop_ids: List<LoopId> = [],
}

// Two states can reach each other just if they have the same wall, and are in the same loop.
pub type LoopId = u32
pub const no_loop: LoopId = 0

pub fn Cycles.of(graph: StateGraph) -> Cycles {
  passes = Passes.of(graph.links.timings)
  settled = SettledCycles.of(graph, passes.pose_graph(graph.settled.poses))
  var loop_ids = List<LoopId>(), count: LoopId = 0
  number_loops(graph, graph.open_cycles.components(), node => node, edit loop_ids, edit count)
  for knot in settled.knots {
    number_loops(
      graph,
      knot.components,
      node => knot.part.originals[node],
      edit loop_ids,
      edit count,
    )
  }

  if count > 0 { passes.join_loops(graph, settled.knots, edit loop_ids) }
  Cycles { settled, loop_ids }
}

inline fn number_loops(
  graph: StateGraph,
  components: Components,
  original: fn(Node) -> NodeId,
  edit ids: List<LoopId>,
  edit count: LoopId,
) {
  nodes = components.on_cycles
  if nodes.size > 0 and ids.is_empty() { ids = List.filled(graph.id_count(), no_loop) }
  for members in components.split(nodes) {
    count += 1
    for node in members { ids[original(node)] = count }
  }
}

pub fn Cycles.is_empty(self) -> Bool { @loop_ids.is_empty() }

pub inline fn Cycles.loop_id(self, node: NodeId) -> LoopId {
  if @loop_ids.is_empty() { no_loop } else { @loop_ids[node] }
}

pub inline fn Cycles.is_in_loop(self, node: NodeId, id: LoopId) -> Bool {
  id != no_loop and @loop_ids[node] == id
}

// Returns the edges that a lap can take, in parts that no lap crosses.
pub fn Cycles.parts(self, graph: StateGraph) -> List<Part> {
  var parts =
    parallel.map(@settled.knots, knot => knot.part.cycles_in(graph, knot.components, _ => true))
  parts.push(open_part(graph))
  parts
}

fn open_part(graph: StateGraph) -> Part {
  cycles = graph.open_cycles
  components = cycles.components()
  var part = Part.new()
  numbers = components.number_cyclic_nodes()
  for node in components.on_cycles {
    cycles.each_edge(graph.open, node, (target, hop) => {
      if hop.push == 0 and components.are_joined(node, target) {
        part.add_edge(numbers[target], hop.link_index)
      }
    })

    part.end_node(node)
  }

  part
}
