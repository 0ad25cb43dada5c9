// Says which states can come back to each other, in either zone.
import parallel
import ./components { Components }
import ./graph { Node }
import ./knots { SettledCycles }
import ./parts { Part }
import ./state_graph { NodeId, StateGraph }

pub type Cycles {
  pub readonly settled: SettledCycles,

  // It's empty if no state can come back.
  loop_ids: List<LoopId> = [],
}

// Two states can reach each other just if they have the same wall, and a loop id that isn't 0.
pub type LoopId = u32

pub fn Cycles.of(found: StateGraph) -> Cycles {
  settled = SettledCycles.of(found)
  var loop_ids = List<LoopId>(), count: LoopId = 0
  number_loops(found, found.open_cycles.components(), node => node, edit loop_ids, edit count)
  for knot in settled.knots {
    number_loops(
      found,
      knot.components,
      node => knot.part.originals[node],
      edit loop_ids,
      edit count,
    )
  }

  Cycles { settled, loop_ids }
}

inline fn number_loops(
  found: StateGraph,
  components: Components,
  original: fn(Node) -> NodeId,
  edit ids: List<LoopId>,
  edit count: LoopId,
) {
  nodes = components.on_cycles
  if nodes.size > 0 and ids.is_empty() { ids = List.filled(found.id_count(), 0) }
  for index, node in nodes {
    if index == 0 or not components.are_joined(node, nodes[index - 1]) { count += 1 }
    ids[original(node)] = count
  }
}

pub fn Cycles.is_empty(self) -> Bool { @loop_ids.is_empty() }

pub inline fn Cycles.loop_id(self, node: NodeId) -> LoopId {
  if @loop_ids.is_empty() { 0 } else { @loop_ids[node] }
}

// Returns all of the edges that are on cycles of states, in parts that no cycle crosses.
pub fn Cycles.parts(self, found: StateGraph) -> List<Part> {
  var parts =
    parallel.map(@settled.knots, knot => knot.part.cycles_in(found, knot.components, _ => true))
  parts.push(open_part(found))
  parts
}

fn open_part(found: StateGraph) -> Part {
  cycles = found.open_cycles
  var part = Part.new()
  numbers = cycles.components().number_cyclic_nodes()
  for node in cycles.components().on_cycles {
    cycles.each_edge(found.open, node, (target, hop) => {
      if cycles.has_edge(node, target, hop) { part.add_edge(numbers[target], hop.link_index) }
    })

    part.end_node(node)
  }

  part
}
