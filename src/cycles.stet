// Says which states can come back to each other, in either zone.
import parallel
import ./components { Components }
import ./graph { Node }
import ./knots { SettledCycles }
import ./parts { Part }
import ./state_graph { NodeId, StateGraph }
import ./states { State }
import ./timings { Timing }

pub type Cycles {
  pub readonly settled: SettledCycles,

  // It's empty if no state can come back.
  loop_ids: List<LoopId> = [],
}

// Two states can reach each other just if they have the same wall, and a loop id that isn't 0.
pub type LoopId = u32

pub fn Cycles.of(graph: StateGraph) -> Cycles {
  passes = graph.links.timings.passes()
  settled = SettledCycles.of(graph, passes)
  var loop_ids = List<LoopId>(), count: LoopId = 0
  number_loops(graph, graph.open_cycles.components(), node => node, edit loop_ids, edit count)
  for knot in settled.knots {
    number_loops(
      graph,
      knot.components,
      node => knot.part.originals[node],
      edit loop_ids,
      edit count,
    )
  }

  if count > 0 and passes.size > 0 { join_passed_states(graph, settled, passes, edit loop_ids) }
  Cycles { settled, loop_ids }
}

// A loop may come back to the state after a hit in the middle of a step, where no edge ends. Such a
// state is part of the loop if it also leads back into it.
fn join_passed_states(
  graph: StateGraph,
  settled: SettledCycles,
  passes: Map<Timing, List<Timing>>,
  edit ids: [LoopId],
) {
  // A loop's id stands for its walls, so these states leave those out.
  var passed = Set<(State, LoopId)>()
  for node, id in ids {
    if id == 0 { continue }
    from = graph.state_at(node, 0)
    for timing in passes.get(from.timing) else continue {
      passed.add((State { ..from, timing }, id))
    }
  }

  timings = Set.of(passed.map(((state, _)) => state.timing))
  nodes = List.filled_by(graph.open.runs.size, node => node)
    + settled.knots.flat_map(knot => knot.part.originals)
  for node in nodes {
    state = graph.state_at(node, 0)
    if ids[node] != 0 or not timings.has(state.timing) { continue }
    graph.each_edge(node, (target, hop) => {
      if hop.push == 0 and passed.has((state, ids[target])) { ids[node] = ids[target] }
    })
  }
}

inline fn number_loops(
  graph: StateGraph,
  components: Components,
  original: fn(Node) -> NodeId,
  edit ids: List<LoopId>,
  edit count: LoopId,
) {
  nodes = components.on_cycles
  if nodes.size > 0 and ids.is_empty() { ids = List.filled(graph.id_count(), 0) }
  for members in components.split(nodes) {
    count += 1
    for node in members { ids[original(node)] = count }
  }
}

pub fn Cycles.is_empty(self) -> Bool { @loop_ids.is_empty() }

pub inline fn Cycles.loop_id(self, node: NodeId) -> LoopId {
  if @loop_ids.is_empty() { 0 } else { @loop_ids[node] }
}

// Says whether two nodes' states can reach each other, if they have the same wall.
pub inline fn Cycles.are_joined(self, a: NodeId, b: NodeId) -> Bool {
  @loop_id(a) != 0 and @loop_id(a) == @loop_id(b)
}

// Returns all of the edges that are on cycles of states, in parts that no cycle crosses.
pub fn Cycles.parts(self, graph: StateGraph) -> List<Part> {
  var parts =
    parallel.map(@settled.knots, knot => knot.part.cycles_in(graph, knot.components, _ => true))
  parts.push(open_part(graph))
  parts
}

fn open_part(graph: StateGraph) -> Part {
  cycles = graph.open_cycles
  var part = Part.new()
  numbers = cycles.components().number_cyclic_nodes()
  for node in cycles.components().on_cycles {
    cycles.each_edge(graph.open, node, (target, hop) => {
      if cycles.has_edge(node, target, hop) { part.add_edge(numbers[target], hop.link_index) }
    })

    part.end_node(node)
  }

  part
}
