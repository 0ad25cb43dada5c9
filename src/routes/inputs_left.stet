// How many inputs it takes, at least, to get from each state to one of some goals.
//
// It may be too low, as it counts any wall of a goal's node, and getting there without a hit.
import ../graph { Node }
import ../move_set { MoveSet }
import ../places { Place }
import ../poses { PoseId }
import ../row_rules { RowRule, Tangle, fill_rows }
import ../rows { Rows, block_walls }
import ../settled_zone { Slot }
import ../state_graph { NodeId, StateGraph }

// It stands for that many inputs or more, and for no way at all.
pub const too_far = u16.max_value()

pub type InputsLeft { open: Rows<u16>, settled: List<u16> }

// Only `moves` may be pressed.
pub fn InputsLeft.of(graph: StateGraph, moves: MoveSet, goals: [NodeId]) -> InputsLeft {
  slots = goals.filter(node => not graph.is_open(node)).map(node => graph.slot_of(node))
  var is_goal = List.filled(graph.open.runs.size, false)
  for node in goals {
    if graph.is_open(node) { is_goal[node] = true }
  }

  settled = settled_inputs(graph, moves, slots)
  var open = Rows.new(is_goal.size, too_far)
  fill_rows(edit open, graph, FewestInputs { moves, is_goal, settled })
  InputsLeft { open, settled }
}

// The wall has to be one of the node's, and come about.
pub inline fn InputsLeft.from(self, graph: StateGraph, node: NodeId, wall: Int) -> Int {
  if graph.is_open(node) { @open.at(node, wall) } else { @settled[graph.slot_of(node)] }
}

// A hop, as seen from its target.
type Entrance { source: PoseId, cost: u16, gain: u16, inputs: u16 }

// Goes backward from the goals, in order of the inputs that it takes.
fn settled_inputs(graph: StateGraph, moves: MoveSet, take goals: List<Slot>) -> List<u16> {
  zone = graph.settled
  var entrances = List.filled(zone.poses.size(), List<Entrance>())
  for source in 0..u32(zone.poses.size()) {
    links = graph.links.from(zone.poses.get(source).timing)
    for hop in zone.poses.hops_from(source) {
      link = links[hop.link_index]
      if not moves.has_all(link.moves) { continue }
      entrances[hop.target].push(Entrance {
        source,
        cost: hop.cost,
        gain: hop.gain,
        inputs: link.inputs,
      })
    }
  }

  var left = List.filled(zone.slot_count(), too_far), level = 0
  for slot in goals { left[slot] = 0 }
  var pending: List<List<Slot>> = [goals]
  while level < pending.size {
    for slot in pending[level].take() {
      if left[slot] < level { continue }
      energy = Int(zone.energy_at(slot))
      for entrance in entrances[zone.pose_at(slot)] {
        // More energy than this leads here too if the meter is full.
        (least, inputs) = (energy + entrance.cost - entrance.gain, level + entrance.inputs)
        most = if energy == zone.meter { energy } else { min(least, Int(zone.meter)) }
        for before in max(least, Int(entrance.cost))..=most {
          source = zone.find(entrance.source, u16(before)) else continue
          if inputs >= left[source] { continue }
          left[source] = u16(inputs)
          pending.grow_to(inputs + 1, [])
          pending[inputs].push(source)
        }
      }
    }

    if pending[level].is_empty() { level += 1 }
  }

  left
}

// A route may use a loop's links, so each node has just one place.
type FewestInputs { moves: MoveSet, is_goal: [Bool], settled: [u16] }

FewestInputs is RowRule {
  Number = u16

  inline fn row_of(self, place: Place) -> Int { place.node }

  inline fn without_edges(self, place: Place) -> u16 {
    if @is_goal[place.node] { 0 } else { too_far }
  }

  inline fn each_edge(self, graph: StateGraph, place: Place, visit: fn(Place, u16, u16)) {
    if @is_goal[place.node] { return }
    links = graph.links.from(graph.open.timing_of(place.node))
    graph.open_cycles.each_edge(graph.open, place.node, (target, hop) => {
      link = links[hop.link_index]
      if @moves.has_all(link.moves) { visit(Place { node: target }, hop.push, link.inputs) }
    })
  }

  inline fn better(a: u16, b: u16) -> u16 { min(a, b) }

  inline fn cornered(self, _place: Place) -> [u16] { @settled }

  inline fn tangle(self, graph: StateGraph, group: [Node]) -> Tangle? {
    if not graph.open_cycles.has_cycle(group) { return none }
    Tangle {
      places: group.sorted().map(node => Place { node }),
      stride: block_walls,
      repeats: true,
    }
  }

  inline fn each_place(self, _graph: StateGraph, group: [Node], visit: fn(Place)) {
    visit(Place { node: group[0] })
  }
}
