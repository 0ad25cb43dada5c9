// How many inputs it takes, at least, to get from each state to one of some goals.
//
// It may be too low, as it counts any wall of a goal's node, and getting there without a hit.
import ./graph { Node }
import ./move_set { MoveSet }
import ./poses { Hop, PoseId }
import ./rows { Rows, block_walls }
import ./settled_zone { Slot }
import ./state_graph { NodeId, StateGraph }

// It stands for that many inputs or more, and for no way at all.
pub const too_far = u16.max_value()

pub type InputsLeft { open: Rows<u16>, settled: List<u16> }

// Only `moves` may be pressed.
pub fn InputsLeft.of(graph: StateGraph, moves: MoveSet, goals: [NodeId]) -> InputsLeft {
  slots = goals.filter(node => not graph.is_open(node)).map(node => graph.slot_of(node))
  var is_goal = List.filled(graph.open.runs.size, false)
  for node in goals {
    if graph.is_open(node) { is_goal[node] = true }
  }

  var left = InputsLeft {
    open: Rows.new(is_goal.size, too_far),
    settled: settled_inputs(graph, moves, slots),
  }

  left.add_rows(graph, moves, is_goal)
  left
}

// The wall has to be one of the node's, and come about.
pub inline fn InputsLeft.from(self, graph: StateGraph, node: NodeId, wall: Int) -> Int {
  if graph.is_open(node) { @open.at(node, wall) } else { @settled[graph.slot_of(node)] }
}

// A hop, as seen from its target.
type Entrance { source: PoseId, cost: u16, gain: u16, inputs: u16 }

// Goes backward from the goals, in order of the inputs that it takes.
fn settled_inputs(graph: StateGraph, moves: MoveSet, take goals: List<Slot>) -> List<u16> {
  zone = graph.settled
  var entrances = List.filled(zone.poses.size(), List<Entrance>())
  for source in 0..u32(zone.poses.size()) {
    links = graph.links.from(zone.poses.get(source).timing)
    for hop in zone.poses.hops_from(source) {
      link = links[hop.link_index]
      if not moves.has_all(link.moves) { continue }
      entrances[hop.target].push(Entrance {
        source,
        cost: hop.cost,
        gain: hop.gain,
        inputs: link.inputs,
      })
    }
  }

  var left = List.filled(zone.slot_count(), too_far), level = 0
  for slot in goals { left[slot] = 0 }
  var pending: List<List<Slot>> = [goals]
  while level < pending.size {
    for slot in pending[level].take() {
      if left[slot] < level { continue }
      energy = Int(zone.energy_at(slot))
      for entrance in entrances[zone.pose_at(slot)] {
        // More energy than this leads here too if the meter is full.
        (least, inputs) = (energy + entrance.cost - entrance.gain, level + entrance.inputs)
        most = if energy == zone.meter { energy } else { min(least, Int(zone.meter)) }
        for before in max(least, Int(entrance.cost))..=most {
          source = zone.find(entrance.source, u16(before)) else continue
          if inputs >= left[source] { continue }
          left[source] = u16(inputs)
          pending.grow_to(inputs + 1, [])
          pending[inputs].push(source)
        }
      }
    }

    if pending[level].is_empty() { level += 1 }
  }

  left
}

simd fn InputsLeft.add_rows(edit self, graph: StateGraph, moves: MoveSet, is_goal: [Bool]) {
  groups = graph.open_cycles.groups
  for group in groups.split(groups.order) {
    if graph.open_cycles.has_cycle(group) {
      @add_group(graph, moves, is_goal, group.sorted())
    } else {
      node = group[0]
      @open.add(
        node,
        graph.open.runs[node].walls,
        (edit row) => graph.copy_cornered(node, @settled, edit row),
        (rows, wall) => work_out_block(rows, graph, moves, is_goal, node, wall),
      )
    }
  }
}

// A group's rows depend on each other, so each block is worked out until it stops changing. Their
// open walls all begin at the same one.
simd fn InputsLeft.add_group(
  edit self,
  graph: StateGraph,
  moves: MoveSet,
  is_goal: [Bool],
  take nodes: List<Node>,
) {
  for node in nodes {
    walls = graph.open.runs[node].walls
    @open.add_whole(node, walls, (edit row) => graph.copy_cornered(node, @settled, edit row))
  }

  var wall = Int(graph.own_walls(nodes[0]).low)
  while nodes.size > 0 {
    var is_changed = false
    for node in nodes {
      block = work_out_block(@open, graph, moves, is_goal, node, wall).0
      edit lanes = @open.lanes_from(node, wall, block_walls)
      is_changed = is_changed or lanes != block[..lanes.size]
      lanes.copy_from(block[..lanes.size])
    }

    if is_changed { continue }
    wall += block_walls
    nodes.retain(node => graph.open.runs[node].walls.high >= wall)
  }
}

// Returns the inputs for the walls from `wall` on, and a wall beyond which they don't change.
inline fn work_out_block(
  rows: Rows<u16>,
  graph: StateGraph,
  moves: MoveSet,
  is_goal: [Bool],
  node: Node,
  wall: Int,
) -> ([u16; block_walls], Int) {
  if is_goal[node] { return ([0; block_walls], wall) }
  var fewest = [too_far; block_walls], last_change = wall
  links = graph.links_from(node)
  graph.open_cycles.each_edge(graph.open, node, (target, hop) => {
    link = links[hop.link_index]
    if not moves.has_all(link.moves) { return }
    inputs = link.inputs
    rows.each_lane(target, wall - hop.push, (k, lane) => {
      fewest[k] = min(fewest[k], lane.saturating_add(inputs))
    })

    last_change = max(last_change, rows.last_change(target) + hop.push)
  })

  (fewest, last_change)
}
