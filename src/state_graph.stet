// The graph of states in which the defender can't act.
//
// Its edges are links, so it has just the starts, the states after a hit, and junctions. A link
// that ends with the defender free has no edge, so every path in the graph is inescapable. A path
// may go from the open zone to the settled one, and never comes back.
import parallel
import ./fighter { Fighter }
import ./links { Link, LinkLimit, Links, TooManyLinks, usual_room }
import ./open_cycles { OpenCycles }
import ./open_zone { OpenZone }
import ./poses { Hop, Pose }
import ./settled_zone { SettledZone, Slot }
import ./states { State, StateLimit, TooManyStates, max_state_limit, start_count }
import ./walls { Walls }

// An open node's number, or the number of those plus a settled state's slot.
pub type NodeId = Int

pub type StateGraph {
  pub readonly links: Links,
  pub readonly open: OpenZone,
  pub readonly open_cycles: OpenCycles,
  pub readonly settled: SettledZone,
}

// Links that get to the same hit merge, and those to junctions don't. So a real fighter is best off
// with no junctions, but one whose links multiply is best off with many. Neither of these limits
// changes an answer.
//
// A timing of examples/whole.moves has up to 117 links, or 160 with higher juggles. This leaves
// room for a character a few times her size, and links that multiply soon pass it.
const no_junctions = LinkLimit.fail_above(600)

// This only has to be small. A lower limit gives more nodes, and a higher one gives each more
// edges. From 4 to 128, a high juggle's time about doubles, and that of many dashes changes less.
const many_junctions = LinkLimit.junction_above(16)

// It fails early, to save memory, if the nodes alone have more than `limit` states.
pub fn StateGraph.new(fighter: Fighter, limit: StateLimit = max_state_limit) -> StateGraph {
  if start_count(fighter) > limit { fail TooManyStates { limit } }

  StateGraph.with_links(fighter, no_junctions, limit) catch TooManyLinks(_) {
    StateGraph.with_links(fighter, many_junctions, limit) catch TooManyLinks(_) {
      panic("junctions take the place of too many links")
    }
  }
}

pub fn StateGraph.with_links(
  fighter: Fighter,
  link_limit: LinkLimit,
  limit: StateLimit = max_state_limit,
  room: Int = usual_room,
) -> StateGraph {
  var links = Links.new(fighter, link_limit, room)
  (open, cycles_if_known) = OpenZone.build(fighter, edit links, limit)
  var known = take cycles_if_known
  (settled, open_cycles) = parallel.both_complete(
    () => SettledZone.new(fighter, edit links, open, limit),
    () => known.take() else OpenCycles.of(open),
  )

  StateGraph { links, open, open_cycles, settled }
}

// Returns a number above every node's id.
pub fn StateGraph.id_count(self) -> Int { @open.runs.size + @settled.slot_count() }

pub inline fn StateGraph.is_open(self, node: NodeId) -> Bool { node < @open.runs.size }

pub inline fn StateGraph.settled_node(self, slot: Slot) -> NodeId { @open.runs.size + slot }

pub inline fn StateGraph.slot_of(self, node: NodeId) -> Slot { node - @open.runs.size }

// The state has to be a start, or where a link leads from a state that can come about.
pub inline fn StateGraph.node_of(self, state: State) -> NodeId {
  pose = Pose { timing: state.timing, distance: state.distance }
  if state.wall > 0 {
    @open.find(@open.poses.find(pose), state.energy, state.wall)
  } else {
    @settled_node(@settled.slot_of(@settled.poses.find(pose), state.energy))
  }
}

pub inline fn StateGraph.pose_of(self, node: NodeId) -> Pose {
  if @is_open(node) {
    @open.poses.get(@open.runs[node].pose)
  } else {
    @settled.poses.get(@settled.pose_at(@slot_of(node)))
  }
}

// A wall of 0 or below gives an open node's state in the corner.
pub inline fn StateGraph.state_at(self, node: NodeId, wall: Int) -> State {
  pose = @pose_of(node)
  State {
    timing: pose.timing,
    distance: u16(pose.distance + min(wall, 0)),
    energy: if @is_open(node) {
      @open.runs[node].energy
    } else {
      @settled.energy_at(@slot_of(node))
    },
    wall: u16(max(wall, 0)),
  }
}

// Copies what `by_slot` has for the states that an open node's walls of 0 and below stand for.
// `row` begins at its lowest wall.
pub inline fn StateGraph.copy_cornered<T: Plain>(self, node: NodeId, by_slot: [T], edit row: [T]) {
  run = @open.runs[node]
  @open.each_cornered(node, walls => {
    pose = @open.poses.get(run.pose)
    farthest = @settled.poses.find(Pose { ..pose, distance: u16(Int(pose.distance) + walls.high) })
    from = @settled.slot_of(farthest, run.energy)
    @settled.copy_nearer(by_slot, from, edit row[walls.low - run.walls.low..][..walls.size()])
  })
}

pub inline fn StateGraph.all_walls(self, node: NodeId) -> Walls {
  if @is_open(node) { @open.runs[node].walls } else { Walls.of(0, 0) }
}

// Returns a node's walls, without those of an open one that stand for the corner.
pub inline fn StateGraph.own_walls(self, node: NodeId) -> Walls {
  if @is_open(node) { @open.runs[node].walls.open_part() } else { Walls.of(0, 0) }
}

// A hop's `link_index` is its place among these.
pub inline fn StateGraph.links_from(self, node: NodeId) -> [Link] {
  @links.from(@pose_of(node).timing)
}

// Visits the target and the hop of each edge from a node that has walls of its own.
pub inline fn StateGraph.each_edge(self, node: NodeId, visit: fn(NodeId, Hop)) {
  if @is_open(node) {
    @open.each_edge(node, (target, hop) => visit(target, hop))
  } else {
    energy = @settled.energy_at(@slot_of(node))
    for hop in @settled.poses.hops_from(@settled.pose_at(@slot_of(node))) {
      if hop.cost > energy { break }
      visit(
        @settled_node(@settled.slot_of(hop.target, hop.energy_after(energy, @settled.meter))),
        hop,
      )
    }
  }
}
