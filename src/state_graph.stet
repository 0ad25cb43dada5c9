// Builds the graph of states in which the defender can't act.
//
// Its edges are links, so it has just the starts, the states after a hit, and junctions. A link
// that ends with the defender free has no edge, so every path in the graph is inescapable.
//
// Until the defender is in the corner, states that differ only in the wall take the same links. So
// an open node stands for a whole run of walls, and its edge leads to a node that has the same run,
// less the push. That may take a wall to 0 or below, which stands for a state in the corner: with a
// wall of -3, the defender was stopped 3 short of the node's distance.
import ./fighter { Fighter }
import ./graph { Graph, Node }
import ./grid { Grid, unnumbered }
import ./links { Links, default_link_limit }
import ./poses { Hop, Pose, PoseId, Poses }
import ./states { State, start_count }
import ./timings { Timing, opening }
import ./walls { Walls }

pub const max_state_limit = 2_000_000_000
pub type StateLimit = Int where 1 <= it <= max_state_limit

pub data TooManyStates { limit: StateLimit }

// The states of one node. A settled node has one, whose wall is 0.
pub data Run { pose: PoseId, energy: u16, walls: Walls }

// The open nodes come first. A node's edges go with the first of its pose's hops, in order.
pub type StateGraph {
  pub readonly poses: Poses,
  pub readonly runs: List<Run> = [],
  pub readonly open_count: Int = 0,
  pub readonly graph: Graph = Graph.new(),
  meter: u16,

  // The first node for each pose and energy, which has the highest walls.
  first_nodes: Grid,

  // If those have gaps, a first node has the index here of its other nodes, in order of falling
  // walls.
  lower_indexes: List<u32> = [],
  lower_nodes: List<List<Node>> = [[]],
}

// It fails early, to save memory, if the nodes alone have more than `limit` states.
pub fn StateGraph.new(
  fighter: Fighter,
  limit: StateLimit = max_state_limit,
  link_limit: Int = default_link_limit,
) -> StateGraph {
  if start_count(fighter) > limit { fail TooManyStates { limit } }
  var states = StateGraph {
    poses: Poses.new(fighter, Links.new(fighter, link_limit)),
    meter: u16(fighter.meter),
    first_nodes: Grid.new(u16(fighter.meter)),
  }

  open_states = states.add_open_nodes(fighter, limit)
  states.add_open_edges()
  states.add_settled_nodes(fighter, limit, open_states)
  states
}

pub inline fn StateGraph.is_open(self, node: Node) -> Bool { node < @open_count }

pub fn StateGraph.timing_of(self, node: Node) -> Timing { @poses.get(@runs[node].pose).timing }

// Visits the target and the hop of each of a node's edges.
pub inline fn StateGraph.each_edge(self, node: Node, visit: fn(Node, Hop)) {
  targets = @graph.targets_of(node)
  hops = @poses.hops_from(@runs[node].pose)[..targets.size]
  for index, target in targets { visit(target, hops[index]) }
}

// The state has to be a start, or where a link leads from a state that can come about.
pub inline fn StateGraph.node_of(self, state: State) -> Node {
  pose = Pose { timing: state.timing, distance: state.distance, is_open: state.wall > 0 }
  first = @first_nodes.get(@poses.find(pose), state.energy)
  if pose.is_open { @node_with_wall(first, state.wall) } else { first }
}

// The wall has to be one of the node's own.
pub fn StateGraph.state_at(self, node: Node, wall: Int) -> State {
  pose = @poses.get(@runs[node].pose)
  State {
    timing: pose.timing,
    distance: pose.distance,
    energy: @runs[node].energy,
    wall: u16(wall),
  }
}

// Returns a node's walls, without those that stand for the corner.
pub fn StateGraph.own_walls(self, node: Node) -> Walls {
  if @is_open(node) { @runs[node].walls.open_part() } else { @runs[node].walls }
}

inline fn StateGraph.node_with_wall(self, first: Node, wall: Int) -> Node {
  if @lower_nodes.size == 1 or wall >= @runs[first].walls.low { return first }
  lower = @lower_nodes[@lower_indexes[first]]
  lower[lower.partition_point(node => @runs[node].walls.low > wall)]
}

// Returns the node that an open node's wall of 0 or below stands for.
pub inline fn StateGraph.corner_of(self, node: Node, wall: Int) -> Node {
  @first_nodes.get(@poses.find(@corner_pose(node, wall)), @runs[node].energy)
}

inline fn StateGraph.corner_pose(self, node: Node, wall: Int) -> Pose {
  pose = @poses.get(@runs[node].pose)
  Pose { timing: pose.timing, distance: u16(pose.distance + wall), is_open: false }
}

// Visits each of a pose's nodes, in order of energy.
pub inline fn StateGraph.each_run(self, pose: PoseId, visit: fn(Run)) {
  @first_nodes.each_in_row(pose, (_, first) => {
    visit(@runs[first])
    if @is_open(first) {
      for node in @lower_nodes[@lower_indexes[first]] { visit(@runs[node]) }
    }
  })
}

// Returns the first node for a pose and energy. A new one has no walls if it's open.
inline fn StateGraph.first_node(edit self, pose: PoseId, energy: u16) -> Node {
  node = @first_nodes.get(pose, energy)
  if node != unnumbered { node } else { @add_first_node(pose, energy) }
}

fn StateGraph.add_first_node(edit self, pose: PoseId, energy: u16) -> Node {
  node = u32(@runs.size)
  @runs.push(Run { pose, energy, walls: Walls.of(Int(@poses.get(pose).is_open), 0) })
  @first_nodes.set(pose, energy, node)
  node
}

inline fn StateGraph.pose_id(edit self, pose: Pose) -> PoseId {
  count = @poses.size()
  id = @poses.id_of(pose)
  if id == count { @first_nodes.grow_to(@poses.size()) }
  id
}

// Returns how many of a pose's hops the energy pays for.
inline fn StateGraph.expand(edit self, fighter: Fighter, pose: PoseId, energy: u16) -> Int {
  count = @poses.size()
  @poses.expand(fighter, pose)
  if @poses.size() > count { @first_nodes.grow_to(@poses.size()) }
  hops = @poses.hops_from(pose)
  hops.find_where(hop => hop.cost > energy) else hops.size
}

// Walls that have been reached for a first node's pose and energy, and are still to be added.
type Arrival { first: Node, low: i16 }

// Arrivals are taken in order of their highest wall, so new walls are always below a node's others.
type Arrivals {
  top: Int,
  by_depth: List<List<Arrival>> = [],  // by how far their highest wall is below `top`

  // The highest arrival for each first node so far. Most others are within it.
  highest: List<Walls> = [],
}

inline fn Arrivals.add(edit self, first: Node, walls: Walls) {
  if first >= @highest.size {
    @highest.grow_to(Int(first) + 1, walls)
  } else {
    highest = @highest[first]
    if highest.low <= walls.low and walls.high <= highest.high { return }
    if walls.high >= highest.high { @highest[first] = walls }
  }

  depth = @top - walls.high
  if depth >= @by_depth.size { @by_depth.grow_to(depth + 1, []) }
  @by_depth[depth].push(Arrival { first, low: walls.low })
}

// Returns how many states they have.
fn StateGraph.add_open_nodes(edit self, fighter: Fighter, limit: StateLimit) -> Int {
  given = fighter.walls else return 0
  start_walls = Walls.of(given.first, given.last).open_part()
  if start_walls.is_empty() { return 0 }

  var arrivals = Arrivals { top: given.last }
  for distance in fighter.distances.first..=fighter.distances.last {
    pose = @pose_id(Pose { timing: opening, distance: u16(distance), is_open: true })
    arrivals.add(@first_node(pose, u16(fighter.energy)), start_walls)
  }

  var state_count = 0, depth = 0
  while depth < arrivals.by_depth.size {
    while arrivals.by_depth[depth].pop() is some(arrival) {
      added = @add_walls(arrival.first, Walls.of(arrival.low, arrivals.top - depth)).open_part()
      if added.is_empty() { continue }
      state_count += added.high - added.low + 1
      if state_count > limit { fail TooManyStates { limit } }

      run = @runs[arrival.first]
      for index in 0..@expand(fighter, run.pose, run.energy) {
        hop = @poses.hops_from(run.pose)[index]
        target = @first_node(hop.target, hop.energy_after(run.energy, @meter))
        arrivals.add(target, added.plus(-Int(hop.push)))
      }
    }

    arrivals.by_depth[depth] = []
    depth += 1
  }

  @open_count = @runs.size
  @lower_indexes.grow_to(@runs.size, 0)
  state_count
}

// Returns those that are new. No walls that were added before may have ended lower.
inline fn StateGraph.add_walls(edit self, first: Node, walls: Walls) -> Walls {
  if @runs[first].walls.is_empty() {
    @runs[first].walls = walls
    return walls
  }

  @lower_indexes.grow_to(@runs.size, 0)
  lowest = @lower_nodes[@lower_indexes[first]].last() else first
  low = @runs[lowest].walls.low
  if walls.high >= low - 1 {
    @runs[lowest].walls.low = min(low, walls.low)
    return Walls { low: walls.low, high: low - 1 }
  }

  if lowest == first {
    @lower_indexes[first] = u32(@lower_nodes.size)
    @lower_nodes.push([])
  }

  @lower_nodes[@lower_indexes[first]].push(u32(@runs.size))
  @runs.push(Run { ..@runs[first], walls })
  walls
}

fn StateGraph.add_open_edges(edit self) {
  for run in @runs {
    if run.walls.high > 0 {
      for hop in @poses.hops_from(run.pose) {
        if hop.cost > run.energy { break }
        first = @first_nodes.get(hop.target, hop.energy_after(run.energy, @meter))
        @graph.add_edge(@node_with_wall(first, Int(run.walls.high) - hop.push))
      }
    }

    @graph.end_node()
  }
}

fn StateGraph.add_settled_nodes(edit self, fighter: Fighter, limit: StateLimit, open_states: Int) {
  if (fighter.walls?.first else 0) == 0 {
    for distance in fighter.distances.first..=fighter.distances.last {
      pose = @pose_id(Pose { timing: opening, distance: u16(distance), is_open: false })
      _ = @first_node(pose, u16(fighter.energy))
    }
  }

  most_nodes = @open_count + limit - open_states
  for node in 0..@open_count {
    if @runs.size > most_nodes { fail TooManyStates { limit } }
    run = @runs[node]
    for wall in Int(run.walls.low)..=min(Int(run.walls.high), 0) {
      _ = @first_node(@pose_id(@corner_pose(u32(node), wall)), run.energy)
    }
  }

  while @graph.size() < @runs.size {
    if @runs.size > most_nodes { fail TooManyStates { limit } }
    run = @runs[@graph.size()]
    for index in 0..@expand(fighter, run.pose, run.energy) {
      hop = @poses.hops_from(run.pose)[index]
      @graph.add_edge(@first_node(hop.target, hop.energy_after(run.energy, @meter)))
    }

    @graph.end_node()
  }
}
