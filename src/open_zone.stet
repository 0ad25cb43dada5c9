// The states in which the defender still has room before a wall.
//
// Until the corner, states that differ only in the wall take the same links. So a node stands for a
// whole run of walls, and its edge leads to a node that has the same run, less the push. That may
// take a wall to 0 or below, which stands for a state in the corner: with a wall of -3, the
// defender was stopped 3 short of the node's distance.
import ./fighter { Fighter }
import ./graph { Graph, Node }
import ./grid { Grid, unnumbered }
import ./links { Links }
import ./poses { Hop, Pose, PoseId, Poses }
import ./states { StateLimit, TooManyStates }
import ./timings { opening }
import ./walls { Walls }

// The states of one node.
pub data Run { pose: PoseId, energy: u16, walls: Walls }

pub type OpenZone {
  pub readonly poses: Poses,
  pub readonly runs: List<Run> = [],
  pub readonly state_count: Int = 0,
  meter: u16,

  // The first node for each pose and energy, which has the highest walls.
  first_nodes: Grid,

  // If those have gaps, a first node has the index here of its other nodes, in order of falling
  // walls.
  lower_indexes: List<u32> = [],
  lower_nodes: List<List<Node>> = [[]],
}

pub fn OpenZone.new(fighter: Fighter, edit links: Links, limit: StateLimit) -> OpenZone {
  meter = u16(fighter.meter)
  var zone = OpenZone { poses: Poses.new(fighter, :open), meter, first_nodes: Grid.new(meter) }
  zone.add_nodes(fighter, edit links, limit)
  zone
}

// There has to be such a node.
pub inline fn OpenZone.find(self, pose: PoseId, energy: u16, wall: Int) -> Node {
  first = @first_nodes.get(pose, energy)
  if @lower_nodes.size == 1 or wall >= @runs[first].walls.low { return first }
  lower = @lower_nodes[@lower_indexes[first]]
  lower[lower.partition_point(node => @runs[node].walls.low > wall)]
}

// The run has to have a wall above 0, and the energy for the hop.
pub inline fn OpenZone.target_of(self, run: Run, hop: Hop) -> Node {
  @find(hop.target, hop.energy_after(run.energy, @meter), Int(run.walls.high) - hop.push)
}

// Visits each of a pose's nodes, in order of energy.
pub inline fn OpenZone.each_run(self, pose: PoseId, visit: fn(Run)) {
  @first_nodes.each_in_row(pose, (_, first) => {
    visit(@runs[first])
    if @lower_nodes.size == 1 { return }
    for node in @lower_nodes[@lower_indexes[first]] { visit(@runs[node]) }
  })
}

// Returns the first node for a pose and energy. A new one has no walls.
inline fn first_node(
  edit first_nodes: Grid,
  edit runs: List<Run>,
  pose: PoseId,
  energy: u16,
) -> Node {
  known = first_nodes.get(pose, energy)
  if known != unnumbered { return known }
  node = u32(runs.size)
  runs.push(Run { pose, energy, walls: Walls.empty() })
  first_nodes.set(pose, energy, node)
  node
}

// Walls that have been reached for a first node's pose and energy, and are still to be added.
type Arrival { first: Node, low: i16 }

// Arrivals are taken in order of their highest wall, so new walls are always below a node's others.
type Arrivals {
  top: Int,
  by_depth: List<List<Arrival>> = [],  // by how far their highest wall is below `top`

  // The highest arrival for each first node so far. Most others are within it.
  highest: List<Walls> = [],
}

inline fn Arrivals.add(edit self, first: Node, walls: Walls) {
  if first >= @highest.size {
    @highest.grow_to(Int(first) + 1, walls)
  } else {
    highest = @highest[first]
    if highest.low <= walls.low and walls.high <= highest.high { return }
    if walls.high >= highest.high { @highest[first] = walls }
  }

  depth = @top - walls.high
  if depth >= @by_depth.size { @by_depth.grow_to(depth + 1, []) }
  @by_depth[depth].push(Arrival { first, low: walls.low })
}

fn OpenZone.add_nodes(edit self, fighter: Fighter, edit links: Links, limit: StateLimit) {
  given = fighter.walls else return
  start_walls = Walls.of(given.first, given.last).open_part()
  if start_walls.is_empty() { return }

  var arrivals = Arrivals { top: given.last }
  for distance in fighter.distances.first..=fighter.distances.last {
    pose = @poses.id_of(Pose { timing: opening, distance: u16(distance) })
    @first_nodes.grow_to(@poses.size())
    arrivals.add(first_node(edit @first_nodes, edit @runs, pose, u16(fighter.energy)), start_walls)
  }

  var depth = 0
  while depth < arrivals.by_depth.size {
    while arrivals.by_depth[depth].pop() is some(arrival) {
      added = @add_walls(arrival.first, Walls.of(arrival.low, arrivals.top - depth)).open_part()
      if added.is_empty() { continue }
      @state_count += added.high - added.low + 1
      if @state_count > limit { fail TooManyStates { limit } }

      run = @runs[arrival.first]
      @poses.expand(fighter, edit links, run.pose)
      @first_nodes.grow_to(@poses.size())
      for hop in @poses.hops_from(run.pose) {
        if hop.cost > run.energy { break }
        target = first_node(
          edit @first_nodes,
          edit @runs,
          hop.target,
          hop.energy_after(run.energy, @meter),
        )
        arrivals.add(target, added.plus(-Int(hop.push)))
      }
    }

    arrivals.by_depth[depth] = []
    depth += 1
  }

  @lower_indexes.grow_to(@runs.size, 0)
}

// Returns those that are new. No walls that were added before may have ended lower.
inline fn OpenZone.add_walls(edit self, first: Node, walls: Walls) -> Walls {
  if @runs[first].walls.is_empty() {
    @runs[first].walls = walls
    return walls
  }

  @lower_indexes.grow_to(@runs.size, 0)
  lowest = @lower_nodes[@lower_indexes[first]].last() else first
  low = @runs[lowest].walls.low
  if walls.high >= low - 1 {
    @runs[lowest].walls.low = min(low, walls.low)
    return Walls { low: walls.low, high: low - 1 }
  }

  if lowest == first {
    @lower_indexes[first] = u32(@lower_nodes.size)
    @lower_nodes.push([])
  }

  @lower_nodes[@lower_indexes[first]].push(u32(@runs.size))
  @runs.push(Run { ..@runs[first], walls })
  walls
}

// A node's edges go with the first of its pose's hops, in order.
pub fn OpenZone.graph(self) -> Graph {
  var graph = Graph.new()
  for run in @runs {
    if run.walls.high > 0 {
      for hop in @poses.hops_from(run.pose) {
        if hop.cost > run.energy { break }
        graph.add_edge(@target_of(run, hop))
      }
    }

    graph.end_node()
  }

  graph
}
