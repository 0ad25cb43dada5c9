// The states in which the defender still has room before a wall.
//
// Until the corner, states that differ only in the wall take the same links. So a node stands for a
// whole run of walls, and its edge leads to a node that has the same run, less the push. That may
// take a wall to 0 or below, which stands for a state in the corner: with a wall of -3, the
// defender was stopped 3 short of the node's distance.
//
// If the file's walls begin far from the corner, those that come about turn up a few at a time, and
// are often scattered. So the nodes are found as if they began at 1, and are then narrowed. A run
// may then have walls that never come about, and what's worked out for those means nothing.
import ./fighter { Fighter }
import ./graph { Node }
import ./grid { Grid, unnumbered }
import ./links { Links }
import ./open_cycles { OpenCycles }
import ./poses { Hop, Pose, PoseId, Poses }
import ./states { StateLimit, TooManyStates, start_walls }
import ./timings { Timing, opening }
import ./wall_bits { WallBits }
import ./walls { Walls }

// The states of one node.
pub data Run { pose: PoseId, energy: u16, walls: Walls }

pub type OpenZone {
  pub readonly poses: Poses,
  pub readonly state_count: Int,
  meter: u16,

  // Each pose's are together, in order of energy and then of falling walls. The farthest poses come
  // first, so unless it lunges, an edge leads to an earlier node.
  pub readonly runs: List<Run>,
  pose_ranges: List<(Node, Node)>,

  // The first node for each pose and energy. It's the only one unless their walls have gaps.
  first_nodes: Grid,
  has_gaps: Bool,

  // Which walls come about, once the runs have been narrowed. Otherwise they all do.
  real_walls: WallBits? = none,
}

// Returns the finished zone, and its cycles if it needed those. It fails if the zone has more than
// `limit` states.
pub fn OpenZone.build(
  fighter: Fighter,
  edit links: Links,
  limit: StateLimit,
) -> (OpenZone, OpenCycles?) {
  walls = start_walls(fighter).open_part()
  if not begin_far(walls) {
    return (OpenZone.by_sweep(fighter, edit links, walls, walls.high, limit), none)
  }

  var zone = OpenZone.by_sweep(fighter, edit links, Walls { ..walls, low: 1 }, walls.size(), limit)
  cycles = OpenCycles.of(zone)
  zone.narrow(cycles, walls, limit)
  (zone, cycles)
}

// Narrowing takes a word for every 64 walls. Without it, a node may grow once for each wall below
// the first. This counts a word as two of those, which is a rough guess that changes no answer. It
// leans toward narrowing, which about doubles the time if it's needless, but can save minutes.
const walls_per_growth = 32

fn begin_far(walls: Walls) -> Bool { walls.size() < walls_per_growth * (Int(walls.low) - 1) }

// Finds the nodes that follow from starts with `first_walls`. Only `sure_walls` of each new run
// count toward the limit.
fn OpenZone.by_sweep(
  fighter: Fighter,
  edit links: Links,
  first_walls: Walls,
  sure_walls: Int,
  limit: StateLimit,
) -> OpenZone {
  var poses = Poses.new(fighter, :open)
  var sweep = Sweep { ids: Grid.new(u16(fighter.meter)), top: first_walls.high, sure_walls }
  if not first_walls.is_empty() {
    for distance in fighter.distances.first..=fighter.distances.last {
      pose = poses.id_of(Pose { timing: opening, distance: u16(distance) })
      sweep.ids.grow_to(poses.size())
      sweep.arrive(pose, u16(fighter.energy), first_walls)
    }
  }

  state_count = sweep.run(fighter, edit links, edit poses, limit)
  var runs = List<Run>(), first_nodes = take sweep.ids
  var pose_ranges = List.filled(poses.size(), (u32(0), u32(0)))
  var order = List.filled_by(poses.size(), pose => u32(pose))
  order.sort_by_int(pose => -Int(poses.get(pose).distance))
  runs.reserve(sweep.tallies.size)
  for pose in order {
    pose_start = u32(runs.size)
    first_nodes.replace_in_row(pose, (energy, id) => {
      (first, tally) = (u32(runs.size), sweep.tallies[id])
      for walls in sweep.earlier[tally.earlier] {
        runs.push(Run { pose, energy: u16(energy), walls })
      }

      runs.push(Run { pose, energy: u16(energy), walls: tally.lowest })
      first
    })

    pose_ranges[pose] = (pose_start, u32(runs.size))
  }

  has_gaps = sweep.earlier.size > 1
  OpenZone {
    poses,
    state_count,
    meter: u16(fighter.meter),
    runs,
    pose_ranges,
    first_nodes,
    has_gaps,
  }
}

// Works out which walls follow from the starts' own, and raises each run's lowest to fit. Its
// highest always comes about, so the edges stay as they are. It fails if there are more than
// `limit` states.
simd fn OpenZone.narrow(edit self, cycles: OpenCycles, first_walls: Walls, limit: StateLimit) {
  var starts = List<Node>()
  for pose, (first, _) in @pose_ranges {
    if @poses.get(u32(pose)).timing == opening { starts.push(first) }
  }

  var lows = @runs.map(run => run.walls.high + 1)
  for node in starts { lows[node] = first_walls.low }
  cycles.flow(self, starts, first_walls, (_, walls, target, push) => {
    added = Walls.of(walls.low - push, lows[target] - 1)
    lows[target] = min(lows[target], added.low)
    added
  })

  for node, edit run in @runs { run.walls.low = lows[node] }
  var real = WallBits.new(@runs.size)
  for node, run in @runs { real.add_node(node, run.walls) }
  for node in starts { _ = real.add(node, first_walls) }
  cycles.flow(self, starts, first_walls, (node, walls, target, push) => {
    real.pass_on(node, walls, target, push)
  })

  @state_count = 0
  for node, run in @runs {
    walls = run.walls.open_part()
    for first in Int(walls.low)..=Int(walls.high) by 64 {
      @state_count += real.bits_from(node, walls, first).count_ones()
    }
  }

  @real_walls = real
  if @state_count > limit { fail TooManyStates { limit } }
}

pub fn OpenZone.is_narrowed(self) -> Bool { @real_walls is not none }

// Returns a bit for each of the 64 walls from `first` on, which is set if the node comes about with
// that wall, short of the corner.
pub inline fn OpenZone.bits_from(self, node: Int, first: Int) -> u64 {
  walls = @runs[node].walls.open_part()
  if @real_walls is some(real) {
    real.bits_from(node, walls, first)
  } else {
    walls.bits_from(first)
  }
}

// Visits a node's walls of 0 and below that come about, a range at a time.
pub inline fn OpenZone.each_cornered(self, node: Int, visit: fn(Walls)) {
  run = @runs[node]
  if run.walls.low > 0 { return }
  walls = Walls { low: run.walls.low, high: min(run.walls.high, 0) }
  real = @real_walls else return visit(walls)
  var first = Int(walls.low)
  while first <= walls.high {
    bits = real.bits_from(node, walls, first)
    count = (if bits & 1 == 1 { ~bits } else { bits }).trailing_zeros()
    if bits & 1 == 1 { visit(Walls.of(first, first + count - 1)) }
    first += count
  }
}

// There has to be such a node.
pub inline fn OpenZone.find(self, pose: PoseId, energy: u16, wall: Int) -> Node {
  first = @first_nodes.get(pose, energy)
  if not @has_gaps or wall >= @runs[first].walls.low { first } else { @find_lower(first, wall) }
}

fn OpenZone.find_lower(self, first: Node, wall: Int) -> Node {
  (pose, energy) = (@runs[first].pose, @runs[first].energy)

  // Each run has a gap below it, so there are few enough walls left to bound the search.
  most = (Int(@runs[first].walls.low) - wall + 1) / 2 + 1
  runs = @runs[first..@pose_ranges[pose].1].first_items(most)
  first + u32(runs.partition_point(run => run.energy == energy and run.walls.low > wall))
}

// Visits the target and the hop of each of a node's edges.
pub inline fn OpenZone.each_edge(self, node: Int, visit: fn(Node, Hop)) {
  run = @runs[node]
  if run.walls.high <= 0 { return }
  for hop in @poses.hops_from(run.pose) {
    if hop.cost > run.energy { break }
    energy = hop.energy_after(run.energy, @meter)
    visit(@find(hop.target, energy, Int(run.walls.high) - hop.push), hop)
  }
}

pub inline fn OpenZone.timing_of(self, node: Node) -> Timing { @poses.get(@runs[node].pose).timing }

// Returns a pose's first node, and the one after its last.
pub inline fn OpenZone.nodes_of(self, pose: PoseId) -> (Int, Int) { @pose_ranges[pose] }

// Walls that have been reached for a pose and energy, and are still to be added to their tally.
type Arrival { tally: u32, pose: PoseId, energy: u16, low: i16 }

// The walls for one pose and energy.
type Tally {
  latest_arrival: Walls,
  highest_arrival: Walls,         // Most others are within it.
  lowest: Walls = Walls.empty(),  // the last run so far
  earlier: u32 = 0,               // the index of a list of any runs before that
}

// Arrivals are taken in order of their highest wall, so new walls are always below a tally's
// others.
type Sweep {
  ids: Grid,
  top: Int,
  sure_walls: Int,  // how many of a new run's walls are sure to come about
  tallies: List<Tally> = [],
  earlier: List<List<Walls>> = [[]],
  arrivals: List<List<Arrival>> = [],  // by how far their highest wall is below `top`
}

inline fn Sweep.arrive(edit self, pose: PoseId, energy: u16, walls: Walls) {
  var id = @ids.get(pose, energy)
  if id == unnumbered {
    id = u32(@tallies.size)
    @ids.set(pose, energy, id)
    @tallies.push(Tally { latest_arrival: walls, highest_arrival: walls })
  } else {
    edit tally = @tallies[id]
    if tally.highest_arrival.has_all(walls) or tally.latest_arrival.has_all(walls) { return }
    tally.latest_arrival = walls
    if walls.high >= tally.highest_arrival.high { tally.highest_arrival = walls }
  }

  depth = @top - walls.high
  if depth >= @arrivals.size { @arrivals.grow_to(depth + 1, []) }
  @arrivals[depth].push(Arrival { tally: id, pose, energy, low: walls.low })
}

// Returns how many states it's sure of.
fn Sweep.run(
  edit self,
  fighter: Fighter,
  edit links: Links,
  edit poses: Poses,
  limit: StateLimit,
) -> Int {
  var state_count = 0, depth = 0
  meter = u16(fighter.meter)
  while depth < @arrivals.size {
    arrivals = @arrivals[depth].take()
    for arrival in arrivals {
      added = @add_walls(arrival.tally, Walls.of(arrival.low, @top - depth)).open_part()
      if added.is_empty() { continue }
      state_count += min(added.size(), @sure_walls)
      if state_count > limit { fail TooManyStates { limit } }

      poses.expand(fighter, edit links, arrival.pose, state_count)
      @ids.grow_to(poses.size())
      for hop in poses.hops_from(arrival.pose) {
        if hop.cost > arrival.energy { break }
        @arrive(hop.target, hop.energy_after(arrival.energy, meter), added.plus(-Int(hop.push)))
      }
    }

    if @arrivals[depth].is_empty() { depth += 1 }
  }

  state_count
}

// Returns those that are new. No walls that were added before may have ended lower.
inline fn Sweep.add_walls(edit self, id: u32, walls: Walls) -> Walls {
  edit tally = @tallies[id]
  if not tally.lowest.is_empty() {
    low = tally.lowest.low
    if walls.high >= low - 1 {
      tally.lowest.low = min(low, walls.low)
      return Walls { low: walls.low, high: low - 1 }
    }

    if tally.earlier == 0 {
      tally.earlier = u32(@earlier.size)
      @earlier.push([])
    }

    @earlier[tally.earlier].push(tally.lowest)
  }

  tally.lowest = walls
  walls
}
