// A pose is a timing at a distance. It decides which links a state can take, energy allowing.
import ./fighter { Fighter }
import ./grid { Grid, unnumbered }
import ./links { Links }
import ./timings { Timing }

pub type PoseId = u32

pub data Pose { timing: Timing, distance: u16 }

// Whether the defender has room before a wall, has none, or has no wall.
pub type Ground = open | cornered | no_wall

// A link from one pose. On open ground it leads on as if the wall were out of reach, and
// `push` is what it takes from the room before the wall.
pub data Hop {
  target: PoseId,
  cost: u16,
  gain: u16,
  push: u16,
  score: u16,
  link_index: u16,
  is_hit: Bool,
}

type Entry { pose: Pose, first_hop: Size = 0, hop_count: u16 = 0, is_expanded: Bool = false }

pub type Poses { ground: Ground, ids: Grid, entries: List<Entry> = [], hops: List<Hop> = [] }

pub fn Poses.new(fighter: Fighter, ground: Ground) -> Poses {
  var farthest: Int = fighter.distances.last
  for move in fighter.moves {
    if move.strike is some(strike) { farthest = max(farthest, strike.reach + strike.knockback) }
  }

  Poses { ground, ids: Grid.new(u16(farthest)) }
}

pub fn Poses.size(self) -> Int { @entries.size }

pub inline fn Poses.get(self, id: PoseId) -> Pose { @entries[id].pose }

// The pose has to have an id.
pub inline fn Poses.find(self, pose: Pose) -> PoseId { @ids.get(pose.timing, pose.distance) }

pub fn Poses.find_if_any(self, pose: Pose) -> PoseId? {
  if pose.timing >= @ids.row_count() { return none }
  id = @find(pose)
  if id == unnumbered { none } else { id }
}

// Returns the pose with the same timing at a distance of 1 less, if that has an id.
pub fn Poses.nearer(self, id: PoseId) -> PoseId? {
  pose = @get(id)
  if pose.distance == 0 { none } else { @find_if_any(Pose { ..pose, distance: pose.distance - 1 }) }
}

pub inline fn Poses.id_of(edit self, pose: Pose) -> PoseId {
  @ids.grow_to(Int(pose.timing) + 1)
  id = @find(pose)
  if id != unnumbered { id } else { @add(pose) }
}

fn Poses.add(edit self, pose: Pose) -> PoseId {
  id = u32(@entries.size)
  @entries.push(Entry { pose })
  @ids.set(pose.timing, pose.distance, id)
  id
}

// The cheapest are first. There are none until `expand`.
pub inline fn Poses.hops_from(self, id: PoseId) -> [Hop] {
  entry = @entries[id]
  @hops[entry.first_hop..entry.first_hop + entry.hop_count]
}

// `state_count` is how many states the search has found so far.
pub inline fn Poses.expand(
  edit self,
  fighter: Fighter,
  edit links: Links,
  id: PoseId,
  state_count: Int,
) {
  if not @entries[id].is_expanded { @add_hops(fighter, edit links, id, state_count) }
}

fn Poses.add_hops(edit self, fighter: Fighter, edit links: Links, id: PoseId, state_count: Int) {
  pose = @get(id)
  links.expand(fighter, pose.timing, state_count)
  first_hop = @hops.size
  for index, link in links.from(pose.timing) {
    way = link.way
    if not way.begins_at(pose.distance) { continue }
    var distance = way.distance_after(pose.distance)
    var hop = Hop {
      target: 0,
      cost: way.cost,
      gain: 0,
      push: 0,
      score: way.score,
      link_index: u16(index),
      is_hit: way.hit() is not none,
    }

    if way.hit() is some(move) and fighter.moves[move].strike is some(strike) {
      hop.gain = u16(strike.gain)
      if @ground == :open { hop.push = u16(strike.knockback) }
      if @ground != :cornered { distance += strike.knockback }
    }

    hop.target = @id_of(Pose { timing: way.target, distance: u16(distance) })
    @hops.push(hop)
  }

  @entries[id] = Entry {
    pose,
    first_hop,
    hop_count: u16(@hops.size - first_hop),
    is_expanded: true,
  }
}

// The hop has to be affordable.
pub inline fn Hop.energy_after(self, energy: u16, meter: u16) -> u16 {
  min(energy - @cost + @gain, meter)
}
