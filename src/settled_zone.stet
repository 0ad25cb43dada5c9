// The states in which no hit can move the wall, as the defender is in the corner or there is none.
//
// States that differ only in energy take the same links, as far as they can pay. So a pose's
// energies are kept as bits, in blocks of 64, and a hop shifts a whole block at once.
import ./fighter { Fighter }
import ./grid { Grid, unnumbered }
import ./links { Links }
import ./open_zone { OpenZone }
import ./poses { Hop, Pose, PoseId, Poses }
import ./states { StateLimit, TooManyStates }
import ./timings { opening }

// A block has an energy for each bit of a word.
pub const block_energies = 64

// Bit n of `energies` is set if the pose can come about with `first_energy + n`.
pub data Block { pose: PoseId, first_energy: u16, energies: u64 }

spec fn has_energy(energies: u64, first_energy: Int, energy: Int) -> Bool {
  first_energy <= energy < first_energy + block_energies
    and (energies >> (energy - first_energy)) & 1 == 1
}

// A state's slot is the place of its bit, counting through all of the blocks.
pub type Slot = Int

pub type SettledZone {
  pub readonly poses: Poses,
  pub readonly meter: u16,

  // They're in order of pose, and then of energy. Pose n's begin at first_blocks[n].
  pub readonly blocks: List<Block>,
  first_blocks: List<u32>,
  block_ids: Grid,

  // For each block, the one for the same timing and energies at a distance of 1 less, if any.
  nearer_blocks: List<u32>,
}

// It fails if the two zones have more than `limit` states.
pub fn SettledZone.new(
  fighter: Fighter,
  edit links: Links,
  open: OpenZone,
  limit: StateLimit,
) -> SettledZone {
  var poses = Poses.new(fighter, if fighter.walls is none { :no_wall } else { :cornered })
  var flood = Flood {
    ids: Grid.new(u16(fighter.meter / block_energies)),
    state_count: open.state_count,
    limit,
  }

  if (fighter.walls?.first else 0) == 0 {
    for distance in fighter.distances.first..=fighter.distances.last {
      pose = poses.id_of(Pose { timing: opening, distance: u16(distance) })
      flood.ids.grow_to(poses.size())
      flood.add_energy(pose, fighter.energy)
    }
  }

  flood.add_arrivals(edit poses, open)
  flood.spread(fighter, edit links, edit poses)

  var blocks = List<Block>(), first_blocks: List<u32> = [0], block_ids = take flood.ids
  for pose in 0..poses.size() {
    block_ids.replace_in_row(u32(pose), (_, id) => {
      blocks.push(flood.blocks[id])
      u32(blocks.size - 1)
    })

    first_blocks.push(u32(blocks.size))
  }

  nearer_blocks = blocks.map(block => {
    nearer = poses.nearer(block.pose) else return unnumbered
    block_ids.get(nearer, block.first_energy / block_energies)
  })

  SettledZone { poses, meter: u16(fighter.meter), blocks, first_blocks, block_ids, nearer_blocks }
}

pub fn SettledZone.slot_count(self) -> Int { @blocks.size * block_energies }

// The state has to be one that can come about.
pub inline fn SettledZone.slot_of(self, pose: PoseId, energy: u16) -> Slot {
  Int(@block_ids.get(pose, energy / block_energies)) * block_energies + energy % block_energies
}

// Returns none if the state can't come about.
pub inline fn SettledZone.find(self, pose: PoseId, energy: u16) -> Slot? {
  id = @block_ids.get(pose, energy / block_energies)
  if id == unnumbered or (@blocks[id].energies >> (energy % block_energies)) & 1 == 0 {
    return none
  }

  Int(id) * block_energies + energy % block_energies
}

pub inline fn SettledZone.pose_at(self, slot: Slot) -> PoseId {
  @blocks[slot / block_energies].pose
}

pub inline fn SettledZone.energy_at(self, slot: Slot) -> u16 {
  @blocks[slot / block_energies].first_energy + u16(slot % block_energies)
}

// Fills `row` from its end, with what `by_slot` has for a state and for those that are ever nearer
// by 1.
pub inline fn SettledZone.copy_nearer<T: Plain>(self, by_slot: [T], from: Slot, edit row: [T]) {
  lanes = by_slot[from % block_energies..]
  nearer_blocks = @nearer_blocks[..]
  var block = u32(from / block_energies)
  for edit lane in reverse row {
    lane = lanes[Int(block) * block_energies]
    block = nearer_blocks[block]
  }
}

// Visits the first slot of each of a pose's blocks, and the block.
pub inline fn SettledZone.each_block(self, pose: PoseId, visit: fn(Slot, Block)) {
  for id in Int(@first_blocks[pose])..Int(@first_blocks[Int(pose) + 1]) {
    visit(id * block_energies, @blocks[id])
  }
}

// Returns the bits of the energies that are at least `least`.
pub inline fn Block.energies_from(self, least: Int) -> u64 {
  claim every bit in 0..block_energies {
    ((result >> bit) & 1 == 1) == ((@energies >> bit) & 1 == 1 and @first_energy + bit >= least)
  }

  skipped = max(least - @first_energy, 0)
  if skipped >= block_energies { 0 } else { (@energies >> skipped) << skipped }
}

// `fresh` has each block's energies whose hops are still to be followed, and `queue` those blocks.
type Flood {
  ids: Grid,
  blocks: List<Block> = [],
  fresh: List<u64> = [],
  queue: Deque<u32> = Deque(),
  state_count: Int,
  limit: StateLimit,
}

inline fn Flood.add(edit self, pose: PoseId, block_index: Int, energies: u64) {
  if energies == 0 { return }
  var id = @ids.get(pose, u16(block_index))
  if id == unnumbered {
    id = u32(@blocks.size)
    @ids.set(pose, u16(block_index), id)
    @blocks.push(Block { pose, first_energy: u16(block_index * block_energies), energies: 0 })
    @fresh.push(0)
  }

  new = energies & ~@blocks[id].energies
  if new == 0 { return }
  @blocks[id].energies |= new
  if @fresh[id] == 0 { @queue.push_back(id) }
  @fresh[id] |= new
  @state_count += new.count_ones()
}

inline fn Flood.check_limit(self) {
  if @state_count > @limit { fail TooManyStates { limit: @limit } }
}

inline fn Flood.add_energy(edit self, pose: PoseId, energy: Int) {
  @add(pose, energy / block_energies, u64(1) << (energy % block_energies))
}

// Adds the states that the open zone's walls of 0 and below stand for.
simd fn Flood.add_arrivals(edit self, edit poses: Poses, open: OpenZone) {
  var arrivals = Arrivals {}
  for id in 0..open.poses.size() {
    @check_limit()
    pose = open.poses.get(u32(id))
    (first, end) = open.nodes_of(u32(id))
    for node in first..end {
      open.each_cornered(node, walls => {
        energy = open.runs[node].energy
        if energy / block_energies != arrivals.block_index {
          @take_arrivals(edit poses, pose, edit arrivals)
        }

        arrivals.add(energy, -Int(walls.high), 1 - Int(walls.low))
      })
    }

    @take_arrivals(edit poses, pose, edit arrivals)
  }
}

// One block of an open pose's energies, by how far short of its distance the defender is stopped.
// An energy's bit is in `changes` where each of its runs begins, and just past where it ends.
type Arrivals { block_index: Int = 0, changes: List<u64> = [], first: Int = Int.max_value() }

inline fn Arrivals.add(edit self, energy: Int, first: Int, end: Int) {
  @block_index = energy / block_energies
  @first = min(@first, first)
  @changes.grow_to(end + 1, 0)
  @changes[first] ^= u64(1) << (energy % block_energies)
  @changes[end] ^= u64(1) << (energy % block_energies)
}

fn Flood.take_arrivals(edit self, edit poses: Poses, pose: Pose, edit arrivals: Arrivals) {
  var energies: u64 = 0
  for short in arrivals.first..arrivals.changes.size {
    energies ^= arrivals.changes[short]
    if energies == 0 { continue }
    id = poses.id_of(Pose { ..pose, distance: u16(pose.distance - short) })
    @ids.grow_to(poses.size())
    @add(id, arrivals.block_index, energies)
  }

  arrivals.changes.clear()
  arrivals.first = Int.max_value()
}

simd fn Flood.spread(edit self, fighter: Fighter, edit links: Links, edit poses: Poses) {
  while @queue.pop_front() is some(id) {
    @check_limit()
    block = Block { ..@blocks[id], energies: replace(edit @fresh[id], 0) }
    poses.expand(fighter, edit links, block.pose, @state_count)
    @ids.grow_to(poses.size())
    for hop in poses.hops_from(block.pose) {
      able = block.energies_from(hop.cost)
      if able == 0 { break }
      @follow(Block { ..block, energies: able }, hop, fighter.meter)
    }
  }
}

// All of the block's energies have to pay for the hop.
inline fn Flood.follow(edit self, block: Block, hop: Hop, meter: Int) {
  shifted = block.shifted_by(Int(hop.gain) - hop.cost, meter)
  if shifted.fills_meter { @add_energy(hop.target, meter) }
  @add(hop.target, shifted.index, shifted.low)
  @add(hop.target, shifted.index + 1, shifted.high)
}

// Some energies in the block with an index and in the next, and perhaps a full meter.
type Shifted { index: Int, low: u64, high: u64, fills_meter: Bool }

inline fn Block.shifted_by(self, change: Int, meter: Int) -> Shifted {
  // Each energy that stays below the meter is in its new place, and no other appears.
  claim every energy: Int {
    (has_energy(result.low, result.index * block_energies, energy)
        or has_energy(result.high, (result.index + 1) * block_energies, energy))
      == (energy < meter and has_energy(@energies, @first_energy, energy - change))
  }

  claim result.fills_meter == any bit in 0..block_energies {
    (@energies >> bit) & 1 == 1 and @first_energy + bit + change >= meter
  }

  filling = @energies_from(meter - change)
  (rest, first) = (@energies & ~filling, @first_energy + change)
  shift = first & 63
  Shifted {
    index: first >> 6,
    low: rest <<% shift,
    high: (rest >> 1) >> (63 - shift),
    fills_meter: filling != 0,
  }
}
