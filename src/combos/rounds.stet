// The order of equally good combos that start from different walls.
//
// Of equal choices, the search takes the newest path's first. So if it took one wall at a time, it
// would go through the starts of one distance from the nearest wall to the farthest. It would then
// take the choices that those paths passed over from the farthest to the nearest, and so on. Each
// such sweep is a round. The search takes a round's walls together, and this sorts what it finds.
import ./sequences { SequenceId }
import ../walls { Walls }

// The last path of a combo, and the wall that it starts from.
pub data Ending { path: u32, wall: Int }

pub type Round {
  pub readonly first_path: u32,
  pub readonly is_falling: Bool,

  // The starting walls that could still give one of the `needed` first combos.
  pub readonly wanted: Walls,
  needed: Int,
  endings: Map<SequenceId, Ending> = Map(),
}

pub inline fn Round.new(first_path: u32, is_falling: Bool, wanted: Walls, needed: Int) -> Round {
  Round { first_path, is_falling, wanted, needed }
}

pub inline fn Round.comes_before(self, wall: Int, other: Int) -> Bool {
  if @is_falling { wall > other } else { wall < other }
}

// The endings from any one wall have to come in order.
pub fn Round.add_ending(edit self, sequence: SequenceId, path: u32, starts: Walls) {
  ending = Ending { path, wall: if @is_falling { starts.high } else { starts.low } }
  if @endings.get(sequence)?.wall is some(earlier) {
    if @comes_before(ending.wall, earlier) { @endings[sequence] = ending }
    return
  }

  @endings[sequence] = ending

  // A round may have any number of combos. Sorting them only now and then keeps this cheap.
  if @endings.size % @needed == 0 {
    last = @first_endings()[@needed - 1].wall
    if @is_falling { @wanted.low = i16(last + 1) } else { @wanted.high = i16(last - 1) }
  }
}

// Returns the first ending of each sequence, in order, for as many as are needed.
pub fn Round.first_endings(self) -> List<Ending> {
  var endings = @endings.values()
  endings.sort_by(ending => (if @is_falling { -ending.wall } else { ending.wall }, ending.path))
  endings.truncate(@needed)
  endings
}
