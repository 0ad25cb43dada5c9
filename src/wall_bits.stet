// A set of walls for each of some nodes, with a bit for each wall of its run.
import ./fighter { max_amount }
import ./walls { Walls }

// A node's origin is the word where its wall of 0 would be, whether or not its run has that. The
// bits that are `used` begin past any wall, so an origin is 0 only until its node is added. There's
// also a spare word at the end, so that 64 bits can be read from around any wall.
pub type WallBits { origins: List<u32>, words: List<u64> = [], used: Size = max_amount + 1 }

pub fn WallBits.new(node_count: Int) -> WallBits {
  WallBits { origins: List.filled(node_count, 0) }
}

pub inline fn WallBits.has_node(self, node: Int) -> Bool { @origins[node] != 0 }

// Gives a node an empty set, with room for the walls of its run.
pub inline fn WallBits.add_node(edit self, node: Int, run: Walls) {
  origin = (@used - run.low + 63) >> 6
  @origins[node] = u32(origin)
  @used = 64 * origin + run.high + 1

  // Most nodes take a word or less, so growing for many at once saves a call for each.
  needed = (@used >> 6) + 2
  if needed > @words.size { @words.grow_to(needed + 64, 0) }
}

// Returns a bit for each of the 64 walls from `first` on, which is set if that wall is in the set
// and among `walls`. Those have to be in the node's run.
pub inline fn WallBits.bits_from(self, node: Int, walls: Walls, first: Int) -> u64 {
  wanted = walls.bits_from(first)
  if wanted == 0 { return 0 }
  (index, shift) = (@origins[node] + (first >> 6), first & 63)
  ((@words[index] >> shift) | ((@words[index + 1] <<% 1) <<% (63 - shift))) & wanted
}

// Adds some walls of a node's run. Returns the least range that has all the new ones.
pub inline fn WallBits.add(edit self, node: Int, walls: Walls) -> Walls {
  @add_bits(node, walls, (_, first) => walls.bits_from(first))
}

// Adds those of one node's `walls` that are in its set to another's, less the push. Returns the
// least range that has all the new ones.
pub inline fn WallBits.pass_on(edit self, from: Int, walls: Walls, to: Int, push: Int) -> Walls {
  @add_bits(to, walls.plus(-push), (sets, first) => sets.bits_from(from, walls, first + push))
}

// `bits_for` gets the sets and a wall, and says which of the 64 from there on to add. Those have to
// be among `walls`.
inline fn WallBits.add_bits(
  edit self,
  node: Int,
  walls: Walls,
  bits_for: fn(WallBits, Int) -> u64,
) -> Walls {
  origin = @origins[node]
  var added = Walls.empty()
  for offset in Int(walls.low) >> 6..=Int(walls.high) >> 6 {
    (index, first) = (origin + offset, 64 * offset)
    new = bits_for(self, first) & ~@words[index]
    if new == 0 { continue }
    @words[index] |= new
    added = added.hull(Walls.around_bits(new, first))
  }

  added
}

test "adding walls gives the least range that has the new ones" (ranges: List<(Bool, i8, i8)>) {
  var sets = WallBits.new(2), seen = Set<(Int, Int)>()
  for (is_second, a, b) in ranges {
    (node, walls) = (Int(is_second), Walls.of(min(a, b), max(a, b)))
    expect sets.has_node(node) == seen.any(((other, _)) => other == node)

    if not sets.has_node(node) { sets.add_node(node, Walls.of(-128, 127)) }
    var expected = Walls.empty()
    for wall in Int(walls.low)..=Int(walls.high) {
      if seen.add((node, wall)) { expected = expected.hull(Walls.of(wall, wall)) }
    }

    expect sets.add(node, walls) == expected
  }
}
