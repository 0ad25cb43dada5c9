// A set of walls for each open node, with a bit for each wall of its run.
import ./graph { Node }
import ./walls { Walls }

// A node's wall is at the bit `origins[node] + wall`. There's a spare word at each end, so that 64
// bits can be read from around any wall.
pub type WallBits { origins: List<Int>, words: List<u64> }

// Each of the sets is empty, and has room for the walls of `run_of`.
pub inline fn WallBits.new(node_count: Int, run_of: fn(Node) -> Walls) -> WallBits {
  var origins = List<Int>(), used = 64
  origins.reserve(node_count)
  for node in 0..node_count {
    walls = run_of(u32(node))
    origins.push(used - walls.low)
    used += walls.size()
  }

  WallBits { origins, words: List.filled(used / 64 + 2, 0) }
}

// Returns a bit for each of the 64 walls from `first` on, which is set if that wall is in the set
// and among `walls`. Those have to be in the node's run.
pub inline fn WallBits.bits_from(self, node: Int, walls: Walls, first: Int) -> u64 {
  wanted = walls.bits_from(first)
  if wanted == 0 { return 0 }
  at = @origins[node] + first
  (index, shift) = (at >> 6, at & 63)
  ((@words[index] >> shift) | ((@words[index + 1] <<% 1) <<% (63 - shift))) & wanted
}

// Adds those of one node's `walls` that are in its set to another's, less the push. Returns the
// least range that has all the new ones.
pub inline fn WallBits.pass_on(edit self, from: Node, walls: Walls, to: Node, push: Int) -> Walls {
  (origin, pushed) = (@origins[to], walls.plus(-push))
  var added = Walls.empty()
  for index in (origin + pushed.low) >> 6..=(origin + pushed.high) >> 6 {
    first = 64 * index - origin
    new = @bits_from(from, walls, first + push) & ~@words[index]
    if new == 0 { continue }
    @words[index] |= new
    added = added.hull(Walls.around_bits(new, first))
  }

  added
}

pub fn WallBits.add(edit self, node: Node, wall: Int) {
  at = @origins[node] + wall
  @words[at >> 6] |= u64(1) << (at & 63)
}
