// The states that the search for combos has come to by each sequence of hits. Only the first path
// to one goes on from it.
//
// A path stands for a range of starting walls. Short of the corner, the same hits take each of
// those to a state of its own. In the corner, or with no wall, a spot is one state, and paths from
// many walls may come to it.
import ../key_table { KeyTable, TwoWords }
import ./sequences { SequenceId }
import ./spots { SpotId }
import ../walls { Walls }

// What tells an open spot from all others that some hits lead to, but for which walls it has. The
// packed state says which loop it could be inside.
pub data OpenKey { state: u64, sequence: SequenceId, is_outside: Bool }

pub OpenKey is TwoWords {
  fn words(self) -> (u64, u64) { (@state, (u64(@sequence) << 1) | u64(Int(@is_outside))) }
}

// The walls that have been taken for a key, or the index of a list of them.
type Starts = range(Walls) | scattered(u32)

// Spots that follow each other have numbers that are close, so keeping their owners together saves
// most of the waits for memory.
const page_size = 8
const no_owner = u32.max_value()

type PageKey { sequence: SequenceId, page: u32 }

PageKey is TwoWords {
  fn words(self) -> (u64, u64) { (@sequence, @page) }
}

pub type Taken {
  open: KeyTable<OpenKey> = KeyTable.new(),
  starts: List<Starts> = [],
  scattered: List<List<Walls>> = [],
  cornered: KeyTable<PageKey> = KeyTable.new(),
  owners: List<[u32; page_size]> = [],
}

pub fn Taken.new() -> Taken { Taken {} }

pub inline fn Taken.prefetch(self, key: OpenKey) { @open.prefetch(key) }

// Takes the lowest range of `starts` that's new, which is empty if none is.
pub inline fn Taken.add_open(edit self, key: OpenKey, starts: Walls) -> Walls {
  id = @open.number_of(key)
  if id == @starts.size {
    @starts.push(:range(starts))
    return starts
  }

  match @starts[id] {
    :range(earlier) if earlier.touches(starts) => {
      new = starts.first_outside(earlier)
      @starts[id] = :range(earlier.hull(new))
      new
    }
    :range(earlier) => {
      @starts[id] = :scattered(u32(@scattered.size))
      @scattered.push(if earlier.low < starts.low { [earlier, starts] } else { [starts, earlier] })
      starts
    }
    :scattered(index) => add_range(edit @scattered[index], starts)
  }
}

// The ranges are in order, with gaps between them.
fn add_range(edit ranges: List<Walls>, walls: Walls) -> Walls {
  var new = walls, at = ranges.partition_point(range => range.high < walls.low)
  while ranges.get(at) is some(range) and not new.is_empty() {
    new = new.first_outside(range)
    if new.low < range.low { break }
    at += 1
  }

  if new.is_empty() { return new }
  ranges.insert(at, new)
  for first in reverse max(at - 1, 0)..min(at + 1, ranges.size - 1) {
    if ranges[first].touches(ranges[first + 1]) {
      ranges[first].high = ranges.remove(first + 1).high
    }
  }

  new
}

// Returns the last path that took a state in the corner. If it's new, that's the one that's given.
pub inline fn Taken.owner(edit self, sequence: SequenceId, spot: SpotId, path: u32) -> edit u32 {
  id = @cornered.number_of(PageKey { sequence, page: spot / page_size })
  if id == @owners.size { @owners.push([no_owner; page_size]) }
  edit owner = @owners[id][spot % page_size]
  if owner == no_owner { owner = path }
  owner
}

test "each wall is taken once, the first time that it's offered" (ranges: List<(u8, u8)>) {
  var taken = Taken.new(), seen = Set<Int>()
  for (first, size) in ranges {
    walls = Walls.of(first % 40, first % 40 + size % 9)
    new = taken.add_open(OpenKey { state: 1, sequence: 1, is_outside: false }, walls)
    var expected = List<Int>()
    for wall in Int(walls.low)..=Int(walls.high) {
      if seen.add(wall) { expected.push(wall) } else if expected.size > 0 { break }
    }

    expect List.filled_by(new.size(), offset => new.low + offset) == expected
  }
}
