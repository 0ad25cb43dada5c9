// A range of walls, each of which is how much room is left behind the defender.

// Both ends are included.
pub data Walls { low: i16, high: i16 }

pub spec fn Walls.has(self, wall: Int) -> Bool { @low <= wall <= @high }

pub inline fn Walls.of(low: Int, high: Int) -> Walls { Walls { low: i16(low), high: i16(high) } }

pub inline fn Walls.empty() -> Walls { Walls { low: 1, high: 0 } }

pub inline fn Walls.is_empty(self) -> Bool { @low > @high }

pub inline fn Walls.size(self) -> Int { max(Int(@high) - @low + 1, 0) }

pub inline fn Walls.has_all(self, other: Walls) -> Bool {
  claim if result {
    every wall: Int {
      if other.has(wall) { @has(wall) }
    }
  }

  (@low <= other.low) & (other.high <= @high)
}

pub inline fn Walls.plus(self, offset: Int) -> Walls { Walls.of(@low + offset, @high + offset) }

// Returns the walls that the defender hasn't reached.
pub inline fn Walls.open_part(self) -> Walls {
  claim every wall: Int { result.has(wall) == (@has(wall) and wall > 0) }

  Walls { low: max(@low, 1), high: @high }
}

pub inline fn Walls.overlap(self, other: Walls) -> Walls {
  claim every wall: Int { result.has(wall) == (@has(wall) and other.has(wall)) }

  Walls { low: max(@low, other.low), high: min(@high, other.high) }
}

// Says whether two ranges that aren't empty have no wall between them.
pub inline fn Walls.touches(self, other: Walls) -> Bool {
  Int(@low) - 1 <= other.high and Int(other.low) - 1 <= @high
}

// Returns the lowest range of these walls that aren't among the others, which mustn't be empty.
pub inline fn Walls.first_outside(self, other: Walls) -> Walls {
  if @low < other.low {
    Walls { low: @low, high: min(@high, other.low - 1) }
  } else {
    Walls { low: max(@low, other.high + 1), high: @high }
  }
}

// Returns the least range that has both.
pub inline fn Walls.hull(self, other: Walls) -> Walls {
  claim every wall: Int {
    if @has(wall) or other.has(wall) { result.has(wall) }
  }

  if @is_empty() { return other }
  if other.is_empty() { return self }
  Walls { low: min(@low, other.low), high: max(@high, other.high) }
}

// Returns a bit for each of the 64 walls from `first` on, which is set if that wall is in the
// range.
pub inline fn Walls.bits_from(self, first: Int) -> u64 {
  claim every bit in 0..64 { ((result >> bit) & 1 == 1) == @has(first + bit) }

  (low, high) = (max(@low - first, 0), min(@high - first, 63))
  if low > high { 0 } else { (u64.max_value() >> (63 - high + low)) << low }
}

// Returns the least range that has those of these walls which are wanted.
pub inline fn Walls.around(self, is_wanted: fn(Int) -> Bool) -> Walls {
  var walls = self
  while not walls.is_empty() and not is_wanted(walls.low) { walls.low += 1 }
  while not walls.is_empty() and not is_wanted(walls.high) { walls.high -= 1 }
  walls
}

// Returns the least range that has all of some bits, which are for the walls from `first` on. At
// least one has to be set.
pub inline fn Walls.around_bits(bits: u64, first: Int) -> Walls {
  Walls.of(first + bits.trailing_zeros(), first + bits.bit_width() - 1)
}

test "the bits of an overlap and a hull are as they are for sets" (ends: [i8; 4], first: i8) {
  (a, b) = (Walls.of(ends[0], ends[1]), Walls.of(ends[2], ends[3]))
  for bit in 0..64 {
    expect ((a.bits_from(first) >> bit) & 1 == 1) == (a.low <= first + bit <= a.high)
  }

  expect a.overlap(b).bits_from(first) == a.bits_from(first) & b.bits_from(first)
  expect (a.bits_from(first) | b.bits_from(first)) & ~a.hull(b).bits_from(first) == 0
}
