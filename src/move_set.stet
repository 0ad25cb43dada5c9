// Sets of moves, as bit masks.
import ./bits { each_bit }

pub const max_moves = 255

// A move's position in its fighter's list.
pub type MoveId = Int where 0 <= it < max_moves

pub type MoveSet { words: [u64; 4] = [0; 4] }

pub fn MoveSet.new() -> MoveSet {
  claim every move: MoveId { not result.has(move) }

  MoveSet {}
}

pub fn MoveSet.of(moves: [MoveId]) -> MoveSet {
  claim every move: MoveId { result.has(move) == moves.has(move) }

  var set = MoveSet {}
  for move in moves { set.add(move) }
  set
}

pub fn MoveSet.has(self, move: MoveId) -> Bool { (@words[move / 64] >> (move % 64)) & 1 == 1 }

pub fn MoveSet.add(edit self, move: MoveId) {
  claim every other: MoveId { @has(other) == (other == move or (old self).has(other)) }

  @words[move / 64] |= u64(1) << (move % 64)
}

pub fn MoveSet.add_all(edit self, other: MoveSet) {
  claim every move: MoveId { @has(move) == ((old self).has(move) or other.has(move)) }

  for i in 0..4 { @words[i] |= other.words[i] }
}

pub fn MoveSet.has_all(self, other: MoveSet) -> Bool {
  claim if result {
    every move: MoveId {
      if other.has(move) { @has(move) }
    }
  }

  var missing: u64 = 0
  for i in 0..4 { missing |= other.words[i] & ~@words[i] }
  missing == 0
}

// Visits the moves in order.
pub inline fn MoveSet.each_move(self, visit: fn(MoveId)) {
  for i, word in @words { each_bit(word, bit => visit(64 * i + bit)) }
}

pub fn MoveSet.list(self) -> List<MoveId> {
  var moves = List<MoveId>()
  @each_move(move => moves.push(move))
  moves
}

test "a set holds just what was added" (first: List<MoveId>, second: List<MoveId>, other: MoveId) {
  var set = MoveSet.of(first)
  set.add_all(MoveSet.of(second))
  expect set.list() == Set.of(first + second).keys().sorted()
  expect set.has(other) == (first + second).has(other)
  expect MoveSet.of(first).has_all(MoveSet.of(second)) == second.all(move => first.has(move))
}
