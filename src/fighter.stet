// What the designer supplies. The ranges are what lets a whole fight fit in two words.
import ./move_set { MoveId, MoveSet, max_moves }
import ./scales { CountRise, Percent, Scales }

pub const max_frames = 999
pub const max_amount = 9999
pub const max_speed = 255

pub type Frames = Int where 0 <= it <= max_frames
pub type ActiveFrames = Int where 1 <= it <= max_frames
pub type Length = Int where 0 <= it <= max_amount
pub type Energy = Int where 0 <= it <= max_amount
pub type Points = Int where 0 <= it <= max_amount
pub type Lift = Int where 0 <= it <= max_speed
pub type Gravity = Int where 1 <= it <= max_speed

// Both ends are included.
pub data Span { first: Length, last: Length } where first <= last

pub fn Span.has(self, n: Int) -> Bool { @first <= n <= @last }

pub fn Span.size(self) -> Int { @last - @first + 1 }

// What a move can hit, and what that does.
pub data Strike {
  active: ActiveFrames = 1,
  reach: Length,
  height: Length,
  knockback: Length = 0,
  lift: Lift = 0,
  stun: Frames = 0,
  score: Points = 0,
  gain: Energy = 0,
  floor: Percent = 0,  // the least that its score is scaled to
  counts: CountRise = 1,
}

// Lets one of the moves in `into` start in place of one of this move's `frames`.
pub data Interruption { frames: Span, needs_hit: Bool, into: MoveSet }

// A move without a strike, such as a dash, has no active frames.
pub data Move {
  name: Text,
  windup: Frames = 0,
  recovery: Frames = 0,
  lunge: Length = 0,  // how far the attacker advances in each frame of the windup
  cost: Energy = 0,
  strike: Strike? = none,
  interruptions: List<Interruption> = [],
}

pub fn Move.total_frames(self) -> Int { @windup + (@strike?.active else 0) + @recovery }

pub data Fighter {
  moves: List<Move>,
  gravity: Gravity = 1,
  meter: Energy = 0,  // the most energy that the attacker can hold
  energy: Energy = 0,  // what the attacker starts with
  distances: Span = Span { first: 0, last: 0 },  // how far apart the fighters may start
  walls: Span? = none,  // how far behind the defender a wall may be at the start
  opener: MoveId? = none,  // the only move that a search opens with, if one was chosen
  scales: Scales = Scales {},
} where moves.size <= max_moves, energy <= meter

pub fn Fighter.find_move(self, name: Str) -> MoveId? {
  try @moves.find_where(move => move.name == name)
}

pub fn Fighter.may_open_with(self, move: MoveId) -> Bool { @opener is none or @opener == move }

// Says whether a lunge could take the attacker nearer than any start, if it were paid for.
pub fn Fighter.can_lunge_past_starts(self) -> Bool {
  @distances.first > 0 and @moves.any(move => move.lunge > 0)
}
