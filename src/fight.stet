// The rules of the game, one frame at a time.
import ./fighter { Energy, Fighter, Frames, Interruption, Length, Strike, max_amount, max_frames }
import ./move_set { MoveId, MoveSet }

// A hit lands within its reach, and then adds its knockback.
pub type Distance = Int where 0 <= it <= 2 * max_amount

// The highest hit, with the most lift and the least gravity, peaks at 42,639. The fastest fall,
// with the most gravity, is under 2,600 a frame.
pub type Height = Int where 0 <= it < 1 << 16
pub type Speed = Int where -(1 << 15) <= it < 1 << 15

pub type MoveFrame = Int where 0 <= it <= 3 * max_frames

// All that there is to know between two frames. It has no clock, so that a loop can return to it.
pub data Fight { attacker: Attacker, defender: Defender }

pub data Attacker {
  distance: Distance,  // to the defender
  energy: Energy,
  move: MoveId? = none,
  frame: MoveFrame = 0,  // how many of the move's frames have been played
  has_hit: Bool = false,
}

pub data Defender {
  wall: Length?,  // how much room is left behind them
  stun: Frames = 0,
  height: Height = 0,
  speed: Speed = 0,  // upward
}

pub type Refusal = busy | too_little_energy

pub fn Fight.start(fighter: Fighter, distance: Length, wall: Length?) -> Fight {
  Fight { attacker: Attacker { distance, energy: fighter.energy }, defender: Defender { wall } }
}

// Says whether the defender can't act in the next frame.
pub fn Fight.is_helpless(self) -> Bool {
  claim result == not can_act(@defender)

  @defender.stun > 0 or @defender.is_airborne()
}

// The defender can act when they stand on the ground with no stun left.
pub spec fn can_act(defender: Defender) -> Bool {
  defender.stun == 0 and defender.height == 0 and defender.speed <= 0
}

fn Defender.is_airborne(self) -> Bool { @height > 0 or @speed > 0 }

// A window lets a move start in the next frame.
spec fn lets_in(window: Interruption, attacker: Attacker, move: MoveId) -> Bool {
  window.into.has(move)
    and window.frames.first <= attacker.frame + 1 <= window.frames.last
    and if window.needs_hit { attacker.has_hit }
}

// The attacker has no move to finish, or the file lets this one interrupt it now.
pub spec fn may_start(fighter: Fighter, attacker: Attacker, move: MoveId) -> Bool {
  if attacker.move is some(current) {
    fighter.moves.get(current) is some(playing)
      and any window in playing.interruptions { lets_in(window, attacker, move) }
  } else {
    true
  }
}

// Returns the moves that may interrupt the attacker's move in the next frame, if any may.
pub inline fn Fight.interruptions(self, fighter: Fighter) -> MoveSet? {
  claim if @attacker.move is not none {
    every move: MoveId {
      (result is some(set) and set.has(move)) == may_start(fighter, @attacker, move)
    }
  }

  current = try @attacker.move
  var allowed = MoveSet.new(), is_open = false
  for window in fighter.moves[current].interruptions {
    if window.frames.has(@attacker.frame + 1) and (@attacker.has_hit or not window.needs_hit) {
      allowed.add_all(window.into)
      is_open = true
    }
  }

  if is_open { allowed } else { none }
}

pub fn Fight.can_afford(self, fighter: Fighter, move: MoveId) -> Bool {
  fighter.moves[move].cost <= @attacker.energy
}

// Returns the reason why a move can't be pressed in the next frame, or none if it can.
pub fn Fight.refusal(self, fighter: Fighter, move: MoveId) -> Refusal? {
  claim if result is none { fighter.moves[move].cost <= @attacker.energy }

  // A move is interrupted only where the file allows it, and nothing else is ever refused.
  claim (result == :busy) == not may_start(fighter, @attacker, move)
  claim if result == :too_little_energy { fighter.moves[move].cost > @attacker.energy }

  is_free = @attacker.move is none or (@interruptions(fighter) is some(set) and set.has(move))
  if not is_free { return :busy }
  if @can_afford(fighter, move) { none } else { :too_little_energy }
}

// What a frame leaves behind, and the move that hit in it.
pub data Outcome { fight: Fight, hit: MoveId? }

// Plays one frame. The caller has to see that `press` isn't refused.
pub inline fn Fight.step(self, fighter: Fighter, press: MoveId?) -> Outcome {
  // Only a hit keeps the defender from acting: without one, stun runs down and the free stay free.
  claim if result.hit is none { result.fight.defender.stun == max(@defender.stun - 1, 0) }
  claim if result.hit is none and can_act(@defender) { can_act(result.fight.defender) }

  // A press is paid for in full, and energy comes from nothing but a hit.
  claim if result.hit is none {
    result.fight.attacker.energy
      == @attacker.energy - (if press is some(id) { fighter.moves[id].cost } else { 0 })
  }

  // One press gives at most one hit.
  claim if press is none and (@attacker.has_hit or @attacker.move is none) { result.hit is none }
  claim if result.hit is not none or (press is none and @attacker.has_hit) {
    result.fight.attacker.has_hit or result.fight.attacker.move is none
  }

  var attacker = @attacker, defender = @defender
  if press is some(pressed) {
    energy = attacker.energy - fighter.moves[pressed].cost
    attacker = Attacker { distance: attacker.distance, energy, move: pressed }
  }

  defender.recover(fighter.gravity)

  var hit: MoveId? = none
  if attacker.move is some(current) {
    move = fighter.moves[current]
    attacker.frame += 1
    if attacker.frame <= move.windup {
      attacker.distance = max(attacker.distance - move.lunge, 0)
    } else if move.strike is some(strike)
        and attacker.frame <= move.windup + strike.active
        and not attacker.has_hit
        and attacker.distance <= strike.reach
        and defender.height <= strike.height {
      hit = current
      attacker.has_hit = true
      attacker.energy = min(attacker.energy + strike.gain, fighter.meter)
      attacker.distance += defender.take_hit(strike)
    }

    if attacker.frame >= move.total_frames() {
      attacker = Attacker { distance: attacker.distance, energy: attacker.energy }
    }
  }

  Outcome { fight: Fight { attacker, defender }, hit }
}

// Lets a frame pass.
inline fn Defender.recover(edit self, gravity: fighter.Gravity) {
  if @stun > 0 { @stun -= 1 }
  if @height + @speed > 0 {
    @height += @speed
    @speed -= gravity
  } else {
    @height = 0
    @speed = 0
  }
}

// Returns how far the defender is pushed.
inline fn Defender.take_hit(edit self, strike: Strike) -> Length {
  @stun = strike.stun
  if strike.lift > 0 { @speed = strike.lift }
  room = @wall else return strike.knockback
  pushed = min(strike.knockback, room)
  @wall = room - pushed
  pushed
}
