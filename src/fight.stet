// The rules of the game, one frame at a time.
import ./fighter {
  Energy, Fighter, Frames, Interruption, Length, Move, Points, Strike, max_amount, max_frames,
  max_speed,
}
import ./move_set { MoveId, MoveSet }
import ./scales { HitCount, Percent }

// A hit lands within its reach, and then adds its knockback.
pub type Distance = Int where 0 <= it <= 2 * max_amount

// The highest hit, with the most lift and the least gravity, peaks at 42,639. The fastest fall,
// with the most gravity, is under 2,600 a frame.
pub type Height = Int where 0 <= it < 1 << 16
pub type Speed = Int where -(1 << 15) <= it < 1 << 15

pub type MoveFrame = Int where 0 <= it <= 3 * max_frames

// All that there is to know between two frames. It has no clock, so that a loop can return to it.
pub data Fight { attacker: Attacker, defender: Defender, count: HitCount = 0 }

pub data Attacker {
  distance: Distance,  // to the defender
  energy: Energy,
  move: MoveId? = none,
  frame: MoveFrame = 0,  // how many of the move's frames have been played
  has_hit: Bool = false,
}

pub data Defender {
  wall: Length?,  // how much room is left behind them
  stun: Frames = 0,
  height: Height = 0,
  speed: Speed = 0,  // upward
}

pub type Refusal = busy | too_little_energy

pub fn Fight.start(fighter: Fighter, distance: Length, wall: Length?) -> Fight {
  claim result.attacker.distance == distance and result.defender.wall == wall
  claim result.attacker.energy == fighter.energy and result.attacker.move is none
  claim can_act(result.defender) and result.defender.speed == 0
  claim result.count == 0

  Fight { attacker: Attacker { distance, energy: fighter.energy }, defender: Defender { wall } }
}

// Says whether the defender can't act in the next frame.
pub fn Fight.is_helpless(self) -> Bool {
  claim result == not can_act(@defender)

  @defender.stun > 0 or @defender.is_airborne()
}

// The defender can act when they stand on the ground with no stun left.
pub spec fn can_act(defender: Defender) -> Bool {
  defender.stun == 0 and defender.height == 0 and defender.speed <= 0
}

fn Defender.is_airborne(self) -> Bool { @height > 0 or @speed > 0 }

// A window lets a move start in the next frame.
spec fn lets_in(window: Interruption, attacker: Attacker, move: MoveId) -> Bool {
  window.into.has(move)
    and window.frames.first <= attacker.frame + 1 <= window.frames.last
    and if window.needs_hit { attacker.has_hit }
}

// The attacker has no move to finish, or the file lets this one interrupt it now.
spec fn may_start(fighter: Fighter, attacker: Attacker, move: MoveId) -> Bool {
  if attacker.move is some(current) {
    fighter.moves.get(current) is some(playing)
      and any window in playing.interruptions { lets_in(window, attacker, move) }
  } else {
    true
  }
}

pub spec fn may_press(fighter: Fighter, attacker: Attacker, move: MoveId) -> Bool {
  may_start(fighter, attacker, move)
    and fighter.moves.get(move) is some(pressed)
    and pressed.cost <= attacker.energy
}

// Returns the moves that may interrupt the attacker's move in the next frame, if any may.
pub inline fn Fight.interruptions(self, fighter: Fighter) -> MoveSet? {
  claim if @attacker.move is not none {
    every move: MoveId {
      (result is some(set) and set.has(move)) == may_start(fighter, @attacker, move)
    }
  }

  current = try @attacker.move
  var allowed = MoveSet.new(), is_open = false
  for window in fighter.moves[current].interruptions {
    if window.frames.has(@attacker.frame + 1) and (@attacker.has_hit or not window.needs_hit) {
      allowed.add_all(window.into)
      is_open = true
    }
  }

  if is_open { allowed } else { none }
}

pub fn Fight.can_afford(self, fighter: Fighter, move: MoveId) -> Bool {
  fighter.moves[move].cost <= @attacker.energy
}

// Returns the reason why a move can't be pressed in the next frame, or none if it can.
pub fn Fight.refusal(self, fighter: Fighter, move: MoveId) -> Refusal? {
  // A move is paid for, and interrupts only where the file allows it. Nothing else is refused.
  claim (result is none) == may_press(fighter, @attacker, move)
  claim (result == :busy) == not may_start(fighter, @attacker, move)

  is_free = @attacker.move is none or (@interruptions(fighter) is some(set) and set.has(move))
  if not is_free { return :busy }
  if @can_afford(fighter, move) { none } else { :too_little_energy }
}

// What a frame leaves behind, the move that hit in it, and what that scored.
pub data Outcome { fight: Fight, hit: MoveId?, score: Points }

// Which of its move's frames the next one is, counting from 1.
spec fn next_frame(attacker: Attacker, press: MoveId?) -> Int {
  if press is none { attacker.frame + 1 } else { 1 }
}

spec fn next_height(defender: Defender) -> Int { max(defender.height + defender.speed, 0) }

spec fn next_speed(fighter: Fighter, defender: Defender) -> Int {
  if next_height(defender) == 0 { 0 } else { defender.speed - fighter.gravity }
}

spec fn price(fighter: Fighter, press: MoveId?) -> Int {
  if press is some(id) { fighter.moves.get(id)?.cost else 0 } else { 0 }
}

// A move hits on an active frame, if it hasn't yet, and the defender is near enough and low enough
// once they've moved.
spec fn connects(before: Fight, press: MoveId?, move: Move) -> Bool {
  move.strike is some(strike)
    and move.windup < next_frame(before.attacker, press) <= move.windup + strike.active
    and (press is not none or not before.attacker.has_hit)
    and before.attacker.distance <= strike.reach
    and next_height(before.defender) <= strike.height
}

// A hit uses a scale's number for the count before it, or the last if the scale ends sooner.
spec fn percentage(scale: [Percent], count: Int) -> Int {
  scale.get(count) else scale.last() else 100
}

pub spec fn scaled_score(fighter: Fighter, strike: Strike, count: Int) -> Int {
  strike.score * max(percentage(fighter.scales.score, count), strike.floor) / 100
}

pub spec fn scaled_stun(fighter: Fighter, strike: Strike, count: Int) -> Int {
  strike.stun * percentage(fighter.scales.stun, count) / 100
}

pub spec fn scaled_lift(fighter: Fighter, strike: Strike, count: Int) -> Int {
  strike.lift * percentage(fighter.scales.lift, count) / 100
}

pub spec fn highest_count(fighter: Fighter) -> Int {
  max(max(fighter.scales.score.size, fighter.scales.stun.size), fighter.scales.lift.size) - 1
}

// What a hit does to stun, flight, the count, energy, distance and the wall.
spec fn is_struck(
  fighter: Fighter,
  before: Fight,
  press: MoveId?,
  strike: Strike,
  after: Fight,
) -> Bool {
  pushed = min(strike.knockback, before.defender.wall else strike.knockback)
  energy = before.attacker.energy - price(fighter, press) + strike.gain
  lift = scaled_lift(fighter, strike, before.count)
  after.defender.stun == scaled_stun(fighter, strike, before.count)
    and after.defender.speed == (if lift > 0 { lift } else { next_speed(fighter, before.defender) })
    and after.count == min(before.count + strike.counts, highest_count(fighter))
    and after.attacker.energy == min(energy, fighter.meter)
    and after.attacker.distance == before.attacker.distance + pushed
    and if before.defender.wall is some(room) {
      after.defender.wall == room - pushed
    } else {
      after.defender.wall is none
    }
}

// A move lunges in its windup, goes on by a frame, and is over after its last.
spec fn is_advanced(before: Attacker, press: MoveId?, move: Move, outcome: Outcome) -> Bool {
  (frame, after) = (next_frame(before, press), outcome.fight.attacker)
  lunge = if frame <= move.windup { move.lunge } else { 0 }
  (if outcome.hit is none { after.distance == max(before.distance - lunge, 0) })
    and if frame < move.windup + (move.strike?.active else 0) + move.recovery {
      after.move == (if press is none { before.move } else { press })
        and after.frame == frame
        and after.has_hit == (outcome.hit is not none or (press is none and before.has_hit))
    } else {
      after.move is none and after.frame == 0 and not after.has_hit
    }
}

// Plays one frame. The caller has to see that `press` isn't refused.
pub inline fn Fight.step(self, fighter: Fighter, press: MoveId?) -> Outcome {
  // Only a hit keeps the defender from acting: without one, stun runs down and the free stay free.
  claim if result.hit is none { result.fight.defender.stun == max(@defender.stun - 1, 0) }
  claim if result.hit is none and can_act(@defender) { can_act(result.fight.defender) }

  // A press is paid for in full, and energy comes from nothing but a hit.
  claim if result.hit is none {
    result.fight.attacker.energy
      == @attacker.energy - (if press is some(id) { fighter.moves[id].cost } else { 0 })
  }

  // One press gives at most one hit.
  claim if press is none and (@attacker.has_hit or @attacker.move is none) { result.hit is none }
  claim if result.hit is not none or (press is none and @attacker.has_hit) {
    result.fight.attacker.has_hit or result.fight.attacker.move is none
  }

  // With those, the rest fix every part of the outcome, as README.md describes it.
  claim if (press else @attacker.move) is some(id) {
    result.hit == (if connects(self, press, fighter.moves[id]) { id } else { none })
      and is_advanced(@attacker, press, fighter.moves[id], result)
  } else {
    result.fight.attacker == @attacker
  }

  claim result.fight.defender.height == next_height(@defender)
  claim if result.hit is some(id) {
    fighter.moves[id].strike is some(strike)
      and is_struck(fighter, self, press, strike, result.fight)
      and result.score == scaled_score(fighter, strike, @count)
  } else {
    result.fight.defender.speed == next_speed(fighter, @defender)
      and result.fight.defender.wall == @defender.wall
      and result.fight.count == @count
      and result.score == 0
  }

  // No hit overfills the meter, pushes the defender through the wall or gives them room back.
  claim if @attacker.energy <= fighter.meter { result.fight.attacker.energy <= fighter.meter }
  claim if @defender.wall is some(room) {
    result.fight.defender.wall is some(left)
      and left <= room
      and result.fight.attacker.distance + left <= @attacker.distance + room
  }

  var attacker = @attacker, defender = @defender, count = @count
  if press is some(pressed) {
    energy = attacker.energy - fighter.moves[pressed].cost
    attacker = Attacker { distance: attacker.distance, energy, move: pressed }
  }

  defender.recover(fighter.gravity)

  var hit: MoveId? = none, score: Points = 0
  if attacker.move is some(current) {
    move = fighter.moves[current]
    attacker.frame += 1
    if attacker.frame <= move.windup {
      attacker.distance = max(attacker.distance - move.lunge, 0)
    } else if move.strike is some(strike)
        and attacker.frame <= move.windup + strike.active
        and not attacker.has_hit
        and attacker.distance <= strike.reach
        and defender.height <= strike.height {
      weakened = fighter.scales.weaken(strike, @count)
      hit = current
      score = weakened.score
      count = fighter.scales.count_after(strike, @count)
      attacker.has_hit = true
      attacker.energy = min(attacker.energy + strike.gain, fighter.meter)
      attacker.distance += defender.take_hit(weakened)
    }

    if attacker.frame >= move.total_frames() {
      attacker = Attacker { distance: attacker.distance, energy: attacker.energy }
    }
  }

  Outcome { fight: Fight { attacker, defender, count }, hit, score }
}

// This is `step` for claims to call. To a proof it's none where that would panic, as it does for a
// press that can't be paid for.
pub fn outcome_of(fighter: Fighter, fight: Fight, press: MoveId?) -> Outcome? {
  fight.step(fighter, press)
}

// A flight keeps this the same from frame to frame, as a thrown ball keeps its energy.
spec fn flight_energy(gravity: Int, height: Int, speed: Int) -> Int {
  (2 * speed + gravity) * (2 * speed + gravity) + 8 * gravity * height
}

// What's true of every state that a fighter can get to.
pub spec fn is_possible(fighter: Fighter, fight: Fight) -> Bool {
  (attacker, defender, gravity) = (fight.attacker, fight.defender, fighter.gravity)
  flight_energy(gravity, defender.height, defender.speed)
      <= flight_energy(gravity, max_amount, max_speed)
    and if attacker.move is some(id) { id < fighter.moves.size and attacker.frame < 3 * max_frames }
}

pub proof fn a_start_is_possible(fighter: Fighter, distance: Length, wall: Length?) {
  claim is_possible(fighter, Fight.start(fighter, distance, wall))
}

// No flight, distance or move outgrows its place in the two words, so no frame panics.
pub proof fn every_frame_fits(fighter: Fighter, fight: Fight, press: MoveId?) {
  require is_possible(fighter, fight)
  require if press is some(move) { may_press(fighter, fight.attacker, move) }
  claim fight.step(fighter, press) returns _
  claim is_possible(fighter, fight.step(fighter, press).fight)

  (gravity, height, speed) = (fighter.gravity, fight.defender.height, fight.defender.speed)
  a_flight_is_bounded(gravity, height, speed)  // This is why Height and Speed are wide enough.

  prove every lift in 1..=max_speed {
    flight_energy(gravity, 0, lift) <= flight_energy(gravity, 0, max_speed)
  }
}

proof fn a_flight_is_bounded(gravity: Int, height: Int, speed: Int) {
  require 1 <= gravity <= max_speed, height >= 0
  require flight_energy(gravity, height, speed) <= flight_energy(gravity, max_amount, max_speed)
  claim height <= 42_639 and -2600 < speed < 2600
}

// But for the attacker's move and the energy that she's spent, the fight is at one of the starts.
spec fn is_like_a_start(fighter: Fighter, fight: Fight) -> Bool {
  (attacker, defender) = (fight.attacker, fight.defender)
  fighter.distances.first <= attacker.distance <= fighter.distances.last
    and attacker.energy <= fighter.energy
    and can_act(defender)
    and defender.speed == 0
    and fight.count == 0
    and if fighter.walls is some(walls) {
      defender.wall is some(room) and walls.first <= room <= walls.last
    } else {
      defender.wall is none
    }
}

// This is why the approach needn't be searched for a fighter who isn't warned of: until the first
// hit, no input gets her anywhere new.
pub proof fn an_approach_stays_at_the_starts(fighter: Fighter, fight: Fight, press: MoveId?) {
  require not fighter.can_lunge_past_starts(), is_like_a_start(fighter, fight)
  claim if fight.step(fighter, press) returns outcome and outcome.hit is none {
    is_like_a_start(fighter, outcome.fight)
  }
}

// Lets a frame pass.
inline fn Defender.recover(edit self, gravity: fighter.Gravity) {
  if @stun > 0 { @stun -= 1 }
  if @height + @speed > 0 {
    @height += @speed
    @speed -= gravity
  } else {
    @height = 0
    @speed = 0
  }
}

// Returns how far the defender is pushed.
inline fn Defender.take_hit(edit self, strike: Strike) -> Length {
  @stun = strike.stun
  if strike.lift > 0 { @speed = strike.lift }
  room = @wall else return strike.knockback
  pushed = min(strike.knockback, room)
  @wall = room - pushed
  pushed
}
