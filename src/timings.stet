// Steps frames once for all the states that differ only in distance, energy and wall.
//
// What's left of a state without those three is its timing: how far along the attacker's move is,
// the defender's stun and flight, and the count. Millions of states share a few hundred timings for
// each count. Energy only says what may be pressed, distance only whether a move hits, and the wall
// only how far it pushes.
import ./fight { Attacker, Defender, Fight }
import ./fighter { Fighter, Move, Strike, max_amount }
import ./move_set { MoveId, max_moves }
import ./packed { Packed, pack }
import ./key_table { KeyTable }

pub type Timing = u32

// Before the first input, when the defender stands still.
pub const opening: Timing = 0

// After the defender has got free. Nothing follows it.
pub const escaped: Timing = 1

pub const max_distance = 2 * max_amount

// Where some frames lead, if they begin within a range of distances. Only the last may have a hit.
pub data Way {
  target: Timing,
  nearest: u16,
  farthest: u16,
  lunge: u16,
  cost: u16,
  score: u16,
  hit_code: u8,
}

const no_hit = max_moves

pub inline fn decode_hit(code: u8) -> MoveId? {
  if code == no_hit { none } else { Int(code) }
}

pub inline fn Way.hit(self) -> MoveId? { decode_hit(@hit_code) }

pub inline fn Way.begins_at(self, distance: Int) -> Bool { @nearest <= distance <= @farthest }

// Returns the distance before any knockback.
pub inline fn Way.distance_after(self, distance: Int) -> Int { max(distance - @lunge, 0) }

// A press or a wait, and the frames after it until a hit, a choice or the defender's escape.
pub data Step { way: Way, press: MoveId?, frames: Int }

pub type Timings {
  fighter: Fighter,
  pub readonly bare: Fighter,
  table: KeyTable<Packed>,
  steps: List<List<Step>>,
}

// Returns the same moves, with no effect on distance or energy.
fn strip(fighter: Fighter) -> Fighter {
  claim is_stripped(fighter, result)

  Fighter { ..fighter, energy: 0, moves: fighter.moves.map(strip_move) }
}

fn strip_move(move: Move) -> Move {
  strike = move.strike.map(strike => Strike { ..strike, knockback: 0, gain: 0 })
  Move { ..move, lunge: 0, cost: 0, strike }
}

spec fn is_stripped(fighter: Fighter, bare: Fighter) -> Bool {
  bare.gravity == fighter.gravity
    and bare.scales == fighter.scales
    and bare.moves.size == fighter.moves.size
    and every id, move in fighter.moves { bare.moves[id] == strip_move(move) }
}

spec fn timing_part(fight: Fight) -> Fight {
  Fight {
    attacker: Attacker { ..fight.attacker, distance: 0, energy: 0 },
    defender: Defender { ..fight.defender, wall: none },
    count: fight.count,
  }
}

// This is why one frame can stand for all distances, energies and walls. The bare fighter's frame
// has the real one's hit, score and timing, if it's played from a distance on the same side of the
// reach.
pub proof fn a_frame_can_be_shared(
  fighter: Fighter,
  bare: Fighter,
  real: Fight,
  shared: Fight,
  press: MoveId?,
) {
  require is_stripped(fighter, bare), timing_part(real) == timing_part(shared)
  require if (press else real.attacker.move) is some(id)
      and fighter.moves.get(id)?.strike is some(strike) {
    (real.attacker.distance <= strike.reach) == (shared.attacker.distance <= strike.reach)
  }

  claim if real.step(fighter, press) returns outcome
      and shared.step(bare, press) returns bare_outcome {
    outcome.hit == bare_outcome.hit
      and outcome.score == bare_outcome.score
      and timing_part(outcome.fight) == timing_part(bare_outcome.fight)
  }
}

pub fn Timings.new(fighter: Fighter) -> Timings {
  bare = strip(fighter)

  // A hit with no stun may end in a state that equals a start, and mustn't get its steps.
  var table = KeyTable<Packed>.new()
  for _ in [opening, escaped] { table.add_hidden(pack(Fight.start(bare, 0, none))) }
  Timings { fighter, bare, table, steps: [[], []] }
}

pub fn Timings.size(self) -> Int { @steps.size }

// Returns a state that has a timing.
pub fn Timings.fight(self, timing: Timing) -> Fight { @table.keys[timing].unpack() }

// The state has to be the bare fighter's, at a distance of 0.
pub fn Timings.find(self, fight: Fight) -> Timing? { @table.find(pack(fight)) }

// The presses are in the order of their moves, and the wait is last. There are none until `expand`.
pub inline fn Timings.steps_from(self, timing: Timing) -> [Step] { @steps[timing] }

// Plays all that the attacker can do next.
pub fn Timings.expand(edit self, timing: Timing) {
  from = @fight(timing)
  var steps = List<Step>()
  if timing == opening or from.is_helpless() {
    for move in 0..@bare.moves.size {
      if timing == opening and not @fighter.may_open_with(move) { continue }
      if from.refusal(@bare, move) is none { @add_steps(timing, move, edit steps) }
    }

    if timing != opening { @add_steps(timing, none, edit steps) }
  }

  steps.shrink_to_fit()
  @steps[timing] = steps
}

// A move's lunge is over before its active frames, so it hits from up to some distance, on the same
// frame, and misses from any farther. Playing it from near and from far covers both.
fn Timings.add_steps(edit self, timing: Timing, press: MoveId?, edit steps: List<Step>) {
  near = @play(timing, press, 0)
  hit = near.way.hit() else {
    steps.push(near)
    return
  }

  farthest = min((@fighter.moves[hit].strike?.reach else 0) + Int(near.way.lunge), max_distance)
  steps.push(Step { ..near, way: Way { ..near.way, farthest: u16(farthest) } })
  if farthest < max_distance {
    far = @play(timing, press, max_distance)
    steps.push(Step { ..far, way: Way { ..far.way, nearest: u16(farthest + 1) } })
  }
}

fn Timings.play(edit self, timing: Timing, press: MoveId?, distance: Int) -> Step {
  var from = @fight(timing)
  from.attacker.distance = distance
  var outcome = from.step(@bare, press), frames = 1
  while outcome.hit is none and goes_on(@bare, outcome.fight, timing == opening) {
    outcome = outcome.fight.step(@bare, none)
    frames += 1
  }

  var lunge = 0
  if (press else from.attacker.move) is some(id) {
    move = @fighter.moves[id]
    windup_left = max(move.windup - if press is none { from.attacker.frame } else { 0 }, 0)
    lunge = min(min(windup_left, frames) * move.lunge, max_distance)
  }

  outcome.fight.attacker.distance = 0
  is_kept = outcome.hit is not none or outcome.fight.is_helpless()
  way = Way {
    target: if is_kept { @number_of(pack(outcome.fight)) } else { escaped },
    nearest: 0,
    farthest: max_distance,
    lunge: u16(lunge),
    cost: if press is some(id) { u16(@fighter.moves[id].cost) } else { 0 },
    score: u16(outcome.score),
    hit_code: u8(outcome.hit else no_hit),
  }

  Step { way, press, frames }
}

// An opening move can't be interrupted, and its defender doesn't escape.
inline fn goes_on(fighter: Fighter, fight: Fight, is_opening: Bool) -> Bool {
  fight.attacker.move is not none
    and (is_opening or (fight.is_helpless() and fight.interruptions(fighter) is none))
}

fn Timings.number_of(edit self, state: Packed) -> Timing {
  timing = @table.number_of(state)
  if timing == @steps.size { @steps.push([]) }
  timing
}

// Speed falls in every frame of a flight. A Speed is at least -2^15, so adding this keeps it above
// 0, and landing makes the countdown smaller too.
const airborne_offset = 1 << 16

// It's above any countdown, so a hit that starts the countdown anew still lowers the rank.
const before_hit_offset = 1 << 18

// Returns a number that every step without a hit makes smaller.
pub fn Timings.countdown(self, timing: Timing) -> Int {
  claim 0 <= result < before_hit_offset

  defender = @fight(timing).defender
  is_airborne = defender.height > 0 or defender.speed > 0
  defender.stun + if is_airborne { defender.speed + airborne_offset } else { 0 }
}

// Returns a number that every wait makes smaller, whether or not it ends with a hit.
pub fn Timings.waiting_rank(self, timing: Timing) -> Int {
  attacker = @fight(timing).attacker
  may_still_hit = attacker.move is not none and not attacker.has_hit
  @countdown(timing) + if may_still_hit { before_hit_offset } else { 0 }
}
