import ./fighter { Interruption, Move, Span }
import ./scales { Scales }

const poke = Strike { reach: 10, height: 10, stun: 3, score: 5 }

fn with_move(move: Move) -> Fighter { Fighter { moves: [move], meter: 10, energy: 6 } }

// Presses the fighter's first move, and returns the outcomes of that frame and the ones after it.
fn play(fighter: Fighter, start: Fight, frames: Size) -> List<Outcome> {
  var outcomes = [start.step(fighter, 0)].map(outcome => outcome)
  for i in 1..frames { outcomes.push(outcomes[i - 1].fight.step(fighter, none)) }
  outcomes
}

test "a move winds up, hits once and recovers, and its stun starts on the next frame" {
  fighter =
    with_move(Move { name: "a", windup: 2, recovery: 1, strike: Strike { ..poke, active: 2 } })
  outcomes = play(fighter, Fight.start(fighter, 10, none), 6)
  expect outcomes.map(o => o.hit is not none) == [false, false, true, false, false, false]
  expect outcomes.map(o => o.fight.attacker.move is none)
    == [false, false, false, false, true, true]
  expect outcomes.map(o => o.fight.is_helpless()) == [false, false, true, true, true, false]
}

test "a lunge adds to a move's range, and stops at the defender" {
  fighter = with_move(Move { name: "a", windup: 2, lunge: 3, strike: poke })
  expect play(fighter, Fight.start(fighter, 16, none), 3)[2].hit == 0
  expect play(fighter, Fight.start(fighter, 17, none), 3)[2].hit is none
  expect play(fighter, Fight.start(fighter, 4, none), 3)[2].fight.attacker.distance == 0
}

test "a wall stops knockback" {
  fighter = with_move(Move { name: "a", strike: Strike { ..poke, knockback: 7 } })
  expect Fight.start(fighter, 1, none).step(fighter, 0).fight.attacker.distance == 8
  cornered = Fight.start(fighter, 1, 4).step(fighter, 0).fight
  expect cornered.attacker.distance == 5 and cornered.defender.wall == 0
}

test "a launched defender is helpless until they land" {
  fighter = with_move(Move { name: "a", strike: Strike { ..poke, stun: 0, lift: 2 } })
  outcomes = play(fighter, Fight.start(fighter, 0, none), 6)
  expect outcomes.map(o => o.fight.defender.height) == [0, 2, 3, 3, 2, 0]
  expect outcomes.map(o => o.fight.is_helpless()) == [true, true, true, true, true, false]
}

test "the highest and the fastest flights fit" {
  strike = Strike { reach: 0, height: max_amount, lift: 255 }
  fighter = Fighter { moves: [Move { name: "a", strike }], gravity: each(1, 2, 128, 254, 255) }
  start = Fight {
    attacker: Attacker { distance: 0, energy: 0 },
    defender: Defender { wall: none, height: max_amount },
  }

  defenders = play(fighter, start, 600).map(o => o.fight.defender)
  expect defenders.all(defender => defender.height <= 42_639 and defender.speed > -2600)
  expect defenders.last() == Defender { wall: none }
}

test "energy is paid at the press, and gained at the hit up to the meter" {
  fighter = with_move(Move { name: "a", windup: 1, cost: 4, strike: Strike { ..poke, gain: 9 } })
  expect play(fighter, Fight.start(fighter, 0, none), 2).map(o => o.fight.attacker.energy)
    == [2, 10]
  missed = play(fighter, Fight.start(fighter, 11, none), 2)[1].fight
  expect missed.refusal(fighter, 0) == :too_little_energy
}

test "a move can be interrupted only in its window, and only after a hit if it says so" {
  needs_hit = each(false, true)
  distance = each(10, 11)
  window = Interruption { frames: Span { first: 3, last: 4 }, needs_hit, into: MoveSet.of([0]) }
  fighter = Fighter {
    moves: [
      Move { name: "a", recovery: 5, strike: poke, interruptions: [window] },
      Move { name: "b", windup: 1 },
    ],
  }

  fights = play(fighter, Fight.start(fighter, distance, none), 6).map(o => o.fight)
  is_open = distance == 10 or not needs_hit
  expect fights.map(f => f.refusal(fighter, 0) is none)
    == [false, is_open, is_open, false, false, true]
  expect fights[..5].all(fight => fight.refusal(fighter, 1) == :busy)
}

// Returns the outcomes of four hits in a row, by a move of one frame.
fn four_hits(strike: Strike, scales: Scales) -> List<Outcome> {
  fighter = Fighter { moves: [Move { name: "a", strike }], scales }
  var outcomes = play(fighter, Fight.start(fighter, 0, none), 1)
  for i in 1..4 { outcomes.push(outcomes[i - 1].fight.step(fighter, 0)) }
  outcomes
}

test "each hit is rounded down, a scale's last number lasts, and the longest stops the count" {
  hits = four_hits(poke, Scales { score: [100, 79, 19], stun: [99, 50] })
  expect hits.map(o => o.score) == [5, 3, 0, 0]
  expect hits.map(o => o.fight.defender.stun) == [2, 1, 1, 1]
  expect hits.map(o => o.fight.count) == [1, 2, 2, 2]
}

test "a lift that's scaled to 0 leaves the defender's speed alone, and a floor is only for score" {
  scales = Scales { score: [100, 0], stun: [100, 0], lift: [100, 33] }
  hits = four_hits(Strike { ..poke, lift: 3, floor: 50 }, scales)
  expect hits.map(o => o.fight.defender.speed) == [3, 2, 1, 0]
  expect hits.map(o => o.fight.defender.stun) == [3, 0, 0, 0]
  expect hits.map(o => o.score) == [5, 2, 2, 2]
}

test "a hit raises the count by its move's counts" {
  scales = Scales { lift: List.filled(30, 100) }
  expect four_hits(Strike { ..poke, counts: 0 }, scales).map(o => o.fight.count) == [0, 0, 0, 0]
  expect four_hits(Strike { ..poke, counts: 9 }, scales).map(o => o.fight.count) == [9, 18, 27, 29]
  expect four_hits(Strike { ..poke, counts: 30 }, Scales {}).all(o => o.fight.count == 0)
}
