// Small random fighters, on which the tests compare the real code with the plain versions.
import random
import ./fighter { Fighter, Interruption, Move, Span, Strike }
import ./move_set { MoveSet }
import ./scales { Percent, Scale, Scales }

// Its numbers are small and close together, so that links often just work or just fail.
pub fn random_fighter(edit rng: random.Rng) -> Fighter {
  count = rng.between(1, 4)
  meter = rng.between(0, 4)
  distance = rng.below(4)
  wall = rng.below(5)
  Fighter {
    moves: List.filled_by(count, id => random_move(edit rng, id, count, meter)),
    gravity: rng.between(1, 2),
    meter,
    energy: rng.between(meter / 2, meter),
    distances: Span { first: distance, last: distance + rng.below(2) },
    walls: if rng.chance(0.5) { Span { first: wall, last: wall + rng.below(2) } } else { none },
  }
}

fn sometimes(edit rng: random.Rng, most: Int) -> Int {
  if rng.chance(0.5) { rng.between(0, most) } else { 0 }
}

fn random_move(edit rng: random.Rng, id: Int, count: Int, meter: Int) -> Move {
  strike = Strike {
    active: 1 + sometimes(edit rng, 2),
    reach: rng.between(2, 7),
    height: rng.below(9),
    knockback: rng.below(4),
    lift: sometimes(edit rng, 4),
    stun: rng.below(9),
    score: rng.below(5),
    gain: sometimes(edit rng, 2),
  }

  is_attack = rng.chance(0.85)
  var move = Move {
    name: "m{id}",
    windup: rng.between(if is_attack { 0 } else { 1 }, 3),
    recovery: rng.below(4),
    lunge: sometimes(edit rng, 1),
    cost: sometimes(edit rng, meter),
    strike: if is_attack { strike } else { none },
  }

  frames = move.windup + move.recovery + if is_attack { strike.active } else { 0 }
  for _ in 0..if frames > 1 { rng.below(3) } else { 0 } {
    first = rng.between(2, frames)
    move.interruptions.push(Interruption {
      frames: Span { first, last: rng.between(first, frames) },
      needs_hit: is_attack and rng.chance(0.6),
      into: MoveSet.of([rng.below(count), rng.below(count)]),
    })
  }

  move
}

// Returns the same fighter with scales, and with floors and counts on some moves.
pub fn with_scales(edit rng: random.Rng, take fighter: Fighter) -> Fighter {
  fighter.scales = Scales {
    score: random_scale(edit rng),
    stun: random_scale(edit rng),
    lift: random_scale(edit rng),
  }

  for edit move in fighter.moves {
    if edit move.strike is some(strike) {
      strike.floor = sometimes(edit rng, 100)
      if rng.chance(0.4) { strike.counts = rng.below(4) }
    }
  }

  fighter
}

// It mostly falls gently, so that a loop often survives it.
fn random_scale(edit rng: random.Rng) -> Scale {
  var scale: List<Percent> = [if rng.chance(0.8) { 100 } else { rng.between(50, 100) }]
  for at in 0..rng.below(5) {
    least = if rng.chance(0.8) { scale[at] * 3 / 4 } else { 0 }
    scale.push(rng.between(least, scale[at]))
  }

  scale
}

// Returns the same fighter with one of her moves as the opener, though it may not hit.
pub fn with_opener(edit rng: random.Rng, fighter: Fighter) -> Fighter {
  Fighter { ..fighter, opener: rng.below(fighter.moves.size) }
}

// Tries a few fighters for each of a test's seeds, without scales, with them and with an opener.
pub fn for_random_fighters<E>(seed: u64, check: fn(Fighter) fails E) {
  var rng = random.new(seed), opener_rng = random.new(~seed)
  for index in 0..10 {
    fighter = random_fighter(edit rng)
    scaled = with_scales(edit rng, fighter)
    check(fighter)
    check(scaled)
    check(with_opener(edit opener_rng, if index % 2 == 0 { fighter } else { scaled }))
  }
}

// A random fighter with more room, walls and energy, and a limit on links that often makes
// junctions.
pub fn roomy_fighter(edit rng: random.Rng) -> (Fighter, Int) {
  base = random_fighter(edit rng)
  meter = base.meter + sometimes(edit rng, 8)
  wall = sometimes(edit rng, 70)
  var fighter = Fighter {
    ..base,
    meter,
    energy: rng.between(0, meter),
    walls: if rng.chance(0.8) {
      Span { first: wall, last: wall + sometimes(edit rng, 20) }
    } else {
      none
    },
  }

  for edit move in fighter.moves {
    move.lunge += sometimes(edit rng, 2)
    if edit move.strike is some(strike) { strike.knockback += sometimes(edit rng, 4) }
  }

  (fighter, rng.choice([0, 2, 100]) else 0)
}

pub fn for_roomy_fighters<E>(seed: u64, check: fn(Fighter, Int) fails E) {
  var rng = random.new(seed), opener_rng = random.new(~seed)
  for index in 0..5 {
    (fighter, link_limit) = roomy_fighter(edit rng)
    scaled = with_scales(edit rng, fighter)
    check(fighter, link_limit)
    check(scaled, link_limit)
    check(with_opener(edit opener_rng, if index % 2 == 0 { fighter } else { scaled }), link_limit)
  }
}

// A fighter whose moves have no stun, and whose lifts are scaled until some come to 0. Such a hit
// leaves the defender as they were, so the frames after it can repeat the state after another hit.
pub fn juggling_fighter(edit rng: random.Rng) -> Fighter {
  // With these, the first flight comes down through a height where the weaker ones have a speed
  // of 1.
  (lift, least_percent) = if rng.chance(0.5) { (5, 60) } else { (9, 45) }
  toss = Strike {
    reach: 5,
    height: sometimes(edit rng, 8),
    lift,
    score: rng.below(5),
    gain: sometimes(edit rng, 1),
  }

  tap = Strike {
    active: rng.between(2, 5),
    reach: 5,
    height: lift + rng.below(4),
    knockback: Int(rng.chance(0.2)),
    lift: 1,
    score: rng.between(1, 9),
    counts: rng.between(1, 2),
  }

  (meter, wall) = (sometimes(edit rng, 2), rng.below(3))
  var moves: List<Move> = [
    Move { name: "toss", strike: toss },
    Move { name: "tap", windup: rng.below(2), recovery: rng.between(1, 3), strike: tap },
  ]

  if rng.chance(0.3) {
    frame = rng.between(2, moves[1].total_frames())
    moves[1].interruptions = [
      Interruption {
        frames: Span { first: frame, last: frame },
        needs_hit: false,
        into: MoveSet.of([0]),
      },
    ]
  }

  if rng.chance(0.4) { moves.push(random_move(edit rng, 2, 3, meter)) }
  Fighter {
    moves,
    meter,
    energy: rng.between(0, meter),
    walls: if rng.chance(0.6) { Span { first: wall, last: wall + rng.below(3) } } else { none },
    scales: Scales { lift: [100, 100, least_percent + rng.below(15)] },
  }
}

// Leaves out the windows that can never open, which a file mustn't have.
pub fn without_dead_windows(take fighter: Fighter) -> Fighter {
  for edit move in fighter.moves {
    first_hit = move.windup + 1
    move.interruptions.retain(window => not window.needs_hit or window.frames.last > first_hit)
  }

  fighter
}

// A fighter that a file can describe. She often starts out of reach or short of energy, and may
// lunge a long way.
pub fn distant_fighter(edit rng: random.Rng) -> Fighter {
  base = without_dead_windows(random_fighter(edit rng))
  distance = if rng.chance(0.7) { rng.between(1, 9) } else { 0 }
  var fighter = Fighter {
    ..base,
    energy: rng.between(0, base.meter),
    distances: Span { first: distance, last: distance + sometimes(edit rng, 3) },
  }

  for edit move in fighter.moves {
    move.lunge = if move.windup > 0 { sometimes(edit rng, 3) } else { 0 }
  }

  fighter
}
