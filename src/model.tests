// A plain version of the game, written from the rules in README.md, and small random fighters to
// try it on. It reads a Fighter's fields, and calls none of the real rules.
import random
import ./fighter { Fighter, Interruption, Move, Span, Strike }
import ./move_set { MoveSet }
import ./replay { Script }
import ./scales { Percent, Scale, Scales }

// It counts a move's frames down, a part at a time, where the real code counts them up.
pub data Doing {
  move: Int,
  windup: Int,
  active: Int,
  recovery: Int,
  next_frame: Int,
  has_hit: Bool,
}

pub data State {
  distance: Int,
  wall: Int?,
  energy: Int,
  doing: Doing? = none,
  stun: Int = 0,
  height: Int = 0,
  speed: Int = 0,
  count: Int = 0,
}

pub fn can_act(state: State) -> Bool { state.stun == 0 and state.height == 0 and state.speed == 0 }

pub fn may_press(fighter: Fighter, state: State, move: Int) -> Bool {
  if fighter.moves[move].cost > state.energy { return false }
  doing = state.doing else return true
  fighter.moves[doing.move].interruptions.any(window => {
    window.frames.first <= doing.next_frame <= window.frames.last
      and window.into.list().any(allowed => allowed == move)
      and (doing.has_hit or not window.needs_hit)
  })
}

// Walks along a scale, a number for each count, for as long as there's another.
fn percent(scale: Scale, count: Int) -> Int {
  var rest = scale[..]
  for _ in 0..count {
    if rest.size > 1 { rest = rest[1..] }
  }

  rest[0]
}

// Returns the state after one frame, and the move that hit.
pub fn next(fighter: Fighter, before: State, press: Int?) -> (State, Int?) {
  var state = before
  if press is some(id) {
    move = fighter.moves[id]
    state.energy -= move.cost
    active = move.strike?.active else 0
    state.doing = Doing {
      move: id,
      windup: move.windup,
      active,
      recovery: move.recovery,
      next_frame: 1,
      has_hit: false,
    }
  }

  state.stun = max(state.stun - 1, 0)
  state.height = max(state.height + state.speed, 0)
  state.speed = if state.height == 0 { 0 } else { state.speed - fighter.gravity }

  var doing = state.doing else return (state, none)
  var hit: Int? = none
  move = fighter.moves[doing.move]
  if doing.windup > 0 {
    doing.windup -= 1
    state.distance -= min(move.lunge, state.distance)
  } else if doing.active > 0 and move.strike is some(strike) {
    doing.active -= 1
    if not doing.has_hit and state.distance <= strike.reach and state.height <= strike.height {
      doing.has_hit = true
      hit = doing.move
      lines = fighter.scales
      state.stun = strike.stun * percent(lines.stun, state.count) / 100
      lift = strike.lift * percent(lines.lift, state.count) / 100
      if lift != 0 { state.speed = lift }
      for _ in 0..strike.counts {
        sizes = [lines.score.size, lines.stun.size, lines.lift.size]
        if sizes.any(size => size > state.count + 1) { state.count += 1 }
      }

      state.energy = min(fighter.meter, state.energy + strike.gain)
      for _ in 0..strike.knockback {
        if state.wall == 0 { break }
        state.distance += 1
        state.wall = state.wall.map(room => room - 1)
      }
    }
  } else {
    doing.recovery -= 1
  }

  doing.next_frame += 1
  state.doing = if doing.windup + doing.active + doing.recovery == 0 { none } else { doing }
  (state, hit)
}

pub data Hit { move: Int, frame: Int, state: State }

// Returns a script's hits, if it's legal and inescapable, and its first and last inputs hit.
pub fn hits_of(fighter: Fighter, script: Script) -> List<Hit>? {
  var state = State { distance: script.distance, wall: script.wall, energy: fighter.energy }
  var hits = List<Hit>(), frame = 1
  presses = Map.of(script.inputs, input => (input.frame, input.move))
  last_press = (try script.inputs.last()).frame
  if script.inputs[0].frame != 1 or presses.size != script.inputs.size { return none }
  while not (hits.last() is some(hit) and hit.frame >= last_press) {
    press: Int? = if presses.get(frame) is some(move) { move } else { none }
    if hits.size > 0 and can_act(state) { return none }
    if hits.is_empty() and frame > 1 and (press is not none or state.doing is none) { return none }
    if press is some(move) and not may_press(fighter, state, move) { return none }
    (after, hit) = next(fighter, state, press)
    if hit is some(move) { hits.push(Hit { move, frame, state: after }) }
    state = after
    frame += 1
  }

  hits
}

// Returns what some hits in a row score. It keeps a count of its own, which has no limit.
pub fn score(fighter: Fighter, moves: [Int], first_count: Int = 0) -> Int {
  var total = 0, count = first_count
  for move in moves {
    strike = fighter.moves[move].strike else panic("a move that hits has a strike")
    scaled = strike.score * percent(fighter.scales.score, count) / 100
    total += max(scaled, strike.score * strike.floor / 100)
    count += strike.counts
  }

  total
}

// Its numbers are small and close together, so that links often just work or just fail.
pub fn random_fighter(edit rng: random.Rng) -> Fighter {
  count = rng.between(1, 4)
  meter = rng.between(0, 4)
  distance = rng.below(4)
  wall = rng.below(5)
  Fighter {
    moves: List.filled_by(count, id => random_move(edit rng, id, count, meter)),
    gravity: rng.between(1, 2),
    meter,
    energy: rng.between(meter / 2, meter),
    distances: Span { first: distance, last: distance + rng.below(2) },
    walls: if rng.chance(0.5) { Span { first: wall, last: wall + rng.below(2) } } else { none },
  }
}

fn sometimes(edit rng: random.Rng, most: Int) -> Int {
  if rng.chance(0.5) { rng.between(0, most) } else { 0 }
}

fn random_move(edit rng: random.Rng, id: Int, count: Int, meter: Int) -> Move {
  strike = Strike {
    active: 1 + sometimes(edit rng, 2),
    reach: rng.between(2, 7),
    height: rng.below(9),
    knockback: rng.below(4),
    lift: sometimes(edit rng, 4),
    stun: rng.below(9),
    score: rng.below(5),
    gain: sometimes(edit rng, 2),
  }

  is_attack = rng.chance(0.85)
  var move = Move {
    name: "m{id}",
    windup: rng.between(if is_attack { 0 } else { 1 }, 3),
    recovery: rng.below(4),
    lunge: sometimes(edit rng, 1),
    cost: sometimes(edit rng, meter),
    strike: if is_attack { strike } else { none },
  }

  frames = move.windup + move.recovery + if is_attack { strike.active } else { 0 }
  for _ in 0..if frames > 1 { rng.below(3) } else { 0 } {
    first = rng.between(2, frames)
    move.interruptions.push(Interruption {
      frames: Span { first, last: rng.between(first, frames) },
      needs_hit: is_attack and rng.chance(0.6),
      into: MoveSet.of([rng.below(count), rng.below(count)]),
    })
  }

  move
}

// Returns the same fighter with scales, and with floors and counts on some moves.
pub fn with_scales(edit rng: random.Rng, take fighter: Fighter) -> Fighter {
  fighter.scales = Scales {
    score: random_scale(edit rng),
    stun: random_scale(edit rng),
    lift: random_scale(edit rng),
  }

  for edit move in fighter.moves {
    if edit move.strike is some(strike) {
      strike.floor = sometimes(edit rng, 100)
      if rng.chance(0.4) { strike.counts = rng.below(4) }
    }
  }

  fighter
}

// It mostly falls gently, so that a loop often survives it.
fn random_scale(edit rng: random.Rng) -> Scale {
  var scale: List<Percent> = [if rng.chance(0.8) { 100 } else { rng.between(50, 100) }]
  for at in 0..rng.below(5) {
    least = if rng.chance(0.8) { scale[at] * 3 / 4 } else { 0 }
    scale.push(rng.between(least, scale[at]))
  }

  scale
}

// Returns the same fighter with one of her moves as the opener, though it may not hit.
pub fn with_opener(edit rng: random.Rng, fighter: Fighter) -> Fighter {
  Fighter { ..fighter, opener: rng.below(fighter.moves.size) }
}

// Tries a few fighters for each of a test's seeds, without scales, with them and with an opener.
pub fn for_random_fighters<E>(seed: u64, check: fn(Fighter) fails E) {
  var rng = random.new(seed), opener_rng = random.new(~seed)
  for index in 0..10 {
    fighter = random_fighter(edit rng)
    scaled = with_scales(edit rng, fighter)
    check(fighter)
    check(scaled)
    check(with_opener(edit opener_rng, if index % 2 == 0 { fighter } else { scaled }))
  }
}

// The same, with more room, walls and energy, and a limit on links that often makes junctions.
pub fn roomy_fighter(edit rng: random.Rng) -> (Fighter, Int) {
  base = random_fighter(edit rng)
  meter = base.meter + sometimes(edit rng, 8)
  wall = sometimes(edit rng, 70)
  var fighter = Fighter {
    ..base,
    meter,
    energy: rng.between(0, meter),
    walls: if rng.chance(0.8) {
      Span { first: wall, last: wall + sometimes(edit rng, 20) }
    } else {
      none
    },
  }

  for edit move in fighter.moves {
    move.lunge += sometimes(edit rng, 2)
    if edit move.strike is some(strike) { strike.knockback += sometimes(edit rng, 4) }
  }

  (fighter, rng.choice([0, 2, 100]) else 0)
}

pub fn for_roomy_fighters<E>(seed: u64, check: fn(Fighter, Int) fails E) {
  var rng = random.new(seed), opener_rng = random.new(~seed)
  for index in 0..5 {
    (fighter, link_limit) = roomy_fighter(edit rng)
    scaled = with_scales(edit rng, fighter)
    check(fighter, link_limit)
    check(scaled, link_limit)
    check(with_opener(edit opener_rng, if index % 2 == 0 { fighter } else { scaled }), link_limit)
  }
}

// A fighter whose moves have no stun, and whose lifts are scaled until some come to 0. Such a hit
// leaves the defender as they were, so the frames after it can repeat the state after another hit.
pub fn juggling_fighter(edit rng: random.Rng) -> Fighter {
  // With these, the first flight comes down through a height where the weaker ones have a speed
  // of 1.
  (lift, least_percent) = if rng.chance(0.5) { (5, 60) } else { (9, 45) }
  toss = Strike {
    reach: 5,
    height: sometimes(edit rng, 8),
    lift,
    score: rng.below(5),
    gain: sometimes(edit rng, 1),
  }

  tap = Strike {
    active: rng.between(2, 5),
    reach: 5,
    height: lift + rng.below(4),
    knockback: Int(rng.chance(0.2)),
    lift: 1,
    score: rng.between(1, 9),
    counts: rng.between(1, 2),
  }

  (meter, wall) = (sometimes(edit rng, 2), rng.below(3))
  var moves: List<Move> = [
    Move { name: "toss", strike: toss },
    Move { name: "tap", windup: rng.below(2), recovery: rng.between(1, 3), strike: tap },
  ]

  if rng.chance(0.3) {
    frame = rng.between(2, moves[1].total_frames())
    moves[1].interruptions = [
      Interruption {
        frames: Span { first: frame, last: frame },
        needs_hit: false,
        into: MoveSet.of([0]),
      },
    ]
  }

  if rng.chance(0.4) { moves.push(random_move(edit rng, 2, 3, meter)) }
  Fighter {
    moves,
    meter,
    energy: rng.between(0, meter),
    walls: if rng.chance(0.6) { Span { first: wall, last: wall + rng.below(3) } } else { none },
    scales: Scales { lift: [100, 100, least_percent + rng.below(15)] },
  }
}

// Leaves out the windows that can never open, which a file mustn't have.
pub fn without_dead_windows(take fighter: Fighter) -> Fighter {
  for edit move in fighter.moves {
    first_hit = move.windup + 1
    move.interruptions.retain(window => not window.needs_hit or window.frames.last > first_hit)
  }

  fighter
}

// A fighter that a file can describe. She often starts out of reach or short of energy, and may
// lunge a long way.
pub fn distant_fighter(edit rng: random.Rng) -> Fighter {
  base = without_dead_windows(random_fighter(edit rng))
  distance = if rng.chance(0.7) { rng.between(1, 9) } else { 0 }
  var fighter = Fighter {
    ..base,
    energy: rng.between(0, base.meter),
    distances: Span { first: distance, last: distance + sometimes(edit rng, 3) },
  }

  for edit move in fighter.moves {
    move.lunge = if move.windup > 0 { sometimes(edit rng, 3) } else { 0 }
  }

  fighter
}

// Returns the move file that describes a fighter.
pub fn file_of(fighter: Fighter) -> Text {
  var text = "gravity {fighter.gravity}\nmeter {fighter.meter}\nenergy {fighter.energy}\n"
  text.add("distance {fighter.distances.first}..{fighter.distances.last}\n")
  if fighter.walls is some(walls) { text.add("wall {walls.first}..{walls.last}\n") }
  text.add(write_scale("score", fighter.scales.score))
  text.add(write_scale("stun", fighter.scales.stun))
  text.add(write_scale("lift", fighter.scales.lift))
  for move in fighter.moves { text.add(write_move(fighter, move)) }
  text
}

fn write_scale(name: Str, scale: Scale) -> Text {
  if scale == [100] { "" } else { "scale {name} {scale.map(number => "{number}").join(" ")}\n" }
}

fn write_move(fighter: Fighter, move: Move) -> Text {
  var text = "move {move.name}\nwindup {move.windup}\nrecovery {move.recovery}\n"
  text.add("lunge {move.lunge}\ncost {move.cost}\n")
  if move.strike is some(strike) {
    text.add("active {strike.active}\nreach {strike.reach}\nheight {strike.height}\n")
    text.add("knockback {strike.knockback}\nlift {strike.lift}\nstun {strike.stun}\n")
    text.add("score {strike.score}\ngain {strike.gain}\n")
    text.add("floor {strike.floor}\ncounts {strike.counts}\n")
  }

  for window in move.interruptions {
    names = window.into.list().map(id => fighter.moves[id].name).join(" ")
    condition = if window.needs_hit { " on hit" } else { "" }
    text.add("interrupt {window.frames.first}..{window.frames.last}{condition} with {names}\n")
  }

  text
}

pub fn starts(fighter: Fighter) -> List<State> {
  var states = List<State>()
  for distance in fighter.distances.first..=fighter.distances.last {
    start = State { distance, wall: none, energy: fighter.energy }
    if fighter.walls is some(walls) {
      for wall in walls.first..=walls.last { states.push(State { ..start, wall }) }
    } else {
      states.push(start)
    }
  }

  states
}

// A hit, and the state just after it.
pub data Link { move: Int, state: State }

fn openers(fighter: Fighter) -> List<Int> {
  if fighter.opener is some(move) { [move] } else { all_moves(fighter) }
}

pub fn opening_hits(fighter: Fighter, start: State) -> List<Link> {
  var links = List<Link>()
  for move in openers(fighter) {
    if not may_press(fighter, start, move) { continue }
    var outcome = next(fighter, start, move)
    while outcome.1 is none and outcome.0.doing is not none {
      outcome = next(fighter, outcome.0, none)
    }

    if outcome.1 is not none { links.push(Link { move, state: outcome.0 }) }
  }

  links
}

pub data Step { press: Int?, hit: Int?, state: State }

// Returns all that can happen in the next frame, or nothing if the defender can act in it.
pub fn steps(fighter: Fighter, state: State) -> List<Step> {
  if can_act(state) { [] } else { attacker_steps(fighter, state) }
}

fn attacker_steps(fighter: Fighter, state: State) -> List<Step> {
  var presses: List<Int?> = [none]
  for move in 0..fighter.moves.size {
    if may_press(fighter, state, move) { presses.push(move) }
  }

  presses.map(press => {
    (after, hit) = next(fighter, state, press)
    Step { press, hit, state: after }
  })
}

// Returns each hit that can come next, with any timing.
pub fn next_hits(fighter: Fighter, from: State) -> Set<Link> {
  var links = Set<Link>(), seen = Set.of([from]), pending: List<State> = [from]
  while pending.pop() is some(state) {
    for step in steps(fighter, state) {
      if step.hit is some(move) {
        links.add(Link { move, state: step.state })
      } else if seen.add(step.state) {
        pending.push(step.state)
      }
    }
  }

  links
}

// Returns the states that can follow one, a frame or more later, if only `moves` are pressed.
pub fn reachable(fighter: Fighter, from: State, moves: [Int]) -> Set<State> {
  var seen = Set<State>(), pending: List<State> = [from]
  while pending.pop() is some(state) {
    for step in steps(fighter, state) {
      if step.press is some(move) and not moves.has(move) { continue }
      if seen.add(step.state) { pending.push(step.state) }
    }
  }

  seen
}

pub fn all_moves(fighter: Fighter) -> List<Int> { List.filled_by(fighter.moves.size, move => move) }

pub fn all_opening_hits(fighter: Fighter) -> List<Link> {
  starts(fighter).flat_map(start => opening_hits(fighter, start))
}

// Returns the hits that can come next, for each state that a hit can end in.
pub fn all_links(fighter: Fighter) -> Map<State, List<Link>> {
  links_after(fighter, all_opening_hits(fighter))
}

fn links_after(fighter: Fighter, first_hits: [Link]) -> Map<State, List<Link>> {
  var links = Map<State, List<Link>>(), pending = copy first_hits
  while pending.pop() is some(link) {
    if links.has(link.state) { continue }
    following = next_hits(fighter, link.state).keys()
    pending.extend(following)
    links[link.state] = following
  }

  links
}

// Leaves out each link after which there's a way back to the state before it.
pub fn finite_links(fighter: Fighter) -> Map<State, List<Link>> {
  var links = all_links(fighter)
  reach = Map.of(links.keys(), state => (state, reachable(fighter, state, all_moves(fighter))))
  for state in links.keys() {
    links[state].retain(link => not reach[link.state].has(state))
  }

  links
}

// Returns each hit that can come first, after any inputs at all: they may dash, miss or interrupt.
// A player isn't bound by the opener that a search was given.
fn hits_after_any_approach(fighter: Fighter) -> List<Link> {
  var links = Set<Link>(), seen = Set.of(starts(fighter)), pending = starts(fighter)
  while pending.pop() is some(state) {
    for step in attacker_steps(fighter, state) {
      if step.hit is some(move) {
        links.add(Link { move, state: step.state })
      } else if seen.add(step.state) {
        pending.push(step.state)
      }
    }
  }

  links.keys()
}

pub fn can_loop(fighter: Fighter) -> Bool { can_loop_after(fighter, all_opening_hits(fighter)) }

pub fn can_loop_after_any_approach(fighter: Fighter) -> Bool {
  can_loop_after(fighter, hits_after_any_approach(fighter))
}

fn can_loop_after(fighter: Fighter, first_hits: [Link]) -> Bool {
  links_after(fighter, first_hits)
    .any((state, _) => reachable(fighter, state, all_moves(fighter)).has(state))
}
