// A plain version of the game, written from the rules in README.md. It reads a Fighter's fields,
// and calls none of the real rules.
import ./fighter { Fighter }
import ./replay { Script }
import ./scales { Scale }

// It counts a move's frames down, a part at a time, where the real code counts them up.
pub data Doing {
  move: Int,
  windup: Int,
  active: Int,
  recovery: Int,
  next_frame: Int,
  has_hit: Bool,
}

pub data State {
  distance: Int,
  wall: Int?,
  energy: Int,
  doing: Doing? = none,
  stun: Int = 0,
  height: Int = 0,
  speed: Int = 0,
  count: Int = 0,
}

pub fn can_act(state: State) -> Bool { state.stun == 0 and state.height == 0 and state.speed == 0 }

pub fn may_press(fighter: Fighter, state: State, move: Int) -> Bool {
  if fighter.moves[move].cost > state.energy { return false }
  doing = state.doing else return true
  fighter.moves[doing.move].interruptions.any(window => {
    window.frames.first <= doing.next_frame <= window.frames.last
      and window.into.list().any(allowed => allowed == move)
      and (doing.has_hit or not window.needs_hit)
  })
}

// Walks along a scale, a number for each count, for as long as there's another.
fn percent(scale: Scale, count: Int) -> Int {
  var rest = scale[..]
  for _ in 0..count {
    if rest.size > 1 { rest = rest[1..] }
  }

  rest[0]
}

// Returns the state after one frame, and the move that hit.
pub fn next(fighter: Fighter, before: State, press: Int?) -> (State, Int?) {
  var state = before
  if press is some(id) {
    move = fighter.moves[id]
    state.energy -= move.cost
    active = move.strike?.active else 0
    state.doing = Doing {
      move: id,
      windup: move.windup,
      active,
      recovery: move.recovery,
      next_frame: 1,
      has_hit: false,
    }
  }

  state.stun = max(state.stun - 1, 0)
  state.height = max(state.height + state.speed, 0)
  state.speed = if state.height == 0 { 0 } else { state.speed - fighter.gravity }

  var doing = state.doing else return (state, none)
  var hit: Int? = none
  move = fighter.moves[doing.move]
  if doing.windup > 0 {
    doing.windup -= 1
    state.distance -= min(move.lunge, state.distance)
  } else if doing.active > 0 and move.strike is some(strike) {
    doing.active -= 1
    if not doing.has_hit and state.distance <= strike.reach and state.height <= strike.height {
      doing.has_hit = true
      hit = doing.move
      lines = fighter.scales
      state.stun = strike.stun * percent(lines.stun, state.count) / 100
      lift = strike.lift * percent(lines.lift, state.count) / 100
      if lift != 0 { state.speed = lift }
      for _ in 0..strike.counts {
        sizes = [lines.score.size, lines.stun.size, lines.lift.size]
        if sizes.any(size => size > state.count + 1) { state.count += 1 }
      }

      state.energy = min(fighter.meter, state.energy + strike.gain)
      for _ in 0..strike.knockback {
        if state.wall == 0 { break }
        state.distance += 1
        state.wall = state.wall.map(room => room - 1)
      }
    }
  } else {
    doing.recovery -= 1
  }

  doing.next_frame += 1
  state.doing = if doing.windup + doing.active + doing.recovery == 0 { none } else { doing }
  (state, hit)
}

// The state after some frames, and which of them had a hit.
pub data Played { state: State, hit_frames: List<Int> }

// Plays a script up to a frame, whether or not its inputs are legal.
pub fn play(fighter: Fighter, script: Script, last_frame: Int) -> Played {
  var state = State { distance: script.distance, wall: script.wall, energy: fighter.energy }
  var hit_frames = List<Int>()
  for frame in 1..=last_frame {
    press: Int? = script.inputs.first_where(input => input.frame == frame)?.move
    (after, hit) = next(fighter, state, press)
    if hit is not none { hit_frames.push(frame) }
    state = after
  }

  Played { state, hit_frames }
}

pub data Hit { move: Int, frame: Int, state: State }

// Returns a script's hits, if it's legal and inescapable, and its first and last inputs hit.
pub fn hits_of(fighter: Fighter, script: Script) -> List<Hit>? {
  var state = State { distance: script.distance, wall: script.wall, energy: fighter.energy }
  var hits = List<Hit>(), frame = 1
  presses = Map.of(script.inputs, input => (input.frame, input.move))
  last_press = (try script.inputs.last()).frame
  if script.inputs[0].frame != 1 or presses.size != script.inputs.size { return none }
  while not (hits.last() is some(hit) and hit.frame >= last_press) {
    press: Int? = if presses.get(frame) is some(move) { move } else { none }
    if hits.size > 0 and can_act(state) { return none }
    if hits.is_empty() and frame > 1 and (press is not none or state.doing is none) { return none }
    if press is some(move) and not may_press(fighter, state, move) { return none }
    (after, hit) = next(fighter, state, press)
    if hit is some(move) { hits.push(Hit { move, frame, state: after }) }
    state = after
    frame += 1
  }

  hits
}

// Returns what some hits in a row score. It keeps a count of its own, which has no limit.
pub fn score(fighter: Fighter, moves: [Int], first_count: Int = 0) -> Int {
  var total = 0, count = first_count
  for move in moves {
    strike = fighter.moves[move].strike else panic("a move that hits has a strike")
    scaled = strike.score * percent(fighter.scales.score, count) / 100
    total += max(scaled, strike.score * strike.floor / 100)
    count += strike.counts
  }

  total
}

pub fn starts(fighter: Fighter) -> List<State> {
  var states = List<State>()
  for distance in fighter.distances.first..=fighter.distances.last {
    start = State { distance, wall: none, energy: fighter.energy }
    if fighter.walls is some(walls) {
      for wall in walls.first..=walls.last { states.push(State { ..start, wall }) }
    } else {
      states.push(start)
    }
  }

  states
}

// A hit, and the state just after it.
pub data Link { move: Int, state: State }

fn openers(fighter: Fighter) -> List<Int> {
  if fighter.opener is some(move) { [move] } else { all_moves(fighter) }
}

pub fn opening_hits(fighter: Fighter, start: State) -> List<Link> {
  var links = List<Link>()
  for move in openers(fighter) {
    if not may_press(fighter, start, move) { continue }
    var outcome = next(fighter, start, move)
    while outcome.1 is none and outcome.0.doing is not none {
      outcome = next(fighter, outcome.0, none)
    }

    if outcome.1 is not none { links.push(Link { move, state: outcome.0 }) }
  }

  links
}

pub data Step { press: Int?, hit: Int?, state: State }

// Returns all that can happen in the next frame, or nothing if the defender can act in it.
pub fn steps(fighter: Fighter, state: State) -> List<Step> {
  if can_act(state) { [] } else { attacker_steps(fighter, state) }
}

fn attacker_steps(fighter: Fighter, state: State) -> List<Step> {
  var presses: List<Int?> = [none]
  for move in 0..fighter.moves.size {
    if may_press(fighter, state, move) { presses.push(move) }
  }

  presses.map(press => {
    (after, hit) = next(fighter, state, press)
    Step { press, hit, state: after }
  })
}

// Returns each hit that can come next, with any timing.
pub fn next_hits(fighter: Fighter, from: State) -> Set<Link> {
  var links = Set<Link>(), seen = Set.of([from]), pending: List<State> = [from]
  while pending.pop() is some(state) {
    for step in steps(fighter, state) {
      if step.hit is some(move) {
        links.add(Link { move, state: step.state })
      } else if seen.add(step.state) {
        pending.push(step.state)
      }
    }
  }

  links
}

// Returns the states that can follow one, a frame or more later, if only `moves` are pressed.
pub fn reachable(fighter: Fighter, from: State, moves: [Int]) -> Set<State> {
  var seen = Set<State>(), pending: List<State> = [from]
  while pending.pop() is some(state) {
    for step in steps(fighter, state) {
      if step.press is some(move) and not moves.has(move) { continue }
      if seen.add(step.state) { pending.push(step.state) }
    }
  }

  seen
}

pub fn all_moves(fighter: Fighter) -> List<Int> { List.filled_by(fighter.moves.size, move => move) }

pub fn all_opening_hits(fighter: Fighter) -> List<Link> {
  starts(fighter).flat_map(start => opening_hits(fighter, start))
}

// Returns the hits that can come next, for each state that a hit can end in.
pub fn all_links(fighter: Fighter) -> Map<State, List<Link>> {
  links_after(fighter, all_opening_hits(fighter))
}

fn links_after(fighter: Fighter, first_hits: [Link]) -> Map<State, List<Link>> {
  var links = Map<State, List<Link>>(), pending = copy first_hits
  while pending.pop() is some(link) {
    if links.has(link.state) { continue }
    following = next_hits(fighter, link.state).keys()
    pending.extend(following)
    links[link.state] = following
  }

  links
}

// Leaves out each link after which there's a way back to the state before it.
pub fn finite_links(fighter: Fighter) -> Map<State, List<Link>> {
  var links = all_links(fighter)
  reach = Map.of(links.keys(), state => (state, reachable(fighter, state, all_moves(fighter))))
  for state in links.keys() {
    links[state].retain(link => not reach[link.state].has(state))
  }

  links
}

// Returns each hit that can come first, after any inputs at all: they may dash, miss or interrupt.
// A player isn't bound by the opener that a search was given.
fn hits_after_any_approach(fighter: Fighter) -> List<Link> {
  var links = Set<Link>(), seen = Set.of(starts(fighter)), pending = starts(fighter)
  while pending.pop() is some(state) {
    for step in attacker_steps(fighter, state) {
      if step.hit is some(move) {
        links.add(Link { move, state: step.state })
      } else if seen.add(step.state) {
        pending.push(step.state)
      }
    }
  }

  links.keys()
}

pub fn can_loop(fighter: Fighter) -> Bool { can_loop_after(fighter, all_opening_hits(fighter)) }

pub fn can_loop_after_any_approach(fighter: Fighter) -> Bool {
  can_loop_after(fighter, hits_after_any_approach(fighter))
}

fn can_loop_after(fighter: Fighter, first_hits: [Link]) -> Bool {
  links_after(fighter, first_hits)
    .any((state, _) => reachable(fighter, state, all_moves(fighter)).has(state))
}
