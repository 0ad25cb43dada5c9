// Joins steps into links, which go from one hit to the next.
//
// Most states lie between hits, and the search for loops and combos can pass over them. A link
// ends early only at a junction, which is a timing that the search has to keep.
import ./fight { Fight }
import ./fighter { Fighter, Move, Strike }
import ./move_set { MoveId, MoveSet }
import ./scales { HitCount, Scales }
import ./timings { Step, Timing, Timings, Way, escaped, max_distance }

// `moves` are the ones that are pressed on the way.
pub data Link { way: Way, inputs: u16, moves: MoveSet }

// How many links a timing may have. They multiply when many short moves fit in a long stun. Running
// out of room for them all is treated in the same way.
pub type LinkLimit = fail_above(Int) | junction_above(Int)

pub data TooManyLinks {}

// A timing's links cover every distance and energy, and so lead through timings that no real state
// may have. This bounds that waste: one call expands so many, and makes junctions of the rest.
const max_expansions = 2048

// How many links and steps may be stored before links stop passing over timings. A high juggle has
// a million timings with a state or so each, so sharing gains nothing there, and each timing would
// hold a link for every frame of the fall.
pub const usual_room = 1 << 20

// Each state that's found adds this much, so a fighter whose states do share timings has plenty.
const room_per_state = 8

type Entry {
  links: List<Link> = [],
  may_follow_hit: Bool = false,
  is_expanded: Bool = false,
  is_junction: Bool = false,
}

pub type Links {
  pub readonly timings: Timings,
  pub readonly has_junctions: Bool = false,
  entries: List<Entry>,
  limit: LinkLimit,
  expansions_left: Int = 0,
  room_left: Int,  // without what the states add
  state_count: Int = 0,
}

pub fn Links.new(fighter: Fighter, limit: LinkLimit, room: Int = usual_room) -> Links {
  Links { timings: Timings.new(fighter), entries: [Entry {}, Entry {}], limit, room_left: room }
}

// The cheapest are first. There are none until the timing, or one that passes over it, is expanded.
pub inline fn Links.from(self, timing: Timing) -> [Link] { @entries[timing].links }

// Says whether some link ends at a timing without a hit.
pub inline fn Links.is_junction(self, timing: Timing) -> Bool { @entries[timing].is_junction }

// `state_count` is how many states the search has found so far.
pub fn Links.expand(edit self, fighter: Fighter, timing: Timing, state_count: Int = 0) {
  @state_count = state_count
  @expansions_left = max_expansions
  @expand_within_limit(fighter, timing)
}

// A defender recovers within 1,000 frames of a hit, which bounds the depth.
fn Links.expand_within_limit(edit self, fighter: Fighter, timing: Timing) {
  if @entries[timing].is_expanded or @expansions_left == 0 { return }
  @expansions_left -= 1
  @timings.expand(timing)
  for new in @entries.size..@timings.size() {
    @entries.push(Entry { may_follow_hit: may_follow_hit(fighter, @timings.fight(u32(new))) })
  }

  // The wait goes first, since its links make those that only fill the time needless.
  var links = List<Link>()
  steps = copy @timings.steps_from(timing)
  for step in reverse steps {
    target = step.way.target
    if target == escaped { continue }
    first = Link.of(step)
    if step.way.hit() is not none {
      add_unless_covered(edit links, first)
    } else if @can_pass_over(fighter, target) {
      is_first = links.is_empty()
      for rest in @entries[target].links {
        link = first.then(rest, fighter.meter) else continue
        if is_first { links.push(link) } else { add_unless_covered(edit links, link) }
      }
    } else {
      @entries[target].is_junction = true
      @has_junctions = true
      add_unless_covered(edit links, first)
    }

    if @limit is :fail_above(most) and links.size > most { fail TooManyLinks {} }
  }

  @room_left -= links.size + steps.size
  if @limit is :fail_above(_) and not @has_room() { fail TooManyLinks {} }

  links.sort_by(link => link.way.cost)
  links.shrink_to_fit()
  @entries[timing].links = links
  @entries[timing].is_expanded = true
}

fn Links.has_room(self) -> Bool { @room_left + room_per_state * @state_count > 0 }

// A loop may come back to the state after a hit without another hit, so such a state is kept.
fn Links.can_pass_over(edit self, fighter: Fighter, timing: Timing) -> Bool {
  if not @has_room() or @entries[timing].may_follow_hit { return false }
  @expand_within_limit(fighter, timing)
  @entries[timing].is_expanded
    and not (@limit is :junction_above(most) and @entries[timing].links.size > most)
}

// Returns false only if no hit can end in a timing.
fn may_follow_hit(fighter: Fighter, fight: Fight) -> Bool {
  attacker = fight.attacker
  if attacker.move is some(id) {
    attacker.has_hit and may_end_hit(fighter.scales, fighter.moves[id], attacker.frame, fight)
  } else {
    fighter.moves.any(move => may_end_hit(fighter.scales, move, move.total_frames(), fight))
  }
}

// So no link passes over a state that a hit can end in.
pub proof fn no_hit_is_passed_over(fighter: Fighter, fight: Fight, press: MoveId?) {
  claim if fight.step(fighter, press) returns outcome and outcome.hit is not none {
    may_follow_hit(fighter, outcome.fight)
  }
}

fn may_end_hit(scales: Scales, move: Move, frame: Int, fight: Fight) -> Bool {
  claim every before: HitCount {
    if move.strike is some(strike)
        and frame <= move.windup + strike.active
        and fight.defender.height <= strike.height
        and may_leave(scales, strike, before, fight) {
      result
    }
  }

  strike = move.strike else return false
  if frame > move.windup + strike.active or fight.defender.height > strike.height { return false }

  // The hit was scaled by the count before it, and several of those lead to the highest count.
  for before in max(fight.count - strike.counts, 0)..=fight.count {
    if may_leave(scales, strike, before, fight) { return true }
  }

  false
}

// Says whether a hit at the count `before` fits a fight's count, stun and speed.
inline fn may_leave(scales: Scales, strike: Strike, before: HitCount, fight: Fight) -> Bool {
  weakened = scales.weaken(strike, before)
  fight.count == scales.count_after(strike, before)
    and fight.defender.stun == weakened.stun
    and (weakened.lift == 0 or fight.defender.speed == weakened.lift)
}

fn Link.of(step: Step) -> Link {
  var link = Link { way: step.way, inputs: 0, moves: MoveSet.new() }
  if step.press is some(move) {
    link.inputs = 1
    link.moves.add(move)
  }

  link
}

// Returns none if no state can take the one and then the other. The first mustn't hit.
inline fn Link.then(self, rest: Link, meter: Int) -> Link? {
  claim every distance in 0..=max_distance {
    between = @way.distance_after(distance)
    if @way.begins_at(distance)
        and rest.way.begins_at(between)
        and Int(@way.cost) + rest.way.cost <= meter {
      result is some(link)
        and link.way.begins_at(distance)
        and link.way.distance_after(distance) == rest.way.distance_after(between)
    } else {
      not (result is some(link) and link.way.begins_at(distance))
    }
  }

  claim if result is some(link) {
    link.way.target == rest.way.target
      and link.way.hit() == rest.way.hit()
      and link.way.score == rest.way.score
      and link.way.cost == @way.cost + rest.way.cost
      and link.inputs == @inputs + rest.inputs
      and every move: MoveId {
        link.moves.has(move) == (@moves.has(move) or rest.moves.has(move))
      }
  }

  lunge = Int(@way.lunge)
  nearest = max(Int(@way.nearest), if rest.way.nearest == 0 { 0 } else { rest.way.nearest + lunge })
  farthest = min(Int(@way.farthest), rest.way.farthest + lunge)
  cost = @way.cost + rest.way.cost
  if nearest > farthest or cost > meter { return none }
  var moves = @moves
  moves.add_all(rest.moves)
  way = Way {
    ..rest.way,
    nearest: u16(nearest),
    farthest: u16(farthest),
    lunge: u16(min(lunge + rest.way.lunge, max_distance)),
    cost,
  }

  Link { way, inputs: @inputs + rest.inputs, moves }
}

// The link leads from every distance where the other does, to the same state by the same hit, and
// presses no more.
spec fn stands_in_for(link: Link, other: Link) -> Bool {
  link.way.target == other.way.target
    and link.way.hit() == other.way.hit()
    and link.way.score == other.way.score
    and link.way.cost == other.way.cost
    and link.inputs <= other.inputs
    and (every move: MoveId {
      if link.moves.has(move) { other.moves.has(move) }
    })
    and every distance in 0..=max_distance {
      if other.way.begins_at(distance) {
        link.way.begins_at(distance)
          and link.way.distance_after(distance) == other.way.distance_after(distance)
      }
    }
}

fn add_unless_covered(edit links: List<Link>, link: Link) {
  claim links == old links + [link]
    or (links == old links and any kept in links { stands_in_for(kept, link) })

  if not links.any(other => other.covers(link)) { links.push(link) }
}

inline fn Link.covers(self, other: Link) -> Bool {
  claim if result { stands_in_for(self, other) }

  @way.target == other.way.target
    and @way.lunge == other.way.lunge
    and @way.cost == other.way.cost
    and @way.hit_code == other.way.hit_code
    and @way.score == other.way.score
    and @way.nearest <= other.way.nearest
    and @way.farthest >= other.way.farthest
    and @inputs <= other.inputs
    and other.moves.has_all(@moves)
}
