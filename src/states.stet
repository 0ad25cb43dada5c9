// A state as the search sees it: a timing, and the three numbers that timings leave out.
import ./fighter { Fighter, Length }
import ./replay { Input, Script }
import ./timings { Step, Timing, Way, escaped, opening }
import ./walls { Walls }

// `wall` is also 0 if the fighter has none.
pub data State { timing: Timing, distance: u16, energy: u16, wall: u16 }

pub const max_state_limit = 2_000_000_000
pub type StateLimit = Int where 1 <= it <= max_state_limit

pub data TooManyStates { limit: StateLimit }

pub fn start_count(fighter: Fighter) -> Int {
  fighter.distances.size() * (fighter.walls?.size() else 1)
}

// With no wall, they're just 0.
pub fn start_walls(fighter: Fighter) -> Walls {
  Walls.of(fighter.walls?.first else 0, fighter.walls?.last else 0)
}

// The starts are in order of distance, and then of wall.
pub fn State.start(fighter: Fighter, index: Int) -> State {
  wall_count = fighter.walls?.size() else 1
  State {
    timing: opening,
    distance: u16(fighter.distances.first + index / wall_count),
    energy: u16(fighter.energy),
    wall: u16((fighter.walls?.first else 0) + index % wall_count),
  }
}

// Returns none if the way isn't open from here, or ends with the defender free.
pub inline fn State.after(self, fighter: Fighter, way: Way) -> State? {
  if not way.begins_at(@distance) or way.cost > @energy or way.target == escaped { return none }
  var next = State {
    timing: way.target,
    distance: u16(way.distance_after(@distance)),
    energy: @energy - way.cost,
    wall: @wall,
  }

  if way.hit() is some(move) and fighter.moves[move].strike is some(strike) {
    next.energy = u16(min(Int(next.energy) + strike.gain, fighter.meter))
    var pushed = u16(strike.knockback)
    if fighter.walls is not none {
      pushed = min(pushed, @wall)
      next.wall -= pushed
    }

    next.distance += pushed
  }

  next
}

// Returns the inputs that follow a path from a start.
pub fn State.script(self, fighter: Fighter, path: [Step]) -> Script {
  var inputs = List<Input>(), frame = 1
  for step in path {
    if step.press is some(move) { inputs.push(Input { move, frame }) }
    frame += step.frames
  }

  wall: Length? = if fighter.walls is none { none } else { Int(@wall) }
  Script { distance: Int(@distance), wall, inputs }
}
