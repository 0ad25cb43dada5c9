// Finds the path with the fewest inputs.
//
// Of many such paths, the answer is the first that a breadth-first search of single states comes
// to. That could visit them all, so a search of whole runs of walls goes first, and marks the ones
// that are on some shortest path. Leaving the rest out doesn't change the order of those.
import ./fighter { Fighter }
import ./links { Link }
import ./move_set { MoveSet }
import ./state_graph { NodeId, StateGraph }
import ./states { State, start_count }
import ./timings { Step, Way }
import ./walls { Walls }

// Some of a node's own states.
pub data Piece { node: NodeId, walls: Walls }

pub data Route { source: State, steps: List<Step>, end: State }

// A route presses only `moves`, and ends with a hit that leads to one of the `goals`.
pub data Trip { sources: List<Piece>, moves: MoveSet, goals: Map<NodeId, Walls> }

// Returns a trip from all of the fighter's starts, with any moves.
pub fn Trip.from_starts(
  fighter: Fighter,
  found: StateGraph,
  take goals: Map<NodeId, Walls>,
) -> Trip {
  var sources = List<Piece>(), index = 0
  while index < start_count(fighter) {
    node = found.node_of(State.start(fighter, index))
    walls = found.own_walls(node)
    sources.push(Piece { node, walls })
    index += walls.high - walls.low + 1
  }

  Trip { sources, moves: MoveSet.of(List.filled_by(fighter.moves.size, move => move)), goals }
}

pub fn fewest_inputs(fighter: Fighter, found: StateGraph, trip: Trip) -> Route? {
  levels = try spread(found, trip)
  follow_marks(fighter, found, trip, Marks.of(found, trip, levels))
}

// Visits each piece that a link leads to, and what to add to its walls to get the ones that it's
// from.
inline fn Piece.each_next(
  self,
  found: StateGraph,
  moves: MoveSet,
  most_inputs: Int,
  visit: fn(Link, Piece, Int),
) {
  links = found.links_from(@node)
  found.each_edge(@node, (target, hop) => {
    link = links[hop.link_index]
    if link.inputs > most_inputs or not moves.has_all(link.moves) { return }
    walls = @walls.plus(-Int(hop.push))
    if not found.is_open(target) {
      visit(link, Piece { node: target, walls }, 0)
      return
    }

    if walls.high > 0 {
      visit(link, Piece { node: target, walls: walls.open_part() }, hop.push)
    }

    for wall in Int(walls.low)..=min(Int(walls.high), 0) {
      visit(link, Piece.of(found, found.state_at(target, wall)), wall + hop.push)
    }
  })
}

// Returns the walls of a piece that are goals, for a way that ends there.
inline fn Trip.goals_in(self, way: Way, piece: Piece) -> Walls {
  if way.hit() is not none and @goals.get(piece.node) is some(walls) {
    walls.overlap(piece.walls)
  } else {
    Walls.empty()
  }
}

// Returns the pieces that each number of inputs gets to, up to the number that gets to a goal.
fn spread(found: StateGraph, trip: Trip) -> List<List<Piece>>? {
  var levels = List<List<Piece>>(), pending: List<List<Piece>> = [trip.sources]
  var reached = Reached { first_words: List.filled(found.id_count(), 0) }
  var fewest = Int.max_value()
  while levels.size < pending.size and levels.size <= fewest {
    level = levels.size
    var pieces = List<Piece>()
    while pending[level].pop() is some(arrived) {
      piece = reached.add(found, arrived) else continue
      pieces.push(piece)
      piece.each_next(found, trip.moves, fewest - level, (link, next, _) => {
        inputs = level + link.inputs
        if not trip.goals_in(link.way, next).is_empty() { fewest = min(fewest, inputs) }
        pending.grow_to(inputs + 1, [])
        pending[inputs].push(next)
      })
    }

    pending[level] = []
    levels.push(pieces)
  }

  if fewest == Int.max_value() { none } else { levels }
}

// A bit for each state of the nodes that have been reached. Word 0 isn't used.
type Reached { first_words: List<u32>, words: List<u64> = [0] }

// Returns the least part of a piece that has all of its new states.
inline fn Reached.add(edit self, found: StateGraph, piece: Piece) -> Piece? {
  all = found.own_walls(piece.node)
  if @first_words[piece.node] == 0 {
    @first_words[piece.node] = u32(@words.size)
    @words.grow_by((all.high - all.low) / 64 + 1, 0)
  }

  var new = Walls.empty()
  for index in Int(piece.walls.low - all.low) / 64..=Int(piece.walls.high - all.low) / 64 {
    edit word = @words[@first_words[piece.node] + index]
    first_wall = all.low + 64 * index
    bits = piece.walls.bits_from(first_wall) & ~word
    if bits == 0 { continue }
    word |= bits
    new = new.hull(Walls.of(first_wall + bits.trailing_zeros(), first_wall + bits.bit_width() - 1))
  }

  if new.is_empty() { none } else { Piece { ..piece, walls: new } }
}

// For each number of inputs, the walls of each node that are on a shortest route, and any between.
type Marks { levels: List<Map<NodeId, Walls>> }

fn Marks.of(found: StateGraph, trip: Trip, take levels: List<List<Piece>>) -> Marks {
  var marks = Marks { levels: List.filled(levels.size, Map()) }
  while levels.pop() is some(unsorted) {
    level = levels.size
    for piece in unsorted.sorted_by(
      each => found.links.timings.waiting_rank(found.pose_of(each.node).timing)
    ) {
      var walls = Walls.empty()
      piece.each_next(found, trip.moves, marks.inputs_left(level), (link, next, offset) => {
        walls = walls.hull(marks.useful_part(trip, level, link, next).plus(offset))
      })

      if walls.is_empty() { continue }
      edit marked = marks.levels[level].get_or_insert(piece.node, walls)
      marked = marked.hull(walls)
    }
  }

  marks
}

fn Marks.inputs_left(self, level: Int) -> Int { @levels.size - 1 - level }

// Returns the walls of a piece that a link from a level may end at.
inline fn Marks.useful_part(self, trip: Trip, level: Int, link: Link, piece: Piece) -> Walls {
  marked = @levels[level + link.inputs].get(piece.node) else Walls.empty()
  trip.goals_in(link.way, piece).hull(marked.overlap(piece.walls))
}

fn Marks.is_useful(
  self,
  fighter: Fighter,
  found: StateGraph,
  trip: Trip,
  level: Int,
  state: State,
) -> Bool {
  found.links.from(state.timing).any(link => {
    link.inputs <= @inputs_left(level)
      and trip.moves.has_all(link.moves)
      and state.after(fighter, link.way) is some(next)
      and not @useful_part(trip, level, link, Piece.of(found, next)).is_empty()
  })
}

pub fn Piece.of(found: StateGraph, state: State) -> Piece {
  Piece { node: found.node_of(state), walls: Walls.of(state.wall, state.wall) }
}

// How the search came to a state: by one of the steps from an earlier one, or as a source.
type Trail { before: Int, step_index: Int }
type Visit { state: State, trail: Trail? }

fn follow_marks(fighter: Fighter, found: StateGraph, trip: Trip, marks: Marks) -> Route {
  var visits = List<Visit>()
  for source in trip.sources {
    walls = (marks.levels[0].get(source.node) else continue).overlap(source.walls)
    for wall in Int(walls.low)..=Int(walls.high) {
      visits.push(Visit { state: found.state_at(source.node, wall), trail: none })
    }
  }

  // The visits from `first` on take the same number of inputs. Waiting adds to them, and then
  // pressing gives the next level.
  var seen = Set.of(visits.map(visit => visit.state)), first = 0
  for level in 0..marks.levels.size {
    var end = visits.size
    for inputs in 0..2 {
      var at = first
      while at < end {
        state = visits[at].state
        for step_index, step in found.links.timings.steps_from(state.timing) {
          if Int(step.press is not none) != inputs { continue }
          if step.press is some(move) and not trip.moves.has(move) { continue }
          next = state.after(fighter, step.way) else continue
          visit = Visit { state: next, trail: Trail { before: at, step_index } }
          if step.way.hit() is not none
              and not trip.goals_in(step.way, Piece.of(found, next)).is_empty() {
            return trace_back(found, visits, visit)
          }

          if marks.is_useful(fighter, found, trip, level + inputs, next) and seen.add(next) {
            visits.push(visit)
          }
        }

        at += 1
        if inputs == 0 { end = visits.size }
      }
    }

    first = end
  }

  panic("the marks lead to a goal")
}

fn trace_back(found: StateGraph, visits: [Visit], last: Visit) -> Route {
  var steps = List<Step>(), visit = last
  while visit.trail is some(trail) {
    visit = visits[trail.before]
    steps.push(found.links.timings.steps_from(visit.state.timing)[trail.step_index])
  }

  Route { source: visit.state, steps: steps.reversed(), end: last.state }
}
