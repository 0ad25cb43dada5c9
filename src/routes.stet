// Finds the path with the fewest inputs.
//
// Of many such paths, the answer is the first that a breadth-first search of single states comes
// to. That could visit them all, so a search of whole runs of walls goes first, and marks the ones
// that are on some shortest path. Leaving the rest out doesn't change the order of those.
//
// On a long way to a far wall, each further input brings a node just a few new walls, so that
// search comes back to it again and again. It then begins anew, and keeps to the states that are
// near enough to a goal.
import ./fighter { Fighter }
import ./inputs_left { InputsLeft, too_far }
import ./links { Link }
import ./move_set { MoveSet }
import ./state_graph { NodeId, StateGraph }
import ./states { State, start_count }
import ./timings { Step }
import ./wall_bits { WallBits }
import ./walls { Walls }

// Some of a node's walls.
pub data Piece { node: NodeId, walls: Walls }

pub data Route { source: State, steps: List<Step>, end: State }

// A route presses only `moves`, and ends with a hit that leads to one of the `goals`.
pub data Trip { sources: List<Piece>, moves: MoveSet, goals: Map<NodeId, Walls> }

// Returns a trip from all of the fighter's starts, with any moves.
pub fn Trip.from_starts(
  fighter: Fighter,
  graph: StateGraph,
  take goals: Map<NodeId, Walls>,
) -> Trip {
  var sources = List<Piece>(), index = 0
  while index < start_count(fighter) {
    node = graph.node_of(State.start(fighter, index))
    walls = graph.own_walls(node)
    sources.push(Piece { node, walls })
    index += walls.high - walls.low + 1
  }

  Trip { sources, moves: MoveSet.of(List.filled_by(fighter.moves.size, move => move)), goals }
}

// `patience` is how often it may come back to an open node before it works out the inputs left.
pub fn fewest_inputs(
  fighter: Fighter,
  graph: StateGraph,
  trip: Trip,
  patience: Int? = none,
) -> Route? {
  var marks = Marks { goals: trip.goals, is_noted: List.filled(graph.id_count(), false) }
  for node, _ in trip.goals { marks.is_noted[node] = true }
  var returns_left = patience else usual_patience(graph)
  levels = spread(graph, trip, marks, Int.max_value(), (_, piece, is_return) => {
    if is_return and graph.is_open(piece.node) { returns_left -= 1 }
    if returns_left < 0 { fail OutOfPatience {} }
    piece.walls
  }) catch _ {
    spread_toward_goals(graph, trip, marks)
  }

  marks.add_levels(graph, trip, try levels)
  follow_marks(fighter, graph, trip, marks)
}

type OutOfPatience {}

// From walls near the corner, so many returns take about as long as working out the inputs left.
// From far ones, they're a sure sign of many more.
fn usual_patience(graph: StateGraph) -> Int {
  (graph.id_count() + graph.open.state_count / 32) / if graph.open.is_narrowed() { 256 } else { 16 }
}

fn spread_toward_goals(graph: StateGraph, trip: Trip, marks: Marks) -> List<List<Piece>>? {
  left = InputsLeft.of(graph, trip.moves, trip.goals.keys())
  var least = Int(too_far)
  for source in trip.sources {
    for wall in Int(source.walls.low)..=Int(source.walls.high) {
      least = min(least, left.from(graph, source.node, wall))
    }
  }

  // The least is nearly always enough.
  var most_inputs = least
  while most_inputs < too_far {
    levels = spread(graph, trip, marks, most_inputs, (level, piece, _) => {
      piece.walls.around(wall => level + left.from(graph, piece.node, wall) <= most_inputs)
    })

    if levels is not none { return levels }
    most_inputs += most_inputs - least + 1
  }

  spread(graph, trip, marks, Int.max_value(), (_, piece, _) => piece.walls)
}

// Visits each link from a piece's own walls, where it leads, and what it pushes.
inline fn Piece.each_next(
  self,
  graph: StateGraph,
  moves: MoveSet,
  most_inputs: Int,
  visit: fn(Link, Piece, Int),
) {
  own = @walls.overlap(graph.own_walls(@node))
  if own.is_empty() { return }
  links = graph.links_from(@node)
  graph.each_edge(@node, (target, hop) => {
    link = links[hop.link_index]
    if link.inputs > most_inputs or not moves.has_all(link.moves) { return }
    visit(link, Piece { node: target, walls: own.plus(-Int(hop.push)) }, hop.push)
  })
}

// Visits each of a piece's walls that stands for a state in the corner, and that state. Only a hit
// leads to such a wall.
inline fn Piece.each_cornered(self, graph: StateGraph, visit: fn(Int, Piece)) {
  if not graph.is_open(@node) { return }
  for wall in Int(@walls.low)..=min(Int(@walls.high), 0) {
    visit(wall, Piece.of(graph, graph.state_at(@node, wall)))
  }
}

// Returns the pieces that each number of inputs gets to, up to the number that gets to a goal, if
// that's at most `most_inputs`. `trim` gets the number, a piece and whether its node has had
// others, and returns the walls to keep.
inline fn spread<E>(
  graph: StateGraph,
  trip: Trip,
  marks: Marks,
  most_inputs: Int,
  trim: fn(Int, Piece, Bool) -> Walls fails E,
) -> List<List<Piece>>? {
  var levels = List<List<Piece>>(), pending: List<List<Piece>> = [trip.sources]
  var reached = WallBits.new(graph.id_count())
  var fewest = most_inputs, has_arrived = false
  while levels.size < pending.size and levels.size <= fewest {
    level = levels.size
    var pieces = List<Piece>()
    while pending[level].pop() is some(arrived) {
      is_return = reached.has_node(arrived.node)
      if not is_return {
        reached.add_node(arrived.node, graph.all_walls(arrived.node))
      }

      new = Piece { ..arrived, walls: reached.add(arrived.node, arrived.walls) }
      if new.walls.is_empty() { continue }
      piece = Piece { ..new, walls: trim(level, new, is_return) }
      if piece.walls.is_empty() { continue }
      pieces.push(piece)
      piece.each_cornered(graph, (_, corner) => {
        if marks.has_goal(corner) { (fewest, has_arrived) = (level, true) }
        pending[level].push(corner)
      })

      piece.each_next(graph, trip.moves, fewest - level, (link, next, _) => {
        inputs = level + link.inputs
        if link.way.hit() is not none and marks.has_goal(next) {
          (fewest, has_arrived) = (min(fewest, inputs), true)
        }

        if inputs >= pending.size { pending.grow_to(inputs + 1, []) }
        pending[inputs].push(next)
      })
    }

    pending[level] = []
    levels.push(pieces)
  }

  if has_arrived { levels } else { none }
}

type Marks {
  goals: read Map<NodeId, Walls>,

  // For each number of inputs, the walls of each node that are on a shortest route, and any
  // between.
  levels: List<Map<NodeId, Walls>> = [],

  // Whether a node is in any of those. Few are, so this saves most of the hashing.
  is_noted: List<Bool>,
}

inline fn Marks.has_goal(self, piece: Piece) -> Bool {
  @is_noted[piece.node] and not piece.overlap(@goals).is_empty()
}

fn Piece.overlap(self, walls: Map<NodeId, Walls>) -> Walls {
  @walls.overlap(walls.get(@node) else Walls.empty())
}

// Returns the walls of a piece that a route may come to with some number of inputs.
inline fn Marks.useful_part(self, level: Int, piece: Piece, is_after_hit: Bool) -> Walls {
  if not @is_noted[piece.node] { return Walls.empty() }
  marked = piece.overlap(@levels[level])
  if is_after_hit { marked.hull(piece.overlap(@goals)) } else { marked }
}

fn Marks.add_levels(edit self, graph: StateGraph, trip: Trip, take levels: List<List<Piece>>) {
  @levels = List.filled(levels.size, Map())
  timings = graph.links.timings
  ranks = List.filled_by(timings.size(), timing => timings.waiting_rank(u32(timing)))
  open_rank = (ranks.max() else 0) + 1
  while levels.size > 0 {
    // A piece may lead to another on its own level, by waiting or by standing for the corner.
    var pieces = levels.remove(levels.size - 1)
    pieces.sort_by_int(piece => {
      ranks[graph.pose_of(piece.node).timing]
        + if graph.is_open(piece.node) { open_rank } else { 0 }
    })

    for piece in pieces { @add_piece(graph, trip, levels.size, piece) }
  }
}

inline fn Marks.add_piece(edit self, graph: StateGraph, trip: Trip, level: Int, piece: Piece) {
  var walls = Walls.empty()
  piece.each_cornered(graph, (wall, corner) => {
    if not @useful_part(level, corner, true).is_empty() { walls = walls.hull(Walls.of(wall, wall)) }
  })

  piece.each_next(graph, trip.moves, @inputs_left(level), (link, next, push) => {
    useful = @useful_part(level + link.inputs, next, link.way.hit() is not none)
    if not useful.is_empty() { walls = walls.hull(useful.plus(push)) }
  })

  if walls.is_empty() { return }
  @is_noted[piece.node] = true
  edit marked = @levels[level].get_or_insert(piece.node, walls)
  marked = marked.hull(walls)
}

fn Marks.inputs_left(self, level: Int) -> Int { @levels.size - 1 - level }

fn Marks.is_useful(
  self,
  fighter: Fighter,
  graph: StateGraph,
  trip: Trip,
  level: Int,
  state: State,
) -> Bool {
  graph.links.from(state.timing).any(link => {
    if link.inputs > @inputs_left(level) or not trip.moves.has_all(link.moves) { return false }
    next = Piece.of(graph, state.after(fighter, link.way) else return false)
    not @useful_part(level + link.inputs, next, link.way.hit() is not none).is_empty()
  })
}

pub fn Piece.of(graph: StateGraph, state: State) -> Piece {
  Piece { node: graph.node_of(state), walls: Walls.of(state.wall, state.wall) }
}

// How the search came to a state: by one of the steps from an earlier one, or as a source.
type Trail { before: Int, step_index: Int }
type Visit { state: State, trail: Trail? }

fn follow_marks(fighter: Fighter, graph: StateGraph, trip: Trip, marks: Marks) -> Route {
  var visits = List<Visit>()
  for source in trip.sources {
    walls = (marks.levels[0].get(source.node) else continue).overlap(source.walls)
    for wall in Int(walls.low)..=Int(walls.high) {
      visits.push(Visit { state: graph.state_at(source.node, wall), trail: none })
    }
  }

  // The visits from `first` on take the same number of inputs. Waiting adds to them, and then
  // pressing gives the next level. A state is on a shortest route at only one level, so `seen` has
  // just those that have been tried for this one.
  var seen = Set.of(visits.map(visit => visit.state)), first = 0
  for level in 0..marks.levels.size {
    var end = visits.size
    for inputs in 0..2 {
      var at = first
      if inputs == 1 { seen.clear() }
      is_last = marks.inputs_left(level + inputs) == 0
      while at < end {
        state = visits[at].state
        for step_index, step in graph.links.timings.steps_from(state.timing) {
          if Int(step.press is not none) != inputs { continue }
          if step.press is some(move) and not trip.moves.has(move) { continue }
          next = state.after(fighter, step.way) else continue
          visit = Visit { state: next, trail: Trail { before: at, step_index } }
          is_hit = step.way.hit() is not none
          if is_last and is_hit and marks.has_goal(Piece.of(graph, next)) {
            return trace_back(graph, visits, visit)
          }

          if not seen.add(next) { continue }
          is_useful = if is_hit {
            not marks.useful_part(level + inputs, Piece.of(graph, next), false).is_empty()
          } else {
            marks.is_useful(fighter, graph, trip, level + inputs, next)
          }

          if is_useful { visits.push(visit) }
        }

        at += 1
        if inputs == 0 { end = visits.size }
      }
    }

    first = end
  }

  panic("the marks lead to a goal")
}

fn trace_back(graph: StateGraph, visits: [Visit], last: Visit) -> Route {
  var steps = List<Step>(), visit = last
  while visit.trail is some(trail) {
    visit = visits[trail.before]
    steps.push(graph.links.timings.steps_from(visit.state.timing)[trail.step_index])
  }

  Route { source: visit.state, steps: steps.reversed(), end: last.state }
}
