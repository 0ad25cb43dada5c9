// Finds the path with the fewest inputs.
//
// Of many such paths, the answer is the first that a breadth-first search of single states comes
// to. That could visit them all, so a search of whole runs of walls goes first, and marks the ones
// that are on some shortest path. Leaving the rest out doesn't change the order of those.
import ./fighter { Fighter }
import ./move_set { MoveSet }
import ./routes/levels { find_levels, usual_patience }
import ./routes/pieces { Piece }
import ./state_graph { NodeId, StateGraph }
import ./states { State, start_count }
import ./timings { Step }
import ./walls { Walls }

pub data Route { source: State, steps: List<Step>, end: State }

// A route presses only `moves`, and ends with a hit that leads to one of the `goals`.
pub data Trip { sources: List<Piece>, moves: MoveSet, goals: Map<NodeId, Walls> }

// Returns a trip from all of the fighter's starts, with any moves.
pub fn Trip.from_starts(
  fighter: Fighter,
  graph: StateGraph,
  take goals: Map<NodeId, Walls>,
) -> Trip {
  var sources = List<Piece>(), index = 0
  while index < start_count(fighter) {
    node = graph.node_of(State.start(fighter, index))
    walls = graph.own_walls(node)
    sources.push(Piece { node, walls })
    index += walls.high - walls.low + 1
  }

  Trip { sources, moves: MoveSet.of(List.filled_by(fighter.moves.size, move => move)), goals }
}

pub fn Trip.has_goal(self, piece: Piece) -> Bool { not piece.overlap(@goals).is_empty() }

// Says whether each of the graph's nodes has a goal.
pub fn Trip.goal_flags(self, graph: StateGraph) -> List<Bool> {
  var flags = List.filled(graph.id_count(), false)
  for node, _ in @goals { flags[node] = true }
  flags
}

// `patience` is how often it may come back to an open node before it works out the inputs left.
pub fn fewest_inputs(
  fighter: Fighter,
  graph: StateGraph,
  trip: Trip,
  patience: Int? = none,
) -> Route? {
  levels = try find_levels(graph, trip, patience else usual_patience(graph))
  var marks = Marks { goals: trip.goals, is_noted: List.filled(graph.id_count(), false) }
  for node, _ in trip.goals { marks.is_noted[node] = true }
  marks.add_levels(graph, trip, levels)
  follow_marks(fighter, graph, trip, marks)
}

type Marks {
  goals: read Map<NodeId, Walls>,

  // For each number of inputs, the walls of each node that are on a shortest route, and any
  // between.
  levels: List<Map<NodeId, Walls>> = [],

  // Whether a node is in any of those. Few are, so this saves most of the hashing.
  is_noted: List<Bool>,
}

// Returns the walls of a piece that a route may come to with some number of inputs.
inline fn Marks.useful_part(self, level: Int, piece: Piece, is_after_hit: Bool) -> Walls {
  if not @is_noted[piece.node] { return Walls.empty() }
  marked = piece.overlap(@levels[level])
  if is_after_hit { marked.hull(piece.overlap(@goals)) } else { marked }
}

fn Marks.add_levels(edit self, graph: StateGraph, trip: Trip, take levels: List<List<Piece>>) {
  @levels = List.filled(levels.size, Map())
  timings = graph.links.timings
  ranks = List.filled_by(timings.size(), timing => timings.waiting_rank(u32(timing)))
  open_rank = (ranks.max() else 0) + 1
  while levels.size > 0 {
    // A piece may lead to another on its own level, by waiting or by standing for the corner.
    var pieces = levels.remove(levels.size - 1)
    pieces.sort_by_int(piece => {
      ranks[graph.pose_of(piece.node).timing]
        + if graph.is_open(piece.node) { open_rank } else { 0 }
    })

    for piece in pieces { @add_piece(graph, trip, levels.size, piece) }
  }
}

inline fn Marks.add_piece(edit self, graph: StateGraph, trip: Trip, level: Int, piece: Piece) {
  var walls = Walls.empty()
  piece.each_cornered(graph, (wall, corner) => {
    if not @useful_part(level, corner, true).is_empty() { walls = walls.hull(Walls.of(wall, wall)) }
  })

  piece.each_next(graph, trip.moves, @inputs_left(level), (link, next, push) => {
    useful = @useful_part(level + link.inputs, next, link.way.hit() is not none)
    if not useful.is_empty() { walls = walls.hull(useful.plus(push)) }
  })

  if walls.is_empty() { return }
  @is_noted[piece.node] = true
  edit marked = @levels[level].get_or_insert(piece.node, walls)
  marked = marked.hull(walls)
}

fn Marks.inputs_left(self, level: Int) -> Int { @levels.size - 1 - level }

fn Marks.is_useful(
  self,
  fighter: Fighter,
  graph: StateGraph,
  trip: Trip,
  level: Int,
  state: State,
) -> Bool {
  graph.links.from(state.timing).any(link => {
    if link.inputs > @inputs_left(level) or not trip.moves.has_all(link.moves) { return false }
    next = Piece.of(graph, state.after(fighter, link.way) else return false)
    not @useful_part(level + link.inputs, next, link.way.hit() is not none).is_empty()
  })
}

// How the search came to a state: by one of the steps from an earlier one, or as a source.
type Trail { before: Int, step_index: Int }
type Visit { state: State, trail: Trail? }

fn follow_marks(fighter: Fighter, graph: StateGraph, trip: Trip, marks: Marks) -> Route {
  var visits = List<Visit>()
  for source in trip.sources {
    walls = (marks.levels[0].get(source.node) else continue).overlap(source.walls)
    for wall in Int(walls.low)..=Int(walls.high) {
      visits.push(Visit { state: graph.state_at(source.node, wall), trail: none })
    }
  }

  // The visits from `first` on take the same number of inputs. Waiting adds to them, and then
  // pressing gives the next level. A state is on a shortest route at only one level, so `seen` has
  // just those that have been tried for this one.
  var seen = Set.of(visits.map(visit => visit.state)), first = 0
  for level in 0..marks.levels.size {
    var end = visits.size
    for inputs in 0..2 {
      var at = first
      if inputs == 1 { seen.clear() }
      is_last = marks.inputs_left(level + inputs) == 0
      while at < end {
        state = visits[at].state
        for step_index, step in graph.links.timings.steps_from(state.timing) {
          if Int(step.press is not none) != inputs { continue }
          if step.press is some(move) and not trip.moves.has(move) { continue }
          next = state.after(fighter, step.way) else continue
          visit = Visit { state: next, trail: Trail { before: at, step_index } }
          is_hit = step.way.hit() is not none
          if is_last and is_hit and trip.has_goal(Piece.of(graph, next)) {
            return trace_back(graph, visits, visit)
          }

          if not seen.add(next) { continue }
          is_useful = if is_hit {
            not marks.useful_part(level + inputs, Piece.of(graph, next), false).is_empty()
          } else {
            marks.is_useful(fighter, graph, trip, level + inputs, next)
          }

          if is_useful { visits.push(visit) }
        }

        at += 1
        if inputs == 0 { end = visits.size }
      }
    }

    first = end
  }

  panic("the marks lead to a goal")
}

fn trace_back(graph: StateGraph, visits: [Visit], last: Visit) -> Route {
  var steps = List<Step>(), visit = last
  while visit.trail is some(trail) {
    visit = visits[trail.before]
    steps.push(graph.links.timings.steps_from(visit.state.timing)[trail.step_index])
  }

  Route { source: visit.state, steps: steps.reversed(), end: last.state }
}
