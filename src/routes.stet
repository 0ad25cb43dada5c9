// Finds the path with the fewest inputs.
//
// Of many such paths, the answer is the first that a breadth-first search of single states comes
// to. That could visit them all, so it's done in three stages:
// 1. routes/levels.stet finds what each number of inputs gets to, by whole runs of walls.
// 2. routes/marks.stet goes back through those, and marks the states on some shortest path.
// 3. routes/walk.stet is the search of single states, which keeps to the marked ones. Leaving the
//    rest out doesn't change the order of those.
import ./fighter { Fighter }
import ./move_set { MoveSet }
import ./routes/levels { find_levels, usual_patience }
import ./routes/marks { Marks }
import ./routes/pieces { Piece }
import ./routes/walk { follow_marks }
import ./state_graph { NodeId, StateGraph }
import ./states { State, start_count }
import ./timings { Step }
import ./walls { Walls }

pub data Route { source: State, steps: List<Step>, end: State }

// A route presses only `moves`, and ends with a hit that leads to one of the `goals`.
pub data Trip { sources: List<Piece>, moves: MoveSet, goals: Map<NodeId, Walls> }

// Returns a trip from all of the fighter's starts, with any moves.
pub fn Trip.from_starts(
  fighter: Fighter,
  graph: StateGraph,
  take goals: Map<NodeId, Walls>,
) -> Trip {
  var sources = List<Piece>(), index = 0
  while index < start_count(fighter) {
    node = graph.node_of(State.start(fighter, index))
    walls = graph.own_walls(node)
    sources.push(Piece { node, walls })
    index += walls.high - walls.low + 1
  }

  Trip { sources, moves: MoveSet.of(List.filled_by(fighter.moves.size, move => move)), goals }
}

pub fn Trip.has_goal(self, piece: Piece) -> Bool { not piece.overlap(@goals).is_empty() }

// Says whether each of the graph's nodes has a goal.
pub fn Trip.goal_flags(self, graph: StateGraph) -> List<Bool> {
  var flags = List.filled(graph.id_count(), false)
  for node, _ in @goals { flags[node] = true }
  flags
}

// `patience` is how often it may come back to an open node before it works out the inputs left.
pub fn fewest_inputs(
  fighter: Fighter,
  graph: StateGraph,
  trip: Trip,
  patience: Int? = none,
) -> Route? {
  levels = try find_levels(graph, trip, patience else usual_patience(graph))
  follow_marks(fighter, graph, trip, Marks.of(graph, trip, levels))
}
