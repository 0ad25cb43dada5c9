// Marks the states that are on a shortest route, going back from the goals a level at a time.
import ../fighter { Fighter }
import ../routes { Trip }
import ../state_graph { NodeId, StateGraph }
import ../states { State }
import ../walls { Walls }
import ./levels { Levels }
import ./pieces { Piece }

pub type Marks {
  goals: read Map<NodeId, Walls>,

  // For each number of inputs, the walls of each node that are on a shortest route, and any
  // between.
  levels: List<Map<NodeId, Walls>> = [],

  // Whether a node is in any of those, or has a goal. Few are, so this saves most of the hashing.
  is_noted: List<Bool>,
}

// Returns the walls of a piece that a route may come to with some number of inputs. Goals count
// only `with_goals`, since a route has to end with a hit.
pub inline fn Marks.useful_part(self, level: Int, piece: Piece, with_goals: Bool) -> Walls {
  if not @is_noted[piece.node] { return Walls.empty() }
  marked = piece.overlap(@levels[level])
  if with_goals { marked.hull(piece.overlap(@goals)) } else { marked }
}

pub fn Marks.of(graph: StateGraph, trip: Trip, take levels: Levels) -> Marks {
  var marks = Marks {
    goals: trip.goals,
    levels: List.filled(levels.size, Map()),
    is_noted: trip.goal_flags(graph),
  }

  timings = graph.links.timings
  ranks = List.filled_by(timings.size(), timing => timings.waiting_rank(u32(timing)))
  open_rank = (ranks.max() else 0) + 1
  while levels.size > 0 {
    // A piece may lead to another on its own level, by waiting or by standing for the corner.
    var pieces = levels.remove(levels.size - 1)
    pieces.sort_by_int(piece => {
      ranks[graph.pose_of(piece.node).timing]
        + if graph.is_open(piece.node) { open_rank } else { 0 }
    })

    for piece in pieces { marks.add_piece(graph, trip, levels.size, piece) }
  }

  marks
}

inline fn Marks.add_piece(edit self, graph: StateGraph, trip: Trip, level: Int, piece: Piece) {
  var walls = Walls.empty()
  piece.each_cornered(graph, (wall, corner) => {
    if not @useful_part(level, corner, true).is_empty() { walls = walls.hull(Walls.of(wall, wall)) }
  })

  piece.each_next(graph, trip.moves, @last_level() - level, (link, next, push) => {
    useful = @useful_part(level + link.inputs, next, link.way.hit() is not none)
    if not useful.is_empty() { walls = walls.hull(useful.plus(push)) }
  })

  if walls.is_empty() { return }
  @is_noted[piece.node] = true
  edit marked = @levels[level].get_or_insert(piece.node, walls)
  marked = marked.hull(walls)
}

// Returns how many inputs a shortest route takes.
pub fn Marks.last_level(self) -> Int { @levels.size - 1 }

// Says whether a state between hits, which needn't be a node's, has a link to a mark or a goal.
pub inline fn Marks.leads_on(
  self,
  fighter: Fighter,
  graph: StateGraph,
  trip: Trip,
  level: Int,
  state: State,
) -> Bool {
  for link in graph.links.from(state.timing) {
    if link.way.cost > state.energy { break }
    next = state.after(fighter, link.way) else continue
    (inputs, is_hit) = (level + link.inputs, link.way.hit() is not none)
    if inputs > @last_level() or not trip.moves.has_all(link.moves) { continue }
    if not @useful_part(inputs, Piece.of(graph, next), is_hit).is_empty() { return true }
  }

  false
}
