// Spreads out from a trip's sources, an input at a time, until it gets to a goal.
//
// On a long way to a far wall, each further input brings a node just a few new walls, so the spread
// comes back to it again and again. It then begins anew, and keeps to the states that are near
// enough to a goal.
import ../routes { Trip }
import ../state_graph { StateGraph }
import ../wall_bits { WallBits }
import ./inputs_left { InputsLeft, too_far }
import ./pieces { Piece }

// The pieces that each number of inputs gets to, up to the number that gets to a goal. They have at
// least the states that are on a shortest route.
pub type Levels = List<List<Piece>>

// Returns none if there's no route. `patience` is how often the first spread may come back to an
// open node.
pub fn find_levels(graph: StateGraph, trip: Trip, patience: Int) -> Levels? {
  match take spread_everywhere(graph, trip, patience) {
    :finished(levels) => levels
    :out_of_patience => spread_toward_goals(graph, trip)
  }
}

// From walls near the corner, so many returns take about as long as working out the inputs left.
// From far ones, they're a sure sign of many more.
pub fn usual_patience(graph: StateGraph) -> Int {
  (graph.id_count() + graph.open.state_count / 32) / if graph.open.is_narrowed() { 256 } else { 16 }
}

type Attempt = finished(Levels?) | out_of_patience

fn spread_everywhere(graph: StateGraph, trip: Trip, patience: Int) -> Attempt {
  var spread = Spread.new(graph, trip, Int.max_value())
  while spread.next_piece(graph) is some(piece) {
    if spread.returns > patience { return :out_of_patience }
    spread.go_on_from(graph, trip, piece)
  }

  :finished(spread.into_levels())
}

fn spread_toward_goals(graph: StateGraph, trip: Trip) -> Levels? {
  left = InputsLeft.of(graph, trip.moves, trip.goals.keys())
  var least = Int(too_far)
  for source in trip.sources {
    for wall in Int(source.walls.low)..=Int(source.walls.high) {
      least = min(least, left.from(graph, source.node, wall))
    }
  }

  // The least is nearly always enough.
  var most_inputs = least
  while most_inputs < too_far {
    levels = spread_within(graph, trip, left, most_inputs)
    if levels is not none { return levels }
    most_inputs += most_inputs - least + 1
  }

  spread_within(graph, trip, left, Int.max_value())
}

// Returns none if every route takes more than `most_inputs`.
fn spread_within(graph: StateGraph, trip: Trip, left: InputsLeft, most_inputs: Int) -> Levels? {
  var spread = Spread.new(graph, trip, most_inputs)
  while spread.next_piece(graph) is some(piece) {
    spare = most_inputs - spread.level()
    walls = piece.walls.around(wall => left.from(graph, piece.node, wall) <= spare)
    if not walls.is_empty() { spread.go_on_from(graph, trip, Piece { ..piece, walls }) }
  }

  spread.into_levels()
}

type Spread {
  finished: Levels = [],
  current: List<Piece> = [],
  pending: List<List<Piece>>,  // by the inputs that they take
  reached: WallBits,
  is_goal: List<Bool>,  // Few nodes are, so this saves most of the hashing.
  returns: Int = 0,     // how often an open node has got more walls
  last_level: Int,
  has_arrived: Bool = false,
}

fn Spread.new(graph: StateGraph, trip: Trip, most_inputs: Int) -> Spread {
  Spread {
    pending: [trip.sources],
    reached: WallBits.new(graph.id_count()),
    is_goal: trip.goal_flags(graph),
    last_level: most_inputs,
  }
}

inline fn Spread.level(self) -> Int { @finished.size }

// Returns the next piece that has new walls, cut down to the least range of those.
inline fn Spread.next_piece(edit self, graph: StateGraph) -> Piece? {
  loop {
    Piece { node, walls } = @pending[@level()].pop() else {
      @pending[@level()] = []
      @finished.push(@current.take())
      if @level() == @pending.size or @level() > @last_level { return none }
      continue
    }

    is_return = @reached.has_node(node)
    if not is_return { @reached.add_node(node, graph.all_walls(node)) }
    new = @reached.add(node, walls)
    if new.is_empty() { continue }
    if is_return and graph.is_open(node) { @returns += 1 }
    return Piece { node, walls: new }
  }
}

// Adds a piece to the current level, and makes what it leads to pending.
inline fn Spread.go_on_from(edit self, graph: StateGraph, trip: Trip, piece: Piece) {
  level = @level()
  @current.push(piece)
  piece.each_cornered(graph, (_, corner) => @arrive(trip, level, corner, is_hit: true))
  piece.each_next(graph, trip.moves, @last_level - level, (link, next, _) => {
    @arrive(trip, level + link.inputs, next, is_hit: link.way.hit() is not none)
  })
}

inline fn Spread.arrive(edit self, trip: Trip, level: Int, piece: Piece, is_hit: Bool) {
  if is_hit and @is_goal[piece.node] and trip.has_goal(piece) {
    (@last_level, @has_arrived) = (min(@last_level, level), true)
  }

  if level >= @pending.size { @pending.grow_to(level + 1, []) }
  @pending[level].push(piece)
}

fn Spread.into_levels(take self) -> Levels? {
  if @has_arrived { take @finished } else { none }
}
