// What the search for a route takes at once, in place of a single state.
import ../links { Link }
import ../move_set { MoveSet }
import ../state_graph { NodeId, StateGraph }
import ../states { State }
import ../walls { Walls }

// Some of a node's walls.
pub data Piece { node: NodeId, walls: Walls }

pub inline fn Piece.of(graph: StateGraph, state: State) -> Piece {
  Piece { node: graph.node_of(state), walls: Walls.of(state.wall, state.wall) }
}

pub fn Piece.overlap(self, walls: Map<NodeId, Walls>) -> Walls {
  @walls.overlap(walls.get(@node) else Walls.empty())
}

// Visits each link from a piece's own walls, where it leads, and what it pushes.
pub inline fn Piece.each_next(
  self,
  graph: StateGraph,
  moves: MoveSet,
  most_inputs: Int,
  visit: fn(Link, Piece, Int),
) {
  own = @walls.overlap(graph.own_walls(@node))
  if own.is_empty() { return }
  links = graph.links_from(@node)
  graph.each_edge(@node, (target, hop) => {
    link = links[hop.link_index]
    if link.inputs > most_inputs or not moves.has_all(link.moves) { return }
    visit(link, Piece { node: target, walls: own.plus(-Int(hop.push)) }, hop.push)
  })
}

// Visits each of a piece's walls that stands for a state in the corner, and that state. Only a hit
// leads to such a wall.
pub inline fn Piece.each_cornered(self, graph: StateGraph, visit: fn(Int, Piece)) {
  if not graph.is_open(@node) { return }
  for wall in Int(@walls.low)..=min(Int(@walls.high), 0) {
    visit(wall, Piece.of(graph, graph.state_at(@node, wall)))
  }
}
