// The most that a finite combo can still score from each place in the open zone.
import ./cycles { Cycles }
import ./graph { Node }
import ./lanes { Lane }
import ./places { Place, each_place, is_inside_after }
import ./row_rules { RowRule, Tangle, fill_rows }
import ./rows { Rows, block_walls }
import ./settled_scores { SettledScores }
import ./state_graph { StateGraph }

// The inside places come first, and then, if there are junctions, the outside ones.
pub type OpenScores<T> { rows: Rows<T>, node_count: Size }

inline fn row_of(node: Node, is_inside: Bool, node_count: Size) -> Int {
  node + if is_inside { 0 } else { node_count }
}

pub inline fn OpenScores.at<T: Lane>(self, node: Node, is_inside: Bool, wall: Int) -> T {
  @rows.at(row_of(node, is_inside, @node_count), wall)
}

pub inline fn OpenScores.count_alike<T: Lane>(
  self,
  node: Node,
  is_inside: Bool,
  wall: Int,
  most: Int,
) -> Int {
  @rows.count_alike(row_of(node, is_inside, @node_count), wall, most)
}

// Returns none if a score doesn't fit.
pub fn OpenScores.of<T: Lane>(
  graph: StateGraph,
  cycles: Cycles,
  settled: SettledScores<T>,
) -> OpenScores<T>? {
  node_count = graph.open.runs.size
  place_count = node_count * (1 + Int(graph.links.has_junctions))
  var rows = Rows.new(place_count, T.of_score(0))
  fill_rows(edit rows, graph, MostScore { cycles, settled, node_count })
  if rows.has_full_lane() { none } else { OpenScores { rows, node_count } }
}

type MostScore<T> { cycles: read Cycles, settled: read SettledScores<T>, node_count: Size }

MostScore<T: Lane> is RowRule {
  Number = T

  inline fn row_of(self, place: Place) -> Int { row_of(place.node, place.is_inside, @node_count) }

  inline fn without_edges(self, _place: Place) -> T { T.of_score(0) }

  inline fn each_edge(self, graph: StateGraph, place: Place, visit: fn(Place, u16, T)) {
    graph.open_cycles.each_edge(graph.open, place.node, (target, hop) => {
      stays_in_loop = hop.push == 0 and @cycles.is_in_loop(target, @cycles.loop_id(place.node))
      is_inside = is_inside_after(place.is_inside, stays_in_loop, hop.is_hit) else return
      visit(Place { node: target, is_inside }, hop.push, T.of_score(hop.score))
    })
  }

  inline fn better(a: T, b: T) -> T { max(a, b) }

  inline fn cornered(self, place: Place) -> [T] { @settled.by_slot(place.is_inside) }

  inline fn tangle(self, graph: StateGraph, group: [Node]) -> Tangle? {
    cycles = graph.open_cycles
    if cycles.has_spiral() and cycles.has_cycle(group) { spiral_in(graph, group) } else { none }
  }

  inline fn each_place(self, graph: StateGraph, group: [Node], visit: fn(Place)) {
    each_place(graph.links, group, node => graph.open.timing_of(node), visit)
  }
}

// A spiral's rows need only their own lower walls, so its stride is the least that it pushes.
fn spiral_in(graph: StateGraph, group: [Node]) -> Tangle? {
  push = try graph.open_cycles.least_push(graph.open, group)
  components = graph.open_cycles.components()
  nodes = group.sorted_by(node => components.of(node)).reversed()
  var places = List<Place>()
  for members in components.split(nodes) {
    each_place(
      graph.links,
      members,
      node => graph.open.timing_of(node),
      place => places.push(place),
    )
  }

  Tangle { places, stride: min(push, block_walls), repeats: false }
}
