// The most that a finite combo can still score from each place in the open zone.
import ./cycles { Cycles }
import ./graph { Node }
import ./lanes { Lane }
import ./places { each_place, is_inside_after }
import ./rows { Rows, block_walls }
import ./settled_scores { SettledScores }
import ./state_graph { StateGraph }

// The inside places come first, and then, if there are junctions, the outside ones.
pub type OpenScores<T> { rows: Rows<T>, node_count: Size }

inline fn row_of(node: Node, is_inside: Bool, node_count: Size) -> Int {
  node + if is_inside { 0 } else { node_count }
}

pub inline fn OpenScores.at<T: Lane>(self, node: Node, is_inside: Bool, wall: Int) -> T {
  @rows.at(row_of(node, is_inside, @node_count), wall)
}

pub inline fn OpenScores.count_alike<T: Lane>(
  self,
  node: Node,
  is_inside: Bool,
  wall: Int,
  most: Int,
) -> Int {
  @rows.count_alike(row_of(node, is_inside, @node_count), wall, most)
}

// Returns none if a score doesn't fit.
pub fn OpenScores.of<T: Lane>(
  graph: StateGraph,
  cycles: Cycles,
  settled: SettledScores<T>,
) -> OpenScores<T>? {
  node_count = graph.open.runs.size
  place_count = node_count * (1 + Int(graph.links.has_junctions))
  var scores = OpenScores { rows: Rows.new(place_count, T.of_score(0)), node_count }
  groups = graph.open_cycles.groups
  if graph.open_cycles.has_spiral() {
    for group in groups.split(groups.order) {
      if graph.open_cycles.least_push(graph.open, group) is some(push) {
        scores.add_spiral(graph, cycles, settled, group, min(push, block_walls))
      } else {
        scores.add_rows(graph, cycles, settled, group)
      }
    }
  } else {
    scores.add_rows(graph, cycles, settled, groups.order)
  }

  if scores.rows.has_full_lane() { none } else { scores }
}

// The nodes have to be whole components, in their order.
simd fn OpenScores.add_rows<T: Lane>(
  edit self,
  graph: StateGraph,
  cycles: Cycles,
  settled: SettledScores<T>,
  nodes: [Node],
) {
  each_place(
    graph.links,
    graph.open_cycles.components(),
    nodes,
    node => graph.open.timing_of(node),
    (node, is_inside) => { @add_row(graph, cycles, settled, node, is_inside) },
  )
}

// All the places that this one leads to have to have their rows.
inline fn OpenScores.add_row<T: Lane>(
  edit self,
  graph: StateGraph,
  cycles: Cycles,
  settled: SettledScores<T>,
  node: Node,
  is_inside: Bool,
) {
  @rows.add(
    row_of(node, is_inside, @node_count),
    graph.open.runs[node].walls,
    (edit row) => graph.copy_cornered(node, settled.by_slot(is_inside), edit row),
    (rows, wall) => score_block(rows, graph, cycles, node, is_inside, wall),
  )
}

// Returns the scores for the walls from `wall` on, and a wall beyond which they don't change.
inline fn score_block<T: Lane>(
  rows: Rows<T>,
  graph: StateGraph,
  cycles: Cycles,
  node: Node,
  is_inside: Bool,
  wall: Int,
) -> ([T; block_walls], Int) {
  var best = [T.of_score(0); block_walls], last_change = wall
  own_loop = cycles.loop_id(node)
  graph.open_cycles.each_edge(graph.open, node, (target, hop) => {
    stays_in_loop = hop.push == 0 and cycles.is_in_loop(target, own_loop)
    ends_inside = is_inside_after(is_inside, stays_in_loop, hop.is_hit) else return
    (row, score) = (row_of(target, ends_inside, graph.open.runs.size), T.of_score(hop.score))
    rows.each_lane(row, wall - hop.push, (k, lane) => { best[k] = max(best[k], lane.plus(score)) })
    last_change = max(last_change, rows.last_change(row) + hop.push)
  })

  (best, last_change)
}

// A spiral's rows depend on their own lower walls, so they're filled together, `stride` walls at a
// time. No edge within the group may push by less than that, unless it doesn't push at all.
simd fn OpenScores.add_spiral<T: Lane>(
  edit self,
  graph: StateGraph,
  cycles: Cycles,
  settled: SettledScores<T>,
  group: [Node],
  stride: Int,
) {
  var places = List<(Node, Bool)>()
  nodes = group.sorted_by(node => graph.open_cycles.components().of(node)).reversed()
  each_place(
    graph.links,
    graph.open_cycles.components(),
    nodes,
    node => graph.open.timing_of(node),
    (node, is_inside) => { places.push((node, is_inside)) },
  )

  for (node, is_inside) in places {
    @rows.add_whole(
      row_of(node, is_inside, @node_count),
      graph.open.runs[node].walls,
      (edit row) => graph.copy_cornered(node, settled.by_slot(is_inside), edit row),
    )
  }

  // A run of walls can only push into itself if it goes all the way down, so each includes 1.
  var wall = 1
  while places.size > 0 {
    for (node, is_inside) in places {
      block = score_block(@rows, graph, cycles, node, is_inside, wall).0
      edit lanes = @rows.lanes_from(row_of(node, is_inside, @node_count), wall, stride)
      lanes.copy_from(block[..lanes.size])
    }

    wall += stride
    places.retain(((node, _)) => graph.open.runs[node].walls.high >= wall)
  }
}
