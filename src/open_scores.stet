// The most that a finite combo can still score from each place in the open zone.
//
// A place's scores are a row of lanes, one for each wall, so an edge is a few vector instructions.
// A wall that's out of reach makes no difference, so a row leaves out its last lanes where they're
// all the same.
import ./cycles { Cycles }
import ./graph { Node }
import ./lanes { Lane, has_full_lane }
import ./places { each_place, is_inside_after }
import ./settled_scores { SettledScores }
import ./state_graph { StateGraph }

const block_size = 32

// A row's last lane, and its wall. The lanes before it are for the walls below.
type RowEnd { lane: u32, wall: i16 }

inline fn RowEnd.lane_for(self, wall: Int) -> Int { @lane - max(@wall - wall, 0) }

pub type OpenScores<T> {
  // The inside places come first, and then, if there are junctions, the outside ones.
  ends: List<RowEnd>,
  node_count: Size,

  // It goes on for a block past those that are used, so that a block can begin at any of them.
  lanes: List<T> = [],
  used: Size = 0,
}

inline fn OpenScores.end_of(self, node: Node, is_inside: Bool) -> edit RowEnd {
  @ends[node + if is_inside { 0 } else { @node_count }]
}

pub inline fn OpenScores.at<T: Lane>(self, node: Node, is_inside: Bool, wall: Int) -> T {
  @lanes[@end_of(node, is_inside).lane_for(wall)]
}

// Returns none if a score doesn't fit.
pub fn OpenScores.of<T: Lane>(
  found: StateGraph,
  cycles: Cycles,
  settled: SettledScores<T>,
) -> OpenScores<T>? {
  node_count = found.open.runs.size
  place_count = node_count * (1 + Int(found.links.has_junctions))
  var scores = OpenScores<T> {
    ends: List.filled(place_count, RowEnd { lane: 0, wall: 0 }),
    node_count,
  }

  groups = found.open_cycles.groups
  if found.open_cycles.has_spiral() {
    for group in groups.order.chunks_by(node => groups.of(node)) {
      if found.open_cycles.least_push(found.open, group) is some(push) {
        scores.add_spiral(found, cycles, settled, group, min(push, block_size))
      } else {
        scores.add_rows(found, cycles, settled, group)
      }
    }
  } else {
    scores.add_rows(found, cycles, settled, groups.order)
  }

  if has_full_lane(scores.lanes[..scores.used]) { none } else { scores }
}

// The nodes have to be whole components, in their order.
simd fn OpenScores.add_rows<T: Lane>(
  edit self,
  found: StateGraph,
  cycles: Cycles,
  settled: SettledScores<T>,
  nodes: [Node],
) {
  each_place(
    found.links,
    found.open_cycles.components(),
    nodes,
    node => found.open.timing_of(node),
    (node, is_inside) => { @add_row(found, cycles, settled, node, is_inside) },
  )
}

// All the places that this one leads to have to have their rows.
inline fn OpenScores.add_row<T: Lane>(
  edit self,
  found: StateGraph,
  cycles: Cycles,
  settled: SettledScores<T>,
  node: Node,
  is_inside: Bool,
) {
  first = @used
  walls = found.open.runs[node].walls
  @add_corner_lanes(found, settled, node, is_inside)
  var wall = Int(walls.open_part().low), last_wall = Int(walls.high)
  while wall <= last_wall {
    @make_room(block_size)
    (block, last_change) = @score_block(found, cycles, node, is_inside, wall)
    last_wall = min(last_wall, last_change)
    @lanes[@used..@used + block_size].copy_from(block)
    @used += min(last_wall - wall + 1, block_size)
    wall += block_size
  }

  row = @lanes[first..@used]
  last = row[row.size - 1]
  @used = first + (row.find_last_where(lane => lane != last) else -1) + 2
  @end_of(node, is_inside) = RowEnd {
    lane: u32(@used - 1),
    wall: i16(walls.low + @used - 1 - first),
  }
}

// Begins a row with its walls of 0 and below.
inline fn OpenScores.add_corner_lanes<T: Lane>(
  edit self,
  found: StateGraph,
  settled: SettledScores<T>,
  node: Node,
  is_inside: Bool,
) {
  walls = found.open.runs[node].walls
  if walls.low > 0 { return }
  count = min(Int(walls.high), 0) - walls.low + 1
  @make_room(count)
  edit row = @lanes[@used..][..count]
  row.fill(T.of_score(0))
  found.copy_cornered(node, settled.by_slot(is_inside), edit row)
  @used += count
}

inline fn OpenScores.make_room<T: Lane>(edit self, count: Int) {
  if @used + count + block_size > @lanes.size {
    @lanes.grow_to(@used + count + 64 * block_size, T.of_score(0))
  }
}

// Returns the scores for the walls from `wall` on, and a wall beyond which they don't change.
inline fn OpenScores.score_block<T: Lane>(
  self,
  found: StateGraph,
  cycles: Cycles,
  node: Node,
  is_inside: Bool,
  wall: Int,
) -> ([T; block_size], Int) {
  var best = [T.of_score(0); block_size], last_change = wall
  found.open_cycles.each_edge(found.open, node, (target, hop) => {
    is_on_cycle = hop.push == 0 and cycles.are_joined(node, target)
    ends_inside = is_inside_after(is_inside, is_on_cycle, hop.is_hit) else return
    end = @end_of(target, ends_inside)
    first = end.lane_for(wall - hop.push)
    block = @lanes[first..first + block_size]
    (stored, last) = (i16(end.lane - first), @lanes[end.lane])
    score = T.of_score(hop.score)
    for k in 0..block_size {
      lane = block[k]
      best[k] = max(best[k], (if i16(k) < stored { lane } else { last }).plus(score))
    }

    last_change = max(last_change, Int(end.wall) + hop.push)
  })

  (best, last_change)
}

// A spiral's rows depend on their own lower walls, so they're filled together, `stride` walls at a
// time. No edge within the group may push by less than that, unless it doesn't push at all.
simd fn OpenScores.add_spiral<T: Lane>(
  edit self,
  found: StateGraph,
  cycles: Cycles,
  settled: SettledScores<T>,
  group: [Node],
  stride: Int,
) {
  var places = List<(Node, Bool)>()
  nodes = group.sorted_by(node => found.open_cycles.components().of(node)).reversed()
  each_place(
    found.links,
    found.open_cycles.components(),
    nodes,
    node => found.open.timing_of(node),
    (node, is_inside) => { places.push((node, is_inside)) },
  )

  for (node, is_inside) in places {
    high = found.open.runs[node].walls.high
    @add_corner_lanes(found, settled, node, is_inside)
    @make_room(high)
    @used += high
    @end_of(node, is_inside) = RowEnd { lane: u32(@used - 1), wall: high }
  }

  // A run of walls can only push into itself if it goes all the way down, so each includes 1.
  var wall = 1
  while places.size > 0 {
    for (node, is_inside) in places {
      end = @end_of(node, is_inside)
      (first, count) = (end.lane_for(wall), min(end.wall - wall + 1, stride))
      block = @score_block(found, cycles, node, is_inside, wall).0
      @lanes[first..first + count].copy_from(block[..count])
    }

    wall += stride
    places.retain(((node, is_inside)) => @end_of(node, is_inside).wall >= wall)
  }
}
