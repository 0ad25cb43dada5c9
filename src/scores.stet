// Works out the most that a finite combo can still score from each place and wall.
//
// An open node's scores are a row of lanes, one for each wall, so an edge is a few vector
// instructions. A wall that's out of reach makes no difference, so a row leaves out its last lanes
// where they're all the same.
import ./cycles { Cycles }
import ./graph { Node }
import ./places { Place, PlaceTable, each_place }
import ./state_graph { StateGraph }

pub type Scores { settled: PlaceTable<Int>, open: OpenScores }

// The narrowest lanes that hold every score.
type OpenScores = short(Rows<u16>) | medium(Rows<u32>) | long(Rows<Int>)

pub fn Scores.of(found: StateGraph, cycles: Cycles) -> Scores {
  var settled = PlaceTable.filled(found, found.open_count, found.graph.size(), 0)
  order = cycles.groups.order
  each_place(found, cycles, order.filter(node => not found.is_open(node)), place => {
    var best = 0
    place.each_next(found, cycles, (next, hop) => {
      best = max(best, hop.score + settled.at(next))
    })

    settled.at(place) = best
  })

  open_order = order.filter(node => found.is_open(node))
  open: OpenScores = if Rows<u16>.of(found, cycles, settled, open_order) is some(rows) {
    :short(rows)
  } else if Rows<u32>.of(found, cycles, settled, open_order) is some(rows) {
    :medium(rows)
  } else {
    :long(Rows<Int>.of(found, cycles, settled, open_order) else panic("a score fits in 45 bits"))
  }

  Scores { settled, open }
}

// The wall has to be one of the node's own.
pub fn Scores.from(self, place: Place, wall: Int) -> Int {
  if wall == 0 { return @settled.at(place) }
  match @open {
    :short(rows) => rows.score(place, wall)
    :medium(rows) => rows.score(place, wall)
    :long(rows) => rows.score(place, wall)
  }
}

// A lane that's too narrow for a score is left at its greatest value, and is then full.
trait Lane: Plain + Ordered {
  of_score(score: Int) -> Self
  score(self) -> Int
  plus(self, other: Self) -> Self
  is_full(self) -> Bool
}

u16 is Lane {
  fn of_score(score: Int) -> u16 { u16.of(score) else u16.max_value() }
  fn score(self) -> Int { self }
  fn plus(self, other: u16) -> u16 { @saturating_add(other) }
  fn is_full(self) -> Bool { self == u16.max_value() }
}

u32 is Lane {
  fn of_score(score: Int) -> u32 { u32.of(score) else u32.max_value() }
  fn score(self) -> Int { self }
  fn plus(self, other: u32) -> u32 { @saturating_add(other) }
  fn is_full(self) -> Bool { self == u32.max_value() }
}

Int is Lane {
  fn of_score(score: Int) -> Int { score }
  fn score(self) -> Int { self }
  fn plus(self, other: Int) -> Int { self + other }
  fn is_full(self) -> Bool { false }
}

const block_size = 32

// A row's last lane, and its wall. The lanes before it are for the walls below.
type RowEnd { lane: u32, wall: i16 }

inline fn RowEnd.lane_for(self, wall: Int) -> Int { @lane - max(@wall - wall, 0) }

// `lanes` goes on for a block past those that are `used`, so that a block can begin at any of them.
type Rows<T> { ends: PlaceTable<RowEnd>, lanes: List<T>, used: Int }

fn Rows.score<T: Lane>(self, place: Place, wall: Int) -> Int {
  @lanes[@ends.at(place).lane_for(wall)].score()
}

// Returns none if a score doesn't fit. `order` has the open nodes, in the order of their groups.
simd fn Rows.of<T: Lane>(
  found: StateGraph,
  cycles: Cycles,
  settled: PlaceTable<Int>,
  order: [Node],
) -> Rows<T>? {
  ends = PlaceTable.filled(found, 0, found.open_count, RowEnd { lane: 0, wall: 0 })
  var rows = Rows<T> { ends, lanes: [], used: 0 }
  if not cycles.has_spiral() {
    each_place(found, cycles, order, place => rows.add(found, cycles, settled, place))
  } else {
    for group in order.chunks_by(node => cycles.groups.of(node)) {
      if least_push(found, cycles, group) is some(push) {
        rows.add_spiral(found, cycles, settled, group, min(push, block_size))
      } else {
        each_place(found, cycles, group, place => rows.add(found, cycles, settled, place))
      }
    }
  }

  var is_full = false
  for lane in rows.lanes[..rows.used] { is_full |= lane.is_full() }
  if is_full { none } else { rows }
}

// All the places that this one leads to have to have their rows.
inline fn Rows.add<T: Lane>(
  edit self,
  found: StateGraph,
  cycles: Cycles,
  settled: PlaceTable<Int>,
  place: Place,
) {
  first = @used
  walls = found.runs[place.node].walls
  @add_corner_lanes(found, settled, place)
  var wall = Int(walls.open_part().low), last_wall = Int(walls.high)
  while wall <= last_wall {
    @make_room(block_size)
    (block, last_change) = @score_block(found, cycles, place, wall)
    last_wall = min(last_wall, last_change)
    @lanes[@used..@used + block_size].copy_from(block)
    @used += min(last_wall - wall + 1, block_size)
    wall += block_size
  }

  while @used - first > 1 and @lanes[@used - 1] == @lanes[@used - 2] { @used -= 1 }
  @ends.at(place) = RowEnd { lane: u32(@used - 1), wall: i16(walls.low + @used - 1 - first) }
}

// Begins a row with its walls of 0 and below.
inline fn Rows.add_corner_lanes<T: Lane>(
  edit self,
  found: StateGraph,
  settled: PlaceTable<Int>,
  place: Place,
) {
  walls = found.runs[place.node].walls
  count = max(min(Int(walls.high), 0) - walls.low + 1, 0)
  @make_room(count)
  for index, edit lane in @lanes[@used..@used + count] {
    lane = T.of_score(settled.at(Place {
      ..place,
      node: found.corner_of(place.node, walls.low + index),
    }))
  }

  @used += count
}

inline fn Rows.make_room<T: Lane>(edit self, count: Int) {
  if @used + count + block_size > @lanes.size {
    @lanes.grow_to(@used + count + 64 * block_size, T.of_score(0))
  }
}

// Returns the scores for the walls from `wall` on, and a wall beyond which they don't change.
inline fn Rows.score_block<T: Lane>(
  self,
  found: StateGraph,
  cycles: Cycles,
  place: Place,
  wall: Int,
) -> ([T; block_size], Int) {
  var best = [T.of_score(0); block_size], last_change = wall
  place.each_next(found, cycles, (next, hop) => {
    end = @ends.at(next)
    first = end.lane_for(wall - hop.push)
    block = @lanes[first..first + block_size]
    (stored, last) = (i16(end.lane - first), @lanes[end.lane])
    score = T.of_score(hop.score)
    for k in 0..block_size {
      lane = block[k]
      best[k] = max(best[k], (if i16(k) < stored { lane } else { last }).plus(score))
    }

    last_change = max(last_change, Int(end.wall) + hop.push)
  })

  (best, last_change)
}

// Returns the least that an edge within a group pushes, if any does.
fn least_push(found: StateGraph, cycles: Cycles, group: [Node]) -> Int? {
  var least: Int? = none
  for node in group {
    found.each_edge(node, (target, hop) => {
      if hop.push > 0 and cycles.groups.are_joined(node, target) {
        least = min(least else hop.push, Int(hop.push))
      }
    })
  }

  least
}

// A spiral's rows depend on their own lower walls, so they're filled together, `stride` walls at a
// time. No edge within the group may push by less than that, unless it doesn't push at all.
simd fn Rows.add_spiral<T: Lane>(
  edit self,
  found: StateGraph,
  cycles: Cycles,
  settled: PlaceTable<Int>,
  group: [Node],
  stride: Int,
) {
  var places = List<Place>()
  each_place(
    found,
    cycles,
    group.sorted_by(node => cycles.components().of(node)).reversed(),
    place => {
      places.push(place)
      walls = found.runs[place.node].walls
      @add_corner_lanes(found, settled, place)
      @make_room(walls.high)
      @used += walls.high
      @ends.at(place) = RowEnd { lane: u32(@used - 1), wall: walls.high }
    },
  )

  // A run of walls can only push into itself if it goes all the way down, so each includes 1.
  var wall = 1
  while places.size > 0 {
    for place in places {
      end = @ends.at(place)
      (first, count) = (end.lane_for(wall), min(end.wall - wall + 1, stride))
      block = @score_block(found, cycles, place, wall).0
      @lanes[first..first + count].copy_from(block[..count])
    }

    wall += stride
    places.retain(place => @ends.at(place).wall >= wall)
  }
}
