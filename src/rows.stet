// A number for each wall of some open nodes.
//
// A node's numbers are a row of lanes, one for each wall, so an edge is a few vector instructions.
// A wall that's out of reach makes no difference, so a row leaves out its last lanes where they're
// all the same.
import ./lanes { Lane, has_full_lane }
import ./walls { Walls }

// How many walls are worked out at once. In the narrowest lanes, they fill 64 bytes.
pub const block_walls = 32

// A row's last lane, and its wall. The lanes before it are for the walls below.
type RowEnd { lane: u32, wall: i16 }

inline fn RowEnd.lane_for(self, wall: Int) -> Int { @lane - max(@wall - wall, 0) }

pub type Rows<T> {
  ends: List<RowEnd>,
  blank: T,  // what a lane has until it's worked out

  // It goes on for a block past those that are used, so that a block can begin at any of them.
  lanes: List<T> = [],
  used: Size = 0,
}

pub fn Rows.new<T: Lane>(count: Int, blank: T) -> Rows<T> {
  Rows { ends: List.filled(count, RowEnd { lane: 0, wall: 0 }), blank }
}

pub inline fn Rows.at<T: Lane>(self, row: Int, wall: Int) -> T { @lanes[@ends[row].lane_for(wall)] }

// Returns a wall beyond which a row doesn't change.
pub inline fn Rows.last_change<T: Lane>(self, row: Int) -> Int { @ends[row].wall }

// Returns how many of the walls just above one have the same number as it, up to `most`.
pub inline fn Rows.count_alike<T: Lane>(self, row: Int, wall: Int, most: Int) -> Int {
  end = @ends[row]
  lanes = @lanes[end.lane_for(wall)..=end.lane_for(wall + most)]
  lanes[1..].find_where(lane => lane != lanes[0]) else most
}

pub fn Rows.has_full_lane<T: Lane>(self) -> Bool { has_full_lane(@lanes[..@used]) }

// Visits each place in a block, and a row's lane for that many walls above `wall`.
pub inline fn Rows.each_lane<T: Lane>(self, row: Int, wall: Int, visit: fn(Int, T)) {
  end = @ends[row]
  first = end.lane_for(wall)
  block = @lanes[first..first + block_walls]
  (stored, last) = (i16(end.lane - first), @lanes[end.lane])
  for k in 0..block_walls {
    lane = block[k]
    visit(k, if i16(k) < stored { lane } else { last })
  }
}

// `fill_corner` gets the lanes for the walls of 0 and below. `work_out` gets the other rows and a
// wall, and returns the block from that wall on, and a wall beyond which the lanes don't change.
pub inline fn Rows.add<T: Lane>(
  edit self,
  row: Int,
  walls: Walls,
  fill_corner: fn(edit [T]),
  work_out: fn(Rows<T>, Int) -> ([T; block_walls], Int),
) {
  first = @used
  if walls.low <= 0 {
    fill_corner(edit @add_blanks(min(Int(walls.high), 0) - walls.low + 1))
  }

  var wall = Int(walls.open_part().low), last_wall = Int(walls.high)
  while wall <= last_wall {
    @make_room(block_walls)
    (block, last_change) = work_out(self, wall)
    last_wall = min(last_wall, last_change)
    @lanes[@used..@used + block_walls].copy_from(block)
    @used += min(last_wall - wall + 1, block_walls)
    wall += block_walls
  }

  lanes = @lanes[first..@used]
  last = lanes[lanes.size - 1]
  @used = first + (lanes.find_last_where(lane => lane != last) else -1) + 2
  @ends[row] = RowEnd { lane: u32(@used - 1), wall: i16(walls.low + @used - 1 - first) }
}

// Adds a row with every lane, to be filled in through `lanes_from`. `fill_corner` gets them all.
pub inline fn Rows.add_whole<T: Lane>(
  edit self,
  row: Int,
  walls: Walls,
  fill_corner: fn(edit [T]),
) {
  fill_corner(edit @add_blanks(walls.size()))
  @ends[row] = RowEnd { lane: u32(@used - 1), wall: walls.high }
}

// Returns up to `count` of a whole row's lanes, from `wall` on.
pub inline fn Rows.lanes_from<T: Lane>(self, row: Int, wall: Int, count: Int) -> edit [T] {
  end = @ends[row]
  @lanes[end.lane_for(wall)..][..min(end.wall - wall + 1, count)]
}

inline fn Rows.add_blanks<T: Lane>(edit self, count: Int) -> edit [T] {
  @make_room(count)
  @used += count
  @lanes[@used - count..@used].fill(@blank)
  @lanes[@used - count..@used]
}

inline fn Rows.make_room<T: Lane>(edit self, count: Int) {
  if @used + count + block_walls > @lanes.size {
    @lanes.grow_to(@used + count + 64 * block_walls, @blank)
  }
}
