// The states that the search for combos looks at, which may be between the graph's nodes. Many
// paths come to each, so it's numbered, and what can follow it is worked out once.
//
// A spot stands for a range of walls that all have the same score. Two spots may share some.
import ../cycles { Cycles, LoopId, no_loop }
import ../fighter { Fighter, Length }
import ../key_table { KeyTable, TwoWords }
import ../move_set { MoveId }
import ../places { is_inside_after }
import ../scores { Scores }
import ./sequences { SequenceId }
import ../state_graph { NodeId, StateGraph }
import ../states { State }
import ./taken { OpenKey }
import ../timings { Step, decode_hit }
import ../walls { Walls }

pub type SpotId = u32

// For as long as it's inside the loop where the last hit ended, it has that one's id, which is
// `no_loop` just after a hit that ended in none. The state has the lowest of its walls. One in the
// corner has no more.
type Spot { state: State, more_walls: Length, loop_id: LoopId? }

inline fn Spot.walls(self) -> Walls { Walls.of(@state.wall, @state.wall + @more_walls) }

// `state` has all of a state but its wall.
type PackedSpot { state: u64, rest: u64 }

PackedSpot is TwoWords {
  fn words(self) -> (u64, u64) { (@state, @rest) }
}

inline fn Spot.pack(self) -> PackedSpot {
  loop_id = if @loop_id is some(id) { u64(id) + 1 } else { 0 }
  PackedSpot {
    state: (u64(@state.timing) << 32) | (u64(@state.energy) << 16) | u64(@state.distance),
    rest: (loop_id << 30) | (u64(@more_walls) << 16) | u64(@state.wall),
  }
}

inline fn Spot.unpack(packed: PackedSpot) -> Spot {
  state = State {
    timing: u32(packed.state >> 32),
    energy: u16((packed.state >> 16) & 0xffff),
    distance: u16(packed.state & 0xffff),
    wall: u16(packed.rest & 0xffff),
  }

  (loop_id, more_walls) = (packed.rest >> 30, Int((packed.rest >> 16) & 0x3fff))
  Spot { state, more_walls, loop_id: if loop_id == 0 { none } else { u32(loop_id - 1) } }
}

test "any spot can be packed and unpacked" (spot: Spot) { expect Spot.unpack(spot.pack()) == spot }

// Says whether a later state is in the loop that the spot is inside. The node has to be the
// state's.
inline fn Spot.shares_loop(self, cycles: Cycles, state: State, node: NodeId) -> Bool {
  @loop_id is some(id) and @state.wall == state.wall and cycles.is_in_loop(node, id)
}

// Where an exit leads. Most hits score less than their spot's best, and few of those are ever
// taken. Until one is, no spot is made for it, and it has only an index in `deferred_scores`.
pub type Target = spot(SpotId) | deferred(u32)

// Exits take much of the memory, so each keeps its target in one number.
inline fn Target.code(self) -> i32 {
  match self {
    :spot(id) => i32(id)
    :deferred(index) => -1 - i32(index)
  }
}

// A step after which something can be scored, and its own points and inputs. It's for some of a
// spot's `walls`, and takes `push` from each to give the target's.
pub data Exit {
  target_code: i32,
  walls: Walls,
  push: u16,
  step_index: u16,
  score: u16,
  inputs: u8,
  hit_code: u8,
}

pub inline fn Exit.target(self) -> Target {
  if @target_code >= 0 { :spot(u32(@target_code)) } else { :deferred(u32(-1 - @target_code)) }
}

pub inline fn Exit.hit(self) -> MoveId? { decode_hit(@hit_code) }

// A spot's inputs may not be known yet, or may depend on the wall.
const unknown = u32.max_value()
const uneven = unknown - 1

// `score` is the most that can follow, and `inputs` the fewest that get it.
type Entry { score: Int, first_exit: Int = 0, inputs: u32, exit_count: u32 = 0 }

// What the scores are worked out from.
pub data Guide {
  fighter: read Fighter,
  graph: read StateGraph,
  cycles: read Cycles,
  scores: read Scores,
}

pub type Spots {
  ids: KeyTable<PackedSpot> = KeyTable.new(),
  entries: List<Entry> = [],
  exits: List<Exit> = [],
  pending: List<SpotId> = [],

  // The scores that can follow the deferred targets, and the index of each.
  deferred_scores: List<Int> = [],
  deferred_indexes: Map<Int, u32> = Map(),

  // The inputs for each of a spot's walls. The last are also for any walls beyond.
  uneven_inputs: Map<SpotId, List<u32>> = Map(),
}

pub fn Spots.new() -> Spots { Spots {} }

pub fn Spots.add_start(edit self, guide: Guide, state: State) -> SpotId {
  (score, more_walls) = guide.start_score(state)
  @number_of(Spot { state, more_walls, loop_id: none }, () => score)
}

pub inline fn Spots.open_key(self, id: SpotId, sequence: SequenceId) -> OpenKey {
  packed = @ids.keys[id]
  OpenKey { state: packed.state, sequence, is_outside: Spot.unpack(packed).loop_id is none }
}

// Returns the most that a finite combo can still score.
pub inline fn Spots.score(self, id: SpotId) -> Int { @entries[id].score }

pub inline fn Spots.score_from(self, target: Target) -> Int {
  match target {
    :spot(id) => @score(id)
    :deferred(index) => @deferred_scores[index]
  }
}

pub inline fn Spots.knows_inputs(self, id: SpotId) -> Bool { @entries[id].inputs != unknown }

// Visits each range of some of a spot's walls that takes the same inputs to get that score, and how
// few those are. They have to be known.
pub inline fn Spots.each_inputs(self, id: SpotId, walls: Walls, visit: fn(Walls, u32)) {
  var wall = Int(walls.low)
  while wall <= walls.high {
    (inputs, last) = if @entries[id].inputs == uneven {
      @uneven_range(id, wall, walls.high)
    } else {
      (@entries[id].inputs, Int(walls.high))
    }

    visit(Walls.of(wall, last), inputs)
    wall = last + 1
  }
}

// Returns the inputs at a wall, and the last wall up to `high` that goes on with the same.
fn Spots.uneven_range(self, id: SpotId, wall: Int, high: Int) -> (u32, Int) {
  row = @uneven_inputs[id]
  rest = row[min(wall - @spot(id).state.wall, row.size - 1)..].first_items(high - wall + 1)
  change = rest.find_where(inputs => inputs != rest[0]) else return (rest[0], high)
  (rest[0], wall + change - 1)
}

inline fn Spots.spot(self, id: SpotId) -> Spot { Spot.unpack(@ids.keys[id]) }

// They're in the order of their steps, and then of their walls. There are none until the spot's
// inputs are worked out.
pub inline fn Spots.exits_from(self, id: SpotId) -> [Exit] {
  @exits[@entries[id].first_exit..][..@entries[id].exit_count]
}

pub inline fn Spots.step_of(self, guide: Guide, id: SpotId, exit: Exit) -> Step {
  guide.graph.links.timings.steps_from(@spot(id).state.timing)[exit.step_index]
}

// It has its own stack, since a combo can be millions of hits long.
pub fn Spots.work_out_inputs(edit self, guide: Guide, from: SpotId) {
  @pending.push(from)
  while @pending.pop() is some(id) {
    if @knows_inputs(id) { continue }
    if @entries[id].exit_count == 0 { @add_exits(guide, id) }
    (entry, waiting, walls) = (@entries[id], @pending.size, @spot(id).walls())
    var fewest = unknown, is_even = true
    for exit in @exits[entry.first_exit..][..entry.exit_count] {
      :spot(target) = exit.target() else continue
      rest = @entries[target]
      if exit.score + rest.score < entry.score { continue }
      if rest.inputs == unknown {
        if @pending.size == waiting { @pending.push(id) }
        @pending.push(target)
      } else if rest.inputs == uneven or exit.walls != walls {
        is_even = false
      } else {
        fewest = min(fewest, rest.inputs + exit.inputs)
      }
    }

    if @pending.size > waiting { continue }
    @entries[id].inputs = if is_even { fewest } else { @work_out_each_wall(id) }
    if not @knows_inputs(id) { panic("some exit gets a spot's score") }
  }
}

// The inputs after the best exits have to be known.
fn Spots.work_out_each_wall(edit self, id: SpotId) -> u32 {
  walls = @spot(id).walls()
  var row: List<u32> = [unknown]
  for exit in @exits_from(id) {
    :spot(target) = exit.target() else continue
    if exit.score + @score(target) < @score(id) { continue }
    @each_inputs(target, exit.walls.plus(-Int(exit.push)), (range, inputs) => {
      first = Int(range.low) + exit.push - walls.low
      end = first + range.size()
      row.grow_to(1 + if end < walls.size() { end } else { first }, row[row.size - 1])
      for edit fewest in row[first..min(end, row.size)] {
        fewest = min(fewest, inputs + exit.inputs)
      }
    })
  }

  last = row[row.size - 1]
  row.truncate(2 + (row.find_last_where(inputs => inputs != last) else return last))
  @uneven_inputs[id] = row
  uneven
}

fn Spots.add_exits(edit self, guide: Guide, id: SpotId) {
  (from, first_exit) = (@spot(id), @exits.size)
  high = from.state.wall + from.more_walls
  steps = guide.graph.links.timings.steps_from(from.state.timing)
  best = @score(id)
  for step in steps { @prefetch_target(guide, from, step) }
  for step_index, step in steps {
    (is_hit, score) = (step.way.hit() is not none, step.way.score)
    var before = copy from
    while before.state.wall <= high {
      state = before.state.after(guide.fighter, step.way) else break
      most = if state.wall == 0 { 0 } else { high - before.state.wall }
      (added, more_walls) = if is_hit {
        @add_hit(guide, before, state, most, best - score)
      } else {
        @add_between(guide, before, state, most)
      }

      wall = before.state.wall
      if added is some(target) and (score > 0 or @score_from(target) > 0) {
        @exits.push(Exit {
          target_code: target.code(),
          walls: Walls.of(wall, wall + more_walls),
          push: wall - state.wall,
          step_index: u16(step_index),
          score,
          inputs: u8(Int(step.press is not none)),
          hit_code: step.way.hit_code,
        })
      }

      before.state.wall = u16(wall + more_walls + 1)
    }
  }

  @entries[id].first_exit = first_exit
  @entries[id].exit_count = u32(@exits.size - first_exit)
}

// Much of the time goes on waiting for the table, so this asks early for a step's likeliest target.
inline fn Spots.prefetch_target(self, guide: Guide, from: Spot, step: Step) {
  if step.way.hit() is not none { return }
  state = from.state.after(guide.fighter, step.way) else return
  @ids.prefetch(Spot { ..from, state, loop_id: none }.pack())
}

// This and `add_between` return a state's target, and how many more walls it has, up to `most`.
// There's none if the hit would complete a link of a loop. It's deferred if less than `best` can
// follow.
inline fn Spots.add_hit(
  edit self,
  guide: Guide,
  from: Spot,
  state: State,
  most: Int,
  best: Int,
) -> (Target?, Int) {
  node = guide.graph.node_of(state)
  if from.shares_loop(guide.cycles, state, node) { return (none, most) }
  more_walls = if most == 0 { 0 } else { guide.walls_to_share(node, state.wall, most) }
  score = guide.scores.from(guide.graph, node, true, state.wall)
  if score < best { return (@defer(score), more_walls) }
  spot = Spot { state, more_walls, loop_id: guide.cycles.loop_id(node) }
  (:spot(@number_of(spot, () => score)), more_walls)
}

// There's none if nothing can hit after the state.
inline fn Spots.add_between(
  edit self,
  guide: Guide,
  from: Spot,
  state: State,
  most: Int,
) -> (Target?, Int) {
  if guide.graph.links.from(state.timing).is_empty() { return (none, most) }
  spot = Spot {
    state,
    more_walls: most,
    loop_id: if guide.stays_inside(from, state) { from.loop_id } else { none },
  }

  if most == 0 {
    return (:spot(@number_of(spot, () => guide.score_by_links(spot).0)), 0)
  }

  if @ids.find(spot.pack()) is some(id) { return (:spot(id), most) }
  (score, more_walls) = guide.score_alike(spot)
  (:spot(@number_of(Spot { ..spot, more_walls }, () => score)), more_walls)
}

inline fn Spots.number_of(edit self, spot: Spot, find_score: fn() -> Int) -> SpotId {
  id = @ids.number_of(spot.pack())
  if id == @entries.size {
    score = find_score()
    @entries.push(Entry { score, inputs: if score == 0 { 0 } else { unknown } })
  }

  id
}

inline fn Spots.defer(edit self, score: Int) -> Target {
  index = @deferred_indexes.get_or_insert(score, u32(@deferred_scores.size))
  if index == @deferred_scores.size { @deferred_scores.push(score) }
  :deferred(index)
}

// Returns one of a spot's exits, and the spot that it leads to, which is made if it was deferred.
pub inline fn Spots.take_exit(edit self, guide: Guide, id: SpotId, index: Int) -> (Exit, SpotId) {
  at = @entries[id].first_exit + index
  exit = @exits[at]
  if exit.target() is :spot(known) { return (exit, known) }

  before = State { ..@spot(id).state, wall: u16(exit.walls.low) }
  state = before.after(guide.fighter, @step_of(guide, id, exit).way) else panic("it was an exit")
  loop_id = guide.cycles.loop_id(guide.graph.node_of(state))
  score = @score_from(exit.target())
  made = @number_of(Spot { state, more_walls: exit.walls.size() - 1, loop_id }, () => score)
  @exits[at].target_code = Target.spot(made).code()
  (@exits[at], made)
}

// Returns a start's score, and how many of the starts at the next walls have the same.
pub fn Guide.start_score(self, state: State) -> (Int, Int) {
  node = @graph.node_of(state)
  most = @graph.own_walls(node).high - Int(state.wall)
  (@scores.from(@graph, node, true, state.wall), @scores.count_alike(node, true, state.wall, most))
}

// Returns how many more walls a spot after a hit should have, up to `most`. Each lap of a spiral
// comes back with another range, so there they'd overlap too much to save anything.
fn Guide.walls_to_share(self, node: NodeId, wall: Int, most: Int) -> Int {
  goes_on = @scores.from(@graph, node, true, wall) > 0
  if goes_on and @graph.open_cycles.is_on_spiral(node) { return 0 }
  @scores.count_alike(node, true, wall, most)
}

// Says whether a state that follows a spot without a hit can get back into its loop.
inline fn Guide.stays_inside(self, from: Spot, state: State) -> Bool {
  if (from.loop_id else no_loop) == no_loop { return false }
  @graph.links.from(state.timing).any(link => {
    state.after(@fighter, link.way) is some(next)
      and from.shares_loop(@cycles, next, @graph.node_of(next))
  })
}

// Returns the score at a spot's lowest wall, and how many of the next have the same.
fn Guide.score_alike(self, from: Spot) -> (Int, Int) {
  (score, sure) = @score_by_links(from)
  var alike = sure
  while alike < from.more_walls {
    state = State { ..from.state, wall: u16(from.state.wall + alike + 1) }
    (next, more) = @score_by_links(Spot { ..from, state, more_walls: from.more_walls - alike - 1 })
    if next != score { break }
    alike += 1 + more
  }

  (score, alike)
}

// Returns the score at a spot's lowest wall, and how many of the next have the same by every link.
inline fn Guide.score_by_links(self, from: Spot) -> (Int, Int) {
  var best = 0, alike: Int = from.more_walls
  for link in @graph.links.from(from.state.timing) {
    if link.way.cost > from.state.energy { break }
    state = from.state.after(@fighter, link.way) else continue
    node = @graph.node_of(state)
    stays_in_loop = from.shares_loop(@cycles, state, node)
    is_inside = is_inside_after(true, stays_in_loop, link.way.hit() is not none) else continue
    best = max(best, link.way.score + @scores.from(@graph, node, is_inside, state.wall))
    alike = if state.wall == 0 {
      0
    } else {
      @scores.count_alike(node, is_inside, state.wall, alike)
    }
  }

  (best, alike)
}
