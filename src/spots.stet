// The states that the search for combos looks at, which may be between the graph's nodes. Many
// paths come to each, so it's numbered, and what can follow it is worked out once.
import ./cycles { Cycles, LoopId }
import ./fighter { Fighter }
import ./packed { Packed }
import ./places { is_inside_after }
import ./scores { Scores }
import ./state_graph { StateGraph }
import ./state_table { StateTable }
import ./states { State }
import ./timings { Step }

pub type SpotId = u32

// For as long as it's inside the component where the last hit ended, it has that one's loop id.
type Spot { state: State, component: LoopId? }

inline fn Spot.pack(self) -> Packed {
  component = if @component is some(id) { u64(id) + 1 } else { 0 }
  Packed {
    attacker: (u64(@state.timing) << 32) | (u64(@state.energy) << 16) | u64(@state.distance),
    defender: (component << 16) | u64(@state.wall),
  }
}

inline fn Spot.unpack(words: Packed) -> Spot {
  state = State {
    timing: u32(words.attacker >> 32),
    energy: u16((words.attacker >> 16) & 0xffff),
    distance: u16(words.attacker & 0xffff),
    wall: u16(words.defender & 0xffff),
  }

  component = words.defender >> 16
  Spot { state, component: if component == 0 { none } else { u32(component - 1) } }
}

test "any spot can be packed and unpacked" (spot: Spot) { expect Spot.unpack(spot.pack()) == spot }

inline fn Spot.is_joined_to(self, state: State, component: LoopId) -> Bool {
  component != 0 and @component == component and @state.wall == state.wall
}

// A step after which something can be scored, and its own points and inputs.
pub data Exit { target: SpotId, step_index: u16, score: u16, inputs: u8, is_hit: Bool }

const unknown = u32.max_value()

// `score` is the most that can follow, and `inputs` the fewest that get it.
type Entry { score: Int, first_exit: Int = 0, inputs: u32, exit_count: u16 = 0 }

// What the scores are worked out from.
pub data Guide {
  fighter: read Fighter,
  found: read StateGraph,
  cycles: read Cycles,
  scores: read Scores,
}

pub type Spots {
  ids: StateTable = StateTable.new(),
  entries: List<Entry> = [],
  exits: List<Exit> = [],
  pending: List<SpotId> = [],
}

pub fn Spots.new() -> Spots { Spots {} }

pub fn Spots.add_start(edit self, guide: Guide, state: State) -> SpotId {
  @number_of(Spot { state, component: none }, () => guide.start_score(state))
}

// Returns the most that a finite combo can still score.
pub inline fn Spots.score(self, id: SpotId) -> Int { @entries[id].score }

// Returns the fewest inputs that get that score, if they've been worked out.
pub inline fn Spots.known_inputs(self, id: SpotId) -> u32? {
  if @entries[id].inputs == unknown { none } else { @entries[id].inputs }
}

// They're in the order of their steps. There are none until the spot's inputs are worked out.
pub inline fn Spots.exits_from(self, id: SpotId) -> [Exit] {
  @exits[@entries[id].first_exit..][..@entries[id].exit_count]
}

pub inline fn Spots.step_of(self, guide: Guide, id: SpotId, exit: Exit) -> Step {
  guide.found.links.timings.steps_from(Spot.unpack(@ids.states[id]).state.timing)[exit.step_index]
}

// It has its own stack, since a combo can be millions of hits long.
pub fn Spots.work_out_inputs(edit self, guide: Guide, from: SpotId) -> u32 {
  @pending.push(from)
  while @pending.pop() is some(id) {
    if @known_inputs(id) is not none { continue }
    if @entries[id].exit_count == 0 { @add_exits(guide, id) }
    (entry, waiting) = (@entries[id], @pending.size)
    var fewest = unknown
    for exit in @exits[entry.first_exit..][..entry.exit_count] {
      rest = @entries[exit.target]
      if exit.score + rest.score < entry.score { continue }
      if rest.inputs != unknown {
        fewest = min(fewest, rest.inputs + exit.inputs)
      } else {
        if @pending.size == waiting { @pending.push(id) }
        @pending.push(exit.target)
      }
    }

    if @pending.size == waiting { @entries[id].inputs = fewest }
  }

  @known_inputs(from) else panic("some exit gets a spot's score")
}

fn Spots.add_exits(edit self, guide: Guide, id: SpotId) {
  (from, first_exit) = (Spot.unpack(@ids.states[id]), @exits.size)
  for step_index, step in guide.found.links.timings.steps_from(from.state.timing) {
    state = from.state.after(guide.fighter, step.way) else continue
    is_hit = step.way.hit() is not none
    added = if is_hit { @add_hit(guide, from, state) } else { @add_between(guide, from, state) }
    target = added else continue
    score = step.way.score
    if score == 0 and @score(target) == 0 { continue }
    inputs = u8(Int(step.press is not none))
    @exits.push(Exit { target, step_index: u16(step_index), score, inputs, is_hit })
  }

  @entries[id].first_exit = first_exit
  @entries[id].exit_count = u16(@exits.size - first_exit)
}

// Returns none if the hit would complete a link of a loop.
inline fn Spots.add_hit(edit self, guide: Guide, from: Spot, state: State) -> SpotId? {
  node = guide.found.node_of(state)
  component = guide.cycles.loop_id(node)
  if from.is_joined_to(state, component) { return none }
  @number_of(
    Spot { state, component },
    () => guide.scores.from(guide.found, node, true, state.wall),
  )
}

// Returns none if nothing can hit after the state.
inline fn Spots.add_between(edit self, guide: Guide, from: Spot, state: State) -> SpotId? {
  if guide.found.links.from(state.timing).is_empty() { return none }
  spot = Spot {
    state,
    component: if guide.stays_inside(from, state) { from.component } else { none },
  }

  @number_of(spot, () => guide.score_by_links(spot))
}

inline fn Spots.number_of(edit self, spot: Spot, find_score: fn() -> Int) -> SpotId {
  id = @ids.number_of(spot.pack())
  if id == @entries.size {
    score = find_score()
    @entries.push(Entry { score, inputs: if score == 0 { 0 } else { unknown } })
  }

  id
}

pub fn Guide.start_score(self, state: State) -> Int {
  @scores.from(@found, @found.node_of(state), true, state.wall)
}

// Says whether a state that follows a spot without a hit can get back to its component.
inline fn Guide.stays_inside(self, from: Spot, state: State) -> Bool {
  if (from.component else 0) == 0 { return false }
  @found.links.from(state.timing).any(link => {
    state.after(@fighter, link.way) is some(next)
      and from.is_joined_to(next, @cycles.loop_id(@found.node_of(next)))
  })
}

fn Guide.score_by_links(self, from: Spot) -> Int {
  var best = 0
  for link in @found.links.from(from.state.timing) {
    if link.way.cost > from.state.energy { break }
    state = from.state.after(@fighter, link.way) else continue
    node = @found.node_of(state)
    is_on_cycle = from.is_joined_to(state, @cycles.loop_id(node))
    is_inside = is_inside_after(true, is_on_cycle, link.way.hit() is not none) else continue
    best = max(best, link.way.score + @scores.from(@found, node, is_inside, state.wall))
  }

  best
}
