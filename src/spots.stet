// The states that the search for combos looks at, which may be between the graph's nodes. Many
// paths come to each, so it's numbered, and what can follow it is worked out once.
import ./cycles { Cycles, LoopId }
import ./fighter { Fighter }
import ./packed { Packed }
import ./places { is_inside_after }
import ./scores { Scores }
import ./state_graph { StateGraph }
import ./state_table { StateTable }
import ./states { State }
import ./timings { Step }

pub type SpotId = u32

// For as long as it's inside the component where the last hit ended, it has that one's loop id.
type Spot { state: State, component: LoopId? }

inline fn Spot.key(self) -> Packed {
  Packed {
    attacker: (u64(@state.timing) << 32) | (u64(@state.energy) << 16) | u64(@state.distance),
    defender: (u64(@state.wall) << 1) | u64(Int(@component is not none)),
  }
}

inline fn Spot.is_joined_to(self, state: State, component: LoopId) -> Bool {
  component != 0 and @component == component and @state.wall == state.wall
}

// A step after which something can be scored, and the points for its own hit.
pub data Exit { target: SpotId, step_index: u16, score: u16, is_press: Bool }

const unknown = -1

// `score` is the most that can follow, and `inputs` the fewest that get it.
type Entry { spot: Spot, score: Int, inputs: Int, first_exit: Int = unknown, exit_count: u16 = 0 }

// What the scores are worked out from.
pub data Guide {
  fighter: read Fighter,
  found: read StateGraph,
  cycles: read Cycles,
  scores: read Scores,
}

pub type Spots {
  ids: StateTable = StateTable.new(),
  entries: List<Entry> = [],
  exits: List<Exit> = [],
}

pub fn Spots.new() -> Spots { Spots {} }

pub fn Spots.add_start(edit self, guide: Guide, state: State) -> SpotId {
  @add(Spot { state, component: none }, guide.score_after_hit(state))
}

pub fn Spots.state(self, id: SpotId) -> State { @entries[id].spot.state }

// Returns the most that a finite combo can still score.
pub inline fn Spots.score(self, id: SpotId) -> Int { @entries[id].score }

// Returns the fewest inputs that get that score, if they've been worked out.
pub inline fn Spots.known_inputs(self, id: SpotId) -> Int? {
  if @entries[id].inputs == unknown { none } else { @entries[id].inputs }
}

// They're in the order of their steps. The spot's inputs have to be known, and its score above 0.
pub inline fn Spots.exits_from(self, id: SpotId) -> [Exit] {
  @exits[@entries[id].first_exit..][..@entries[id].exit_count]
}

// It has its own stack, since a combo can be millions of hits long.
pub fn Spots.work_out_inputs(edit self, guide: Guide, from: SpotId) {
  var pending: List<SpotId> = [from]
  while pending.last() is some(id) {
    if @known_inputs(id) is not none {
      pending.pop()
      continue
    }

    if @entries[id].first_exit == unknown { @add_exits(guide, id) }
    var fewest = Int.max_value(), waiting = pending.size
    for exit in @exits_from(id) {
      if exit.score + @score(exit.target) < @score(id) { continue }
      if @known_inputs(exit.target) is some(rest) {
        fewest = min(fewest, Int(exit.is_press) + rest)
      } else {
        pending.push(exit.target)
      }
    }

    if pending.size == waiting { @entries[id].inputs = fewest }
  }
}

fn Spots.add_exits(edit self, guide: Guide, id: SpotId) {
  (from, first_exit) = (@entries[id].spot, @exits.size)
  for step_index, step in guide.found.links.timings.steps_from(from.state.timing) {
    state = from.state.after(guide.fighter, step.way) else continue
    target = (if step.way.hit() is none {
      @add_between(guide, from, state)
    } else {
      @add_hit(guide, from, state)
    }) else continue

    score = guide.fighter.score_of(step.way.hit())
    if score + @score(target) == 0 { continue }
    @exits.push(Exit {
      target,
      step_index: u16(step_index),
      score: u16(score),
      is_press: step.press is not none,
    })
  }

  @entries[id].first_exit = first_exit
  @entries[id].exit_count = u16(@exits.size - first_exit)
}

// Returns none if the hit would complete a link of a loop.
inline fn Spots.add_hit(edit self, guide: Guide, from: Spot, state: State) -> SpotId? {
  node = guide.found.node_of(state)
  component = guide.cycles.loop_id(node)
  if from.is_joined_to(state, component) { return none }
  @add(Spot { state, component }, guide.scores.from(guide.found, node, true, state.wall))
}

// Returns none if nothing can hit after the state.
inline fn Spots.add_between(edit self, guide: Guide, from: Spot, state: State) -> SpotId? {
  links = guide.found.links.from(state.timing)
  if links.is_empty() { return none }
  stays_inside = (from.component else 0) != 0 and links.any(link => {
    state.after(guide.fighter, link.way) is some(next)
      and from.is_joined_to(next, guide.cycles.loop_id(guide.found.node_of(next)))
  })

  spot = Spot { state, component: if stays_inside { from.component } else { none } }
  id = @ids.number_of(spot.key())
  if id == @entries.size { @push(spot, guide.score_by_links(spot)) }
  id
}

inline fn Spots.add(edit self, spot: Spot, score: Int) -> SpotId {
  id = @ids.number_of(spot.key())
  if id == @entries.size { @push(spot, score) }
  id
}

inline fn Spots.push(edit self, spot: Spot, score: Int) {
  @entries.push(Entry { spot, score, inputs: if score == 0 { 0 } else { unknown } })
}

// It also gives a start's score.
pub inline fn Guide.score_after_hit(self, state: State) -> Int {
  @scores.from(@found, @found.node_of(state), true, state.wall)
}

fn Guide.score_by_links(self, from: Spot) -> Int {
  var best = 0
  for link in @found.links.from(from.state.timing) {
    if link.way.cost > from.state.energy { break }
    state = from.state.after(@fighter, link.way) else continue
    node = @found.node_of(state)
    is_on_cycle = from.is_joined_to(state, @cycles.loop_id(node))
    is_inside = is_inside_after(true, is_on_cycle, link.way.hit() is not none) else continue
    best = max(
      best,
      @fighter.score_of(link.way.hit()) + @scores.from(@found, node, is_inside, state.wall),
    )
  }

  best
}
