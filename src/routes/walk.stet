// A breadth-first search of single states, a step at a time, that keeps to the marked ones.
import ../fighter { Fighter }
import ../routes { Route, Trip }
import ../state_graph { StateGraph }
import ../states { State }
import ../timings { Step }
import ./marks { Marks }
import ./pieces { Piece }

// How the search came to a state: by one of the steps from an earlier one, or as a source.
type Trail { before: Int, step_index: Int }
type Visit { state: State, trail: Trail? }

type Walk {
  fighter: read Fighter,
  graph: read StateGraph,
  trip: read Trip,
  marks: read Marks,
  visits: List<Visit> = [],

  // The visits from `level_start` on all take `level` inputs.
  level: Int = 0,
  level_start: Int = 0,

  // A state is on a shortest route at only one level, so this has just those tried for this one.
  seen: Set<State> = Set(),
}

pub fn follow_marks(fighter: Fighter, graph: StateGraph, trip: Trip, marks: Marks) -> Route {
  var walk = Walk { fighter, graph, trip, marks }
  walk.add_sources()
  for _ in 0..=marks.last_level() {
    if walk.add_waits() is some(goal) { return walk.trace_back(goal) }
    if walk.add_presses() is some(goal) { return walk.trace_back(goal) }
  }

  panic("the marks lead to a goal")
}

fn Walk.add_sources(edit self) {
  for source in @trip.sources {
    walls = @marks.useful_part(0, source, with_goals: false)
    for wall in Int(walls.low)..=Int(walls.high) {
      @visits.push(Visit { state: @graph.state_at(source.node, wall), trail: none })
    }
  }

  @seen = Set.of(@visits.map(visit => visit.state))
}

// Fills the level with all that waiting leads to. This and the next two stop at a goal, and return
// its visit.
fn Walk.add_waits(edit self) -> Visit? {
  var index = @level_start
  while index < @visits.size {
    if @add_steps(index, is_press: false) is some(goal) { return goal }
    index += 1
  }

  none
}

// Begins the next level, with all that a press leads to from this one.
fn Walk.add_presses(edit self) -> Visit? {
  previous_start = replace(edit @level_start, @visits.size)
  @level += 1
  @seen.clear()
  for index in previous_start..@level_start {
    if @add_steps(index, is_press: true) is some(goal) { return goal }
  }

  none
}

// Visits the marked states that one visit's presses, or else its waits, lead to.
inline fn Walk.add_steps(edit self, before: Int, is_press: Bool) -> Visit? {
  (state, is_last) = (@visits[before].state, @level == @marks.last_level())
  for step_index, step in @graph.links.timings.steps_from(state.timing) {
    if (step.press is not none) != is_press { continue }
    if step.press is some(move) and not @trip.moves.has(move) { continue }
    next = state.after(@fighter, step.way) else continue
    visit = Visit { state: next, trail: Trail { before, step_index } }
    is_hit = step.way.hit() is not none
    if is_last and is_hit and @trip.has_goal(Piece.of(@graph, next)) { return visit }
    if @seen.add(next) and @is_marked(next, is_hit) { @visits.push(visit) }
  }

  none
}

inline fn Walk.is_marked(self, state: State, is_hit: Bool) -> Bool {
  if not is_hit {
    return @marks.leads_on(@fighter, @graph, @trip, @level, state)
  }

  not @marks.useful_part(@level, Piece.of(@graph, state), with_goals: false).is_empty()
}

fn Walk.trace_back(self, last: Visit) -> Route {
  var steps = List<Step>(), visit = last
  while visit.trail is some(trail) {
    visit = @visits[trail.before]
    steps.push(@graph.links.timings.steps_from(visit.state.timing)[trail.step_index])
  }

  Route { source: visit.state, steps: steps.reversed(), end: last.state }
}
