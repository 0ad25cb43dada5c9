// Finds the highest-scoring finite combos.
//
// The scores say how much can follow each place, so a best-first search goes straight to the best
// combos. It goes a step at a time, to give each input its frame.
import ./cycles { Cycles, LoopId }
import ./fighter { Fighter }
import ./links { Link }
import ./move_set { MoveId }
import ./places { is_inside_after }
import ./replay { Script }
import ./scores { Scores }
import ./state_graph { StateGraph }
import ./states { State, start_count }
import ./timings { Step }

pub data Combo { script: Script, score: Int }

// A state, which may be between nodes. For as long as it's inside the component where the last hit
// ended, it has that one's loop id.
type Spot { state: State, component: LoopId? }

type Guide {
  fighter: read Fighter,
  found: read StateGraph,
  cycles: read Cycles,
  scores: read Scores,
}

// Returns where a step leads, or none if it can't be taken or would complete a link of a loop.
fn Guide.follow(self, from: Spot, step: Step) -> Spot? {
  state = try from.state.after(@fighter, step.way)
  if step.way.hit() is not none {
    component = @component_of(state)
    if from.is_joined_to(state, component) { return none }
    return Spot { state, component }
  }

  stays_inside = (from.component else 0) != 0 and @found.links.from(state.timing).any(link => {
    state.after(@fighter, link.way) is some(next) and from.is_joined_to(next, @component_of(next))
  })

  Spot { state, component: if stays_inside { from.component } else { none } }
}

inline fn Guide.component_of(self, state: State) -> u32 { @cycles.loop_id(@found.node_of(state)) }

inline fn Spot.is_joined_to(self, state: State, component: u32) -> Bool {
  component != 0 and @component == component and @state.wall == state.wall
}

// Visits each link that a finite combo may take, where it leads, and the most that it can score.
inline fn Guide.each_link(self, from: Spot, visit: fn(Link, Spot, Int)) {
  for link in @found.links.from(from.state.timing) {
    state = from.state.after(@fighter, link.way) else continue
    node = @found.node_of(state)
    component = @cycles.loop_id(node)
    is_inside = is_inside_after(
      true,
      from.is_joined_to(state, component),
      link.way.hit() is not none,
    ) else continue
    rest = @scores.from(@found, node, is_inside, state.wall)
    next = Spot { state, component: if is_inside { component } else { none } }
    visit(link, next, @fighter.score_of(link.way.hit()) + rest)
  }
}

fn Guide.best_score(self, from: Spot) -> Int {
  var best = 0
  @each_link(from, (_, _, score) => { best = max(best, score) })
  best
}

// Returns the fewest inputs that get a spot's best score. It has its own stack, since a combo can
// be millions of hits long.
fn Guide.fewest_inputs(self, from: Spot, edit known: Map<Spot, Int>) -> Int {
  var pending: List<Spot> = [from]
  while pending.last() is some(spot) {
    if known.has(spot) {
      pending.pop()
      continue
    }

    (best, waiting) = (@best_score(spot), pending.size)
    var fewest = Int.max_value()
    @each_link(spot, (link, next, score) => {
      if score < best or best == 0 { return }
      if known.get(next) is some(rest) {
        fewest = min(fewest, link.inputs + rest)
      } else {
        pending.push(next)
      }
    })

    if pending.size == waiting {
      known[spot] = if best == 0 { 0 } else { fewest }
    }
  }

  known[from]
}

// A higher score is better, and then fewer inputs, which keeps out those that do nothing.
type Worth { score: Int, inputs: Int }

inline fn Worth.beats(self, other: Worth) -> Bool {
  @score > other.score or (@score == other.score and @inputs < other.inputs)
}

// Numbers each sequence of moves that hit, so that all of its timings count as one combo.
type Sequences {
  longer: Map<(Int, MoveId), Int> = Map(),

  // A sequence is spent once it's listed, or is known to be only the beginning of a better one.
  is_spent: List<Bool> = [false],
}

const empty_sequence = 0

fn Sequences.extend(edit self, sequence: Int, move: MoveId) -> Int {
  @is_spent[sequence] = true
  id = @longer.get_or_insert((sequence, move), @is_spent.size)
  if id == @is_spent.size { @is_spent.push(false) }
  id
}

// How a path got to its spot: by one of the steps from an earlier Visit, or as a start.
type Trail { before: Int, step_index: Int }
type Visit { state: State, trail: Trail? }

// `bound` is what the path will be worth if it goes on in the best way. Few paths score enough for
// its inputs to matter, so until `is_exact`, those leave out the inputs that are still to come.
type Path {
  spot: Spot,
  sequence: Int,
  worth: Worth,
  bound: Worth,
  is_exact: Bool = false,
  trail: Trail?,
  serial: Int,
}

// Of equal paths the newest goes first, so that one is finished before its many ties are begun.
fn goes_first(a: Path, b: Path) -> Bool {
  if a.bound == b.bound { a.serial > b.serial } else { a.bound.beats(b.bound) }
}

fn Guide.start_paths(self) -> List<Path> {
  var paths = List<Path>()
  for index in reverse 0..start_count(@fighter) {
    state = State.start(@fighter, index)
    score = @scores.from(@found, @found.node_of(state), true, state.wall)
    if score == 0 { continue }
    paths.push(Path {
      spot: Spot { state, component: none },
      sequence: empty_sequence,
      worth: Worth { score: 0, inputs: 0 },
      bound: Worth { score, inputs: 0 },
      trail: none,
      serial: paths.size,
    })
  }

  paths
}

// Returns up to `count` combos, best first. They differ in the moves that hit, each ends with a hit
// that scores, and none is the beginning of a better one.
pub fn best_combos(fighter: Fighter, found: StateGraph, cycles: Cycles, count: Int) -> List<Combo> {
  scores = Scores.of(fighter, found, cycles)
  guide = Guide { fighter, found, cycles, scores }
  starts = guide.start_paths()
  var serial = starts.size, paths = Heap.of(starts, goes_first)
  var combos = List<Combo>(), sequences = Sequences {}, visits = List<Visit>()
  var seen = Set<(Int, Spot)>(), known_inputs = Map<Spot, Int>()
  while combos.size < count and paths.pop(goes_first) is some(path) {
    if not path.is_exact {
      if seen.has((path.sequence, path.spot)) { continue }
      inputs = path.worth.inputs + guide.fewest_inputs(path.spot, edit known_inputs)
      paths.push(Path { ..path, bound: Worth { ..path.bound, inputs }, is_exact: true }, goes_first)
      continue
    }

    if not seen.add((path.sequence, path.spot)) { continue }
    visits.push(Visit { state: path.spot.state, trail: path.trail })
    if path.worth.score == path.bound.score {
      if not replace(edit sequences.is_spent[path.sequence], true) {
        combos.push(Combo { script: guide.last_script(visits), score: path.worth.score })
      }

      continue
    }

    // The wait is the last step, so going backward tries the earliest timing first.
    for step_index, step in reverse found.links.timings.steps_from(path.spot.state.timing) {
      spot = guide.follow(path.spot, step) else continue
      worth = Worth {
        score: path.worth.score + fighter.score_of(step.way.hit()),
        inputs: path.worth.inputs + Int(step.press is not none),
      }

      bound = Worth { ..worth, score: worth.score + guide.best_score(spot) }
      if bound.score == path.worth.score { continue }
      sequence = if step.way.hit() is some(move) {
        sequences.extend(path.sequence, move)
      } else {
        path.sequence
      }

      serial += 1
      trail = Trail { before: visits.size - 1, step_index }
      paths.push(Path { spot, sequence, worth, bound, trail, serial }, goes_first)
    }
  }

  combos
}

// Returns the inputs of the path that the last visit ends.
fn Guide.last_script(self, visits: [Visit]) -> Script {
  var steps = List<Step>(), at = visits.size - 1
  while visits[at].trail is some(trail) {
    at = trail.before
    steps.push(@found.links.timings.steps_from(visits[at].state.timing)[trail.step_index])
  }

  visits[at].state.script(@fighter, steps.reversed())
}
