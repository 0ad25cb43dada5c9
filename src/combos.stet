// Finds the highest-scoring finite combos.
//
// The scores say how much can follow each place, so a best-first search goes straight to the best
// combos. It goes a step at a time, to give each input its frame.
import ./cycles { Cycles }
import ./fighter { Fighter }
import ./move_set { MoveId }
import ./packed { Packed }
import ./replay { Script }
import ./scores { Scores }
import ./spots { Guide, SpotId, Spots }
import ./state_graph { StateGraph }
import ./state_table { StateTable }
import ./states { State, start_count }
import ./timings { Step }

pub data Combo { script: Script, score: Int }

// Numbers each sequence of moves that hit, so that all of its timings count as one combo.
type Sequences {
  longer: Map<(Int, MoveId), Int> = Map(),

  // A sequence is spent once it's listed, or is known to be only the beginning of a better one.
  is_spent: List<Bool> = [false],
}

const empty_sequence = 0

fn Sequences.extend(edit self, sequence: Int, move: MoveId) -> Int {
  @is_spent[sequence] = true
  id = @longer.get_or_insert((sequence, move), @is_spent.size)
  if id == @is_spent.size { @is_spent.push(false) }
  id
}

// A way to a spot, which is a start or goes on from an earlier path by one of its steps.
type Path { spot: SpotId, sequence: Int, inputs: Int, before: Int?, step_index: u16 }

// What a path will be worth if it goes on in the best way. Few paths score enough for their inputs
// to matter, so until `is_exact`, those leave out the inputs that are still to come.
type Bound { score: Int, inputs: Int, path: Int, is_exact: Bool }

// A higher score is better, and then fewer inputs, which keeps out those that do nothing. Of equal
// paths the newest goes first, so that one is finished before its many ties are begun.
inline fn goes_first(a: Bound, b: Bound) -> Bool {
  if a.score != b.score { return a.score > b.score }
  if a.inputs != b.inputs { a.inputs < b.inputs } else { a.path > b.path }
}

type Search {
  spots: Spots = Spots.new(),
  sequences: Sequences = Sequences {},
  paths: List<Path> = [],
  seen: StateTable = StateTable.new(),  // the sequence and the spot of each path that was taken

  // The paths that are as good as the last that was taken go first, and needn't be in the heap.
  ties: List<Bound> = [],
  others: Heap<Bound> = Heap(),
}

// Returns up to `count` combos, best first. They differ in the moves that hit, each ends with a hit
// that scores, and none is the beginning of a better one.
pub fn best_combos(fighter: Fighter, found: StateGraph, cycles: Cycles, count: Int) -> List<Combo> {
  scores = Scores.of(fighter, found, cycles)
  guide = Guide { fighter, found, cycles, scores }
  var search = Search {}, combos = List<Combo>()
  search.add_starts(guide)
  while combos.size < count and search.take_best(guide) is some(bound) {
    path = search.paths[bound.path]
    if search.spots.score(path.spot) > 0 {
      search.extend(guide, bound)
    } else if not replace(edit search.sequences.is_spent[path.sequence], true) {
      combos.push(Combo { script: search.script(guide, path), score: bound.score })
    }
  }

  combos
}

fn Search.add_starts(edit self, guide: Guide) {
  var bounds = List<Bound>()
  for index in reverse 0..start_count(guide.fighter) {
    spot = @spots.add_start(guide, State.start(guide.fighter, index))
    if @spots.score(spot) == 0 { continue }
    bounds.push(Bound { score: @spots.score(spot), inputs: 0, path: @paths.size, is_exact: false })
    @paths.push(Path { spot, sequence: empty_sequence, inputs: 0, before: none, step_index: 0 })
  }

  @others = Heap.of(bounds, goes_first)
}

// Passes over a path if another has come to its spot by the same hits.
inline fn Search.take_best(edit self, guide: Guide) -> Bound? {
  while (@ties.pop() else @others.pop(goes_first)) is some(bound) {
    path = @paths[bound.path]
    if not bound.is_exact {
      @spots.work_out_inputs(guide, path.spot)
      @others.push(@bound_of(bound.path, bound.score), goes_first)
      continue
    }

    seen_count = @seen.states.size
    if @seen.number_of(Packed { attacker: u64(path.sequence), defender: path.spot }) == seen_count {
      return bound
    }
  }

  none
}

inline fn Search.bound_of(self, index: Int, score: Int) -> Bound {
  rest = @spots.known_inputs(@paths[index].spot)
  Bound {
    score,
    inputs: @paths[index].inputs + (rest else 0),
    path: index,
    is_exact: rest is not none,
  }
}

inline fn Search.extend(edit self, guide: Guide, taken: Bound) {
  path = @paths[taken.path]
  steps = guide.found.links.timings.steps_from(@spots.state(path.spot).timing)
  score_so_far = taken.score - @spots.score(path.spot)

  // The wait is the last step, so going backward tries the earliest timing first.
  for exit in reverse @spots.exits_from(path.spot) {
    sequence = if steps[exit.step_index].way.hit() is some(move) {
      @sequences.extend(path.sequence, move)
    } else {
      path.sequence
    }

    inputs = path.inputs + Int(exit.is_press)
    @paths.push(Path {
      spot: exit.target,
      sequence,
      inputs,
      before: taken.path,
      step_index: exit.step_index,
    })

    bound = @bound_of(@paths.size - 1, score_so_far + exit.score + @spots.score(exit.target))
    if bound.score == taken.score and bound.inputs == taken.inputs {
      @ties.push(bound)
    } else {
      @others.push(bound, goes_first)
    }
  }
}

fn Search.script(self, guide: Guide, last: Path) -> Script {
  var steps = List<Step>(), path = last
  while path.before is some(before) {
    timing = @spots.state(@paths[before].spot).timing
    steps.push(guide.found.links.timings.steps_from(timing)[path.step_index])
    path = @paths[before]
  }

  @spots.state(path.spot).script(guide.fighter, steps.reversed())
}
