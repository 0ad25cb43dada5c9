// Finds the highest-scoring finite combos.
//
// The scores say how much can follow each place, so a best-first search goes straight to the best
// combos. It goes a step at a time, to give each input its frame.
import ./cycles { Cycles }
import ./fighter { Fighter }
import ./packed { Packed }
import ./replay { Script }
import ./scores { Scores }
import ./sequences { SequenceId, Sequences, Visits, empty_sequence }
import ./spots { Guide, SpotId, Spots }
import ./state_graph { StateGraph }
import ./state_table { StateTable }
import ./states { State, start_count }
import ./timings { Step }

pub data Combo { script: Script, score: Int }

// One way on: an exit from the path that was taken as number `path`, counting from 1. With a path
// of 0, it's a start.
type Choice { path: u32, index: u32 }

// A choice that was taken, where it leads, and the hits and inputs on the way.
type Path { choice: Choice, spot: SpotId, sequence: SequenceId, inputs: u32 }

// What a choice will be worth if it goes on in the best way. Few score enough for their inputs to
// matter, so until `is_exact`, those leave out the inputs that are still to come.
type Bound { score: Int, inputs: u32, choice: Choice, is_exact: Bool }

// A higher score is better, and then fewer inputs, which keeps out those that do nothing. Then the
// newest path goes first, so that one is finished before its many ties are begun. Its wait is its
// last exit, so the earliest timing is tried first.
inline fn goes_first(a: Bound, b: Bound) -> Bool {
  if a.score != b.score { return a.score > b.score }
  if a.inputs != b.inputs { return a.inputs < b.inputs }
  if a.choice.path != b.choice.path { return a.choice.path > b.choice.path }
  a.choice.index < b.choice.index
}

type Search {
  spots: Spots = Spots.new(),
  sequences: Sequences = Sequences.new(),
  visits: Visits = Visits.new(),
  paths: List<Path> = [],
  seen: StateTable = StateTable.new(),  // the sequence and the spot of each path

  // The choices that are as good as the last that was taken go first, and needn't be in the heap.
  ties: List<Bound> = [],
  others: Heap<Bound>,
}

// Returns up to `count` combos, best first. They differ in the moves that hit, each ends with a hit
// that scores, and none is the beginning of a better one.
pub fn best_combos(fighter: Fighter, found: StateGraph, cycles: Cycles, count: Int) -> List<Combo> {
  scores = Scores.of(found, cycles)
  guide = Guide { fighter, found, cycles, scores }
  var search = Search { others: Heap.of(start_bounds(guide), goes_first) }, combos = List<Combo>()
  while combos.size < count and search.take_best(guide) is some(bound) {
    path = search.paths[search.paths.size - 1]
    if search.spots.score(path.spot) > 0 {
      if not search.is_outdone(path, count) { search.add_choices(path, bound) }
    } else if not replace(edit search.sequences.is_spent[path.sequence], true) {
      combos.push(Combo { script: search.script(guide, path), score: bound.score })
    }
  }

  combos
}

fn start_bounds(guide: Guide) -> List<Bound> {
  var bounds = List<Bound>()
  for index in 0..start_count(guide.fighter) {
    score = guide.start_score(State.start(guide.fighter, index))
    choice = Choice { path: 0, index: u32(index) }
    if score > 0 {
      bounds.push(Bound { score, inputs: 0, choice, is_exact: false })
    }
  }

  bounds
}

// Adds the best choice to the paths. It passes over one if a path has come to the same spot by the
// same hits.
inline fn Search.take_best(edit self, guide: Guide) -> Bound? {
  while (@ties.pop() else @others.pop(goes_first)) is some(bound) {
    path = @follow(guide, bound.choice)
    if not bound.is_exact {
      inputs = path.inputs + @spots.work_out_inputs(guide, path.spot)
      @others.push(Bound { ..bound, inputs, is_exact: true }, goes_first)
    } else if @seen.number_of(Packed { attacker: path.sequence, defender: path.spot })
        == @paths.size {
      @paths.push(path)
      return bound
    }
  }

  none
}

inline fn Search.follow(edit self, guide: Guide, choice: Choice) -> Path {
  if choice.path == 0 {
    spot = @spots.add_start(guide, State.start(guide.fighter, choice.index))
    return Path { choice, spot, sequence: empty_sequence, inputs: 0 }
  }

  before = @paths[choice.path - 1]
  exit = @spots.exits_from(before.spot)[choice.index]
  hit = @spots.step_of(guide, before.spot, exit).way.hit()
  sequence = if hit is some(move) {
    @sequences.extend(before.sequence, move)
  } else {
    before.sequence
  }

  Path { choice, spot: exit.target, sequence, inputs: before.inputs + exit.inputs }
}

// Notes a path, and says whether nothing that follows it can be among the best `count` combos.
//
// Wasting energy, say, leads to one spot after 9 jabs, 8 jabs, 7 jabs and so on, and going on from
// them all would take quadratic time. But say that `count` paths which are at least as good got
// here by this one's hits and then repeats of one run of moves. If what follows just carries on
// that run, this path's combo is only the beginning of theirs. If not, it gives each of them a
// combo of its own, since they leave the run at different points.
inline fn Search.is_outdone(edit self, path: Path, count: Int) -> Bool {
  @visits.add(@sequences, path.sequence, path.spot) >= count
}

// The path has to be the last that was taken.
inline fn Search.add_choices(edit self, path: Path, taken: Bound) {
  score_so_far = taken.score - @spots.score(path.spot)
  for index, exit in reverse @spots.exits_from(path.spot) {
    if exit.is_hit { @sequences.is_spent[path.sequence] = true }
    rest = @spots.known_inputs(exit.target)
    bound = Bound {
      score: score_so_far + exit.score + @spots.score(exit.target),
      inputs: path.inputs + exit.inputs + (rest else 0),
      choice: Choice { path: u32(@paths.size), index: u32(index) },
      is_exact: rest is not none,
    }

    if bound.score == taken.score and bound.inputs == taken.inputs {
      @ties.push(bound)
    } else {
      @others.push(bound, goes_first)
    }
  }
}

fn Search.script(self, guide: Guide, last: Path) -> Script {
  var steps = List<Step>(), path = last
  while path.choice.path > 0 {
    before = @paths[path.choice.path - 1]
    steps.push(
      @spots.step_of(guide, before.spot, @spots.exits_from(before.spot)[path.choice.index])
    )
    path = before
  }

  State.start(guide.fighter, path.choice.index).script(guide.fighter, steps.reversed())
}
