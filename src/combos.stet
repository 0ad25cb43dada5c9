// Finds the highest-scoring finite combos.
//
// The scores say how much can follow each place, so a best-first search goes straight to the best
// combos. It goes a step at a time, to give each input its frame. A path stands for the same inputs
// from a whole range of starting walls, for as long as those are worth the same.
//
// This file has the choices that are waiting, and the paths that were taken. It's helped by:
// - combos/spots.stet, for where a path is: its exits, the most that it can still score, and the
//   fewest inputs that get that.
// - combos/sequences.stet, for which moves have hit on the way. That's what tells combos apart.
// - combos/taken.stet, for whether the same hits have come to a state before.
// - combos/rounds.stet, for the order of combos that tie. It's the order that a search of one wall
//   at a time would give, as the one in plain/combos.tests does.
//
// `take_round` is the main loop. For each choice, best first, it does this:
// 1. It drops the choice if its walls are no longer wanted, or its path has been overtaken.
// 2. If the choice's inputs are only a rough bound, it works them out and puts the choice back.
// 3. It drops the walls from which the choice repeats an earlier path.
// 4. It records the path, which either ends a combo or offers its exits as new choices.
import ./cycles { Cycles }
import ./fighter { Fighter, max_amount }
import ./replay { Script }
import ./combos/rounds { Ending, Round }
import ./scores { Scores }
import ./combos/sequences { SequenceId, Sequences, Visits, empty_sequence }
import ./combos/spots { Exit, Guide, SpotId, Spots }
import ./state_graph { StateGraph }
import ./states { State, start_count, start_walls }
import ./combos/taken { Taken }
import ./timings { Step }
import ./walls { Walls }

pub data Combo { script: Script, score: Int }

// One way on: an exit from the path that was taken as number `path`, counting from 1. With a path
// of 0, it's a start.
type Choice { path: u32, index: u32 }

inline fn Choice.is_start(self) -> Bool { @path == 0 }

// A choice that was taken, where it leads, and the hits and inputs on the way.
type Path {
  choice: Choice,
  spot: SpotId,
  sequence: SequenceId,
  inputs: u32,
  starts: Walls,
  pushed: u16,                 // what the hits have taken from each of those walls
  round: u32,                  // the first path of the round that took it
  is_falling: Bool,            // whether that round goes from the farthest wall to the nearest
  is_overtaken: Bool = false,  // by a path to the same state, from a wall that comes before its own
}

inline fn Path.walls(self) -> Walls { @starts.plus(-Int(@pushed)) }

// Says whether the defender still has room before a wall.
inline fn Path.is_open(self) -> Bool { Int(@starts.low) > @pushed }

inline fn Path.starts_for(self, exit: Exit) -> Walls { exit.walls.plus(@pushed).overlap(@starts) }

// How many inputs a choice takes from some `starts`, if it goes on in the best way. Until
// `is_exact`, that leaves out those still to come. `turn` is its place among its path's choices.
type Bound { inputs: u32, choice: Choice, turn: u32, starts: Walls, is_exact: Bool }

// Of choices with the same score, fewer inputs are better, which keeps out those that do nothing.
// Then the newest path goes first, so that one is finished before its many ties are begun. Its wait
// is its last exit, so the earliest timing is tried first.
inline fn goes_first(a: Bound, b: Bound) -> Bool {
  if a.inputs != b.inputs { return a.inputs < b.inputs }
  if a.choice.path != b.choice.path { return a.choice.path > b.choice.path }
  a.turn < b.turn
}

// A step's walls go in the order of their round, so that few paths are overtaken.
inline fn turn_of(step_index: u16, starts: Walls, is_falling: Bool) -> u32 {
  (u32(step_index) << 16) | u32(if is_falling { max_amount - starts.low } else { Int(starts.low) })
}

// The choices that score less, by the most that they can get. Few are ever looked at again.
type Later { choices: Map<Int, List<Choice>> = Map(), scores: Heap<Int> = Heap() }

inline fn Later.add(edit self, score: Int, choice: Choice) {
  edit choices = @choices.get_or_insert(score, [])
  if choices.is_empty() { @scores.push(score, (a, b) => a > b) }
  choices.push(choice)
}

fn Later.take_best(edit self) -> (Int, List<Choice>)? {
  score = try @scores.pop((a, b) => a > b)
  (score, @choices.swap_remove(score) else panic("each score has its choices"))
}

type Search {
  spots: Spots = Spots.new(),
  sequences: Sequences = Sequences.new(),
  visits: Visits = Visits.new(),
  paths: List<Path> = [],
  taken: Taken = Taken.new(),

  // The choices that can get `score` have bounds. Those that are as good as the last that was taken
  // go first, and needn't be in the heap.
  score: Int = 0,
  ties: List<Bound> = [],
  others: Heap<Bound> = Heap(),

  later: Later = Later {},
}

// Returns up to `count` combos, best first. They differ in the moves that hit, each ends with a hit
// that scores, and none is the beginning of a better one.
pub fn best_combos(fighter: Fighter, graph: StateGraph, cycles: Cycles, count: Int) -> List<Combo> {
  scores = Scores.of(graph, cycles)
  guide = Guide { fighter, graph, cycles, scores }
  var search = Search {}, combos = List<Combo>()
  search.add_starts(guide)
  while combos.size < count and search.best_bound(guide) is some(first) {
    for ending in search.take_round(guide, first, count, count - combos.size) {
      search.sequences.is_spent[search.paths[ending.path].sequence] = true
      combos.push(Combo { script: search.script(guide, ending), score: search.score })
    }
  }

  combos
}

// The choice mustn't be a start.
inline fn Search.path_before(self, choice: Choice) -> read Path { @paths[choice.path - 1] }

fn Search.add_starts(edit self, guide: Guide) {
  var index = 0
  while index < start_count(guide.fighter) {
    (score, more_walls) = guide.start_score(State.start(guide.fighter, index))
    if score > 0 { @later.add(score, Choice { path: 0, index: u32(index) }) }
    index += 1 + more_walls
  }
}

// Goes on to the next score if no choice is left at this one.
fn Search.best_bound(edit self, guide: Guide) -> Bound? {
  if @others.is_empty() {
    (score, choices) = try @later.take_best()
    @score = score
    for choice in choices {
      if choice.is_start() {
        state = State.start(guide.fighter, choice.index)
        starts = Walls.of(state.wall, state.wall + guide.start_score(state).1)
        @others.push(
          Bound { inputs: 0, choice, turn: choice.index, starts, is_exact: false },
          goes_first,
        )
      } else {
        each_bound(@spots, @path_before(choice), choice, bound => @others.push(bound, goes_first))
      }
    }
  }

  try @others.peek()
}

// A round begins with equal choices, from the starts of one distance or from one earlier round.
type Origin = distance(u16) | round(u32)

inline fn Search.round_of(self, guide: Guide, bound: Bound) -> (u32, Origin) {
  origin: Origin = if bound.choice.is_start() {
    :distance(State.start(guide.fighter, bound.choice.index).distance)
  } else {
    :round(@path_before(bound.choice).round)
  }

  (bound.inputs, origin)
}

// Takes the round that begins with the best choice, and returns its first `needed` new combos.
inline fn Search.take_round(
  edit self,
  guide: Guide,
  first: Bound,
  count: Int,
  needed: Int,
) -> List<Ending> {
  is_falling = not first.choice.is_start() and not @path_before(first.choice).is_falling
  var round = Round.new(u32(@paths.size), is_falling, start_walls(guide.fighter), needed)
  kind = @round_of(guide, first)
  while not round.wanted.is_empty() and @pop_bound(guide, kind) is some(bound) {
    starts = bound.starts.overlap(round.wanted)
    if starts.is_empty() or @is_overtaken(bound.choice) { continue }

    var path = @follow(guide, round, bound.choice, starts)
    if not bound.is_exact {
      @refine(guide, bound, path)
      continue
    }

    if path.is_open() {
      path.starts = @take_open_walls(bound, path)
      if path.starts.is_empty() { continue }
    } else if not @take_corner(round, path) {
      continue
    }

    @add_path(edit round, path, bound.inputs, count)
  }

  round.first_endings()
}

// Returns none if the best bound that's left belongs to another round.
inline fn Search.pop_bound(edit self, guide: Guide, kind: (u32, Origin)) -> Bound? {
  if @ties.pop() is some(tie) { return tie }
  if @round_of(guide, try @others.peek()) != kind { return none }
  @others.pop(goes_first)
}

inline fn Search.is_overtaken(self, choice: Choice) -> Bool {
  not choice.is_start() and @path_before(choice).is_overtaken
}

// Puts a rough bound back as exact ones, one for each range of walls that takes the same inputs.
inline fn Search.refine(edit self, guide: Guide, bound: Bound, path: Path) {
  @spots.work_out_inputs(guide, path.spot)
  @spots.each_inputs(path.spot, path.walls(), (walls, rest) => {
    (inputs, starts) = (path.inputs + rest, walls.plus(path.pushed))
    @others.push(Bound { ..bound, inputs, starts, is_exact: true }, goes_first)
  })
}

// Returns the lowest range of a path's starts from which it's the first to come to its states by
// the same hits. Any starts above those need a path of their own, so they're tried next.
inline fn Search.take_open_walls(edit self, bound: Bound, path: Path) -> Walls {
  new = @taken.add_open(@spots.open_key(path.spot, path.sequence), path.starts)
  if not new.is_empty() and new.high < path.starts.high {
    @ties.push(Bound { ..bound, starts: Walls { ..path.starts, low: new.high + 1 } })
  }

  new
}

// Says whether the next path is the first to its state, or overtakes the one that was.
inline fn Search.take_corner(edit self, round: Round, path: Path) -> Bool {
  edit owner = @taken.owner(path.sequence, path.spot, u32(@paths.size))
  if owner == @paths.size { return true }
  if owner < round.first_path { return false }
  if not round.comes_before(path.starts.low, @paths[owner].starts.low) { return false }
  @paths[owner].is_overtaken = true
  owner = u32(@paths.size)
  true
}

// Records a path, and goes on from it. If nothing more can be scored, it ends a combo.
inline fn Search.add_path(edit self, edit round: Round, path: Path, inputs: u32, count: Int) {
  @paths.push(path)
  if @spots.score(path.spot) > 0 {
    if not @is_outdone(path, count) { @add_choices(path, inputs) }
  } else if not @sequences.is_spent[path.sequence] {
    round.add_ending(path.sequence, u32(@paths.size - 1), path.starts)
  }
}

// Returns the path that a choice would make, without recording it.
inline fn Search.follow(
  edit self,
  guide: Guide,
  round: Round,
  choice: Choice,
  starts: Walls,
) -> Path {
  var path = Path {
    choice,
    spot: 0,
    sequence: empty_sequence,
    inputs: 0,
    starts,
    pushed: 0,
    round: round.first_path,
    is_falling: round.is_falling,
  }

  if choice.is_start() {
    path.spot = @spots.add_start(guide, State.start(guide.fighter, choice.index))
    return path
  }

  before = @path_before(choice)
  (exit, spot) = @spots.take_exit(guide, before.spot, choice.index)
  sequence = if exit.hit() is some(move) {
    @sequences.extend(before.sequence, move)
  } else {
    before.sequence
  }

  (inputs, pushed) = (before.inputs + exit.inputs, before.pushed + exit.push)
  Path { ..path, spot, sequence, inputs, pushed }
}

// Notes a path, and says whether nothing that follows it can be among the best `count` combos.
//
// Wasting energy, say, leads to one spot after 9 jabs, 8 jabs, 7 jabs and so on, and going on from
// them all would take quadratic time. But say that `count` paths which are at least as good got
// here by this one's hits and then repeats of one run of moves. If what follows just carries on
// that run, this path's combo is only the beginning of theirs. If not, it gives each of them a
// combo of its own, since they leave the run at different points.
inline fn Search.is_outdone(edit self, path: Path, count: Int) -> Bool {
  @visits.add(@sequences, path.sequence, path.spot, path.walls()) >= count
}

// Visits the bounds of a choice from a path, with their turns for a later round.
inline fn each_bound(spots: Spots, path: Path, choice: Choice, visit: fn(Bound)) {
  exit = spots.exits_from(path.spot)[choice.index]
  starts = path.starts_for(exit)
  turn = turn_of(exit.step_index, starts, not path.is_falling)
  rough = Bound { inputs: path.inputs + exit.inputs, choice, turn, starts, is_exact: false }
  :spot(target) = exit.target() else return visit(rough)
  if not spots.knows_inputs(target) { return visit(rough) }
  pushed = Int(path.pushed) + exit.push
  spots.each_inputs(target, starts.plus(-pushed), (walls, rest) => {
    visit(Bound {
      ..rough,
      inputs: rough.inputs + rest,
      starts: walls.plus(pushed),
      is_exact: true,
    })
  })
}

// The path has to be the last that was taken, and `inputs` its bound's.
inline fn Search.add_choices(edit self, path: Path, inputs: u32) {
  (score_so_far, first_tie) = (@score - @spots.score(path.spot), @ties.size)
  for index, exit in reverse @spots.exits_from(path.spot) {
    if path.starts_for(exit).is_empty() { continue }
    if exit.hit() is not none { @sequences.is_spent[path.sequence] = true }
    choice = Choice { path: u32(@paths.size), index: u32(index) }
    score = score_so_far + exit.score + @spots.score_from(exit.target())
    if score < @score {
      @later.add(score, choice)
      continue
    }

    each_bound(@spots, path, choice, bound => {
      if bound.inputs > inputs { return @others.push(bound, goes_first) }
      if exit.hit() is none and exit.walls.low > 0 and exit.target() is :spot(target) {
        @taken.prefetch(@spots.open_key(target, path.sequence))
      }

      @ties.push(Bound { ..bound, turn: turn_of(exit.step_index, bound.starts, path.is_falling) })
    })
  }

  if path.is_falling and path.starts.size() > 1 {
    @ties[first_tie..].sort_by_int(tie => -Int(tie.turn))
  }
}

fn Search.script(self, guide: Guide, ending: Ending) -> Script {
  var steps = List<Step>(), path = @paths[ending.path]
  while not path.choice.is_start() {
    before = @path_before(path.choice)
    steps.push(
      @spots.step_of(guide, before.spot, @spots.exits_from(before.spot)[path.choice.index])
    )
    path = before
  }

  start = State { ..State.start(guide.fighter, path.choice.index), wall: u16(ending.wall) }
  start.script(guide.fighter, steps.reversed())
}
