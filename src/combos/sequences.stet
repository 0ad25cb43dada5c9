// Numbers each sequence of moves that hit, so that all of its timings count as one combo.
import ../move_set { MoveId }
import ./spots { SpotId }
import ../walls { Walls }

pub type SequenceId = u32

pub const empty_sequence: SequenceId = 0

// The sequences make a tree. The first to extend another carries on its `branch`, so of any two on
// one branch, the shorter is the beginning of the longer.
type Entry { before: SequenceId, move: u8, size: u32, branch: u32, is_extended: Bool = false }

pub type Sequences {
  longer: Map<(SequenceId, MoveId), SequenceId> = Map(),
  entries: List<Entry> = [Entry { before: empty_sequence, move: 0, size: 0, branch: 0 }],

  // A sequence is spent once it's listed, or is known to be only the beginning of a better one.
  pub is_spent: List<Bool> = [false],
}

pub fn Sequences.new() -> Sequences { Sequences {} }

pub fn Sequences.extend(edit self, sequence: SequenceId, move: MoveId) -> SequenceId {
  id = @longer.get_or_insert((sequence, move), u32(@entries.size))
  if id == @entries.size {
    before = @entries[sequence]
    branch = if before.is_extended { id } else { before.branch }
    @entries[sequence].is_extended = true
    @entries.push(Entry { before: sequence, move: u8(move), size: before.size + 1, branch })
    @is_spent.push(false)
  }

  id
}

// Each sequence has to begin with the one before it. Says whether all that they add is repeats of
// one run of moves, which is so just if the two additions give the same in either order.
fn Sequences.are_repeats(self, short: SequenceId, middle: SequenceId, long: SequenceId) -> Bool {
  var added = List<u8>(), sequence = long
  while sequence != short {
    added.push(@entries[sequence].move)
    sequence = @entries[sequence].before
  }

  first = Int(@entries[middle].size - @entries[short].size)
  second = added.size - first
  added[second..] == added[..first] and added[..second] == added[first..]
}

// Ever shorter sequences of one branch that have come to one spot. The `repeats` before the last
// are each the last and then repeats of the same run of moves.
type Chain { last: SequenceId, before_last: SequenceId, repeats: u32 = 0 }

pub type Visits { is_visited: List<Bool> = [], chains: Map<(u32, SpotId, Walls), Chain> = Map() }

pub fn Visits.new() -> Visits { Visits {} }

// Notes that a sequence has come to some of a spot's walls. Returns how many earlier ones are known
// to have come there by the same hits and then repeats of one run of moves, which is the same for
// them all.
pub fn Visits.add(
  edit self,
  sequences: Sequences,
  sequence: SequenceId,
  spot: SpotId,
  walls: Walls,
) -> Int {
  // Most spots get just one visit, so the first isn't worth its memory.
  @is_visited.grow_to(Int(spot) + 1, false)
  if not replace(edit @is_visited[spot], true) { return 0 }

  entry = sequences.entries[sequence]
  alone = Chain { last: sequence, before_last: sequence }
  edit chain = @chains.get_or_insert((entry.branch, spot, walls), alone)
  if entry.size < sequences.entries[chain.last].size {
    is_repeat = sequences.are_repeats(sequence, chain.last, chain.before_last)
    repeats = if is_repeat { chain.repeats + 1 } else { 1 }
    chain = Chain { last: sequence, before_last: chain.last, repeats }
  } else {
    chain = alone
  }

  chain.repeats
}
