// Builds the graph of states in which the defender can't act.
//
// Most frames give the attacker no choice, so those are stepped and not stored. A node is a start,
// the state just after a hit, or a state in which a move may be pressed. A run of frames that ends
// with the defender free has no edge, so every path in the graph is inescapable.
import ../fight { Fight }
import ../fighter { Fighter, Length }
import ./graph { Edge, Graph }
import ../move_set { MoveId }
import ../packed { Packed, pack }
import ../replay { Input, Script }
import ../state_table { StateTable }

// One node has at most 256 edges, so the table can always take those of the last.
pub const max_state_limit = 2_000_000_000
pub type StateLimit = Int where 1 <= it <= max_state_limit

pub data TooManyStates { limit: StateLimit }

pub data Start { distance: Length, wall: Length? }

// The first nodes are the starts, which no edge leads to. Each edge from one is an opening hit.
pub data Exploration { graph: Graph, starts: List<Start>, frames_stepped: Int }

// Batches of nodes are stepped on all cores. One core then looks up their edges' targets in order,
// fetching ahead, so the nodes get the same numbers on every run.
const batch_size = 512
const batches_at_once = 32
const prefetch_distance = 16

// An edge whose target has no number yet.
type Lead { state: Packed, edge: Edge }

// ends[i] is where the leads of the batch's i-th node end.
type Batch { leads: List<Lead> = [], ends: List<Int> = [], frames_stepped: Int = 0 }

pub fn explore(fighter: Fighter, limit: StateLimit = max_state_limit) -> Exploration {
  starts = list_starts(fighter, limit)
  var table = StateTable.new(), graph = Graph.new()
  var batches = List.filled_by(batches_at_once, _ => Batch {})

  // A hit with no stun may end in a state that equals a start, and mustn't get its edges.
  for start in starts {
    table.add_hidden(pack(Fight.start(fighter, start.distance, start.wall)))
  }

  while graph.size() < table.states.size {
    first = graph.size()
    count = min((table.states.size - first).ceil_div(batch_size), batches_at_once)
    batches[..count].parallel_each((index, edit batch) => {
      // Neighbors in the list share a cache line, so each core works on its batch in a local.
      var own = replace(edit batch, Batch {})
      own.fill(fighter, table.states, first + index * batch_size, starts.size)
      batch = own
    })

    for batch in batches[..count] { batch.add_to(edit graph, edit table, limit) }
  }

  Exploration { graph, starts, frames_stepped: batches.sum(batch => batch.frames_stepped) }
}

fn Batch.add_to(self, edit graph: Graph, edit table: StateTable, limit: StateLimit) {
  var at = 0
  for end in @ends {
    while at < end {
      if @leads.get(at + 2 * prefetch_distance) is some(later) { table.prefetch_slot(later.state) }
      if @leads.get(at + prefetch_distance) is some(later) { table.prefetch_state(later.state) }
      lead = @leads[at]
      graph.add_edge(lead.edge.with_target(table.number_of(lead.state)))
      at += 1
    }

    graph.end_node()
    if table.states.size > limit { fail TooManyStates { limit } }
  }
}

fn list_starts(fighter: Fighter, limit: StateLimit) -> List<Start> {
  var starts = List<Start>()
  for distance in fighter.distances.first..=fighter.distances.last {
    if fighter.walls is some(walls) {
      for wall in walls.first..=walls.last { starts.push(Start { distance, wall }) }
    } else {
      starts.push(Start { distance, wall: none })
    }

    if starts.size > limit { fail TooManyStates { limit } }
  }

  starts
}

// Finds the leads of a batch of nodes, from `first` on.
fn Batch.fill(edit self, fighter: Fighter, states: [Packed], first: Int, start_count: Int) {
  @leads.clear()
  @ends.clear()
  for node in first..min(first + batch_size, states.size) {
    fight = states[node].unpack()
    if node < start_count {
      each_press(fighter, fight, move => @open(fighter, fight, move))
    } else if fight.is_helpless() {
      each_press(fighter, fight, move => @follow(fighter, fight, move))
      @follow(fighter, fight, none)
    }

    @ends.push(@leads.size)
  }
}

inline fn each_press(fighter: Fighter, fight: Fight, visit: fn(MoveId)) {
  if fight.attacker.move is none {
    for move in 0..fighter.moves.size {
      if fight.can_afford(fighter, move) { visit(move) }
    }
  } else if fight.interruptions(fighter) is some(allowed) {
    allowed.each_move(move => if fight.can_afford(fighter, move) { visit(move) })
  }
}

// Plays an opening move, against a defender who stands still, until it hits or ends.
fn Batch.open(edit self, fighter: Fighter, start: Fight, move: MoveId) {
  var outcome = start.step(fighter, move), frames = 1
  while outcome.hit is none and outcome.fight.attacker.move is not none {
    outcome = outcome.fight.step(fighter, none)
    frames += 1
  }

  @frames_stepped += frames
  if outcome.hit is some(hit) {
    @leads.push(Lead { state: pack(outcome.fight), edge: Edge.new(0, frames, move, hit) })
  }
}

// Plays a press or a wait, and then goes on until a hit, a choice or the defender's escape.
inline fn Batch.follow(edit self, fighter: Fighter, from: Fight, press: MoveId?) {
  var outcome = from.step(fighter, press), frames = 1
  while outcome.hit is none
      and outcome.fight.is_helpless()
      and not has_choice(fighter, outcome.fight) {
    outcome = outcome.fight.step(fighter, none)
    frames += 1
  }

  @frames_stepped += frames
  if outcome.hit is not none or outcome.fight.is_helpless() {
    @leads.push(Lead { state: pack(outcome.fight), edge: Edge.new(0, frames, press, outcome.hit) })
  }
}

inline fn has_choice(fighter: Fighter, fight: Fight) -> Bool {
  fight.attacker.move is none or fight.interruptions(fighter) is not none
}

// Returns the inputs that follow a path from a start.
pub fn Start.script(self, path: [Edge]) -> Script {
  var inputs = List<Input>(), frame = 1
  for edge in path {
    if edge.press() is some(move) { inputs.push(Input { move, frame }) }
    frame += edge.frames
  }

  Script { distance: @distance, wall: @wall, inputs }
}
