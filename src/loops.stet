// Finds endless loops, which are the graph's cycles.
//
// One broken move gives countless cycles, with other timings and other moves mixed in. What the
// designer needs are the causes, so this finds one loop for each minimal set of moves that can
// loop.
import parallel
import ./components { Components }
import ./cycles { Cycles }
import ./fighter { Fighter }
import ./graph { Graph }
import ./move_set { MoveId, MoveSet }
import ./parts { Part }
import ./replay { Script }
import ./routes { Trip }
import ./routes/pieces { Piece }
import ./state_graph { NodeId, StateGraph }
import ./walls { Walls }

// The script gets into the loop, and goes around it once.
pub data Loop { moves: List<MoveId>, script: Script }

// Unless `has_more`, any endless loop presses all the moves of one of these.
pub data Loops { listed: List<Loop> = [], has_more: Bool = false }

pub fn find_loops(fighter: Fighter, graph: StateGraph, cycles: Cycles, count: Int) -> Loops {
  var loops = Loops {}, tried = Set<List<MoveId>>()
  loops.collect(fighter, graph, Core.of(graph, cycles.parts(graph)), count, edit tried)
  loops.listed.sort_by(each_loop => (each_loop.moves.size, each_loop.script.inputs.size))
  loops
}

// Any other minimal set lacks one of a known set's moves, so this tries without each in turn. Each
// level has fewer moves, so there are at most 255.
fn Loops.collect(
  edit self,
  fighter: Fighter,
  graph: StateGraph,
  core: Core,
  count: Int,
  edit tried: Set<List<MoveId>>,
) {
  if core.is_empty() { return }
  known = @listed.find_where(other => other.moves.all(move => core.moves.has(move)))
  if known is none {
    if @listed.size == count {
      @has_more = true
      return
    }

    @listed.push(core.minimal(graph).pick_loop(fighter, graph))
  }

  moves = copy @listed[known else @listed.size - 1].moves
  for banned in moves {
    rest = core.moves_without(banned)
    if not @has_more and tried.add(rest) {
      @collect(fighter, graph, core.keeping(graph, rest), count, edit tried)
    }
  }
}

// The part of the graph that's on cycles which press only `moves`.
type Core { parts: List<Part>, moves: MoveSet }

fn Core.of(graph: StateGraph, take parts: List<Part>) -> Core {
  var core = Core {
    parts: parts.into_filtered(part => part.originals.size > 0),
    moves: MoveSet.new(),
  }

  for part in core.parts {
    for node in 0..part.graph.size() {
      part.each_edge(graph, node, (_, link, _) => core.moves.add_all(link.moves))
    }
  }

  core
}

fn Core.is_empty(self) -> Bool { @parts.is_empty() }

fn Core.moves_without(self, banned: MoveId) -> List<MoveId> {
  @moves.list().filter(move => move != banned)
}

fn Core.keeping(self, graph: StateGraph, moves: [MoveId]) -> Core {
  allowed = MoveSet.of(moves)
  Core.of(graph, parallel.map(@parts, part => {
    var kept = Graph.new()
    for node in 0..part.graph.size() {
      part.each_edge(graph, node, (target, link, _) => {
        if allowed.has_all(link.moves) { kept.add_edge(target) }
      })

      kept.end_node()
    }

    part.cycles_in(graph, Components.new(kept), link => allowed.has_all(link.moves))
  }))
}

// Drops each move that isn't needed, last first, so that every cycle that's left presses all of the
// rest. If the first few moves can loop, that drops all the others, and it's quick to try.
fn Core.minimal(self, graph: StateGraph) -> Core {
  moves = @moves.list()
  var core = Core.of(graph, []), count = 1
  while core.is_empty() {
    core = @keeping(graph, moves.first_items(count))
    count *= 2
  }

  for move in core.moves.list().reversed() {
    if not core.moves.has(move) { continue }
    smaller = core.keeping(graph, core.moves_without(move))
    if not smaller.is_empty() { core = smaller }
  }

  core
}

// Takes the shortest way to a hit on one of the cycles, and then the shortest way back to that hit.
fn Core.pick_loop(self, fighter: Fighter, graph: StateGraph) -> Loop {
  var entries = Map<NodeId, Walls>()
  for part in @parts {
    for node in 0..part.graph.size() {
      part.each_edge(graph, node, (target, link, _) => {
        original = part.originals[target]
        if link.way.hit() is not none { entries[original] = graph.own_walls(original) }
      })
    }
  }

  lead_in = routes.fewest_inputs(fighter, graph, Trip.from_starts(fighter, graph, entries))
    else panic("a defender who isn't hit recovers, so every cycle has a hit")
  entry = Piece.of(graph, lead_in.end)
  back = Trip { sources: [entry], moves: @moves, goals: Map.of_pairs([(entry.node, entry.walls)]) }
  lap = routes.fewest_inputs(fighter, graph, back) else panic("every edge of a core is on a cycle")
  Loop { moves: @moves.list(), script: lead_in.source.script(fighter, lead_in.steps + lap.steps) }
}
