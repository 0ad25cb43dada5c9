// Finds endless loops, which are the graph's cycles.
//
// One broken move gives countless cycles, with other timings and other moves mixed in. What the
// designer needs are the causes, so this finds one loop for each minimal set of moves that can
// loop.
import ../loops { Loop, Loops }
import ./components { Components }
import ./explore { Exploration }
import ./graph { Graph, Node }
import ../move_set { MoveId, MoveSet }
import ./routes

pub fn find_loops(explored: Exploration, components: Components, count: Int) -> Loops {
  var loops = Loops {}, tried = Set<List<MoveId>>()
  core = Core.of(explored.graph, components, node => node)
  collect(edit loops, explored, core, count, edit tried)
  loops.listed.sort_by(each_loop => (each_loop.moves.size, each_loop.script.inputs.size))
  loops
}

// Any other minimal set lacks one of a known set's moves, so this tries without each in turn. Each
// level has fewer moves, so there are at most 255.
fn collect(
  edit loops: Loops,
  explored: Exploration,
  core: Core,
  count: Int,
  edit tried: Set<List<MoveId>>,
) {
  if core.is_empty() { return }
  known = loops.listed.find_where(other => other.moves.all(move => core.moves.has(move)))
  if known is none {
    if loops.listed.size == count {
      loops.has_more = true
      return
    }

    loops.listed.push(core.minimal().pick_loop(explored))
  }

  moves = copy loops.listed[known else loops.listed.size - 1].moves
  for banned in moves {
    if not loops.has_more and tried.add(core.moves.list().filter(move => move != banned)) {
      collect(edit loops, explored, core.without(banned), count, edit tried)
    }
  }
}

// The part of the graph that's on cycles which press only `moves`. Its nodes are numbered anew, and
// `originals` has each one's number in the whole graph.
type Core { graph: Graph, originals: List<Node>, moves: MoveSet }

fn Core.is_empty(self) -> Bool { @originals.is_empty() }

fn Core.of(graph: Graph, components: Components, original: fn(Node) -> Node) -> Core {
  var kept = List<Node>(), new_numbers = List.filled(graph.size(), u32(0))
  for node in 0..graph.size() {
    if graph.edges_from(node).any(edge => components.are_joined(node, edge.target)) {
      new_numbers[node] = u32(kept.size)
      kept.push(u32(node))
    }
  }

  var core = Core { graph: Graph.new(), originals: kept.map(original), moves: MoveSet.new() }
  for node in kept {
    for edge in graph.edges_from(node) {
      if not components.are_joined(node, edge.target) { continue }
      core.graph.add_edge(edge.with_target(new_numbers[edge.target]))
      if edge.press() is some(move) { core.moves.add(move) }
    }

    core.graph.end_node()
  }

  core
}

fn Core.without(self, banned: MoveId) -> Core {
  var graph = Graph.new()
  for node in 0..@graph.size() {
    for edge in @graph.edges_from(node) {
      if edge.press() != banned { graph.add_edge(edge) }
    }

    graph.end_node()
  }

  Core.of(graph, Components.new(graph), node => @originals[node])
}

// Drops each move that isn't needed, so that every cycle that's left presses all of the rest.
fn Core.minimal(take self) -> Core {
  var core = self
  for move in core.moves.list().reversed() {
    if not core.moves.has(move) { continue }
    smaller = core.without(move)
    if not smaller.is_empty() { core = smaller }
  }

  core
}

// Takes the shortest way to a hit on one of the cycles, and then the shortest way back to that hit.
fn Core.pick_loop(self, explored: Exploration) -> Loop {
  var entries = Map<Node, Node>()
  for edge in @graph.edges {
    if edge.hit() is not none { entries[@originals[edge.target]] = edge.target }
  }

  starts = List.filled_by(explored.starts.size, start => u32(start))
  lead_in = routes.fewest_inputs(
    explored.graph,
    starts,
    edge => edge.hit() is not none and entries.has(edge.target),
  ) else panic("a defender who isn't hit recovers, so every cycle has a hit")
  entry = entries[lead_in.edges[lead_in.edges.size - 1].target]
  lap = routes.fewest_inputs(
    @graph,
    [entry],
    edge => edge.hit() is not none and edge.target == entry,
  ) else panic("every edge of a core is on a cycle")
  Loop {
    moves: @moves.list(),
    script: explored.starts[lead_in.source].script(lead_in.edges + lap.edges),
  }
}
