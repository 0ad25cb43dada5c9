// A loop may come back to the state after a hit in the middle of a move, where no edge ends. It
// then only passes that state, so no cycle of edges has it. Even so, the state is part of the loop
// if it also leads back into it.
import ./cycles { LoopId, no_loop }
import ./graph { Graph }
import ./knots { Knot }
import ./poses { Pose, Poses }
import ./state_graph { StateGraph }
import ./states { State }
import ./timings { Timing, Timings }

// For a timing after a hit, `later` has those that a loop may pass as it waits, and that another
// hit can end in.
pub type Passes { later: Map<Timing, List<Timing>> }

// Those are later active frames of the same move. A loop's count has stopped rising, so its hit is
// the weakest that leaves that count. Stun and speed fall from frame to frame, so they can't come
// to what another hit gives unless the loop's hit gives none.
pub fn Passes.of(timings: Timings) -> Passes {
  var later = Map<Timing, List<Timing>>()
  bare = timings.bare
  for timing in 0..u32(timings.size()) {
    var fight = timings.fight(timing)
    move = bare.moves[fight.attacker.move else continue]
    strike = move.strike else continue
    frames_left = move.windup + strike.active - fight.attacker.frame
    if frames_left <= 0 or not fight.attacker.has_hit { continue }
    weakened = bare.scales.weaken(strike, fight.count)
    if weakened.stun > 0 or weakened.lift > 0 { continue }
    for _ in 0..frames_left {
      if not fight.is_helpless() { break }
      fight = fight.step(bare, none).fight
      if timings.find(fight) is some(passed) { later.get_or_insert(timing, []).push(passed) }
    }
  }

  Passes { later }
}

// Returns a graph with an edge for each hop and each pass, so that all of a loop's poses can reach
// each other.
pub fn Passes.pose_graph(self, poses: Poses) -> Graph {
  var graph = Graph.new()
  for id in 0..u32(poses.size()) {
    for hop in poses.hops_from(id) { graph.add_edge(hop.target) }
    from = poses.get(id)
    if @later.get(from.timing) is some(timings) {
      for timing in timings {
        graph.add_edge(poses.find_if_any(Pose { ..from, timing }) else continue)
      }
    }

    graph.end_node()
  }

  graph
}

// Gives a loop's id to each state that it passes, and that leads back into it. The knots have to
// come from `pose_graph`.
pub fn Passes.join_loops(self, graph: StateGraph, knots: [Knot], edit ids: [LoopId]) {
  if @later.is_empty() { return }

  // A loop's id stands for its walls, so these states leave those out.
  var passed = Set<(State, LoopId)>()
  for node, id in ids {
    if id == no_loop { continue }
    from = graph.state_at(node, 0)
    for timing in @later.get(from.timing) else continue {
      passed.add((State { ..from, timing }, id))
    }
  }

  timings = Set.of(passed.map(((state, _)) => state.timing))
  nodes =
    List.filled_by(graph.open.runs.size, node => node) + knots.flat_map(knot => knot.part.originals)
  for node in nodes {
    state = graph.state_at(node, 0)
    if ids[node] != no_loop or not timings.has(state.timing) { continue }
    graph.each_edge(node, (target, hop) => {
      if hop.push == 0 and passed.has((state, ids[target])) { ids[node] = ids[target] }
    })
  }
}
