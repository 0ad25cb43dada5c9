import random
import ./generators
import ./plain/explore { explore }
import ./plain/routes as plain

// The goal is the state after a random combo, which the two searches each follow in their own
// graph.
test "the route with the fewest inputs is the plain search's, ties included" (seed: u64) {
  set_time_limit(120s)
  var rng = random.new(seed)
  generators.for_roomy_fighters(seed, (fighter, link_limit) => {
    (graph, explored) =
      (StateGraph.with_links(fighter, :junction_above(link_limit)), explore(fighter))
    var node = u32(rng.below(explored.starts.size)), state = State.start(fighter, node)
    var goal: (u32, State)? = none
    for _ in 0..rng.below(30) {
      edges = explored.graph.edges_from(node)
      if edges.is_empty() { break }
      choice = rng.below(edges.size)
      steps = graph.links.timings.steps_from(state.timing)
      state = steps.filter_map(step => state.after(fighter, step.way))[choice]
      node = edges[choice].target
      if edges[choice].hit() is not none { goal = (node, state) }
    }

    (goal_node, goal_state) = goal else return
    sources = List.filled_by(explored.starts.size, start => u32(start))
    expected = plain.fewest_inputs(
      explored.graph,
      sources,
      edge => edge.hit() is not none and edge.target == goal_node,
    ) else panic("the walk got there")
    piece = Piece.of(graph, goal_state)
    trip = Trip.from_starts(fighter, graph, Map.of_pairs([(piece.node, piece.walls)]))
    route = fewest_inputs(fighter, graph, trip, Int.max_value()) else panic("the walk got there")
    expect fewest_inputs(fighter, graph, trip, patience: -1) == route
    expect route.end == goal_state
    expect route.source.script(fighter, route.steps)
      == explored.starts[expected.source].script(expected.edges)
    expect fewest_inputs(fighter, graph, Trip { ..trip, moves: MoveSet.new() }) is none

    // A lap may press only some moves, and the inputs left have to keep to those too.
    for banned in trip.moves.list() {
      fewer = Trip { ..trip, moves: MoveSet.of(trip.moves.list().filter(move => move != banned)) }
      expect fewest_inputs(fighter, graph, fewer, patience: -1)
        == fewest_inputs(fighter, graph, fewer, Int.max_value())
    }
  })
}
