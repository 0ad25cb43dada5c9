import random
import ./plain/explore { explore }
import ./generators
import ./timings { Timings }

test "along a random walk, the steps are the plain graph's edges" (seed: u64) {
  var rng = random.new(seed)
  generators.for_random_fighters(seed, fighter => {
    explored = explore(fighter)
    var all = Timings.new(fighter)
    expect start_count(fighter) == explored.starts.size
    for index, start in explored.starts {
      var state = State.start(fighter, index), node = u32(index)
      expect state.script(fighter, []) == start.script([])

      var nodes = Map<State, u32>()
      for _ in 0..20 {
        expect nodes.get_or_insert(state, node) == node
        all.expand(state.timing)
        steps =
          all.steps_from(state.timing).filter(step => state.after(fighter, step.way) is not none)
        edges = explored.graph.edges_from(node)
        expect steps.map(step => (step.press, step.way.hit(), step.frames))
          == edges.map(edge => (edge.press(), edge.hit(), Int(edge.frames)))

        if steps.is_empty() { break }
        choice = rng.below(steps.size)
        next = state.after(fighter, steps[choice].way) else panic("it was open")
        if steps[choice].way.hit() is none {
          expect all.countdown(next.timing) < all.countdown(state.timing)
        }

        if steps[choice].press is none {
          expect all.waiting_rank(next.timing) < all.waiting_rank(state.timing)
        }

        (state, node) = (next, edges[choice].target)
      }

      expect Set.of(nodes.values()).size == nodes.size
    }
  })
}
