// The whole search, from a fighter to all that's reported.
//
// It covers every state, but not one at a time:
// - timings.stet steps a frame, and packs it into two words, once for all the states that differ
//   only in distance, energy and wall. links.stet joins the steps from one hit to the next.
// - state_graph.stet has what those links lead to. One node stands for a whole run of walls
//   (open_zone.stet). In the corner, or with no wall, a word holds 64 energies (settled_zone.stet).
// - census.stet only counts the states between hits.
// - cycles.stet says which states are on loops. loops.stet picks those to list, and routes.stet
//   finds their inputs.
// - scores.stet has the most that can follow each state, which guides combos.stet to the best.
import parallel
import ./census { Census }
import ./combos { Combo }
import ./cycles { Cycles }
import ./fighter { Fighter }
import ./loops { Loops }
import ./move_set { MoveId }
import ./state_graph { StateGraph }
import ./states { StateLimit, max_state_limit }

pub data Results { census: Census, loops: Loops, combos: List<Combo> }

// Finds up to `count` loops and as many combos. It fails if there are more than `limit` states.
pub fn search(fighter: Fighter, count: Int, limit: StateLimit) -> Results {
  graph = StateGraph.new(fighter, limit)

  // A limit of the user's is there to save memory, so nothing else runs until the count is within
  // it.
  if limit < max_state_limit {
    census = Census.of(fighter, graph, limit)
    (found_loops, found_combos) = find_all(fighter, graph, count)
    return Results { census, loops: found_loops, combos: found_combos }
  }

  ((found_loops, found_combos), census) = parallel.both_complete(
    () => find_all(fighter, graph, count),
    () => Census.of(fighter, graph, limit),
  )

  Results { census, loops: found_loops, combos: found_combos }
}

fn find_all(fighter: Fighter, graph: StateGraph, count: Int) -> (Loops, List<Combo>) {
  cycles = Cycles.of(graph)
  (found_combos, found_loops) = parallel.both_complete(
    () => combos.best_combos(fighter, graph, cycles, count),
    () => loops.find_loops(fighter, graph, cycles, count),
  )

  (found_loops, found_combos)
}

// Whether the fighter has an endless loop, whichever move she opens with. The last two are for a
// chosen opener that leads to none.
pub type Verdict = no_loop | loop_listed | loop_without(MoveId) | too_many_states_without(MoveId)

// `loops` are the ones that `search` found for her. If those leave it open, this searches the rest.
pub fn Verdict.of(fighter: Fighter, loops: Loops, limit: StateLimit) -> Verdict {
  if loops.listed.size > 0 { return :loop_listed }
  opener = fighter.opener else return :no_loop
  can_loop = has_loop(Fighter { ..fighter, opener: none }, limit) catch _ {
    return :too_many_states_without(opener)
  }

  if can_loop { :loop_without(opener) } else { :no_loop }
}

// It fails just when `search` would.
fn has_loop(fighter: Fighter, limit: StateLimit) -> Bool {
  graph = StateGraph.new(fighter, limit)
  _ = Census.of(fighter, graph, limit)
  not Cycles.of(graph).is_empty()
}
