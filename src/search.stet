// The whole search, from a fighter to all that's reported.
import ./census { Census }
import ./combos { Combo }
import ./cycles { Cycles }
import ./fighter { Fighter }
import ./loops { Loops }
import ./state_graph { StateGraph }
import ./states { StateLimit }

pub data Results { census: Census, loops: Loops, combos: List<Combo> }

// Finds up to `count` loops and as many combos. It fails if there are more than `limit` states.
pub fn search(fighter: Fighter, count: Int, limit: StateLimit) -> Results {
  found = StateGraph.new(fighter, limit)
  census = Census.of(fighter, found, limit)
  cycles = Cycles.of(found)
  Results {
    census,
    loops: loops.find_loops(fighter, found, cycles, count),
    combos: combos.best_combos(fighter, found, cycles, count),
  }
}
