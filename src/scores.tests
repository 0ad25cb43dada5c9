import ./generators
import ./move_file
import ./plain/combos
import ./plain/explore { explore }
import ./states { State, start_count }
import ./fighter { Fighter }

// Returns the scores, and the best from each start.
fn score_starts(fighter: Fighter, link_limit: Int = 100) -> (Scores, List<Int>) {
  graph = StateGraph.with_links(fighter, :junction_above(link_limit))
  scores = Scores.of(graph, Cycles.of(graph))
  best = List.filled_by(start_count(fighter), index => {
    start = State.start(fighter, index)
    scores.from(graph, graph.node_of(start), true, start.wall)
  })

  (scores, best)
}

fn plain_scores(fighter: Fighter) -> List<Int> {
  explored = explore(fighter)
  combos.start_scores(explored, explored.components)
}

test "each start scores what it does in the plain search" (seed: u64) {
  set_time_limit(120s)
  generators.for_roomy_fighters(seed, (fighter, link_limit) => {
    expect score_starts(fighter, link_limit).1 == plain_scores(fighter)
  })
}

test "rows may be longer than a block, and a spiral may push by more or less than one" {
  (lunge, push) = (each(0, 40), each(1, 7, 31, 32, 33, 40))
  jab = "move jab\nwindup 1\nlunge {lunge}\nreach 99\nknockback {push}\nstun 2\nscore 3"
  fighter = move_file.parse("wall {each("0..150", "140")}\n{jab}")
  expect score_starts(fighter).1 == plain_scores(fighter)
}

test "lanes are as wide as the scores need" {
  jab = "wall 1\nmove jab\nreach 1\nstun 1\ncost 1\n"
  expect score_starts(move_file.parse("meter 14\n{jab}score 4681"))
    is (Scores { width: :short(_) }, [65_534])
  expect score_starts(move_file.parse("meter 15\n{jab}score 4369"))
    is (Scores { width: :medium(_) }, [65_535])
  expect score_starts(move_file.parse("meter 16\n{jab}score 4369"))
    is (Scores { width: :medium(_) }, [69_904])
}

// Each shove refills the meter and costs a step of room, so there are 51 times 9,999 pats.
test "a score may pass 32 bits" {
  set_time_limit(120s)
  pat = "move pat\nreach 99\nstun 2\ncost 1\nscore 9999"
  shove = "move shove\nwindup 1\nreach 49\nknockback 1\nstun 1\ngain 9999"
  fighter = move_file.parse("meter 9999\nwall 99\n{pat}\n{shove}")
  expect score_starts(fighter) is (Scores { width: :long(_) }, [5_098_980_051])
}
