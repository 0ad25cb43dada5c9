import ./generators
import ./move_file
import ./plain/explore { explore }
import ./states { max_state_limit }

fn expect_plain_counts(fighter: Fighter, link_limit: Int = 100) {
  graph = StateGraph.with_links(fighter, :junction_above(link_limit))
  expect Census.of(fighter, graph, max_state_limit) == explore(fighter).census()
}

test "the census counts what the plain search stores and steps" (seed: u64) {
  set_time_limit(120s)
  generators.for_roomy_fighters(
    seed,
    (fighter, link_limit) => expect_plain_counts(fighter, link_limit),
  )
}

test "walls and energies may cross from one word to the next" {
  walls = each("0..200", "63", "64", "60..130", "9990..9999")
  expect_plain_counts(
    move_file.parse("meter 130\nwall {walls}\nmove jab\nreach 9\nknockback 3\nstun 3\ncost 33")
  )
}

test "the limit is on the starts and all the states, including those between hits" {
  fighter = move_file.parse("wall 0..99\nmove jab\nreach 1\nrecovery 1\nstun 3")
  expect Census.of(fighter, StateGraph.new(fighter, 400), 400).states == 300
  expect Census.of(fighter, StateGraph.new(fighter, 400), each(399, 200)) fails TooManyStates { .. }
}
