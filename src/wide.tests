// Random fighters whose walls, energies and distances fill several of the search's blocks, which
// hold 32 or 64 each. Every state is compared with the plain search, since a report shows so few
// that a slip at the edge of a block would seldom change it.
import random
import ./census { Census }
import ./combos
import ./cycles { Cycles, LoopId }
import ./fighter { Fighter, Move, Span }
import ./loops
import ./generators
import ./move_set { MoveSet }
import ./plain/combos as plain_combos
import ./plain/explore { Exploration, explore, explore_within }
import ./plain/loops as plain_loops
import ./scores { Scores }
import ./search { search }
import ./state_graph { StateGraph }
import ./states { State, max_state_limit }

// Returns a number up to `most`, which is often tiny or next to the edge of a block.
fn awkward(edit rng: random.Rng, most: Int) -> Int {
  number = match rng.below(4) {
    0 => rng.below(4)
    1 => 32 * rng.between(1, 4) + rng.between(-1, 1)
    else => rng.between(0, most)
  }

  min(number, most)
}

fn widen_energy(edit rng: random.Rng, edit fighter: Fighter) {
  meter = 63 + awkward(edit rng, 200)
  fighter.meter = meter
  fighter.energy = meter - awkward(edit rng, meter / 2)
  for edit move in fighter.moves {
    move.cost = if rng.chance(0.7) { awkward(edit rng, meter / 2 + 33) } else { 0 }
    if edit move.strike is some(strike) {
      strike.gain = if rng.chance(0.5) { awkward(edit rng, meter) } else { 0 }
    }
  }
}

fn widen_space(edit rng: random.Rng, edit fighter: Fighter) {
  (distance, wall) =
    (awkward(edit rng, 40), if rng.chance(0.5) { awkward(edit rng, 200) } else { 0 })
  fighter.distances = Span { first: distance, last: distance + rng.below(2) }
  fighter.walls = Span { first: wall, last: wall + awkward(edit rng, 200) }
  for edit move in fighter.moves {
    if rng.chance(0.5) { move.lunge = awkward(edit rng, 140) }
    if edit move.strike is some(strike) {
      strike.reach += awkward(edit rng, 140)
      if rng.chance(0.8) { strike.knockback = awkward(edit rng, 140) }
    }
  }
}

fn wide_fighter(edit rng: random.Rng) -> Fighter {
  var fighter = generators.random_fighter(edit rng)
  kind = rng.below(3)
  if kind != 0 { widen_energy(edit rng, edit fighter) }
  if kind != 1 { widen_space(edit rng, edit fighter) }

  // A long combo of these outgrows the narrowest lanes.
  factor = if rng.chance(0.3) { 2499 } else { 1 }
  for edit move in fighter.moves {
    if edit move.strike is some(strike) { strike.score *= factor }
  }

  fighter
}

// Returns the state of each of the plain graph's nodes, and whether it's a start or follows a hit.
fn match_states(fighter: Fighter, graph: StateGraph, plain: Exploration) -> List<(State, Bool)> {
  var matched = List.filled_by(plain.starts.size, index => (State.start(fighter, index), true))
  for node in 0..plain.graph.size() {
    from = matched[node].0
    following =
      graph.links.timings.steps_from(from.timing).filter_map(step => from.after(fighter, step.way))
    expect following.size == plain.graph.edges_from(node).size

    // The plain search numbers its nodes in the order that edges come to them.
    for index, edge in plain.graph.edges_from(node) {
      if edge.target == matched.size { matched.push((following[index], false)) }
      expect matched[edge.target].0 == following[index]
      if edge.hit() is not none { matched[edge.target].1 = true }
    }
  }

  matched
}

fn expect_plain_states(fighter: Fighter, graph: StateGraph, plain: Exploration) {
  (cycles, components) = (Cycles.of(graph), plain.components)
  scores = Scores.of(graph, cycles)
  plain_scores = plain_combos.scores_after_hit(plain, components)

  // Each loop id and wall has to stand for one plain component, and each of those for one of them.
  var plain_nodes = Map<(LoopId, u16), Int>(), loop_ids = Map<u32, (LoopId, u16)>()
  for index, (state, is_node) in match_states(fighter, graph, plain) {
    if not is_node { continue }
    node = graph.node_of(state)
    expect scores.from(graph, node, true, state.wall) == plain_scores[index]

    id = (cycles.loop_id(node), state.wall)
    can_return =
      plain.graph.edges_from(index).any(edge => components.are_joined(index, edge.target))
    expect (id.0 != 0) == can_return

    if can_return {
      expect components.are_joined(index, plain_nodes.get_or_insert(id, index))
      expect loop_ids.get_or_insert(components.of(index), id) == id
    }
  }

  expect Census.of(fighter, graph, max_state_limit) == plain.census()
  expect loops.find_loops(fighter, graph, cycles, 3) == plain_loops.find_loops(plain, components, 3)
  expect combos.best_combos(fighter, graph, cycles, 3)
    == plain_combos.best_combos(plain, components, 3)
}

// The plain search would take too long on more.
const most_states = 20_000

fn expect_plain_states_if_few(edit rng: random.Rng, fighter: Fighter) {
  plain = explore_within(fighter, most_states) else {
    expect search(fighter, 1, most_states) fails _
    return
  }

  graph = if rng.chance(0.6) {
    StateGraph.new(fighter)
  } else {
    StateGraph.with_links(fighter, :junction_above(rng.below(3)))
  }

  expect_plain_states(fighter, graph, plain)
}

test "each state of a wide fighter has the plain search's score and loop" (seed: u64) {
  set_time_limit(120s)
  var rng = random.new(seed)
  for _ in 0..8 {
    fighter = wide_fighter(edit rng)
    scaled = generators.with_scales(edit rng, fighter)
    expect_plain_states_if_few(edit rng, fighter)
    expect_plain_states_if_few(edit rng, scaled)
  }
}

test "each state after a wide fighter's opener has the plain search's score and loop" (seed: u64) {
  set_time_limit(120s)
  var rng = random.new(seed)
  for _ in 0..4 {
    fighter = generators.with_opener(edit rng, wide_fighter(edit rng))
    scaled = generators.with_scales(edit rng, fighter)
    expect_plain_states_if_few(edit rng, fighter)
    expect_plain_states_if_few(edit rng, scaled)
  }
}

test "each state of a juggler has the plain score and loop, even one that's only passed" (
  seed: u64,
) {
  set_time_limit(120s)
  var rng = random.new(seed)
  for _ in 0..20 {
    fighter = generators.juggling_fighter(edit rng)
    expect_plain_states_if_few(edit rng, fighter)
  }
}

// A set of moves is four words, and the last id is next to the code for no move.
test "moves that are far apart in a list of 255 give the plain scores and loops" (seed: u64) {
  set_time_limit(120s)
  var rng = random.new(seed), ids: List<Int> = [0, 63, 64, 127, 128, 191, 192, 254]
  rng.shuffle(edit ids)
  small = generators.random_fighter(edit rng)
  var moves = List.filled(255, Move { name: "rest", recovery: 99 })
  for index, move in small.moves {
    moves[ids[index]] = move
    for edit window in moves[ids[index]].interruptions {
      window.into = MoveSet.of(window.into.list().map(other => ids[other]))
    }
  }

  fighter = Fighter { ..small, moves }
  expect_plain_states(fighter, StateGraph.new(fighter), explore(fighter))

  // The count is packed next to the move.
  scaled = generators.with_scales(edit rng, fighter)
  expect_plain_states(scaled, StateGraph.new(scaled), explore(scaled))
}

// Without this, a change to the generator could leave the blocks untested and every test passing.
test "many wide fighters have several blocks, spirals and loops, and are small enough to compare" {
  set_time_limit(120s)
  var rng = random.new(1), energy_blocks = 0, wall_bands = 0, spirals = 0, looping = 0
  for _ in 0..200 {
    fighter = wide_fighter(edit rng)
    graph = StateGraph.new(fighter, most_states) catch _ { continue }
    _ = Census.of(fighter, graph, most_states) catch _ { continue }
    blocks = graph.settled.blocks
    if blocks.chunks_by(block => block.pose).any(row => row.size > 1) { energy_blocks += 1 }
    if graph.open.runs.any(run => run.walls.high - run.walls.low > 64) { wall_bands += 1 }
    if graph.open_cycles.has_spiral() { spirals += 1 }
    if Cycles.of(graph).parts(graph).any(part => part.graph.size() > 0) { looping += 1 }
  }

  expect energy_blocks >= 25 and wall_bands >= 40 and spirals >= 10 and looping >= 50
}
