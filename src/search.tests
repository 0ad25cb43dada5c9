import random
import sim
import ./generators
import ./model
import ./move_file
import ./move_set { MoveId }
import ./plain/combos as plain_combos
import ./plain/explore { explore }
import ./plain/loops as plain_loops

const pillow: [u8] = embed "../examples/pillow.moves"

fn plain_search(fighter: Fighter, count: Int) -> Results {
  explored = explore(fighter)
  Results {
    census: explored.census(),
    loops: plain_loops.find_loops(explored, explored.components, count),
    combos: plain_combos.best_combos(explored, explored.components, count),
  }
}

// It also tries the exact limit on states, and one less.
fn expect_plain_results(text: Str) {
  fighter = move_file.parse(text)
  expected = plain_search(fighter, 5)
  states = expected.census.starts + expected.census.states
  expect search(fighter, 5, max_state_limit) == expected
  expect search(fighter, 5, states) == expected
  expect search(fighter, 5, states - 1) fails _
}

test "the pillow fighter gets the plain search's results" {
  set_time_limit(120s)
  text = pillow.utf8_lossy().replace("recovery 13", each("recovery 13", "recovery 12"))
  expect_plain_results(text.replace("wall 20", each("wall 20", "wall 0..2", "")))
}

test "the pillow fighter gets the plain results with a scale that ends or spares her loop" {
  set_time_limit(120s)
  longest = List.filled_by(30, count => "{100 - 3 * count}").join(" ")
  scale = each("lift 100 100 100 80", "score {longest}")
  expect_plain_results("scale {scale}\n{pillow.utf8_lossy().replace("recovery 13", "recovery 12")}")
}

test "a fighter whose energy crosses blocks and fills the meter gets the plain results" {
  set_time_limit(120s)
  expect_plain_results("""
    meter 140
    energy 70
    wall {each("0..3", "5")}
    move jab
      recovery 1
      reach 4
      knockback 1
      stun 2
      score 1
      gain 7
    move zap
      reach 9
      knockback 2
      stun 3
      score 30
      cost 66
    """)
}

// After a slap the attacker is free and the stun is 2, as they also are a frame after a shove.
test "a fighter who comes back to the state after a hit by waiting gets the plain results" {
  expect_plain_results("""
    wall {each("0", "3..4")}
    move slap
      windup 5
      reach 1
      stun 2
      score 9
    move shove
      reach 1
      stun 3
      score 1
    """)
}

// A shove's stun runs down to the slap's, which comes to 2 only at a count of 1, where the count's
// rise is cut short.
test "a fighter who waits her way to the state after a scaled hit gets the plain results" {
  expect_plain_results("""
    scale stun 100 50 30
    move slap
      windup 5
      reach 1
      stun 4
      score 9
      counts 3
    move shove
      reach 1
      stun 10
      score 1
    """)
}

test "a fighter whose links multiply gets the plain results" {
  set_time_limit(120s)
  dashes = ["1", "30", "900"].map(lunge => "move dash{lunge}\nwindup 1\nlunge {lunge}\n").join("")
  expect_plain_results("wall 0..9\nmove jab\nreach 9\nknockback 4\nstun 30\nscore 1\n{dashes}")
}

// A shove ends in the state that it began in but for the wall, so it isn't a link of the pat's
// loop.
test "a fighter who has a loop at every wall of a spiral gets the plain results" {
  expect_plain_results("""
    wall 0..6
    move pat
      reach 2
      stun 4
      score 1
    move shove
      windup 1
      lunge 2
      reach 2
      knockback 2
      stun 4
      score 5
    """)
}

test "a fighter who has too many timings to expand at once gets the plain results" {
  set_time_limit(120s)
  sway = "move sway\nwindup 70\ninterrupt 2..70 with sway jab"
  expect_plain_results("meter 2\nmove jab\nreach 1\nrecovery 1\nstun 70\ncost 1\nscore 1\n{sway}")
}

test "any fighter who has room for only some links gets the plain results" (seed: u64) {
  set_time_limit(120s)
  var rng = random.new(seed)
  generators.for_roomy_fighters(seed, (fighter, link_limit) => {
    // With less than no room, there's none until enough states have been found.
    room = rng.between(-500, 50)
    graph = StateGraph.with_links(fighter, :junction_above(link_limit), room: room)
    (found_loops, found_combos) = find_all(fighter, graph, 3)
    census = Census.of(fighter, graph, max_state_limit)
    expect Results { census, loops: found_loops, combos: found_combos } == plain_search(fighter, 3)
  })
}

// Each of its states has a timing of its own, and can hit on any later frame of the fall.
fn high_juggle(height: Int) -> Fighter {
  move_file.parse("move a\nreach 9999\nheight {height}\nlift 60\nscore 1\nrecovery 30")
}

// This counts all that's asked for, which is a few times what's held at once.
test "a high juggle's memory is in proportion to its states" {
  set_time_limit(120s)
  var states = 0
  bytes = sim.bytes_allocated(() => {
    states = search(high_juggle(2500), 1, 2_000_000).census.states
  })

  expect states > 200_000 and bytes < 4500 * states
}

test "the limit on states limits a high juggle's memory too" {
  set_time_limit(120s)
  bytes = sim.bytes_allocated(() => { expect search(high_juggle(9999), 1, 20_000) fails _ })
  expect bytes < 500_000_000
}

// Each dash leaves energy for one pat fewer, so every other combo is only the best one's beginning.
test "a fighter who has just one combo is searched in little memory" {
  set_time_limit(120s)
  fighter = move_file.parse("""
    meter 300
    move pat
      reach 1
      stun 20
      cost 1
      score 1
    move dash
      windup 5
      lunge 2
      cost 1
    """)
  bytes = sim.bytes_allocated(() => {
    expect search(fighter, 3, 10_000).combos.map(combo => combo.score) == [300]
  })

  expect bytes < 20_000_000
}

// A ring of attacks that can only follow each other, for as long as the meter lasts, with feints
// that waste it. So a great many paths play the beginnings of just a few long combos. There may
// also be a move that can only open, and one that can only finish.
fn ring_fighter(edit rng: random.Rng, meter: Int) -> Fighter {
  size = rng.between(1, 3)
  var text = "meter {meter}\n"
  for id in 0..size {
    (next, finisher) = ("attack{(id + 1) % size}", if rng.chance(0.3) { "finisher" } else { "" })
    text.add("""
      move attack{id}
        reach 1
        recovery 9
        stun 3
        cost {rng.between(1, 2)}
        score {rng.between(if id == 0 { 1 } else { 0 }, 3)}
        interrupt 2..3 with {next} feint{id} {finisher}
      move feint{id}
        recovery 9
        cost {rng.between(1, 3)}
        interrupt 2..3 with {next}

      """)
  }

  text.add("move finisher\nreach 1\nscore {rng.below(4)}\ncost {rng.between(0, meter)}\n")
  if rng.chance(0.5) {
    text.add("move opener\nreach 1\nrecovery 9\nstun 3\nscore {rng.below(9)}\n")
    text.add("interrupt 2 with attack0")
  }

  move_file.parse(text)
}

test "memory is in proportion to the states and the combos asked for, however long those are" (
  seed: u64,
) {
  set_time_limit(120s)
  var rng = random.new(seed), states = 0
  (fighter, count) = (ring_fighter(edit rng, 1000), rng.between(1, 6))
  bytes = sim.bytes_allocated(() => {
    states = search(fighter, count, max_state_limit).census.states
  })

  expect bytes < 1_000_000 + 1000 * states * count
}

test "a fighter with few long combos gets the plain search's results" (seed: u64) {
  set_time_limit(120s)
  var rng = random.new(seed)
  (fighter, count) = (ring_fighter(edit rng, 40), rng.between(1, 6))
  expect search(fighter, count, max_state_limit) == plain_search(fighter, count)

  scaled = generators.with_scales(edit rng, fighter)
  expect search(scaled, count, max_state_limit) == plain_search(scaled, count)
}

// Returns what the search finds for each of the fighter's moves as the opener.
fn search_each_opener(fighter: Fighter, count: Int) -> List<Results> {
  List.filled_by(fighter.moves.size, opener => {
    search(Fighter { ..fighter, opener }, count, max_state_limit)
  })
}

fn rank(combo: Combo) -> (Int, Int) { (combo.score, combo.script.inputs.size) }

fn hit_moves(fighter: Fighter, combo: Combo) -> List<Int> {
  (model.hits_of(fighter, combo.script) else panic("not a combo")).map(hit => hit.move)
}

// The whole search has no opener to choose, so this shares no slip with the plain versions. It can
// break a tie differently, as another opener may draw it to one start before the rest.
test "an opener's combos are those of the whole search that open with it, in order" (seed: u64) {
  set_time_limit(120s)
  generators.for_roomy_fighters(seed, (fighter, _) => {
    if fighter.opener is not none { return }
    whole = search(fighter, 40, max_state_limit).combos
    for opener, results in search_each_opener(fighter, 40) {
      expected = whole.filter(combo => combo.script.inputs[0].move == opener)
      expect results.combos.all(combo => combo.script.inputs[0].move == opener)
      expect results.combos.first_items(expected.size).map(rank) == expected.map(rank)
      if whole.size < 40 {
        expect results.combos.map(combo => hit_moves(fighter, combo)).sorted()
          == expected.map(combo => hit_moves(fighter, combo)).sorted()
      }
    }
  })
}

test "each loop of the whole search is found after some opener, and no other is" (seed: u64) {
  set_time_limit(120s)
  generators.for_roomy_fighters(seed, (fighter, _) => {
    if fighter.opener is not none { return }
    whole = search(fighter, 10, max_state_limit).loops.listed.map(each_loop => each_loop.moves)
    var sets = Set<List<MoveId>>()
    for opener, results in search_each_opener(fighter, 10) {
      expect results.loops.listed.all(each_loop => each_loop.script.inputs[0].move == opener)
      sets.extend(results.loops.listed.map(each_loop => each_loop.moves))
    }

    // A set may be minimal after one opener, while another leads to a loop with just some of it.
    expect whole.all(moves => sets.has(moves))
    expect sets.all(moves => whole.any(fewer => fewer.all(move => moves.has(move))))
  })
}

// Each of her attacks follows the defender toward a far wall, where she can loop. The last pushes
// farthest, so few ways there are as short as the shortest.
fn carrying_fighter(edit rng: random.Rng) -> Fighter {
  wall = rng.between(900, 1100)
  var text = "meter {rng.between(5, 9)}\ndistance 0..9\nwall {wall}..{wall + rng.below(4)}\n"
  for push in [rng.between(2, 3), rng.between(4, 5), rng.between(11, 20)] {
    text.add("move push{push}\nwindup 1\nlunge {push}\nreach 20\nknockback {push}\nstun 2\n")
    text.add(
      "score 1\ncost {if push > 5 { 0 } else { rng.between(1, 3) }}\ngain {rng.between(1, 2)}\n"
    )
  }

  move_file.parse(text)
}

// A test can't count time, but work that takes states one at a time asks for memory for each.
test "a loop at a far wall is found with a few bytes for each state on the way" (seed: u64) {
  set_time_limit(120s)
  var rng = random.new(seed), bytes = 0, states = 0
  for _ in 0..6 {
    fighter = carrying_fighter(edit rng)
    bytes += sim.bytes_allocated(() => {
      graph = StateGraph.new(fighter)
      states += graph.open.state_count
      expect loops.find_loops(fighter, graph, Cycles.of(graph), 1).listed.size == 1
    })
  }

  expect bytes / states < 35
}
