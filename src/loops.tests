import random
import ./generators
import ./model
import ./move_file
import ./plain/components as plain_components
import ./plain/explore { explore }
import ./plain/loops as plain
import ./replay

fn find(fighter: Fighter, count: Int) -> Loops {
  graph = StateGraph.new(fighter)
  find_loops(fighter, graph, Cycles.of(graph), count)
}

fn listed(text: Str) -> List<Text> {
  fighter = move_file.parse(text)
  find(fighter, 10).listed.map(each_loop => {
    each_loop.script.inputs.map(input => input.format(fighter)).join(" ")
  })
}

test "one more frame of stun makes a jab loop" {
  jab = "move jab\nwindup 2\nrecovery 2\nreach 1\n"
  expect listed(jab + "stun 4").is_empty()
  expect listed(jab + "stun 5") == ["jab@1 jab@6"]
}

test "a loop that drains energy isn't endless, however slowly" {
  jab = "meter 500\nmove jab\nreach 1\nstun 1\ncost 3\n"
  expect listed(jab + "gain 2").is_empty()
  expect listed(jab + "gain 3") == ["jab@1 jab@2"]
}

test "a loop that gains energy repeats its state once the meter is full" {
  expect listed("meter 3\nenergy 0\nmove jab\nreach 1\nstun 1\ngain 1")
    == ["jab@1 jab@2 jab@3 jab@4"]
}

test "knockback ends a loop, unless a wall is near enough" {
  jab = "move jab\nreach 4\nstun 1\nknockback 2"
  expect listed(jab).is_empty() and listed("wall 5\n" + jab).is_empty()
  expect listed("wall 4\n" + jab) == ["jab@1 jab@2 jab@3"]
}

test "a loop may need a move that never hits" {
  expect listed("move jab\nreach 1\nstun 3\nknockback 2\nmove dash\nwindup 2\nlunge 1")
    == ["jab@1 dash@2 jab@4"]
}

test "the search says when there are more loops than were asked for" {
  fighter = move_file.parse(["a", "b", "c"].map(name => "move {name}\nreach 1\nstun 1\n").join(""))
  expect find(fighter, 2).listed.size == 2 and find(fighter, 2).has_more
  expect find(fighter, 3).listed.map(each_loop => each_loop.moves) == [[0], [1], [2]]
  expect not find(fighter, 3).has_more
}

// Tries every set of moves from every state after a hit.
fn minimal_sets(fighter: Fighter) -> List<List<Int>> {
  all_moves = model.all_moves(fighter)
  states = model.all_links(fighter)
    .keys()
    .filter(state => model.reachable(fighter, state, all_moves).has(state))
  var sets = List<List<Int>>()
  for bits in 1..1 << all_moves.size {  // A set's subsets all come before it.
    moves = all_moves.filter(move => (bits >> move) & 1 == 1)
    if sets.any(smaller => smaller.all(move => moves.has(move))) { continue }
    if states.any(state => model.reachable(fighter, state, moves).has(state)) { sets.push(moves) }
  }

  sets
}

test "each minimal set of moves that loops in the plain version is listed" (seed: u64) {
  set_time_limit(120s)
  generators.for_random_fighters(seed, fighter => {
    loops = find(fighter, 10)
    expect not loops.has_more
    expect loops.listed.map(each_loop => each_loop.moves.map(move => Int(move))).sorted()
      == minimal_sets(fighter).sorted()

    for each_loop in loops.listed {
      script = each_loop.script
      played = replay.run(fighter, script)
      lap_start = played.lap_start() else panic("the state doesn't repeat")
      lap = script.inputs.filter(input => input.frame > lap_start)
      expect MoveSet.of(lap.map(input => input.move)).list() == each_loop.moves

      // Another lap ends in the same state again.
      period = played.last_frame() - lap_start
      again = lap.map(input => replay.Input { ..input, frame: input.frame + period })
      once = model.hits_of(fighter, script) else panic("not a combo")
      twice = model.hits_of(fighter, Script { ..script, inputs: script.inputs + again })
        else panic("the second lap drops")
      expect twice.last()?.state == once.last()?.state
    }
  })
}

// Without this, a change to the generator could leave that test with nothing to find.
test "random scales end many loops and spare many, some of them before the highest count" {
  var rng = random.new(1), ended = 0, spared = 0, early = 0
  for _ in 0..400 {
    fighter = generators.random_fighter(edit rng)
    scaled = generators.with_scales(edit rng, fighter)
    if find(scaled, 1).listed.first() is some(survivor) {
      hits = model.hits_of(scaled, survivor.script) else panic("not a combo")
      spared += 1
      if hits[hits.size - 1].state.count < scaled.scales.stun.size - 1 { early += 1 }
    } else if find(fighter, 1).listed.size > 0 {
      ended += 1
    }
  }

  expect ended >= 20 and spared >= 60 and early >= 5
}

test "the listed loops are just the plain search's, ties included" (seed: u64, top: u8) {
  set_time_limit(120s)
  count = Int(top) % 3 + 1
  generators.for_roomy_fighters(seed, (fighter, link_limit) => {
    (graph, explored) =
      (StateGraph.with_links(fighter, :junction_above(link_limit)), explore(fighter))
    expect find_loops(fighter, graph, Cycles.of(graph), count)
      == plain.find_loops(explored, plain_components.Components.new(explored.graph), count)
  })
}
