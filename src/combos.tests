import random
import sim
import ./fighter { Span }
import ./generators
import ./model
import ./move_file
import ./plain/combos as plain
import ./plain/explore { explore }

fn find(fighter: Fighter, count: Int) -> List<Combo> {
  graph = StateGraph.new(fighter)
  best_combos(fighter, graph, Cycles.of(graph), count)
}

fn listed(text: Str) -> List<Text> {
  fighter = move_file.parse(text)
  find(fighter, 10).map(combo => {
    "{combo.score}: {combo.script.inputs.map(input => input.format(fighter)).join(" ")}"
  })
}

test "a combo goes on until the energy runs out, and its beginnings aren't listed" {
  expect listed("meter 6\nmove zap\nwindup 2\nreach 1\nstun 9\nscore 5\ncost 2")
    == ["15: zap@1 zap@4 zap@7"]
}

test "a combo dashes when it has to, and only then" {
  text = """
    meter 2
    move shove
      reach 2
      knockback 5
      stun 9
      score 4
      cost 1
    move dash
      windup 2
      lunge 2
    """
  expect listed(text) == ["8: shove@1 dash@2 shove@4"]
}

test "a finite combo may pass through a loop's state, but takes no lap" {
  text = """
    move jab
      reach 1
      stun 2
      score 1
    move slam
      windup 1
      reach 1
      knockback 9
      score 50
    """
  expect listed(text) == ["51: jab@1 slam@2", "50: slam@1"]
}

test "hits that score nothing count only on the way to one that does" {
  text = "meter 2\nmove toss\nreach 1\nstun 2\ncost 1\nmove slam\nreach 1\nscore 3\ncost 1"
  expect listed(text) == ["3: slam@1", "3: toss@1 slam@2"]
  expect listed("move tap\nreach 1").is_empty()
}

test "2^40 combos with the same score don't slow the search" {
  move = "reach 1\nstun 1\nscore 1\ncost 1\n"
  fighter = move_file.parse("meter 40\nmove left\n{move}move right\n{move}")
  expect find(fighter, 5).map(combo => combo.score) == [40, 40, 40, 40, 40]
}

fn best_after(
  fighter: Fighter,
  links: Map<model.State, List<model.Link>>,
  choices: [model.Link],
  count: Int,
  edit known: Map<model.State, Int>,
) -> Int {
  var best = 0
  for link in choices {
    if not known.has(link.state) {
      rest = best_after(fighter, links, links[link.state], link.state.count, edit known)
      known[link.state] = rest
    }

    best = max(best, model.score(fighter, [link.move], count) + known[link.state])
  }

  best
}

// Returns every sequence of hits that can be played, or none if there are too many to list.
fn all_sequences(fighter: Fighter, links: Map<model.State, List<model.Link>>) -> List<List<Int>>? {
  var sequences = List<List<Int>>()
  var pending: List<(List<Int>, List<model.Link>)> = [([], model.all_opening_hits(fighter))]
  while pending.pop() is some((moves, choices)) {
    if sequences.size > 300 { return none }
    sequences.push(moves)
    for move in Set.of(choices.map(link => link.move)) {
      next = choices.filter(link => link.move == move).flat_map(link => links[link.state])
      pending.push((moves + [move], Set.of(next).keys()))
    }
  }

  sequences
}

fn expect_best_combos(fighter: Fighter) {
  combos = find(fighter, 6)
  links = model.finite_links(fighter)
  var known = Map<model.State, Int>()
  expect (combos.first()?.score else 0)
    == best_after(fighter, links, model.all_opening_hits(fighter), 0, edit known)

  var played = Set<List<Int>>()
  for combo in combos {
    hits = model.hits_of(fighter, combo.script) else panic("not a combo")
    expect played.add(hits.map(hit => hit.move))
    expect model.score(fighter, hits.map(hit => hit.move)) == combo.score
    for i in 1..hits.size {
      expect links[hits[i - 1].state].has(model.Link { move: hits[i].move, state: hits[i].state })
    }
  }

  sequences = all_sequences(fighter, links) else return
  scoring = sequences.filter(moves => {
    moves.size > 0 and model.score(fighter, moves) > model.score(fighter, moves[..moves.size - 1])
  })

  complete = scoring.filter(moves => {
    not scoring.any(other => other.size > moves.size and other[..moves.size] == moves)
  })

  scores = complete.map(moves => model.score(fighter, moves)).sorted().reversed()
  expect combos.map(combo => combo.score) == scores.first_items(6)
  expect played.all(moves => complete.has(moves))
}

test "the combos are the best that the plain version can play" (seed: u64) {
  set_time_limit(120s)
  generators.for_random_fighters(seed, expect_best_combos)
}

test "a juggler's combos are the plain version's best, though her loops return mid-move" (
  seed: u64,
) {
  set_time_limit(120s)
  var rng = random.new(seed)
  for _ in 0..20 { expect_best_combos(generators.juggling_fighter(edit rng)) }
}

// Says whether some state after a hit can come back, but only without a hit and with no move free.
fn comes_back_mid_move(fighter: Fighter) -> Bool {
  links = model.all_links(fighter)
  links.any((state, _) => {
    if state.doing is none or model.steps(fighter, state).size != 1 { return false }
    later = model.reachable(fighter, state, model.all_moves(fighter))
    later.has(state)
      and not links.any((from, next) => later.has(from) and next.any(link => link.state == state))
  })
}

// Without this, a change to the generator could leave that test with nothing to find.
test "many jugglers have a loop that comes back in the middle of a move" {
  set_time_limit(120s)
  var rng = random.new(1)
  expect List.filled_by(100, _ => generators.juggling_fighter(edit rng)).count(comes_back_mid_move)
    >= 30
}

test "the longest stun, all in one component, doesn't overflow the stack" {
  expect listed("move pat\nreach 1\nstun 999\nscore 1") == ["1: pat@1"]
}

test "the listed combos are just the plain search's, ties included" (seed: u64) {
  set_time_limit(120s)
  generators.for_roomy_fighters(seed, (fighter, link_limit) => {
    (graph, explored) =
      (StateGraph.with_links(fighter, :junction_above(link_limit)), explore(fighter))
    expect best_combos(fighter, graph, Cycles.of(graph), 8)
      == plain.best_combos(explored, explored.components, 8)
  })
}

// She dashes after the defender until her energy runs out, with many ways to time it.
fn chasing_fighter(edit rng: random.Rng) -> Fighter {
  move_file.parse("""
    meter {rng.between(3, 6)}
    distance 0..{rng.below(3)}
    move jab
      recovery {rng.below(3)}
      reach {rng.between(6, 12)}
      knockback {rng.between(1, 3)}
      stun {rng.between(6, 12)}
      score {rng.between(1, 9)}
    move dash
      windup {rng.between(1, 3)}
      lunge {rng.between(1, 3)}
      cost 1
    move slam
      windup 2
      reach 20
      knockback {rng.below(20)}
      score {rng.below(9)}
    """)
}

fn bytes_for_combos(fighter: Fighter, first_wall: Int, last_wall: Int) -> Int {
  walled = Fighter { ..fighter, walls: Span { first: first_wall, last: last_wall } }
  graph = StateGraph.new(walled)
  cycles = Cycles.of(graph)
  sim.bytes_allocated(() => { expect best_combos(walled, graph, cycles, 3).size > 0 })
}

// None of her combos can push the defender as far as 100.
test "more walls that are out of reach take no more memory" (seed: u64) {
  set_time_limit(120s)
  var rng = random.new(seed)
  (fighter, first) = (chasing_fighter(edit rng), rng.below(2) * rng.below(100))
  expect bytes_for_combos(fighter, first, 1000) < 2 * bytes_for_combos(fighter, first, 200)
}

// Her scores are small, so that many walls tie, and her lunges make their paths meet in the corner.
fn tying_fighter(edit rng: random.Rng) -> Fighter {
  wall = rng.below(2) * rng.below(9)
  var text = "meter {rng.between(2, 6)}\ndistance {rng.below(3)}..{rng.between(2, 3)}\n"
  text.add("wall {wall}..{wall + rng.between(2, 14)}\n")
  for id in 0..rng.between(2, 3) {
    text.add("move m{id}\nwindup {rng.between(1, 2)}\nrecovery {rng.below(3)}\n")
    text.add("cost {rng.below(3)}\nlunge {if id == 0 { 0 } else { rng.below(5) }}\n")
    if id > 0 and rng.chance(0.45) { continue }
    text.add("reach {rng.between(3, 12)}\nknockback {rng.below(7)}\nstun {rng.between(2, 8)}\n")
    text.add("score {rng.below(4)}\n")
  }

  move_file.parse(text)
}

fn expect_plain_combos(fighter: Fighter, count: Int) {
  explored = explore(fighter)
  expect find(fighter, count) == plain.best_combos(explored, explored.components, count)
}

test "of combos that tie over many walls, the plain search's are listed" (seed: u64) {
  set_time_limit(120s)
  var rng = random.new(seed)
  for _ in 0..20 {
    (fighter, count) = (tying_fighter(edit rng), rng.between(1, 20))
    expect_plain_combos(fighter, count)
  }
}

// Few random fighters show this.
test "a path in the corner gives way to a later one from a wall that comes before its own" {
  fighter = move_file.parse("""
    meter 6
    distance 2
    wall 4..18
    move shove
      windup 2
      recovery 2
      cost 2
      reach 3
      knockback 5
      stun 2
      score 2
    move dash
      windup 1
      cost 1
      lunge 4
    move jab
      windup 1
      reach 9
      knockback 2
      stun 7
      score 1
    """)
  expect_plain_combos(fighter, 12)
}
