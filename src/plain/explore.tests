// The modules in this folder are a plain search, which steps and stores every state by itself. The
// real one has to give just the same answers, ties included.
//
// This builds the graph of states in which the defender can't act.
//
// Most frames give the attacker no choice, so those are stepped and not stored. A node is a start,
// the state just after a hit, or a state in which a move may be pressed. A run of frames that ends
// with the defender free has no edge, so every path in the graph is inescapable.
import random
import ../census { Census }
import ../generators
import ../model
import ../move_file
import ../fight { Fight, Outcome }
import ../fighter { Fighter, Length }
import ./components { Components }
import ./graph { Edge, Graph, Node }
import ../move_set { MoveId }
import ../replay { Input, Script }

pub data Start { distance: Length, wall: Length? }

// The first nodes are the starts, which no edge leads to. Each edge from one is an opening hit.
// The components also take in the nodes that an edge passes through on its way.
pub data Exploration {
  graph: Graph,
  components: Components,
  starts: List<Start>,
  frames_stepped: Int,
}

pub fn Exploration.census(self) -> Census {
  Census { starts: @starts.size, states: @graph.size() - @starts.size, frames: @frames_stepped }
}

type Explorer {
  states: List<Fight> = [],
  numbers: Map<Fight, Node> = Map(),
  graph: Graph = Graph.new(),
  frames_stepped: Int = 0,
}

pub fn explore(fighter: Fighter) -> Exploration {
  explore_within(fighter, Int.max_value()) else panic("no list is that long")
}

// Returns none if the starts and the states come to more than `limit`.
pub fn explore_within(fighter: Fighter, limit: Int) -> Exploration? {
  starts = list_starts(fighter)

  // A hit with no stun may end in a state that equals a start, and mustn't get its edges. So the
  // starts are left out of `numbers`.
  var explorer = Explorer {
    states: starts.map(start => Fight.start(fighter, start.distance, start.wall)),
  }

  while explorer.states.get(explorer.graph.size()) is some(fight) {
    if explorer.states.size > limit { return none }
    if explorer.graph.size() < starts.size {
      each_press(fighter, fight, move => {
        if (fighter.opener else move) == move { explorer.open(fighter, fight, move) }
      })
    } else if fight.is_helpless() {
      each_press(fighter, fight, move => explorer.follow(fighter, fight, move))
      explorer.follow(fighter, fight, none)
    }

    explorer.graph.end_node()
  }

  components = Components.new(explorer.graph_with_passes(fighter))
  Exploration { graph: explorer.graph, components, starts, frames_stepped: explorer.frames_stepped }
}

// Adds an edge to each node that a wait passes through. One with no choice follows a hit, so the
// wait has to as well.
fn Explorer.graph_with_passes(self, fighter: Fighter) -> Graph {
  var graph = Graph.new()
  for node, from in @states {
    for edge in @graph.edges_from(node) { graph.add_edge(edge) }
    var fight = from
    while fight.attacker.has_hit and fight.is_helpless() {
      fight = fight.step(fighter, none).fight
      if has_choice(fighter, fight) { break }
      if @numbers.get(fight) is some(passed) { graph.add_edge(Edge.new(passed, 0, none, none)) }
    }

    graph.end_node()
  }

  graph
}

fn Explorer.add_edge(edit self, outcome: Outcome, frames: Int, press: MoveId?) {
  target = @numbers.get_or_insert(outcome.fight, u32(@states.size))
  if target == @states.size { @states.push(outcome.fight) }
  @graph.add_edge(Edge.new(target, frames, press, outcome.hit, outcome.score))
}

fn list_starts(fighter: Fighter) -> List<Start> {
  var starts = List<Start>()
  for distance in fighter.distances.first..=fighter.distances.last {
    if fighter.walls is some(walls) {
      for wall in walls.first..=walls.last { starts.push(Start { distance, wall }) }
    } else {
      starts.push(Start { distance, wall: none })
    }
  }

  starts
}

fn each_press(fighter: Fighter, fight: Fight, visit: fn(MoveId)) {
  if fight.attacker.move is none {
    for move in 0..fighter.moves.size {
      if fight.can_afford(fighter, move) { visit(move) }
    }
  } else if fight.interruptions(fighter) is some(allowed) {
    allowed.each_move(move => if fight.can_afford(fighter, move) { visit(move) })
  }
}

// Plays an opening move, against a defender who stands still, until it hits or ends.
fn Explorer.open(edit self, fighter: Fighter, start: Fight, move: MoveId) {
  var outcome = start.step(fighter, move), frames = 1
  while outcome.hit is none and outcome.fight.attacker.move is not none {
    outcome = outcome.fight.step(fighter, none)
    frames += 1
  }

  @frames_stepped += frames
  if outcome.hit is not none { @add_edge(outcome, frames, move) }
}

// Plays a press or a wait, and then goes on until a hit, a choice or the defender's escape.
fn Explorer.follow(edit self, fighter: Fighter, from: Fight, press: MoveId?) {
  var outcome = from.step(fighter, press), frames = 1
  while outcome.hit is none
      and outcome.fight.is_helpless()
      and not has_choice(fighter, outcome.fight) {
    outcome = outcome.fight.step(fighter, none)
    frames += 1
  }

  @frames_stepped += frames
  if outcome.hit is not none or outcome.fight.is_helpless() { @add_edge(outcome, frames, press) }
}

fn has_choice(fighter: Fighter, fight: Fight) -> Bool {
  fight.attacker.move is none or fight.interruptions(fighter) is not none
}

// Returns the inputs that follow a path from a start.
pub fn Start.script(self, path: [Edge]) -> Script {
  var inputs = List<Input>(), frame = 1
  for edge in path {
    if edge.press() is some(move) { inputs.push(Input { move, frame }) }
    frame += edge.frames
  }

  Script { distance: @distance, wall: @wall, inputs }
}

// Returns the move and the target of each hit that can come next in the graph, with a path to it.
fn next_hits(graph: Graph, from: Node) -> Map<(Int, Node), List<Edge>> {
  var hits = Map<(Int, Node), List<Edge>>(), seen = Set.of([from])
  var pending: List<(Node, List<Edge>)> = [(from, [])]
  while pending.pop() is some((node, path)) {
    for edge in graph.edges_from(node) {
      if edge.hit() is some(move) {
        hits[(move, edge.target)] = path + [edge]
      } else if seen.add(edge.target) {
        pending.push((edge.target, path + [edge]))
      }
    }
  }

  hits
}

test "along a random walk, the graph has just the hits that the plain version has" (seed: u64) {
  var rng = random.new(seed)
  generators.for_random_fighters(seed, fighter => {
    explored = explore(fighter)
    expect explored.starts.size == model.starts(fighter).size
    for index, start in explored.starts {
      var node = u32(index), path = List<Edge>()
      var expected = Set.of(model.opening_hits(fighter, model.starts(fighter)[index]))
      for _ in 0..6 {
        hits = next_hits(explored.graph, node)
        links = hits.map((key, rest) => {
          played = model.hits_of(fighter, start.script(path + rest)) else panic("not a combo")
          model.Link { move: key.0, state: played[played.size - 1].state }
        })

        expect Set.of(links) == expected and links.size == expected.size

        if links.is_empty() { break }
        choice = rng.below(links.size)
        node = hits.keys()[choice].1
        path += hits.values()[choice]
        expected = model.next_hits(fighter, links[choice].state)
      }
    }
  })
}

test "a hit with no stun leads nowhere, even if it ends in the starting state" {
  graph = explore(move_file.parse("move tap\nreach 1")).graph
  expect graph.size() == 2 and graph.edges == [Edge.new(1, 1, 0, 0)]
}

test "frames with no choice aren't stored" {
  explored = explore(move_file.parse("move jab\nwindup 50\nreach 1\nrecovery 50\nstun 52"))
  expect explored.graph.edges.map(edge => edge.frames) == [51, 50, 1]
  expect explored.frames_stepped == 51 + 50 + (2 + 1) + (1 + 1)
}

test "each of many nodes has its own edges" {
  fighter = move_file.parse("wall 0..4999\nmove a\nreach 1\nknockback 1\nstun 1")
  explored = explore(fighter)
  for node, start in explored.starts {
    // Each start's hit takes 1 from the wall, and no two lead to the same state.
    expect start.wall == node
    expect explored.graph.edges_from(node) == [Edge.new(u32(5000 + node), 1, 0, 0)]
  }

  // The second hit is the last, but for a defender who's at the wall by then.
  for node in 5002..10_000 {
    expect explored.graph.edges_from(node) == [Edge.new(u32(node + 4998), 1, 0, 0)]
  }

  expect explored.graph.edges_from(5001) == [Edge.new(5001, 1, 0, 0)]
}
