import random
import ./graph { Node }
import ../model
import ../move_file

// Returns the move and the target of each hit that can come next in the graph, with a path to it.
fn next_hits(graph: Graph, from: Node) -> Map<(Int, Node), List<Edge>> {
  var hits = Map<(Int, Node), List<Edge>>(), seen = Set.of([from])
  var pending: List<(Node, List<Edge>)> = [(from, [])]
  while pending.pop() is some((node, path)) {
    for edge in graph.edges_from(node) {
      if edge.hit() is some(move) {
        hits[(move, edge.target)] = path + [edge]
      } else if seen.add(edge.target) {
        pending.push((edge.target, path + [edge]))
      }
    }
  }

  hits
}

test "along a random walk, the graph has just the hits that the plain version has" (seed: u64) {
  var rng = random.new(seed)
  model.for_random_fighters(seed, fighter => {
    found = explore(fighter)
    expect found.starts.size == model.starts(fighter).size
    for index, start in found.starts {
      var node = u32(index), path = List<Edge>()
      var expected = Set.of(model.opening_hits(fighter, model.starts(fighter)[index]))
      for _ in 0..6 {
        hits = next_hits(found.graph, node)
        links = hits.map((key, rest) => {
          played = model.hits_of(fighter, start.script(path + rest)) else panic("not a combo")
          model.Link { move: key.0, state: played[played.size - 1].state }
        })

        expect Set.of(links) == expected and links.size == expected.size

        if links.is_empty() { break }
        choice = rng.below(links.size)
        node = hits.keys()[choice].1
        path += hits.values()[choice]
        expected = model.next_hits(fighter, links[choice].state)
      }
    }
  })
}

test "a hit with no stun leads nowhere, even if it ends in the starting state" {
  graph = explore(move_file.parse("move tap\nreach 1")).graph
  expect graph.size() == 2 and graph.edges == [Edge.new(1, 1, 0, 0)]
}

test "frames with no choice aren't stored" {
  found = explore(move_file.parse("move jab\nwindup 50\nreach 1\nrecovery 50\nstun 52"))
  expect found.graph.edges.map(edge => edge.frames) == [51, 50, 1]
  expect found.frames_stepped == 51 + 50 + (2 + 1) + (1 + 1)
}

test "it stops at the limit on states" {
  fighter = move_file.parse("wall 0..9\nmove jab\nreach 1\nstun 1")
  expect explore(fighter, 20).graph.size() == 20
  expect explore(fighter, each(9, 19)) fails TooManyStates { .. }
}

test "many batches give each node its own edges" {
  fighter = move_file.parse("wall 0..4999\nmove a\nreach 1\nknockback 1\nstun 1")
  found = explore(fighter)
  for node, start in found.starts {
    // Each start's hit takes 1 from the wall, and no two lead to the same state.
    expect start.wall == node
    expect found.graph.edges_from(node) == [Edge.new(u32(5000 + node), 1, 0, 0)]
  }

  // The second hit is the last, but for a defender who's at the wall by then.
  for node in 5002..10_000 {
    expect found.graph.edges_from(node) == [Edge.new(u32(node + 4998), 1, 0, 0)]
  }

  expect found.graph.edges_from(5001) == [Edge.new(5001, 1, 0, 0)]
}

test "the table has room for the edges of the node that passes the limit" {
  expect max_state_limit + move_set.max_moves + 1 <= state_table.max_size
}
