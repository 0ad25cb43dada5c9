import ./fighter { Span }
import ./generators
import ./move_file

test "the nodes have just the states that links lead to, and the edges are the links" (seed: u64) {
  generators.for_roomy_fighters(seed, (fighter, link_limit) => {
    graph = StateGraph.with_links(fighter, :junction_above(link_limit))
    var pending = List.filled_by(start_count(fighter), index => State.start(fighter, index))
    var seen = Set.of(pending)
    while pending.pop() is some(state) {
      node = graph.node_of(state)
      walls = graph.own_walls(node)
      expect walls.low <= state.wall <= walls.high and graph.state_at(node, state.wall) == state

      following = graph.links_from(node).filter_map(link => state.after(fighter, link.way))
      var by_edges = List<State>()
      graph.each_edge(node, (target, hop) => {
        wall = Int(state.wall) - hop.push
        by_edges.push(graph.state_at(target, wall))
        if graph.is_open(target) {
          expect graph.open.runs[target].walls.low <= wall <= graph.open.runs[target].walls.high
        }
      })

      expect by_edges == following

      for next in following {
        if seen.add(next) { pending.push(next) }
      }
    }

    var open_count = 0
    for node, run in graph.open.runs {
      for wall in 1..=Int(run.walls.high) {
        if graph.open.bits_from(node, wall) & 1 == 0 { continue }
        expect seen.has(graph.state_at(node, wall))
        open_count += 1
      }
    }

    expect open_count == graph.open.state_count
    expect open_count + graph.settled.blocks.sum(block => block.energies.count_ones()) == seen.size
  })
}

test "a range of walls takes no more nodes than one wall" {
  jab = "move jab\nreach 4\nstun 1\nknockback 2"
  expect StateGraph.new(move_file.parse("wall 100\n{jab}")).open.runs.size == 4
  expect StateGraph.new(move_file.parse("wall 100..9999\n{jab}")).open.runs.size == 4
}

test "one wall takes no more nodes than a range that includes it" (seed: u64) {
  generators.for_roomy_fighters(seed, (fighter, _) => {
    walls = fighter.walls else return
    range = Fighter { ..fighter, walls: Span { first: 0, last: walls.last } }
    expect StateGraph.new(fighter).open.runs.size <= StateGraph.new(range).open.runs.size
  })
}

test "building the graph stops at the limit on states" {
  fighter = move_file.parse("wall 0..9\nmove jab\nreach 1\nstun 1")
  expect StateGraph.new(fighter, 20).open.state_count == 18
  expect StateGraph.new(fighter, each(9, 17, 19)) fails TooManyStates { .. }
}

test "the graph has junctions only if links would multiply" {
  jab = "move jab\nreach 9\nrecovery 1\nstun 30\n"
  dashes = ["1", "30", "900"].map(lunge => "move dash{lunge}\nwindup 1\nlunge {lunge}\n")
  expect not StateGraph.new(move_file.parse(jab + dashes[0])).links.has_junctions
  expect StateGraph.new(move_file.parse(jab + dashes.join(""))).links.has_junctions
}
