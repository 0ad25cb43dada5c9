import ./model
import ./move_file

test "the nodes have just the states that links lead to, and the edges are the links" (seed: u64) {
  model.for_roomy_fighters(seed, (fighter, link_limit) => {
    states = StateGraph.new(fighter, link_limit: link_limit)
    var pending = List.filled_by(start_count(fighter), index => State.start(fighter, index))
    var seen = Set.of(pending)
    while pending.pop() is some(state) {
      node = states.node_of(state)
      walls = states.runs[node].walls
      expect walls.low <= state.wall <= walls.high and states.state_at(node, state.wall) == state

      links = states.poses.links.from(state.timing)
      following = links.filter_map(link => state.after(fighter, link.way))
      expect following.size == states.graph.targets_of(node).size
      for index, target in states.graph.targets_of(node) {
        wall = Int(state.wall) - states.poses.hops_from(states.runs[node].pose)[index].push
        is_stopped = states.is_open(node) and wall <= 0
        expect states.node_of(following[index])
          == if is_stopped { states.corner_of(target, wall) } else { target }
        if seen.add(following[index]) { pending.push(following[index]) }
      }
    }

    var listed = 0
    for pose in 0..states.poses.size() {
      states.each_run(u32(pose), run => {
        walls = if states.poses.get(run.pose).is_open { run.walls.open_part() } else { run.walls }
        listed += max(Int(walls.high) - walls.low + 1, 0)
      })
    }

    expect listed == seen.size
  })
}

test "a range of walls takes no more nodes than one wall" {
  jab = "move jab\nreach 4\nstun 1\nknockback 2"
  expect StateGraph.new(move_file.parse("wall 100\n{jab}")).runs.size == 4
  expect StateGraph.new(move_file.parse("wall 100..9999\n{jab}")).runs.size == 4
}

test "it stops at the limit on states" {
  fighter = move_file.parse("wall 0..9\nmove jab\nreach 1\nstun 1")
  expect StateGraph.new(fighter, 20).runs.size == 4
  expect StateGraph.new(fighter, each(9, 17, 19)) fails TooManyStates { .. }
}
