import ./move_file

// Returns how many edges are on cycles, and whether there's a spiral.
fn describe(text: Str) -> (Int, Bool) {
  graph = StateGraph.new(move_file.parse(text))
  cycles = Cycles.of(graph)
  (
    cycles.parts(graph).sum(part => part.graph.first_edge(part.graph.size())),
    graph.open_cycles.has_spiral(),
  )
}

test "a cycle that doesn't push is one edge for all of its walls" {
  expect describe("wall 1..50\nmove jab\nreach 1\nstun 1") == (1, false)
}

test "a cycle that pushes is a spiral, and repeats a state only in the corner" {
  jab = "move jab\nwindup 1\nlunge 2\nreach 1\nknockback 2\nstun 2"
  expect describe("wall 1..50\n{jab}") == (1, true)
  expect describe(jab) == (1, false)
}
