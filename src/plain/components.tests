import ./graph { Edge }

const size = 7
type SmallNode = Int where 0 <= it < size

test "nodes are joined just when each reaches the other" (pairs: List<(SmallNode, SmallNode)>) {
  var graph = Graph.new(), reaches = [[false; size]; size]
  for node in 0..size {
    reaches[node][node] = true
    for (from, to) in pairs {
      if from == node { graph.add_edge(Edge.new(u32(to), 1, none, none)) }
      reaches[from][to] = true
    }

    graph.end_node()
  }

  for via in 0..size {
    for a in 0..size {
      for b in 0..size {
        if reaches[a][via] and reaches[via][b] { reaches[a][b] = true }
      }
    }
  }

  components = Components.new(graph)
  expect components.order.sorted() == List.filled_by(size, node => u32(node))
  for i, a in components.order {
    for j, b in components.order {
      expect components.are_joined(a, b) == (reaches[a][b] and reaches[b][a])
      if reaches[a][b] and not reaches[b][a] { expect i > j }
    }
  }
}

test "a long cycle needs no deep recursion" {
  var graph = Graph.new()
  for node in 0..200_000 {
    graph.add_edge(Edge.new(u32((node + 1) % 200_000), 1, none, none))
    graph.end_node()
  }

  expect Components.new(graph).are_joined(0, 199_999)
}
