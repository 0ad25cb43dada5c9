const size = 7
type SmallNode = Int where 0 <= it < size

test "nodes are joined just when each reaches the other" (pairs: List<(SmallNode, SmallNode)>) {
  var graph = Graph.new(), reaches = [[false; size]; size]
  for node in 0..size {
    reaches[node][node] = true
    for (from, to) in pairs {
      if from == node { graph.add_edge(u32(to)) }
      reaches[from][to] = true
    }

    graph.end_node()
  }

  for via in 0..size {
    for a in 0..size {
      for b in 0..size {
        if reaches[a][via] and reaches[via][b] { reaches[a][b] = true }
      }
    }
  }

  components = if each(false, true) { Components.by_passes(graph) } else { Components.new(graph) }
  expect components.order.sorted() == List.filled_by(size, node => u32(node))
  expect components.order.map(node => components.of(node)).reversed().is_sorted()

  chunks = components.order.chunks_by(node => components.of(node))
  expect components.in_order().list() == chunks
  expect components.split(components.order).list() == chunks

  for i, a in components.order {
    expect components.on_cycles.has(a) == pairs.any(((from, to)) => from == a and reaches[to][a])

    for j, b in components.order {
      expect components.are_joined(a, b) == (reaches[a][b] and reaches[b][a])
      if reaches[a][b] and not reaches[b][a] {
        expect i > j and components.of(a) < components.of(b)
      }
    }
  }
}

test "a long cycle needs no deep recursion" {
  var graph = Graph.new()
  for node in 0..200_000 {
    graph.add_edge(u32((node + 1) % 200_000))
    graph.end_node()
  }

  expect Components.new(graph).are_joined(0, 199_999)
}
