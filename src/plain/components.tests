// Finds a graph's strongly connected components: the groups of nodes that can all reach each other.
// An edge is part of a cycle just when both of its ends are in one component.
//
// This is Pearce's form of Tarjan's algorithm, which keeps one number for each node. It has its own
// stack, since a path can be millions of nodes long.
import ./graph { Edge, Graph, Node }

pub type Components {
  // While a node is open, this is the earliest visit that it's known to reach. Then it's the number
  // of its component. Those count down from the top, so they're above any visit's.
  ranks: List<u32>,

  // Each node comes after all that it can reach in other components.
  pub readonly order: List<Node>,
}

pub fn Components.are_joined(self, a: Int, b: Int) -> Bool { @ranks[a] == @ranks[b] }

pub fn Components.of(self, node: Int) -> u32 { @ranks[node] }

const unvisited = 0

type Visit { node: Node, number: u32, next_edge: Int }

pub fn Components.new(graph: Graph) -> Components {
  var ranks = List.filled(graph.size(), u32(unvisited)), order = List<Node>()
  var path = List<Visit>(), waiting = List<Node>()
  var visits: u32 = 0, component = u32.max_value()
  order.reserve(graph.size())
  for root in 0..graph.size() {
    if ranks[root] != unvisited { continue }
    visits += 1
    ranks[root] = visits
    path.push(Visit { node: u32(root), number: visits, next_edge: 0 })
    while path.pop() is some(visit) {
      node = visit.node
      edges = graph.edges_from(node)
      var at = visit.next_edge, rank = ranks[node]
      while at < edges.size and ranks[edges[at].target] != unvisited {
        rank = min(rank, ranks[edges[at].target])
        at += 1
      }

      ranks[node] = rank
      if edges.get(at) is some(edge) {
        // This edge is read again after its target's visit, to take in the target's rank.
        path.push(Visit { ..visit, next_edge: at })
        visits += 1
        ranks[edge.target] = visits
        path.push(Visit { node: edge.target, number: visits, next_edge: 0 })
      } else if rank < visit.number {
        waiting.push(node)
      } else {
        while waiting.last() is some(member) and ranks[member] >= rank {
          ranks[member] = component
          order.push(member)
          waiting.pop()
        }

        ranks[node] = component
        order.push(node)
        component -= 1
      }
    }
  }

  Components { ranks, order }
}

const size = 7
type SmallNode = Int where 0 <= it < size

test "nodes are joined just when each reaches the other" (pairs: List<(SmallNode, SmallNode)>) {
  var graph = Graph.new(), reaches = [[false; size]; size]
  for node in 0..size {
    reaches[node][node] = true
    for (from, to) in pairs {
      if from == node { graph.add_edge(Edge.new(u32(to), 1, none, none)) }
      reaches[from][to] = true
    }

    graph.end_node()
  }

  for via in 0..size {
    for a in 0..size {
      for b in 0..size {
        if reaches[a][via] and reaches[via][b] { reaches[a][b] = true }
      }
    }
  }

  components = Components.new(graph)
  expect components.order.sorted() == List.filled_by(size, node => u32(node))
  for i, a in components.order {
    for j, b in components.order {
      expect components.are_joined(a, b) == (reaches[a][b] and reaches[b][a])
      if reaches[a][b] and not reaches[b][a] { expect i > j }
    }
  }
}

test "a long cycle needs no deep recursion" {
  var graph = Graph.new()
  for node in 0..200_000 {
    graph.add_edge(Edge.new(u32((node + 1) % 200_000), 1, none, none))
    graph.end_node()
  }

  expect Components.new(graph).are_joined(0, 199_999)
}
