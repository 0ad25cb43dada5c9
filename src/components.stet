// Finds a graph's strongly connected components: the groups of nodes that can all reach each other.
// An edge is part of a cycle just when both of its ends are in one component.
//
// This is Pearce's form of Tarjan's algorithm, which keeps one number for each node. It has its own
// stack, since a path can be millions of nodes long.
import ./graph { Graph, Node }

pub type Components {
  // While a node is open, this is the earliest visit that it's known to reach. Then it's the number
  // of its component. Those count down from the top, so they're above any visit's.
  ranks: List<u32>,

  // Each component's nodes are together, and after all that they can reach in other components.
  pub readonly order: List<Node>,

  // The nodes that can come back to themselves, in the same order.
  pub readonly on_cycles: List<Node>,
}

pub inline fn Components.are_joined(self, a: Int, b: Int) -> Bool { @ranks[a] == @ranks[b] }

// Returns a number for a node's component. Each is below those of the components that it can reach.
pub inline fn Components.of(self, node: Int) -> u32 { @ranks[node] }

// Returns each node's place in `on_cycles`, for those that are there.
pub fn Components.number_cyclic_nodes(self) -> List<Node> {
  if @on_cycles.is_empty() { return [] }
  var numbers = List.filled(@ranks.size, u32(0))
  for number, node in @on_cycles { numbers[node] = u32(number) }
  numbers
}

const unvisited = 0

type Visit { node: Node, number: u32, next_edge: Int }

pub fn Components.new(graph: Graph) -> Components {
  var ranks = List.filled(graph.size(), u32(unvisited)), order = List<Node>()
  var on_cycles = List<Node>()
  var path = List<Visit>(), waiting = List<Node>()
  var visits: u32 = 0, component = u32.max_value()
  order.reserve(graph.size())
  for root in 0..graph.size() {
    if ranks[root] != unvisited { continue }
    visits += 1
    ranks[root] = visits
    path.push(Visit { node: u32(root), number: visits, next_edge: 0 })
    while path.pop() is some(visit) {
      node = visit.node
      targets = graph.targets_of(node)
      var at = visit.next_edge, rank = ranks[node]
      while at < targets.size and ranks[targets[at]] != unvisited {
        rank = min(rank, ranks[targets[at]])
        at += 1
      }

      ranks[node] = rank
      if targets.get(at) is some(target) {
        // This edge is read again after its target's visit, to take in the target's rank.
        path.push(Visit { ..visit, next_edge: at })
        visits += 1
        ranks[target] = visits
        path.push(Visit { node: target, number: visits, next_edge: 0 })
      } else if rank < visit.number {
        waiting.push(node)
      } else {
        first = order.size
        while waiting.last() is some(member) and ranks[member] >= rank {
          ranks[member] = component
          order.push(member)
          waiting.pop()
        }

        ranks[node] = component
        order.push(node)
        if order.size - first > 1 or targets.has(node) { on_cycles.extend(order[first..]) }
        component -= 1
      }
    }
  }

  Components { ranks, order, on_cycles }
}
