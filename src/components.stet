// Finds a graph's strongly connected components: the groups of nodes that can all reach each other.
// An edge is part of a cycle just when both of its ends are in one component.
//
// This is Pearce's form of Tarjan's algorithm, which keeps one number for each node. It has its own
// stack, since a path can be millions of nodes long.
import ./graph { Graph, Node }

pub type Components {
  // While a node is open, this is the earliest visit that it's known to reach. Then it's the number
  // of its component. Those count down from the top, so they're above any visit's.
  ranks: List<u32>,

  // Each component's nodes are together, and after all that they can reach in other components.
  pub readonly order: List<Node>,

  // The nodes that can come back to themselves, in the same order.
  pub readonly on_cycles: List<Node>,
}

pub inline fn Components.are_joined(self, a: Int, b: Int) -> Bool { @ranks[a] == @ranks[b] }

// Returns a number for a node's component. Each is below those of the components that it can reach.
pub inline fn Components.of(self, node: Int) -> u32 { @ranks[node] }

// Goes through all the nodes in order, a component at a time.
pub inline fn Components.in_order(self) -> Split {
  Split { ranks: @ranks, rest: @order, may_share: @on_cycles }
}

// Goes through some nodes a component at a time. Each component's have to be together.
pub inline fn Components.split(self, nodes: [Node]) -> Split {
  Split { ranks: @ranks, rest: nodes, may_share: nodes }
}

// Those of the `rest` that aren't in `may_share` are components of their own. Most nodes are, and
// this saves waiting for their ranks.
pub type Split { ranks: [u32], rest: [Node], may_share: [Node] }

pub Split is Iterator {
  inline fn next(edit self) -> [Node]? {
    rest = @rest
    first = try rest.first()
    var size = 1
    if @may_share.first() == first {
      size = rest.find_where(node => @ranks[node] != @ranks[first]) else rest.size
      @may_share = @may_share[size..]
    }

    @rest = rest[size..]
    rest[..size]
  }
}

// Returns each node's place in `on_cycles`, for those that are there.
pub fn Components.number_cyclic_nodes(self) -> List<Node> {
  if @on_cycles.is_empty() { return [] }
  var numbers = List.filled(@ranks.size, u32(0))
  for number, node in @on_cycles { numbers[node] = u32(number) }
  numbers
}

const unvisited = 0

// `rank` is the earliest visit that the node's edges so far reach.
type Visit { node: Node, number: u32, rank: u32, edge_count: u32 }

pub fn Components.new(graph: Graph) -> Components {
  var order = List<Node>()
  order.reserve(graph.size())
  Components.finish(graph, List.filled(graph.size(), u32(unvisited)), order)
}

// It's for a graph whose edges mostly lead to earlier nodes. Each pass takes the nodes that lead
// only to those already taken, so `order` keeps neighbors together, which is kinder to the caches.
pub fn Components.by_passes(graph: Graph) -> Components {
  var ranks = List.filled(graph.size(), u32(unvisited)), order = List<Node>()
  var left = List.filled_by(graph.size(), node => u32(node))
  order.reserve(graph.size())
  loop {
    count = left.size
    left.retain(node => {
      if graph.targets_of(node).any(target => ranks[target] == unvisited) { return true }
      ranks[node] = u32.max_value() - u32(order.size)
      order.push(node)
      false
    })

    // This keeps the passes to 64 times the work of one.
    if count - left.size <= count / 64 { return Components.finish(graph, ranks, order) }
  }
}

// Each node that's in `order` already has to be a component of its own.
fn Components.finish(graph: Graph, take ranks: List<u32>, take order: List<Node>) -> Components {
  var path = List<Visit>(), waiting = List<Node>(), on_cycles = List<Node>()
  var visits: u32 = 0, component = u32.max_value() - u32(order.size)
  for root in 0..graph.size() {
    if ranks[root] != unvisited { continue }
    visits += 1
    ranks[root] = visits
    var visit = Visit { node: u32(root), number: visits, rank: u32.max_value(), edge_count: 0 }
    loop {
      targets = graph.targets_of(visit.node)
      var at = Int(visit.edge_count), rank = visit.rank
      while at < targets.size and ranks[targets[at]] != unvisited {
        rank = min(rank, ranks[targets[at]])
        at += 1
      }

      if targets.get(at) is some(target) {
        // This edge is read again after its target's visit, to take in the target's rank.
        path.push(Visit { ..visit, rank, edge_count: u32(at) })
        visits += 1
        ranks[target] = visits
        visit = Visit { node: target, number: visits, rank: u32.max_value(), edge_count: 0 }
        continue
      }

      if rank < visit.number {
        ranks[visit.node] = rank
        waiting.push(visit.node)
      } else {
        if rank == visit.number {
          first = order.size
          while waiting.last() is some(member) and ranks[member] >= rank {
            ranks[member] = component
            order.push(member)
            waiting.pop()
          }

          on_cycles.extend(order[first..])
          on_cycles.push(visit.node)
        }

        ranks[visit.node] = component
        order.push(visit.node)
        component -= 1
      }

      visit = path.pop() else break
    }
  }

  Components { ranks, order, on_cycles }
}
