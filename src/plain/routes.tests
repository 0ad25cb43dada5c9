// Finds the path with the fewest inputs.
import ./graph { Edge, Graph, Node }

pub data Route { source: Node, edges: List<Edge> }

type Arrival = unreached | source | by(from: Node, Edge)

// Returns a route from one of the sources that ends with an edge that `is_goal` accepts.
pub fn fewest_inputs(graph: Graph, sources: [Node], is_goal: fn(Edge) -> Bool) -> Route? {
  var arrivals = List.filled(graph.size(), Arrival.unreached), queue = copy sources
  for source in sources { arrivals[source] = :source }

  // The nodes from `level` on take the same number of inputs. Waiting adds to them, and then
  // pressing gives the next level.
  var level = 0
  while level < queue.size {
    var end = queue.size
    for inputs in 0..2 {
      var at = level
      while at < end {
        node = queue[at]
        for edge in graph.edges_from(node) {
          if edge.input_count() != inputs { continue }
          if is_goal(edge) { return trace_back(arrivals, node, edge) }
          if arrivals[edge.target] is :unreached {
            arrivals[edge.target] = :by(node, edge)
            queue.push(edge.target)
          }
        }

        at += 1
        if inputs == 0 { end = queue.size }
      }
    }

    level = end
  }

  none
}

fn trace_back(arrivals: [Arrival], last_node: Node, last_edge: Edge) -> Route {
  var edges: List<Edge> = [last_edge], node = last_node
  while arrivals[node] is :by(from, edge) {
    edges.push(edge)
    node = from
  }

  Route { source: node, edges: edges.reversed() }
}

test "a long wait is better than an input, and a route may return to its source" {
  (press, wait) = (Edge.new(2, 1, 0, none), Edge.new(1, 1, none, none))
  (wait_more, back) = (Edge.new(2, 1, none, none), Edge.new(0, 1, 0, 0))
  var graph = Graph.new()
  graph.add_edge(press)
  for edge in [wait, wait_more, back] {
    graph.add_edge(edge)
    graph.end_node()
  }

  expect fewest_inputs(graph, [0], edge => edge.target == 0)
    == Route { source: 0, edges: [wait, wait_more, back] }
  expect fewest_inputs(graph, [0], edge => edge.target == 3) is none
}
