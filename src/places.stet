// Where a finite combo can be, and the order in which to score those places.
//
// A finite combo uses no link of a loop: no two of its hits in a row end in the same component. So
// a place is a node, and whether that's inside the component where the last hit ended. Only a
// junction can be outside. Without a loop's links, no place leads back to itself but by a spiral.
import ./cycles { Cycles }
import ./graph { Node }
import ./poses { Hop }
import ./state_graph { StateGraph }

pub data Place { node: Node, is_inside: Bool }

// Visits where each edge that a finite combo may take leads, and its hop.
pub inline fn Place.each_next(self, found: StateGraph, cycles: Cycles, visit: fn(Place, Hop)) {
  found.each_edge(@node, (target, hop) => {
    stays_inside = @is_inside and cycles.has_edge(@node, target, hop)
    if not (hop.is_hit and stays_inside) {
      visit(Place { node: target, is_inside: hop.is_hit or stays_inside }, hop)
    }
  })
}

// Visits the places of some nodes, each after all that it leads to without a push. The nodes have
// to be whole components, in their order.
pub inline fn each_place(found: StateGraph, cycles: Cycles, nodes: [Node], visit: fn(Place)) {
  links = found.poses.links
  if not links.has_junctions {
    for node in nodes { visit(Place { node, is_inside: true }) }
    return
  }

  var members = List<Node>()
  for index, node in nodes {
    members.push(node)
    if nodes.get(index + 1) is some(next) and cycles.components().are_joined(node, next) {
      continue
    }

    // Within a component, only an outside place can hit, and that leads to an inside one.
    members.sort_by_int(member => links.timings.countdown(found.timing_of(member)))
    for is_inside in [true, false] {
      for member in members {
        if is_inside or links.is_junction(found.timing_of(member)) {
          visit(Place { node: member, is_inside })
        }
      }
    }

    members.clear()
  }
}

// Holds a value for each place of a range of nodes.
pub type PlaceTable<T> { first_node: Int, shift: Shift, values: List<T> }

type Shift = Int where 0 <= it <= 1

pub fn PlaceTable.filled<T: Copy>(
  found: StateGraph,
  first: Int,
  end: Int,
  value: T,
) -> PlaceTable<T> {
  shift = Int(found.poses.links.has_junctions)
  PlaceTable { first_node: first, shift, values: List.filled((end - first) << shift, value) }
}

pub inline fn PlaceTable.at(self, place: Place) -> edit T {
  @values[((place.node - @first_node) << @shift) + Int(not place.is_inside)]
}
