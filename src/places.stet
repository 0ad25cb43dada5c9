// Where a finite combo can be, and the order in which to score those places.
//
// A finite combo uses no link of a loop: no two of its hits in a row end in the same loop, as the
// loop ids of cycles.stet tell. So a place is a node, and whether that's still inside the loop
// where the last hit ended. Only a junction can be outside. Without a loop's links, no place leads
// back to itself but by a spiral, so the graph's components give an order.
import ./graph { Node }
import ./links { Links }
import ./timings { Timing }

pub data Place { node: Node, is_inside: Bool = true }

// Says whether an edge ends inside, or returns none if it would complete a link of a loop.
pub inline fn is_inside_after(is_inside: Bool, stays_in_loop: Bool, is_hit: Bool) -> Bool? {
  stays_inside = is_inside and stays_in_loop
  if is_hit and stays_inside { none } else { is_hit or stays_inside }
}

// Visits the places of one component, each after those of the others that it leads to.
pub inline fn each_place(
  links: Links,
  members: [Node],
  timing_of: fn(Node) -> Timing,
  visit: fn(Place),
) {
  if links.has_junctions and members.any(member => links.is_junction(timing_of(member))) {
    for place in junction_order(links, members, timing_of) { visit(place) }
  } else {
    for node in members { visit(Place { node }) }
  }
}

// Within a component, only an outside place can hit, and that leads to an inside one. Any other
// edge leads to a junction that's nearer to the defender's escape.
fn junction_order(links: Links, members: [Node], timing_of: fn(Node) -> Timing) -> List<Place> {
  var junctions = members.filter(member => links.is_junction(timing_of(member)))
  junctions.sort_by_int(member => links.timings.countdown(timing_of(member)))
  others = members.filter(member => not links.is_junction(timing_of(member)))
  (junctions + others).map(node => Place { node })
    + junctions.map(node => Place { node, is_inside: false })
}
