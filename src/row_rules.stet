// Works out a number for each wall of each open place, such as the most that it can score. Each is
// the best that any edge gives: what the edge adds, plus the number at its target, less the push.
import ./graph { Node }
import ./lanes { Lane }
import ./places { Place }
import ./rows { Rows, block_walls }
import ./state_graph { StateGraph }

// What the numbers mean. A group is one of the open zone's components, by all of its edges.
pub trait RowRule {
  type Number: Lane

  row_of(self, place: Place) -> Int

  // Returns what a place has before any of its edges is counted.
  without_edges(self, place: Place) -> Self.Number

  // Visits the target, the push and the amount of each edge that counts.
  each_edge(self, graph: StateGraph, place: Place, visit: fn(Place, u16, Self.Number))

  better(a: Self.Number, b: Self.Number) -> Self.Number

  // Returns the numbers that a place's walls of 0 and below stand for, by settled slot.
  cornered(self, place: Place) -> [Self.Number]

  // Returns none if a group's rows can be worked out one after another.
  tangle(self, graph: StateGraph, group: [Node]) -> Tangle?

  // Visits the places of such a group, each after those that it needs.
  each_place(self, graph: StateGraph, group: [Node], visit: fn(Place))
}

// Places whose rows need each other, and so are filled together, `stride` walls at a time. Their
// open walls have to begin at the same one. If `repeats`, a place may need a later one's number
// within a stride, so each stride is worked out until it stops changing.
pub data Tangle { places: List<Place>, stride: Int, repeats: Bool }

pub simd fn fill_rows<R: RowRule>(edit rows: Rows<R.Number>, graph: StateGraph, rule: R) {
  groups = graph.open_cycles.groups
  for group in groups.in_order() {
    if take rule.tangle(graph, group) is some(tangle) {
      fill_tangle(edit rows, graph, rule, tangle)
      continue
    }

    rule.each_place(
      graph,
      group,
      place => rows.add(
        rule.row_of(place),
        graph.open.runs[place.node].walls,
        (edit row) => graph.copy_cornered(place.node, rule.cornered(place), edit row),
        (others, wall) => work_out_block(others, graph, rule, place, wall),
      ),
    )
  }
}

simd fn fill_tangle<R: RowRule>(
  edit rows: Rows<R.Number>,
  graph: StateGraph,
  rule: R,
  take tangle: Tangle,
) {
  var places = take tangle.places
  for place in places {
    rows.add_whole(
      rule.row_of(place),
      graph.open.runs[place.node].walls,
      (edit row) => graph.copy_cornered(place.node, rule.cornered(place), edit row),
    )
  }

  var wall = Int(graph.own_walls(places[0].node).low)
  while places.size > 0 {
    var goes_again = false
    for place in places {
      block = work_out_block(rows, graph, rule, place, wall).0
      edit lanes = rows.lanes_from(rule.row_of(place), wall, tangle.stride)
      goes_again = goes_again or (tangle.repeats and lanes != block[..lanes.size])
      lanes.copy_from(block[..lanes.size])
    }

    if goes_again { continue }
    wall += tangle.stride
    places.retain(place => graph.open.runs[place.node].walls.high >= wall)
  }
}

// Returns the numbers for the walls from `wall` on, and a wall beyond which they don't change.
inline fn work_out_block<R: RowRule>(
  rows: Rows<R.Number>,
  graph: StateGraph,
  rule: R,
  place: Place,
  wall: Int,
) -> ([R.Number; block_walls], Int) {
  var best = [rule.without_edges(place); block_walls], last_change = wall
  rule.each_edge(graph, place, (target, push, amount) => {
    row = rule.row_of(target)
    last_change = max(last_change, rows.last_change(row) + push)
    rows.each_lane(row, wall - push, (k, lane) => {
      best[k] = R.better(best[k], lane.plus(amount))
    })
  })

  (best, last_change)
}
