// The most that a finite combo can still score from each place in the settled zone.
//
// There's a lane for each slot, so a hop is a few vector instructions for a whole block of
// energies. Only the edges within a knot are taken one at a time.
import ./cycles { Cycles }
import ./knots { Knot, SettledCycles }
import ./lanes { Lane, has_full_lane }
import ./places { each_place, is_inside_after }
import ./poses { PoseId }
import ./settled_zone { Slot, block_energies }
import ./state_graph { StateGraph }

// The inside places come first, and then, if there are junctions, the outside ones. A block can be
// read from around any slot, as there's one more at each end.
pub type SettledScores<T> { lanes: List<T>, slot_count: Int }

pub inline fn SettledScores.at<T: Lane>(self, slot: Slot, is_inside: Bool) -> T {
  @lanes[@lane_of(slot, is_inside)]
}

pub inline fn SettledScores.by_slot<T: Lane>(self, is_inside: Bool) -> [T] {
  @lanes[@lane_of(0, is_inside)..]
}

inline fn SettledScores.lane_of(self, slot: Slot, is_inside: Bool) -> Int {
  block_energies + slot + if is_inside { 0 } else { @slot_count }
}

// Returns none if a score doesn't fit.
pub simd fn SettledScores.of<T: Lane>(graph: StateGraph, cycles: Cycles) -> SettledScores<T>? {
  slot_count = graph.settled.slot_count()
  lane_count = slot_count * (1 + Int(graph.links.has_junctions)) + 2 * block_energies
  var scores = SettledScores { lanes: List.filled(lane_count, T.of_score(0)), slot_count }
  var knots = cycles.settled.knots[..]
  groups = cycles.settled.pose_groups
  for poses in groups.in_order() {
    for pose in poses { scores.add_pose(graph, cycles.settled, pose) }
    if knots.first() is some(knot)
        and graph.settled.pose_at(graph.slot_of(knot.part.originals[0])) == poses[0] {
      scores.add_knot(graph, cycles, knot)
      knots = knots[1..]
    }
  }

  if has_full_lane(scores.lanes) { none } else { scores }
}

// Scores the hops that leave a pose's group.
inline fn SettledScores.add_pose<T: Lane>(
  edit self,
  graph: StateGraph,
  cycles: SettledCycles,
  pose: PoseId,
) {
  zone = graph.settled
  zone.each_block(pose, (slot, block) => {
    var best = [T.of_score(0); block_energies]
    for hop in zone.poses.hops_from(pose) {
      able = block.energies_from(hop.cost)
      if able == 0 { break }
      if cycles.pose_groups.are_joined(pose, hop.target) { continue }

      // The lanes that can't come about get scores that mean nothing, and nothing reads them.
      (first, last) = (able.trailing_zeros(), able.bit_width() - 1)
      (least, most) = (
        hop.energy_after(block.first_energy + u16(first), zone.meter),
        hop.energy_after(block.first_energy + u16(last), zone.meter),
      )

      start = @lane_of(zone.slot_of(hop.target, least), hop.is_hit) - first
      (rest, top) =
        (@lanes[start..start + block_energies], @at(zone.slot_of(hop.target, most), hop.is_hit))
      (low, high, score) = (u16(first), u16(first) + (most - least), T.of_score(hop.score))
      for k in 0..block_energies {
        lane = rest[k]
        total = (if u16(k) < high { lane } else { top }).plus(score)
        best[k] = if u16(k) >= low { max(best[k], total) } else { best[k] }
      }
    }

    @lanes[@lane_of(slot, true)..][..block_energies].copy_from(best)
    if graph.links.is_junction(zone.poses.get(pose).timing) {
      @lanes[@lane_of(slot, false)..][..block_energies].copy_from(best)
    }
  })
}

// Scores the edges within a knot, after those that leave it.
fn SettledScores.add_knot<T: Lane>(edit self, graph: StateGraph, cycles: Cycles, knot: Knot) {
  (part, components) = (knot.part, knot.components)
  for members in components.in_order() {
    each_place(
      graph.links,
      members,
      node => graph.pose_of(part.originals[node]).timing,
      place => {
        original = part.originals[place.node]
        (own, own_loop) =
          (@lane_of(graph.slot_of(original), place.is_inside), cycles.loop_id(original))
        var best = @lanes[own]
        part.each_edge(graph, place.node, (target, link, _) => {
          stays_in_loop = cycles.is_in_loop(part.originals[target], own_loop)
          ends_inside =
            is_inside_after(place.is_inside, stays_in_loop, link.way.hit() is not none) else return
          rest = @at(graph.slot_of(part.originals[target]), ends_inside)
          best = max(best, rest.plus(T.of_score(link.way.score)))
        })

        @lanes[own] = best
      },
    )
  }
}
