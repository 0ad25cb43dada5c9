// Finds the cycles in the settled zone.
//
// A cycle of states needs a cycle of poses. Few hops are on one, so only their edges are written
// out.
import parallel
import ./bits { each_bit }
import ./components { Components }
import ./graph { Graph, Node }
import ./parts { Part }
import ./poses { PoseId }
import ./settled_zone { block_energies }
import ./state_graph { StateGraph }

// The states of settled poses that can all reach each other, and the edges among them.
pub data Knot { part: Part, components: Components }

pub type SettledCycles {
  pub readonly pose_groups: Components,

  // One for each of the groups that has a cycle, in their order.
  pub readonly knots: List<Knot>,
}

// `pose_graph` has to have an edge for each hop, and may have more.
pub fn SettledCycles.of(graph: StateGraph, pose_graph: Graph) -> SettledCycles {
  zone = graph.settled
  pose_groups = Components.new(pose_graph)
  groups = pose_groups.split(pose_groups.on_cycles).list()

  // A knot's states are numbered in the order of its poses, and then of energy.
  var first_nodes = List.filled(zone.blocks.size, u32(0))
  for poses in groups {
    var count: u32 = 0
    for pose in poses {
      zone.each_block(pose, (slot, block) => {
        first_nodes[slot / block_energies] = count
        count += u32(block.energies.count_ones())
      })
    }
  }

  knots = parallel.map(groups, poses => Knot.of(graph, pose_groups, poses, first_nodes))
  SettledCycles { pose_groups, knots }
}

simd fn Knot.of(
  graph: StateGraph,
  pose_groups: Components,
  poses: [PoseId],
  first_nodes: [Node],
) -> Knot {
  zone = graph.settled
  var part = Part.new()
  for pose in poses {
    hops = zone.poses.hops_from(pose).filter(hop => pose_groups.are_joined(pose, hop.target))
    zone.each_block(pose, (first_slot, block) => each_bit(block.energies, bit => {
      energy = block.first_energy + u16(bit)
      for hop in hops {
        if hop.cost > energy { break }
        slot = zone.slot_of(hop.target, hop.energy_after(energy, zone.meter))
        below =
          zone.blocks[slot / block_energies].energies & ((u64(1) << (slot % block_energies)) - 1)
        part.add_edge(first_nodes[slot / block_energies] + u32(below.count_ones()), hop.link_index)
      }

      part.end_node(graph.settled_node(first_slot + bit))
    }))
  }

  components = Components.new(part.graph)
  Knot { part, components }
}
