// Counts the states and the frames that the graph stands for, with those that its links pass over.
//
// Nothing but a hit moves the wall. So between hits, 64 walls are the bits of a word that goes from
// state to state unchanged, and each such band of walls is counted by itself.
import parallel
import ./bits { each_bit }
import ./fighter { Fighter }
import ./poses { PoseId }
import ./state_graph { StateGraph }
import ./states { StateLimit, TooManyStates, start_count }
import ./timings { Step, Timing, escaped }

// A state is counted if it follows a hit or has a choice. The frames are those of all their steps.
pub data Census { starts: Int, states: Int, frames: Int }

const band_size = 64

// It fails if the starts and the states come to more than `limit`.
pub fn Census.of(fighter: Fighter, graph: StateGraph, limit: StateLimit) -> Census {
  timings = graph.links.timings
  var order = List.filled_by(timings.size(), timing => u32(timing))
  order.sort_by_int(timing => -timings.countdown(timing))
  band_count = (fighter.walls?.last else 0) / band_size + 1
  totals = parallel.filled_by(band_count, band => {
    count_band(graph, order, band * band_size, fighter.meter, limit)
  })

  starts = start_count(fighter)
  states = totals.sum(total => total.states)
  if states > limit { fail TooManyStates { limit } }
  Census { starts, states: states - starts, frames: totals.sum(total => total.frames) }
}

type Total { states: Int = 0, frames: Int = 0 }

// The walls that go with one energy. `states_from_here` includes the later cells of its row.
type Cell { walls: u64, energy: u16, states_from_here: u32 }

// Some states of one timing and distance, as cells in order of energy. Most steps pass a row on as
// it is, so it shares its cells with earlier rows, and has `spent` less energy than they say.
type Row { first: Int, end: Int, spent: Int }

type Source = open(PoseId) | settled(PoseId) | row(Row)
type Inflow { distance: u16, source: Source }

// Every step between hits has to go to a timing that's later in `order`.
simd fn count_band(
  graph: StateGraph,
  order: [Timing],
  first_wall: Int,
  meter: Int,
  limit: Int,
) -> Total {
  var inflows = List.filled(order.size, List<Inflow>())
  for id in 0..graph.open.poses.size() {
    // A high juggle has very many poses, and most have no walls in any one band.
    (first, end) = graph.open.nodes_of(u32(id))
    if graph.open.runs[first..end].all(run => run.walls.bits_from(first_wall) == 0) { continue }
    pose = graph.open.poses.get(u32(id))
    inflows[pose.timing].push(Inflow { distance: pose.distance, source: :open(u32(id)) })
  }

  for id in 0..if first_wall == 0 { graph.settled.poses.size() } else { 0 } {
    pose = graph.settled.poses.get(u32(id))
    inflows[pose.timing].push(Inflow { distance: pose.distance, source: :settled(u32(id)) })
  }

  var total = Total {}, cells = List<Cell>(), union = Union.new(meter)
  for timing in order {
    if total.states > limit { break }
    var arrived = inflows[timing].take()
    arrived.sort_by_int(inflow => Int(inflow.distance))
    steps = graph.links.timings.steps_from(timing)
    for group in arrived.chunks_by(inflow => inflow.distance) {
      row = if group is [only] and only.source is :row(passed_on) {
        passed_on
      } else {
        for inflow in group { union.add_source(inflow.source, graph, cells, first_wall) }
        union.take_row(edit cells)
      }

      total.add_row(cells, row, group[0].distance, steps, edit inflows)
    }
  }

  total
}

// Counts a row and its steps, and passes it on to where they lead without a hit.
inline fn Total.add_row(
  edit self,
  cells: [Cell],
  row: Row,
  distance: u16,
  steps: [Step],
  edit inflows: [List<Inflow>],
) {
  if row.first == row.end { return }
  @states += cells[row.first].states_from_here
  for step in steps {
    way = step.way
    if not way.begins_at(distance) { continue }
    var able = Row { ..row, spent: row.spent + way.cost }
    if way.cost > 0 {
      able.first += cells[row.first..row.end].partition_point(cell => cell.energy < able.spent)
      if able.first == able.end { continue }
    }

    @frames += step.frames * cells[able.first].states_from_here
    if way.hit() is none and way.target != escaped {
      inflows[way.target].push(Inflow {
        distance: u16(way.distance_after(distance)),
        source: :row(able),
      })
    }
  }
}

// Collects the walls for each energy. `used` has a bit for each energy that has any.
type Union { walls: List<u64>, used: List<u64> }

fn Union.new(meter: Int) -> Union {
  Union { walls: List.filled(meter + 1, 0), used: List.filled(meter / 64 + 1, 0) }
}

inline fn Union.add(edit self, energy: Int, walls: u64) {
  @walls[energy] |= walls
  @used[energy >> 6] |= u64(1) << (energy & 63)
}

inline fn Union.add_source(
  edit self,
  source: Source,
  graph: StateGraph,
  cells: [Cell],
  first_wall: Int,
) {
  match source {
    :row(row) => for cell in cells[row.first..row.end] { @add(cell.energy - row.spent, cell.walls) }
    :open(pose) => {
      (first, end) = graph.open.nodes_of(pose)
      for node in first..end {
        walls = graph.open.bits_from(node, first_wall)
        if walls != 0 { @add(graph.open.runs[node].energy, walls) }
      }
    }
    :settled(pose) => graph.settled.each_block(pose, (_, block) => {
      each_bit(block.energies, bit => @add(block.first_energy + bit, 1))
    })
  }
}

// Moves all that it has to a new row.
inline fn Union.take_row(edit self, edit cells: List<Cell>) -> Row {
  first = cells.size
  for index, edit used in @used {
    each_bit(replace(edit used, 0), bit => {
      energy = 64 * index + bit
      walls = replace(edit @walls[energy], 0)
      cells.push(Cell { walls, energy: u16(energy), states_from_here: 0 })
    })
  }

  var states: u32 = 0
  for edit cell in reverse cells[first..] {
    states += u32(cell.walls.count_ones())
    cell.states_from_here = states
  }

  Row { first, end: cells.size, spent: 0 }
}
