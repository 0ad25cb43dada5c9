// Finds the highest-scoring finite combos.
//
// A finite combo uses no link of a loop: no two of its hits in a row end in the same component.
// Without those links the graph has no cycles, so one pass works out the most that can still be
// scored from each place. A best-first search then goes straight to the best combos.
import ../combos { Combo }
import ./components { Components }
import ./explore { Exploration }
import ./graph { Edge, Graph }
import ../move_set { MoveId }
import ../replay { Script }

// A node, and whether it's in the component where the last hit ended.
type Place { node: u32, is_inside: Bool }

fn Place.index(self) -> Int { 2 * Int(@node) + Int(@is_inside) }

// Returns none if the edge would complete a link of a loop.
fn Place.follow(self, edge: Edge, components: Components) -> Place? {
  stays_inside = @is_inside and components.are_joined(@node, edge.target)
  is_hit = edge.hit() is not none
  if is_hit and stays_inside {
    none
  } else {
    Place { node: edge.target, is_inside: is_hit or stays_inside }
  }
}

// A higher score is better, and then fewer inputs, which keeps out those that do nothing.
type Worth { score: Int, inputs: Int }

const nothing = Worth { score: 0, inputs: 0 }
const unknown = Worth { score: -1, inputs: 0 }

fn Worth.plus(self, other: Worth) -> Worth {
  Worth { score: @score + other.score, inputs: @inputs + other.inputs }
}

fn Worth.beats(self, other: Worth) -> Bool {
  @score > other.score or (@score == other.score and @inputs < other.inputs)
}

fn worth_of(edge: Edge) -> Worth { Worth { score: edge.score, inputs: edge.input_count() } }

// Returns the best that can follow each place, by its index.
fn rate_places(graph: Graph, components: Components) -> List<Worth> {
  var best = List.filled(2 * graph.size(), unknown)
  for node in components.order {
    for is_inside in [true, false] {
      rate(graph, components, Place { node, is_inside }, edit best)
    }
  }

  best
}

// Returns the most that can be scored from each start.
pub fn start_scores(explored: Exploration, components: Components) -> List<Int> {
  best = rate_places(explored.graph, components)
  List.filled_by(
    explored.starts.size,
    start => best[Place { node: u32(start), is_inside: false }.index()].score,
  )
}

// Returns the most that can be scored from each node, if a hit has just ended there.
pub fn scores_after_hit(explored: Exploration, components: Components) -> List<Int> {
  best = rate_places(explored.graph, components)
  List.filled_by(
    explored.graph.size(),
    node => best[Place { node: u32(node), is_inside: true }.index()].score,
  )
}

// Other components are rated already, so this recurses only within one, and past at most one hit.
// A defender recovers within 1,000 frames of a hit, which bounds the depth.
fn rate(graph: Graph, components: Components, place: Place, edit best: [Worth]) {
  if best[place.index()].score != unknown.score { return }
  var most = nothing
  for edge in graph.edges_from(place.node) {
    next = place.follow(edge, components) else continue
    if best[next.index()].score == unknown.score { rate(graph, components, next, edit best) }

    worth = worth_of(edge).plus(best[next.index()])
    if worth.beats(most) { most = worth }
  }

  best[place.index()] = most
}

// Numbers each sequence of moves that hit, so that all of its timings count as one combo.
type Sequences {
  longer: Map<(Int, MoveId), Int> = Map(),

  // A sequence is spent once it's listed, or is known to be only the beginning of a better one.
  is_spent: List<Bool> = [false],
}

const empty_sequence = 0

fn Sequences.extend(edit self, sequence: Int, move: MoveId) -> Int {
  @is_spent[sequence] = true
  id = @longer.get_or_insert((sequence, move), @is_spent.size)
  if id == @is_spent.size { @is_spent.push(false) }
  id
}

// How a path got to a place. `before` is the index of an earlier Trail.
type Trail = start(Int) | edge(before: Int, Edge)

// `bound` is what the path will be worth if it goes on in the best way.
type Path { place: Place, sequence: Int, worth: Worth, bound: Worth, trail: Trail, serial: Int }

// Of equal paths the newest goes first, so that one is finished before its many ties are begun.
fn goes_first(a: Path, b: Path) -> Bool {
  if a.bound == b.bound { a.serial > b.serial } else { a.bound.beats(b.bound) }
}

// Returns up to `count` combos, best first. They differ in the moves that hit, each ends with a hit
// that scores, and none is the beginning of a better one.
pub fn best_combos(explored: Exploration, components: Components, count: Int) -> List<Combo> {
  best = rate_places(explored.graph, components)
  var paths = Heap<Path>(), serial = 0
  for start in reverse 0..explored.starts.size {
    place = Place { node: u32(start), is_inside: false }
    bound = best[place.index()]
    if bound.score == 0 { continue }
    serial += 1
    paths.push(
      Path { place, sequence: empty_sequence, worth: nothing, bound, trail: :start(start), serial },
      goes_first,
    )
  }

  var combos = List<Combo>()
  var sequences = Sequences {}
  var trails = List<Trail>()
  var seen = Set<(Int, Int)>()
  while combos.size < count and paths.pop(goes_first) is some(path) {
    if not seen.add((path.sequence, path.place.index())) { continue }
    trails.push(path.trail)
    if path.worth.score == path.bound.score {
      if not replace(edit sequences.is_spent[path.sequence], true) {
        combos.push(Combo { script: last_script(explored, trails), score: path.worth.score })
      }

      continue
    }

    // A node's wait is its last edge, so going backward tries the earliest timing first.
    for edge in reverse explored.graph.edges_from(path.place.node) {
      place = path.place.follow(edge, components) else continue
      worth = path.worth.plus(worth_of(edge))
      bound = worth.plus(best[place.index()])
      if bound.score == path.worth.score { continue }
      sequence = if edge.hit() is some(move) {
        sequences.extend(path.sequence, move)
      } else {
        path.sequence
      }

      serial += 1
      paths.push(
        Path { place, sequence, worth, bound, trail: :edge(trails.size - 1, edge), serial },
        goes_first,
      )
    }
  }

  combos
}

// Returns the inputs of the path that the last trail ends.
fn last_script(explored: Exploration, trails: [Trail]) -> Script {
  var edges = List<Edge>(), at = trails.size - 1
  loop {
    match trails[at] {
      :start(start) => return explored.starts[start].script(edges.reversed())
      :edge(before, edge) => {
        edges.push(edge)
        at = before
      }
    }
  }
}
