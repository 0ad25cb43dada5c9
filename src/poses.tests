import random
import ./generators
import ./model
import ./states { State }
import ./timings { opening }

test "along a random walk, a pose's hops lead where its state's links do" (seed: u64) {
  var rng = random.new(seed)
  generators.for_random_fighters(seed, fighter => {
    ground: Ground = if fighter.walls is none {
      :no_wall
    } else if rng.chance(0.5) {
      :open
    } else {
      :cornered
    }

    var poses = Poses.new(fighter, ground), links = Links.new(fighter, :junction_above(100))
    wall = if ground == :open { 1000 } else { 0 }
    var state = State { ..State.start(fighter, 0), wall: u16(wall) }
    var id = poses.id_of(Pose { timing: opening, distance: state.distance })
    var hits = List<Int>()
    for _ in 0..8 {
      poses.expand(fighter, edit links, id, 0)
      hops = poses.hops_from(id).filter(hop => hop.cost <= state.energy)
      expect hops == poses.hops_from(id).first_items(hops.size)

      next = hops.map(hop => State {
        timing: poses.get(hop.target).timing,
        distance: poses.get(hop.target).distance,
        energy: hop.energy_after(state.energy, u16(fighter.meter)),
        wall: state.wall - hop.push,
      })

      expect next == links.from(state.timing).filter_map(link => state.after(fighter, link.way))

      next_hits = hops.map(hop => {
        var moves = copy hits
        if links.from(state.timing)[hop.link_index].way.hit() is some(move) { moves.push(move) }
        moves
      })

      expect hops.map(hop => model.score(fighter, hits) + hop.score)
        == next_hits.map(moves => model.score(fighter, moves))

      if hops.is_empty() { break }
      choice = rng.below(hops.size)
      (state, id, hits) = (next[choice], hops[choice].target, next_hits[choice])
    }
  })
}
