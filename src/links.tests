import random
import ./generators
import ./move_file
import ./states { State, start_count }
import ./timings { opening }

// The fewest inputs for each move that can hit next, and the state that it ends in.
type Hits = Map<(Int, State), Int>

fn note(edit hits: Hits, key: (Int, State), inputs: Int) {
  edit least = hits.get_or_insert(key, inputs)
  least = min(least, inputs)
}

// Follows steps, or links if `by_links`, that don't press `banned`.
fn next_hits(
  fighter: Fighter,
  edit links: Links,
  from: State,
  banned: Int,
  by_links: Bool,
) -> Hits {
  var hits = Hits(), seen = Set.of([(from, 0)]), pending: List<(State, Int)> = [(from, 0)]
  while pending.pop() is some((state, inputs)) {
    links.expand(fighter, state.timing)
    choices = if by_links {
      copy links.from(state.timing)
    } else {
      links.timings.steps_from(state.timing).map(Link.of)
    }

    for link in choices {
      if link.moves.has(banned) { continue }
      next = state.after(fighter, link.way) else continue
      if link.way.hit() is some(move) {
        note(edit hits, (move, next), inputs + link.inputs)
      } else if seen.add((next, inputs + link.inputs)) {
        pending.push((next, inputs + link.inputs))
      }
    }
  }

  hits
}

test "along a random walk, links give the hits that steps do, in as few inputs" (seed: u64) {
  var rng = random.new(seed)
  generators.for_random_fighters(seed, fighter => {
    var links = Links.new(fighter, :junction_above(rng.choice([0, 2, 100]) else 0))
    var state = State.start(fighter, rng.below(start_count(fighter)))
    for _ in 0..8 {
      banned = rng.below(8)
      hits = next_hits(fighter, edit links, state, banned, by_links: true)
      expect hits == next_hits(fighter, edit links, state, banned, by_links: false)

      state = (rng.choice(hits.keys()) else break).1
      expect may_follow_hit(fighter, links.timings.fight(state.timing))
    }
  })
}

// Returns the links from the state after the first move's opening hit.
fn links_after_hit(text: Str) -> List<Link> {
  fighter = move_file.parse(text)
  var links = Links.new(fighter, :junction_above(100))
  links.expand(fighter, opening)
  timing = links.timings.steps_from(opening)[0].way.target
  links.expand(fighter, timing)
  copy links.from(timing)
}

test "all the ways to pass the time before a hit make one link" {
  links = links_after_hit("move jab\nreach 1\nrecovery 1\nstun 99\nmove taunt\nwindup 2")
  expect links.map(link => (link.inputs, link.moves.list())) == [(1, [0])]
}

test "links don't multiply when many dashes fit in a stun" {
  dashes = ["1", "30", "900"].map(lunge => "move dash{lunge}\nwindup 1\nlunge {lunge}\n").join("")
  links = links_after_hit("move jab\nreach 1\nrecovery 1\nstun 99\n{dashes}")
  expect links.size <= 100 + 1
}

test "one call expands only so many timings" {
  text = "move jab\nreach 1\nstun 99\nmove sway\nwindup 99\ninterrupt 2..99 with sway jab"
  fighter = move_file.parse(text)
  var links = Links.new(fighter, :junction_above(100))
  links.expand(fighter, opening)
  links.expand(fighter, links.from(opening)[0].way.target)
  expect links.entries.count(entry => entry.is_expanded) == 1 + max_expansions
  expect links.entries.any(entry => entry.is_junction and not entry.is_expanded)
}
