// Works out how early or late each input can be. One input is moved at a time, and those after it
// move with it. That works if the same inputs hit and the defender never gets to act, which for a
// loop has to hold on every later lap too.
import ./fight { Fight }
import ./fighter { Fighter }
import ./move_set { MoveId }
import ./packed { Packed, pack }
import ./replay { Play, Replay }

pub data Slack { early: Int, late: Int }

// An input, and the frames until the next. The last of a finite combo just runs until it hits.
type Beat { move: MoveId, hits: Bool, next: Next? }
type Next { beat: Int, frames: Int }

// `verdicts` says whether the rest works, from just before a beat in a given state. Most mistimings
// soon fall into step with an earlier one, which keeps a long combo from taking quadratic time.
type Rhythm { beats: List<Beat>, verdicts: Map<(Int, Packed), Bool> = Map() }

// Returns the slack of each input but the first, which starts the clock. If there's a `lap_start`,
// the inputs after that frame repeat forever.
pub fn measure(fighter: Fighter, replay: Replay, lap_start: Int?) -> List<Slack> {
  plays = replay.plays(fighter)
  var rhythm = Rhythm { beats: to_beats(plays, lap_start, replay.last_frame()) }
  var slacks = List<Slack>()
  for index in 1..plays.size {
    frame = plays[index].input.frame
    earliest = (plays[index - 1].hit_frame else plays[index - 1].input.frame) + 1
    var early = 0
    while frame - early > earliest
        and rhythm.works(fighter, index, replay.frames[frame - early - 2].fight) {
      early += 1
    }

    var late = 0, fight = replay.frames[frame - 1].fight
    loop {
      waited = fight.step(fighter, none)
      fight = waited.fight
      if waited.hit is not none or not rhythm.works(fighter, index, fight) { break }
      late += 1
    }

    slacks.push(Slack { early, late })
  }

  slacks
}

fn to_beats(plays: [Play], lap_start: Int?, last_frame: Int) -> List<Beat> {
  List.filled_by(plays.size, index => {
    play = plays[index]
    var next: Next? = none
    if plays.get(index + 1) is some(following) {
      next = Next { beat: index + 1, frames: following.input.frame - play.input.frame }
    } else if lap_start is some(start) {
      first = plays.find_where(other => other.input.frame > start) else panic("a lap has an input")
      frame = plays[first].input.frame + last_frame - start
      next = Next { beat: first, frames: frame - play.input.frame }
    }

    Beat { move: play.input.move, hits: play.hit_frame is not none, next }
  })
}

// Says whether a beat and all those after it work from a state.
fn Rhythm.works(edit self, fighter: Fighter, first: Int, from: Fight) -> Bool {
  var beat = @beats[first], fight = from, visited = List<(Int, Packed)>()
  while play_beat(fighter, beat, fight) is some(after) {
    next = beat.next else return true
    key = (next.beat, pack(after))
    if @verdicts.get(key) is some(verdict) {
      if verdict { return true }
      break
    }

    // If this very call comes back here, the loop goes on forever.
    @verdicts[key] = true
    visited.push(key)
    beat = @beats[next.beat]
    fight = after
  }

  for key in visited { @verdicts[key] = false }
  false
}

// Returns the state just before the next beat, or none if this one goes wrong.
fn play_beat(fighter: Fighter, beat: Beat, from: Fight) -> Fight? {
  if from.refusal(fighter, beat.move) is not none { return none }
  var fight = from, frames = 0, has_hit = false
  while if beat.next is some(next) { frames < next.frames } else { not has_hit } {
    if not fight.is_helpless() { return none }
    outcome = fight.step(fighter, if frames == 0 { beat.move } else { none })
    fight = outcome.fight
    frames += 1
    if outcome.hit is not none { has_hit = true }
  }

  if has_hit == beat.hits { fight } else { none }
}
