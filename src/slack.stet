// Works out how early or late each input can be. One input is moved at a time, and those after it
// move with it. That works if the same inputs hit and the defender never gets to act, which for a
// loop has to hold on every later lap too.
import ./fight { Fight, can_act, may_press, outcome_of }
import ./fighter { Fighter }
import ./move_set { MoveId }
import ./packed { Packed, nothing_is_lost, pack }
import ./replay {
  Count, Frame, Play, Replay, are_plays, is_inescapable, is_lap, is_played, opens_with_hit,
  play_end, tells_of,
}

part slack_rule, proofs/slack

pub data Slack { early: Int, late: Int }

// An input, and the frames until the next. The last of a finite combo just runs until it hits.
type Beat { move: MoveId, hits: Bool, next: Next? }
type Next { beat: Int, frames: Int } where frames >= 1

// `verdicts` says whether the rest works, from just before a beat in a given state. Most mistimings
// soon fall into step with an earlier one, which keeps a long combo from taking quadratic time.
type Rhythm { beats: List<Beat>, verdicts: Map<(Int, Packed), Bool> = Map() }

// Returns the slack of each input but the first, which starts the clock. If there's a `lap_start`,
// the inputs after that frame repeat forever.
pub fn measure(fighter: Fighter, replay: Replay, lap_start: Int?) -> List<Slack> {
  proved require is_played(fighter, replay.frames)
  proved require if lap_start is some(start) { is_lap(replay.frames, start) }
  spec rows = replay.plays()
  claim result.size == rows.size - 1
  claim every at, slack in result {
    is_slack(
      fighter,
      replay.frames,
      rows,
      to_beats(rows, lap_start, replay.last_frame()),
      at + 1,
      slack,
    )
  }

  plays = replay.plays()
  var rhythm = Rhythm { beats: to_beats(plays, lap_start, replay.last_frame()) }
  spec beats = rhythm.beats
  var slacks = List<Slack>()
  for index in 1..plays.size {
    invariant slacks.size == index - 1

    proof it_works_as_played(fighter, replay.frames, plays, beats, lap_start, index)
    needed = plays[index - 1].hit_frame else plays[index - 1].input.frame
    frame = plays[index].input.frame
    proof a_play_ends_by_waiting(fighter, replay.frames, plays, index - 1)
    slacks.push(rhythm.slack_of(fighter, replay.frames, index, needed, frame))
  }

  slacks
}

fn Rhythm.slack_of(
  edit self,
  fighter: Fighter,
  frames: [Frame],
  index: Int,
  needed: Int,
  frame: Int,
) -> Slack {
  proved require is_sound(fighter, self) and is_wait(fighter, frames, needed, frame)
  proved require works_from(fighter, @beats, index, frames[frame - 1].fight)
  claim @beats == old @beats and is_sound(fighter, self)
  claim result.early >= 0 and result.late >= 0
  claim is_window(fighter, frames, @beats, index, needed, frame - result.early, frame + result.late)

  spec beats = @beats
  var early = 0
  while frame - early - 1 > needed and @works(fighter, index, frames[frame - early - 2].fight) {
    // Each frame from here to the replay's own is known to work.
    invariant every on in frame - early..=frame {
      works_on(fighter, frames, beats, index, needed, on)
    }

    early += 1
  }

  prove not works_on(fighter, frames, beats, index, needed, frame - early - 1)

  var late = 0, fight = frames[frame - 1].fight
  loop {
    invariant every on in frame - early..=frame + late {
      works_on(fighter, frames, beats, index, needed, on)
    }

    invariant pass(fighter, frames[needed].fight, none, frame + late - 1 - needed)
      == Passage { fight, has_hit: false }

    proof what_works_is_helpless(fighter, beats, index, fight)
    waited = fight.step(fighter, none)
    fight = waited.fight
    if waited.hit is not none or not @works(fighter, index, fight) { break }
    late += 1
  }

  Slack { early, late }
}

fn to_beats(plays: [Play], lap_start: Int?, last_frame: Int) -> List<Beat> {
  claim are_beats(result, plays, lap_start, last_frame)

  List.filled_by(plays.size, index => {
    play = plays[index]
    var next: Next? = none
    if plays.get(index + 1) is some(following) {
      next = Next { beat: index + 1, frames: following.input.frame - play.input.frame }
    } else if lap_start is some(start) {
      first = plays.find_where(other => other.input.frame > start) else panic("a lap has an input")
      frame = plays[first].input.frame + last_frame - start
      next = Next { beat: first, frames: frame - play.input.frame }
    }

    Beat { move: play.input.move, hits: play.hit_frame is not none, next }
  })
}

// Says whether a beat and all those after it work from a state.
fn Rhythm.works(edit self, fighter: Fighter, first: Int, from: Fight) -> Bool {
  proved require is_sound(fighter, self)
  claim result == works_from(fighter, @beats, first, from)
  claim @beats == old @beats and is_sound(fighter, self)

  spec beats = @beats
  var index = first, fight = from, visited = List<(Int, Packed)>()
  loop {
    invariant @beats == beats and leads_to(fighter, beats, first, from, index, fight)
    invariant is_sound_so_far(fighter, self, visited, index, fight)

    beat = @beats[index]
    proof one_beat(fighter, beats, index, fight)
    after = play_beat(fighter, beat, fight) else break
    next = beat.next else return true
    key = (next.beat, pack(after))
    if @verdicts.get(key) is some(verdict) {
      proof a_return_goes_on_forever(fighter, beats, index, fight, next.beat, after)
      if verdict { return true }
      break
    }

    // If this very call comes back here, the loop goes on forever.
    proof keys_differ(after)
    @verdicts[key] = true
    visited.push(key)
    index = next.beat
    fight = after
  }

  prove not works_from(fighter, beats, index, fight)
  spec before = @verdicts
  for at, key in visited {
    invariant every other: (Int, Packed) {
      @verdicts.get(other) == if visited[..at].has(other) { false } else { before.get(other) }
    }

    @verdicts[key] = false
  }

  false
}

// Returns the state just before the next beat, or none if this one goes wrong.
fn play_beat(fighter: Fighter, beat: Beat, from: Fight) -> Fight? {
  claim (result is not none) == goes_right(fighter, beat, from)
  claim if result is some(after) and beat.next is some(next) {
    pass(fighter, from, beat.move, next.frames)?.fight == after
  }

  if from.refusal(fighter, beat.move) is not none { return none }
  var fight = from, frames = 0, has_hit = false
  while if beat.next is some(next) { frames < next.frames } else { not has_hit } {
    invariant frames >= 0 and pass(fighter, from, beat.move, frames) == Passage { fight, has_hit }
    invariant if beat.next is some(next) { frames <= max(next.frames, 0) }

    if not fight.is_helpless() {
      proof an_escape_is_final(fighter, from, beat.move, frames)
      return none
    }

    outcome = fight.step(fighter, if frames == 0 { beat.move } else { none })
    fight = outcome.fight
    frames += 1
    if outcome.hit is not none { has_hit = true }
  }

  if has_hit == beat.hits { fight } else { none }
}
