// Plays a list of inputs frame by frame. It knows nothing of the search, so it can check its finds.
import ./fight {
  Fight, Refusal, can_act, highest_count, may_press, outcome_of, scaled_lift, scaled_score,
  scaled_stun,
}
import ./fighter { Fighter, Length, Points }
import ./move_set { MoveId }

part proofs/replay

pub data Input { move: MoveId, frame: Int }

// The first input is on frame 1.
pub data Script { distance: Length, wall: Length?, inputs: List<Input> }

// What was pressed in a frame, what hit, what that scored, and the state after it.
pub data Frame { press: MoveId?, hit: MoveId?, score: Points = 0, fight: Fight }

// An inescapable sequence. frames[0] has the start, and the last frame has the last input's hit.
pub type Replay { pub readonly frames: List<Frame>, pub readonly score: Int } where frames.size >= 2
  claim opens_with_hit(@frames)
  claim is_inescapable(@frames)
  claim @frames[@frames.size - 1].hit is not none

// Why a script isn't a combo.
pub type Drop =
  | out_of_order
  | refused(Input, Refusal)
  | too_soon(Input)  // Only the first input may come before the first hit.
  | missed(Input)    // The first input and the last have to hit.
  | escaped(Int)     // The defender can act in this frame.

// The frames are what the rules give from the script's start, and no press is refused.
pub spec fn follows_rules(fighter: Fighter, script: Script, frames: [Frame]) -> Bool {
  frames.size > 0
    and frames[0]
      == Frame { press: none, hit: none, fight: Fight.start(fighter, script.distance, script.wall) }
    and is_played(fighter, frames)
}

pub spec fn is_played(fighter: Fighter, frames: [Frame]) -> Bool {
  every n in 1..frames.size { is_next(fighter, frames[n - 1].fight, frames[n]) }
}

spec fn is_next(fighter: Fighter, before: Fight, frame: Frame) -> Bool {
  (if frame.press is some(move) { may_press(fighter, before.attacker, move) })
    and outcome_of(fighter, before, frame.press) is some(outcome)
    and frame.fight == outcome.fight
    and frame.hit == outcome.hit
    and frame.score == outcome.score
}

// Each input is pressed on its frame, and nothing else is pressed.
pub spec fn has_inputs(inputs: [Input], frames: [Frame]) -> Bool {
  (every input in inputs {
    0 < input.frame < frames.size and frames[input.frame].press == input.move
  })
    and every n, frame in frames {
      if frame.press is some(move) {
        any input in inputs { input.frame == n and input.move == move }
      }
    }
}

// From any hit on, no frame begins with a defender who can act.
pub spec fn is_inescapable(frames: [Frame]) -> Bool {
  every hit, frame in frames {
    if frame.hit is not none {
      every n in hit..frames.size - 1 { not can_act(frames[n].fight.defender) }
    }
  }
}

// The first press is on frame 1, and something has hit before any other.
pub spec fn opens_with_hit(frames: [Frame]) -> Bool {
  frames.size >= 2
    and frames[0].press is none
    and frames[0].hit is none
    and frames[0].score == 0
    and can_act(frames[0].fight.defender)
    and frames[1].press is not none
    and every n in 2..frames.size {
      if frames[n].press is not none {
        any hit in 1..n { frames[hit].hit is not none }
      }
    }
}

pub spec fn total_score(frames: [Frame]) -> Int { frames.sum(frame => frame.score) }

// The count that the hits in some frames come to.
spec fn built_up(fighter: Fighter, frames: [Frame]) -> Int {
  total = frames.sum(frame => if frame.hit is some(move) {
    fighter.moves.get(move)?.strike?.counts else 0
  } else {
    0
  })

  min(total, highest_count(fighter))
}

// A frame scores only by a hit, and that's scaled by just what the hits before it have built up.
pub proof fn a_hit_is_scaled_by_those_before(
  fighter: Fighter,
  script: Script,
  frames: [Frame],
  n: Int,
) {
  require follows_rules(fighter, script, frames), 0 <= n < frames.size

  spec count = built_up(fighter, frames[..n])
  claim frames[n].fight.count == built_up(fighter, frames[..n + 1])
  claim if frames[n].hit is some(move) {
    fighter.moves.get(move)?.strike is some(strike)
      and frames[n].score == scaled_score(fighter, strike, count)
      and frames[n].fight.defender.stun == scaled_stun(fighter, strike, count)
      and if scaled_lift(fighter, strike, count) > 0 {
        frames[n].fight.defender.speed == scaled_lift(fighter, strike, count)
      }
  } else {
    frames[n].score == 0
  }

  if n > 0 {
    a_hit_is_scaled_by_those_before(fighter, script, frames, n - 1)
  }
}

spec fn are_rising(inputs: [Input]) -> Bool {
  every j in 0..inputs.size {
    every i in 0..j { inputs[i].frame < inputs[j].frame }
  }
}

// The frames play a script's inputs with no escape, and begin and end with a hit.
spec fn is_combo(fighter: Fighter, script: Script, frames: [Frame]) -> Bool {
  inputs = script.inputs
  follows_rules(fighter, script, frames)
    and inputs.size > 0
    and are_rising(inputs)
    and has_inputs(inputs, frames)
    and opens_with_hit(frames)
    and is_inescapable(frames)
    and frames[frames.size - 1].hit is not none
}

pub fn run(fighter: Fighter, script: Script) -> Replay {
  claim if succeeds { follows_rules(fighter, script, result.frames) }
  claim if succeeds { has_inputs(script.inputs, result.frames) }
  claim if succeeds { result.score == total_score(result.frames) }

  // It never refuses a real combo.
  claim every combo: List<Frame> {
    if is_combo(fighter, script, combo) { succeeds }
  }

  inputs = script.inputs
  if not is_in_order(inputs) { fail Drop.out_of_order }

  start = Fight.start(fighter, script.distance, script.wall)
  var frames: List<Frame> = [Frame { press: none, hit: none, fight: start }]
  var score = 0, pressed = 0, has_opened = false
  loop {
    invariant has_inputs(inputs[..pressed], frames)
    invariant has_opened or every frame in frames { frame.hit is none }
    invariant score == total_score(frames)
    invariant follows_rules(fighter, script, frames)
    invariant is_unfinished(inputs, frames, pressed)
    invariant every index in pressed..inputs.size { inputs[index].frame >= frames.size }
    invariant if frames.size > 1 {
      pressed > 0 and opens_with_hit(frames)
    } else {
      pressed == 0 and not has_opened
    }

    invariant if has_opened {
      any hit in 1..frames.size { frames[hit].hit is not none }
    }

    number = frames.size
    before = frames[number - 1].fight
    proof what_comes_next(fighter, script, frames, pressed)
    if has_opened and not before.is_helpless() { fail Drop.escaped(number) }

    var press: MoveId? = none
    if inputs.get(pressed) is some(input) and input.frame == number {
      if pressed > 0 and not has_opened { fail Drop.too_soon(input) }
      if before.refusal(fighter, input.move) is some(reason) { fail Drop.refused(input, reason) }
      press = input.move
      pressed += 1
    }

    outcome = before.step(fighter, press)
    frames.push(Frame { press, hit: outcome.hit, score: outcome.score, fight: outcome.fight })
    score += outcome.score
    if outcome.hit is not none {
      has_opened = true
      if pressed == inputs.size { return Replay { frames, score } }
    } else if outcome.fight.attacker.move is none and (not has_opened or pressed == inputs.size) {
      proof a_miss_is_final(fighter, script, frames, pressed)
      fail Drop.missed(inputs[pressed - 1])
    }
  }
}

fn is_in_order(inputs: [Input]) -> Bool {
  claim result == (inputs.size > 0 and inputs[0].frame == 1 and are_rising(inputs))

  for i in 1..inputs.size {
    if inputs[i - 1].frame >= inputs[i].frame { return false }
  }

  inputs.size > 0 and inputs[0].frame == 1
}

pub fn Replay.last_frame(self) -> Int { @frames.size - 1 }

// The last frame ends in the very state that an earlier one did, and the defender can't act
// between.
pub spec fn is_lap(frames: [Frame], lap_start: Int) -> Bool {
  0 <= lap_start < frames.size - 1
    and frames[lap_start].fight == frames[frames.size - 1].fight
    and frames[lap_start].fight.attacker.energy == frames[frames.size - 1].fight.attacker.energy
    and every n in lap_start..frames.size { not can_act(frames[n].fight.defender) }
}

// A number with no upper limit, for saying "however many".
pub spec data Count { n: Int }

// Which of a loop's frames is played as frame `n`, if its lap is repeated without end.
spec fn repeated(last: Int, lap_start: Int, n: Int) -> Int {
  require 0 <= lap_start < last
  claim 0 <= result <= last
  claim if n > lap_start { result > lap_start }

  if n <= last { return max(n, 0) }
  before = repeated(last, lap_start, n - 1)
  if before == last { lap_start + 1 } else { before + 1 }
}

// However long a lap's inputs are repeated, the game accepts each one, the same moves hit, and the
// defender never gets to act.
pub proof fn a_lap_never_ends(fighter: Fighter, script: Script, frames: [Frame], lap_start: Int) {
  require follows_rules(fighter, script, frames), is_lap(frames, lap_start)
  claim every frame: Count {
    if frame.n >= lap_start {
      before = frames[repeated(frames.size - 1, lap_start, frame.n)].fight
      not can_act(before.defender)
        and is_next(fighter, before, frames[repeated(frames.size - 1, lap_start, frame.n + 1)])
    }
  }
}

// Returns the latest earlier frame that ends in the same state as the last, if the defender has
// been helpless since. The inputs after it can then be repeated forever.
pub fn Replay.lap_start(self) -> Int? {
  claim if result is some(lap_start) { is_lap(@frames, lap_start) }
  claim every earlier in 0..@frames.size {
    if is_lap(@frames, earlier) { result is some(lap_start) and lap_start >= earlier }
  }

  end = @frames[@last_frame()].fight
  for number in reverse 0..@last_frame() {
    if not @frames[number].fight.is_helpless() { break }
    if @frames[number].fight == end { return number }
  }

  none
}

// An input, and what came of it. The score and the energy are as they stand before the next input.
pub data Play { input: Input, hit_frame: Int?, score: Int, energy: Int }

// The frame of the input after one, or the frame after the replay's last.
pub spec fn play_end(frames: [Frame], plays: [Play], index: Int) -> Int {
  if plays.get(index + 1) is some(next) { next.input.frame } else { frames.size }
}

// The play has the only press from its frame up to `end`, and says if and when that last hit.
pub spec fn tells_of(frames: [Frame], play: Play, end: Int) -> Bool {
  first = play.input.frame
  0 <= first < end <= frames.size
    and frames[first].press == play.input.move
    and (every n in first + 1..end { frames[n].press is none })
    and if play.hit_frame is some(hit) {
      first <= hit < end
        and frames[hit].hit is not none
        and every n in hit + 1..end { frames[n].hit is none }
    } else {
      every n in first..end { frames[n].hit is none }
    }
}

// There's a play for each press, in order.
pub spec fn are_plays(frames: [Frame], plays: [Play]) -> Bool {
  (every index, play in plays { tells_of(frames, play, play_end(frames, plays, index)) })
    and every n, frame in frames {
      if frame.press is not none { plays.size > 0 and plays[0].input.frame <= n }
    }
}

spec fn has_totals(frames: [Frame], play: Play, end: Int) -> Bool {
  0 < end <= frames.size
    and play.score == total_score(frames[..end])
    and play.energy == frames[end - 1].fight.attacker.energy
}

pub fn Replay.plays(self) -> List<Play> {
  claim are_plays(@frames, result)
  claim every index, play in result { has_totals(@frames, play, play_end(@frames, result, index)) }

  var plays = List<Play>(), score = 0
  for number, frame in @frames {
    invariant score == total_score(@frames[..number])
    invariant plays.is_empty() == (number <= 1)
    invariant if plays.size > 0 { plays[0].input.frame == 1 }
    invariant every index in 0..plays.size - 1 {
      tells_of(@frames, plays[index], plays[index + 1].input.frame)
    }

    invariant every index in 0..plays.size - 1 {
      has_totals(@frames, plays[index], plays[index + 1].input.frame)
    }

    invariant if plays.last() is some(last) {
      tells_of(@frames, last, number) and has_totals(@frames, last, number)
    }

    if frame.press is some(move) {
      plays.push(Play { input: Input { move, frame: number }, hit_frame: none, score, energy: 0 })
    }

    edit play = plays.last() else continue
    if frame.hit is not none { play.hit_frame = number }
    score += frame.score
    play.score = score
    play.energy = frame.fight.attacker.energy
  }

  plays
}

// Reads an input such as "jab@12".
pub fn Input.parse(fighter: Fighter, word: Str) -> Input? {
  (name, frame) = word.cut('@')
  Input { move: try fighter.find_move(name), frame: try (try frame).parse_digits(10) }
}

pub fn Input.format(self, fighter: Fighter) -> Text { "{fighter.moves[@move].name}@{@frame}" }
