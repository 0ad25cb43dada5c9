// Plays a list of inputs frame by frame. It knows nothing of the search, so it can check its finds.
import ./fight { Fight, Refusal }
import ./fighter { Fighter, Length }
import ./move_set { MoveId }

pub data Input { move: MoveId, frame: Int }

// The first input is on frame 1.
pub data Script { distance: Length, wall: Length?, inputs: List<Input> }

// What was pressed in a frame, what hit, and the state after it.
pub data Frame { press: MoveId?, hit: MoveId?, fight: Fight }

// An inescapable sequence. frames[0] has the start, and the last frame has the last input's hit.
pub type Replay { pub readonly frames: List<Frame>, pub readonly score: Int } where frames.size >= 2

// Why a script isn't a combo.
pub type Drop =
  | out_of_order
  | refused(Input, Refusal)
  | missed(Input)  // The first input and the last have to hit.
  | escaped(Int)   // The defender can act in this frame.

pub fn run(fighter: Fighter, script: Script) -> Replay {
  inputs = script.inputs
  if not is_in_order(inputs) { fail Drop.out_of_order }

  start = Fight.start(fighter, script.distance, script.wall)
  var frames: List<Frame> = [Frame { press: none, hit: none, fight: start }]
  var score = 0, pressed = 0, has_opened = false
  loop {
    number = frames.size
    before = frames[number - 1].fight
    if has_opened and not before.is_helpless() { fail Drop.escaped(number) }

    var press: MoveId? = none
    if inputs.get(pressed) is some(input) and input.frame == number {
      if pressed > 0 and not has_opened { fail Drop.missed(inputs[0]) }
      if before.refusal(fighter, input.move) is some(reason) { fail Drop.refused(input, reason) }
      press = input.move
      pressed += 1
    }

    outcome = before.step(fighter, press)
    frames.push(Frame { press, hit: outcome.hit, fight: outcome.fight })
    score += fighter.score_of(outcome.hit)
    if outcome.hit is not none {
      has_opened = true
      if pressed == inputs.size { return Replay { frames, score } }
    } else if outcome.fight.attacker.move is none and (not has_opened or pressed == inputs.size) {
      fail Drop.missed(inputs[pressed - 1])
    }
  }
}

fn is_in_order(inputs: [Input]) -> Bool {
  for i in 1..inputs.size {
    if inputs[i - 1].frame >= inputs[i].frame { return false }
  }

  inputs.size > 0 and inputs[0].frame == 1
}

pub fn Replay.last_frame(self) -> Int { @frames.size - 1 }

// Returns the latest earlier frame that ends in the same state as the last, if the defender has
// been helpless since. The inputs after it can then be repeated forever.
pub fn Replay.lap_start(self) -> Int? {
  end = @frames[@last_frame()].fight
  for number in reverse 0..@last_frame() {
    if not @frames[number].fight.is_helpless() { break }
    if @frames[number].fight == end { return number }
  }

  none
}

// An input, and what came of it. The score and the energy are as they stand before the next input.
pub data Play { input: Input, hit_frame: Int?, score: Int, energy: Int }

pub fn Replay.plays(self, fighter: Fighter) -> List<Play> {
  var plays = List<Play>(), score = 0
  for number, frame in @frames {
    if frame.press is some(move) {
      plays.push(Play { input: Input { move, frame: number }, hit_frame: none, score, energy: 0 })
    }

    edit play = plays.last() else continue
    if frame.hit is not none { play.hit_frame = number }
    score += fighter.score_of(frame.hit)
    play.score = score
    play.energy = frame.fight.attacker.energy
  }

  plays
}

// Reads an input such as "jab@12".
pub fn Input.parse(fighter: Fighter, word: Str) -> Input? {
  (name, frame) = word.cut('@')
  Input { move: try fighter.find_move(name), frame: try (try frame).parse_digits(10) }
}

pub fn Input.format(self, fighter: Fighter) -> Text { "{fighter.moves[@move].name}@{@frame}" }
