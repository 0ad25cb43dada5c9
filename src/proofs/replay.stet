// Why `run` never refuses a real combo: the frames that it has played begin that combo.
part of replay

spec fn has_combo(fighter: Fighter, script: Script) -> Bool {
  opaque
  any combo: List<Frame> { is_combo(fighter, script, combo) }
}

// Nothing has hit since the last input, if that's been pressed.
spec fn is_unfinished(inputs: [Input], frames: [Frame], pressed: Int) -> Bool {
  if pressed == inputs.size and inputs.last() is some(last) {
    every n, frame in frames {
      if n >= last.frame { frame.hit is none }
    }
  }
}

// The frames have pressed just the first `pressed` inputs, and it isn't too late for the others.
spec fn is_partway(fighter: Fighter, script: Script, frames: [Frame], pressed: Int) -> Bool {
  inputs = script.inputs
  0 <= pressed <= inputs.size
    and follows_rules(fighter, script, frames)
    and has_inputs(inputs[..pressed], frames)
    and (every index in pressed..inputs.size { inputs[index].frame >= frames.size })
    and is_unfinished(inputs, frames, pressed)
}

proof fn same_presses_give_same_frames(
  fighter: Fighter,
  script: Script,
  a: [Frame],
  b: [Frame],
  last: Int,
) {
  require follows_rules(fighter, script, a), follows_rules(fighter, script, b)
  require 0 <= last < min(a.size, b.size), every n in 0..=last { a[n].press == b[n].press }
  claim every n in 0..=last { a[n] == b[n] }

  if last > 0 {
    same_presses_give_same_frames(fighter, script, a, b, last - 1)
  }
}

proof fn it_begins_the_combo(
  fighter: Fighter,
  script: Script,
  frames: [Frame],
  pressed: Int,
  combo: [Frame],
) {
  require is_partway(fighter, script, frames, pressed), is_combo(fighter, script, combo)
  claim frames.size < combo.size and every n, frame in frames { frame == combo[n] }

  same_presses_give_same_frames(fighter, script, frames, combo, min(frames.size, combo.size) - 1)
  prove script.inputs[min(pressed, script.inputs.size - 1)].frame < combo.size
}

// No reason that `run` has to stop before a frame can apply to a real combo.
proof fn what_comes_next(fighter: Fighter, script: Script, frames: [Frame], pressed: Int) {
  require is_partway(fighter, script, frames, pressed)
  claim if has_combo(fighter, script) { may_go_on(fighter, script, frames, pressed) }

  prove every combo: List<Frame> {
    if is_combo(fighter, script, combo) { may_go_on(fighter, script, frames, pressed) }
  } by {
    the_combo_goes_on(fighter, script, frames, pressed, combo)
  }
}

proof fn the_combo_goes_on(
  fighter: Fighter,
  script: Script,
  frames: [Frame],
  pressed: Int,
  combo: [Frame],
) {
  require is_partway(fighter, script, frames, pressed), is_combo(fighter, script, combo)
  claim may_go_on(fighter, script, frames, pressed)

  it_begins_the_combo(fighter, script, frames, pressed, combo)
}

spec fn may_go_on(fighter: Fighter, script: Script, frames: [Frame], pressed: Int) -> Bool {
  before = frames[frames.size - 1].fight
  has_opened = any frame in frames { frame.hit is not none }
  (if has_opened { not can_act(before.defender) })
    and if script.inputs.get(pressed) is some(input) and input.frame == frames.size {
      (frames.size == 1 or has_opened) and may_press(fighter, before.attacker, input.move)
    }
}

proof fn nothing_hits_without_a_press(
  fighter: Fighter,
  script: Script,
  frames: [Frame],
  first: Int,
  last: Int,
) {
  require follows_rules(fighter, script, frames), 0 <= first <= last < frames.size
  require frames[first].fight.attacker.move is none,
    every n in first + 1..=last { frames[n].press is none }
  claim frames[last].fight.attacker.move is none
    and every n in first + 1..=last { frames[n].hit is none }

  if last > first {
    nothing_hits_without_a_press(fighter, script, frames, first, last - 1)
  }
}

// If the first input or the last is over and hasn't hit, no frames make the script a combo.
proof fn a_miss_is_final(fighter: Fighter, script: Script, frames: [Frame], pressed: Int) {
  require is_partway(fighter, script, frames, pressed)
  require frames.size > 1, frames[frames.size - 1].fight.attacker.move is none
  require pressed == script.inputs.size or every frame in frames { frame.hit is none }
  claim not has_combo(fighter, script)

  prove every combo: List<Frame> {
    if is_combo(fighter, script, combo) { false }
  } by {
    it_begins_the_combo(fighter, script, frames, pressed, combo)
    end = script.inputs.get(pressed)?.frame else combo.size
    nothing_hits_without_a_press(fighter, script, combo, frames.size - 1, end - 1)
  }
}
