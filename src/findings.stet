// The search only proposes. What's reported is a Finding, which only a replay can make.
import ./combos { Combo }
import ./fighter { Fighter }
import ./loops { Loop }
import ./replay { Frame, Replay, Script, follows_rules, has_inputs, is_lap, total_score }

// A loop has a `lap_start`, which is the frame that ends in the same state as the last.
pub type Finding {
  pub readonly script: Script,
  pub readonly replay: Replay,
  pub readonly lap_start: Int?,
}
  claim has_inputs(@script.inputs, @replay.frames)
  claim if @lap_start is some(lap_start) { is_lap(@replay.frames, lap_start) }

spec fn opens_as_chosen(fighter: Fighter, frames: [Frame]) -> Bool {
  if fighter.opener is some(opener) { frames.size > 1 and frames[1].press == opener }
}

fn check_opener(fighter: Fighter, played: Replay) {
  claim opens_as_chosen(fighter, played.frames)

  if fighter.opener is some(opener) and played.frames[1].press != opener {
    panic("the search opened with another move")
  }
}

pub fn Finding.of_combo(fighter: Fighter, combo: Combo) -> Finding {
  claim follows_rules(fighter, result.script, result.replay.frames)
  claim result.replay.score == total_score(result.replay.frames)
  claim opens_as_chosen(fighter, result.replay.frames)

  played = replay.run(fighter, combo.script) catch _ {
    panic("the search found a combo that drops")
  }

  if played.score != combo.score { panic("a combo's replay gives another score") }
  check_opener(fighter, played)
  Finding { script: combo.script, replay: played, lap_start: none }
}

pub fn Finding.of_loop(fighter: Fighter, proposed: Loop) -> Finding {
  claim follows_rules(fighter, result.script, result.replay.frames)
  claim result.lap_start is not none
  claim opens_as_chosen(fighter, result.replay.frames)

  played = replay.run(fighter, proposed.script) catch _ {
    panic("the search found a loop that drops")
  }

  lap_start = played.lap_start() else panic("the search found a loop whose state doesn't repeat")
  check_opener(fighter, played)
  Finding { script: proposed.script, replay: played, lap_start }
}
