import ./search { search }
import ./states { max_state_limit }
import ./generators
import ./model
import ./move_file
import ./replay { Input, Script, run }

fn measured(text: Str, words: Str, is_loop: Bool = false) -> List<(Int, Int)> {
  fighter = move_file.parse(text)
  inputs = words.words().map(word => Input.parse(fighter, word) else panic("a bad input"))
  played = run(fighter, Script { distance: 0, wall: none, inputs })
  measure(fighter, played, if is_loop { played.lap_start() } else { none })
    .map(s => (s.early, s.late))
}

test "a link's window is from the end of recovery to the end of stun" {
  jab = "move jab\nwindup 2\nrecovery 2\nreach 1\n"
  expect measured(jab + "stun 5", "jab@1 jab@6") == [(0, 0)]
  expect measured(jab + "stun 8", "jab@1 jab@6 jab@13 jab@21") == [(0, 3), (2, 1), (3, 0)]
  expect measured(jab + "stun 8", "jab@1").is_empty()
}

test "slack stops at a gap between two windows" {
  jab = "move jab\nrecovery 5\nreach 1\nstun 20\ninterrupt 2..4 with jab"
  expect measured(jab, "jab@1 jab@3") == [(1, 1)]
}

test "a mistiming that only spoils a later hit isn't slack" {
  text = "move toss\nreach 9\nlift 3\nmove low\nreach 1\nheight 3"
  expect measured(text, "toss@1 toss@2") == [(0, 6)]
  expect measured(text, "toss@1 toss@2 low@9") == [(0, 0), (0, 1)]
}

// Returns which inputs hit, with the one at `index` and those after it moved by `shift` frames.
fn hit_pattern(fighter: Fighter, script: Script, index: Int, shift: Int) -> List<Bool>? {
  var inputs = script.inputs
  for edit input in inputs[index..] { input.frame += shift }
  if inputs[index].frame <= inputs[index - 1].frame { return none }
  hits = try model.hits_of(fighter, Script { ..script, inputs })
  var pattern = List.filled(inputs.size, false)
  for hit in hits {
    pattern[inputs.count(input => input.frame <= hit.frame) - 1] = true
  }

  pattern
}

fn check_slacks(fighter: Fighter, script: Script, slacks: [Slack]) {
  for i, slack in slacks {
    pattern = hit_pattern(fighter, script, i + 1, 0) else panic("not a combo")
    for shift in -slack.early - 1..=slack.late + 1 {
      works = hit_pattern(fighter, script, i + 1, shift) == pattern
      expect works == (-slack.early <= shift <= slack.late)
    }
  }
}

test "in the plain version, an input works throughout its slack and not just outside it" (
  seed: u64,
) {
  generators.for_random_fighters(seed, fighter => {
    results = search(fighter, 2, max_state_limit)
    for combo in results.combos {
      slacks = measure(fighter, run(fighter, combo.script), none)
      expect slacks.size == combo.script.inputs.size - 1
      check_slacks(fighter, combo.script, slacks)
    }

    // These fighters' numbers are so small that twelve more laps stand for forever.
    for each_loop in results.loops.listed {
      played = run(fighter, each_loop.script)
      lap_start = played.lap_start() else panic("the state doesn't repeat")
      var script = copy each_loop.script
      lap = script.inputs.filter(input => input.frame > lap_start)
      for laps in 1..=12 {
        delay = laps * (played.last_frame() - lap_start)
        script.inputs += lap.map(input => Input { ..input, frame: input.frame + delay })
      }

      check_slacks(fighter, script, measure(fighter, played, lap_start))
    }
  })
}
