import random
import ./generators
import ./model
import ./move_file

// A jab hits on its third frame and takes five, so with a stun of 5 the next one just links.
const moves = """
  meter 10
  move jab
    windup 2
    recovery 2
    reach 10
    stun 5
    score 7
  move zap
    windup 2
    recovery 2
    reach 10
    stun 5
    score 20
    cost 5
  move shove
    reach 10
    knockback 11
    stun 20
  move step
    windup 1
    lunge 4
  """

fn replayed(words: Str, distance: Length = 0) -> Replay {
  fighter = move_file.parse(moves)
  inputs = words.words().map(word => Input.parse(fighter, word) else panic("a bad input"))
  run(fighter, Script { distance, wall: none, inputs })
}

test "a link works on the last frame of stun, and not on the next" {
  expect replayed("jab@1 zap@6").score == 27
  expect replayed("jab@1 zap@7") fails :escaped(9)
  expect replayed("jab@1 zap@9000000000000000000") fails :escaped(9)
}

test "an input that the game would refuse is refused" {
  expect replayed("jab@1 jab@5") fails :refused(Input { move: 0, frame: 5 }, :busy)
  expect replayed("zap@1 zap@6 zap@11") fails :refused(
    Input { move: 1, frame: 11 },
    :too_little_energy,
  )
}

test "the first input and the last have to hit, but those between them needn't" {
  expect replayed("jab@1", distance: 11) fails :missed(Input { move: 0, frame: 1 })
  expect replayed("step@1 jab@2") fails :missed(Input { move: 3, frame: 1 })
  expect replayed("jab@1 zap@2") fails :too_soon(Input { move: 1, frame: 2 })
  expect replayed("shove@1 jab@2") fails :missed(Input { move: 0, frame: 2 })
  expect replayed("shove@1 step@2 zap@3").plays() == [
    Play { input: Input { move: 2, frame: 1 }, hit_frame: 1, score: 0, energy: 10 },
    Play { input: Input { move: 3, frame: 2 }, hit_frame: none, score: 0, energy: 10 },
    Play { input: Input { move: 1, frame: 3 }, hit_frame: 5, score: 20, energy: 5 },
  ]
}

test "inputs start on frame 1, and are in order" {
  expect replayed(
    each("", "jab@0", "jab@2", "jab@1 jab@1", "jab@1 jab@11 jab@6")
  ) fails :out_of_order
}

test "a repeat is a loop only if the energy is the same too" {
  expect replayed("jab@1 jab@6").lap_start() == 3
  expect replayed("zap@1 jab@6 jab@11").lap_start() == 8
  expect replayed("zap@1 zap@6").lap_start() is none
  expect replayed("jab@1").lap_start() is none
}

test "an input names a move and a frame" {
  fighter = move_file.parse(moves)
  expect Input.parse(fighter, "zap@12")?.format(fighter) == "zap@12"
  expect Input.parse(fighter, each("zap", "zap@", "zip@1", "zap@-1", "@1")) is none
}

// Each script is the last one that worked with one more input, so that some get long.
test "a replay agrees with the plain version" (seed: u64) {
  var rng = random.new(seed)
  generators.for_random_fighters(seed, fighter => {
    var inputs = List<Input>()
    for _ in 0..40 {
      frame = if inputs.last() is some(last) { last.frame + rng.between(1, 8) } else { 1 }
      inputs.push(Input { move: rng.below(fighter.moves.size), frame })
      script = Script { distance: fighter.distances.last, wall: fighter.walls?.last, inputs }
      hits = model.hits_of(fighter, script) else {
        expect run(fighter, script) fails _
        if rng.chance(0.9) { inputs.pop() }
        continue
      }

      replay = run(fighter, script)
      expect replay.score == model.score(fighter, hits.map(hit => hit.move))
      expect replay.plays().filter_map(play => play.hit_frame) == hits.map(hit => hit.frame)
      for hit in hits {
        (attacker, defender) =
          (replay.frames[hit.frame].fight.attacker, replay.frames[hit.frame].fight.defender)
        expect attacker.distance == hit.state.distance and attacker.energy == hit.state.energy
        expect defender.height == hit.state.height and defender.speed == hit.state.speed
        expect defender.stun == hit.state.stun
        expect replay.frames[hit.frame].fight.count == hit.state.count
      }
    }
  })
}

fn is_true_reason(fighter: Fighter, script: Script, drop: Drop) -> Bool {
  match drop {
    :out_of_order => false
    :refused(input, refusal) => {
      state = model.play(fighter, script, input.frame - 1).state
      is_free = model.may_press(fighter, model.State { ..state, energy: fighter.meter }, input.move)
      not model.may_press(fighter, state, input.move) and (refusal == :busy) == not is_free
    }
    :too_soon(input) => {
      input.frame > 1 and model.play(fighter, script, input.frame - 1).hit_frames.is_empty()
    }
    :missed(input) => {
      left_alone = Script { ..script, inputs: script.inputs.filter(at => at.frame <= input.frame) }
      end = input.frame + fighter.moves[input.move].total_frames()
      model.play(fighter, left_alone, end).hit_frames.all(hit => hit < input.frame)
    }
    :escaped(frame) => {
      played = model.play(fighter, script, frame - 1)
      played.hit_frames.size > 0 and model.can_act(played.state)
    }
  }
}

test "the reason for a drop is true in the plain version" (seed: u64) {
  var rng = random.new(seed)
  generators.for_random_fighters(seed, fighter => {
    var inputs = List<Input>()
    for _ in 0..40 {
      frame = if inputs.last() is some(last) { last.frame + rng.between(1, 8) } else { 1 }
      inputs.push(Input { move: rng.below(fighter.moves.size), frame })
      script = Script { distance: fighter.distances.last, wall: fighter.walls?.last, inputs }
      _ = run(fighter, script) catch drop {
        expect is_true_reason(fighter, script, drop)
        if rng.chance(0.9) { inputs.pop() }
      }
    }
  })
}
