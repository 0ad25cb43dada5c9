// `search --opener`, and how it tells of a loop that only another opener leads to.
import random
import server/scenarios { CommandResult }
import ../fighter { Fighter }
import ../file_writer
import ../generators
import ../model
import ./samples { boxer, brawler, dash, jab, rusher, shove, throw }
import ./tool { is_called_safe, refused, run_on }

test "an opener gets its own best combos and counts" with scenarios {
  expected = """
    Stepped 68 frames from 1 start, and kept 7 states.

    There are no endless loops.

    Combo 1: 130 points from 3 hits in 19 frames
      frame  input  hits on  score  energy  slack
          1  jab          3     10      10
          4  swing        9     40      10  0 (frame-perfect)
         11  storm       19    130       0  0 (frame-perfect)
      Replay: --distance 5 jab@1 swing@4 storm@11

    Combo 2: 100 points from 2 hits in 12 frames
      frame  input  hits on  score  energy  slack
          1  jab          3     10      10
          4  storm       12    100       0  0 (frame-perfect)
      Replay: --distance 5 jab@1 storm@4

    """
  expect run_on(brawler, "search f.moves --opener jab --top 2")
    == CommandResult { stdout: expected }
}

test "an opener's beginnings of a better combo aren't listed" with scenarios {
  expected = """
    Stepped 30 frames from 1 start, and kept 3 states.

    There are no endless loops.

    Combo 1: 120 points from 2 hits in 16 frames
      frame  input  hits on  score  energy  slack
          1  swing        6     30      10
          8  storm       16    120       0  0 (frame-perfect)
      Replay: --distance 5 swing@1 storm@8

    """
  expect run_on(brawler, "search f.moves --opener swing") == CommandResult { stdout: expected }
}

test "the opener may follow itself" with scenarios {
  text = """
    scale score 100 50 20
    scale stun 100 100 60
    move jab
      windup 2
      recovery 3
      reach 15
      stun 6
      score 15
    move slam
      windup 9
      recovery 3
      reach 15
      stun 6
      score 40
    """
  expected = """
    Stepped 42 frames from 1 start, and kept 9 states.

    There are no endless loops.

    Combo 1: 25 points from 3 hits in 15 frames
      frame  input  hits on  score  energy  slack
          1  jab          3     15       0
          7  jab          9     22       0  0 (frame-perfect)
         13  jab         15     25       0  0 (frame-perfect)
      Replay: --distance 0 jab@1 jab@7 jab@13

    """
  expect run_on(text, "search f.moves --opener jab") == CommandResult { stdout: expected }
}

test "a loop's way in begins with the opener, and its lap needn't use it" with scenarios {
  text = """
    move jab
      windup 2
      recovery 3
      reach 15
      stun 6
      score 10
    move slam
      windup 9
      recovery 3
      reach 15
      stun 6
      score 40
    """
  expected = """
    Stepped 31 frames from 1 start, and kept 5 states.

    Endless loop 1, of jab: 10 points every 6 frames
      frame  input  hits on  score  energy  slack
          1  slam        10     40       0
         14  jab         16     50       0  0 (frame-perfect)
      and then, every 6 frames:
         20  jab         22     60       0  0 (frame-perfect)
      Frames 16 and 22 both end in state 0001000300008000 8000000000060000.
      Replay: --distance 0 slam@1 jab@14 jab@20

    Combo 1: 50 points from 2 hits in 16 frames
      frame  input  hits on  score  energy  slack
          1  slam        10     40       0
         14  jab         16     50       0  0 (frame-perfect)
      Replay: --distance 0 slam@1 jab@14

    """
  expect run_on(text, "search f.moves --opener slam")
    == CommandResult { exit_code: 1, stdout: expected }
}

test "one start is enough for an opener, and another move's lunge is still warned of"
    with scenarios {
  expected = """
    Stepped 44 frames from 5 starts, and kept 1 state.

    There are no endless loops.
    A lunge can bring the attacker nearer than 10 before the first hit. That wasn't searched: begin distance at 0 to cover it.

    Combo 1: 10 points from 1 hit in 3 frames
      frame  input  hits on  score  energy  slack
          1  jab          3     10       0
      Replay: --distance 10 jab@1

    """
  expect run_on(rusher, "search f.moves --opener jab") == CommandResult { stdout: expected }
}

test "an opener that leads to no score gets the usual report" with scenarios {
  expected = """
    Stepped 24 frames from 5 starts, and kept 3 states.

    There are no endless loops.
    A lunge can bring the attacker nearer than 10 before the first hit. That wasn't searched: begin distance at 0 to cover it.

    No finite combo scores anything.

    """
  expect run_on(rusher, "search f.moves --opener tap") == CommandResult { stdout: expected }
}

test "an opener has to be one of the file's moves, however many starts there are" with scenarios {
  name = each("uppercut", "Jab", "ja", "jab@1")
  expected = refused("{name} isn't one of the file's moves")
  expect run_on(brawler, "search f.moves --opener {name}") == expected
  expect run_on(rusher, "search f.moves --opener {name} --max-states 1") == expected
}

test "an opener has to hit from some start, even if it could later" with scenarios {
  (text, name) = each(
    ("energy 9\n{brawler}", "storm"),
    ("distance 16..60\n{dash}{jab}{throw}", "jab"),
    ("{dash}{jab}", "dash"),
    ("distance 40\n{dash}{jab}", "jab"),
  )
  expect run_on(text, "search f.moves --opener {name}")
    == refused("{name} doesn't hit from any of the starts")
}

test "only search takes an opener, as its help says" with scenarios {
  expect run_on(boxer, "search --help").stdout.contains("--opener MOVE")
  result = run_on(boxer, "replay f.moves jab@1 --opener jab")
  expect result.exit_code == 2 and result.stdout == "" and result.stderr.contains("--opener")
}

test "the limit is on all the starts, and just the states that follow from the opener"
    with scenarios {
  expect run_on(rusher, "search f.moves --opener jab --max-states 5")
    is CommandResult { exit_code: 3, stdout: "", .. }
  result = run_on(rusher, "search f.moves --opener jab --max-states 6")
  expect result.exit_code == 3 and result.stdout.contains("Combo 1: 10 points")
  expect run_on(rusher, "search f.moves --max-states 6").exit_code == 3
  expect run_on("distance 40..49\n{jab}", "search f.moves --opener jab --max-states 9").exit_code
    == 3
}

fn loop_elsewhere(opener: Str) -> Text {
  "No endless loop opens with {opener}, but another opener leads to one. "
    + "Search without --opener to see it."
}

fn unsearched_elsewhere(opener: Str) -> Text {
  "No endless loop opens with {opener}, but the other openers have too many states to search."
}

test "a loop that only another opener leads to is told of, and so is giving up on those"
    with scenarios {
  (options, exit_code, verdict) = each(
    ("", u8(1), loop_elsewhere("shove")),
    (" --max-states 9", u8(1), loop_elsewhere("shove")),
    (" --max-states 8", u8(3), unsearched_elsewhere("shove")),
  )
  expected = """
    Stepped 10 frames from 1 start, and kept 1 state.

    {verdict}

    Combo 1: 25 points from 1 hit in 5 frames
      frame  input  hits on  score  energy  slack
          1  shove        5     25       0
      Replay: --distance 0 shove@1

    """
  expect run_on("{jab}{shove}score 25", "search f.moves --opener shove{options}")
    == CommandResult { exit_code, stdout: expected }
}

test "a line about the other openers takes the place of the warning about a lunge" with scenarios {
  (options, exit_code, verdict) = each(
    ("", u8(1), loop_elsewhere("shove")),
    (" --max-states 4", u8(3), unsearched_elsewhere("shove")),
  )
  expected = """
    Stepped 20 frames from 3 starts, and kept 1 state.

    {verdict}

    No finite combo scores anything.

    """
  expect run_on("distance 10..12\n{jab}{shove}lunge 3", "search f.moves --opener shove{options}")
    == CommandResult { exit_code, stdout: expected }
}

test "whichever opener is chosen, a loop of the plain version is never hidden" (seed: u64)
    with scenarios {
  set_time_limit(120s)
  var rng = random.new(seed)
  for _ in 0..20 {
    whole = generators.distant_fighter(edit rng)
    for opener, move in whole.moves {
      fighter = Fighter { ..whole, opener }
      result = run_on(file_writer.file_of(whole), "search f.moves --opener {move.name}")
      if model.all_opening_hits(fighter).is_empty() {
        expect result == refused("{move.name} doesn't hit from any of the starts")
        continue
      }

      expect result.exit_code == Int(model.can_loop(whole)) and result.stderr == ""
      expect result.stdout.contains("Endless loop 1") == model.can_loop(fighter)
      expect result.stdout.contains(loop_elsewhere(move.name))
        == (model.can_loop(whole) and not model.can_loop(fighter))
      if is_called_safe(result) { expect not model.can_loop_after_any_approach(whole) }
    }
  }
}

test "an opener that's within the limit and has no loop ends as the whole search does" (seed: u64)
    with scenarios {
  set_time_limit(120s)
  var rng = random.new(seed)
  for _ in 0..40 {
    fighter = generators.distant_fighter(edit rng)
    name = fighter.moves[rng.below(fighter.moves.size)].name
    (text, command) =
      (file_writer.file_of(fighter), "search f.moves --max-states {rng.between(1, 60)}")
    result = run_on(text, "{command} --opener {name}")
    if result.stderr != "" or result.stdout.contains("Endless loop 1") { continue }
    expect result.exit_code == run_on(text, command).exit_code
    expect result.stdout.contains(unsearched_elsewhere(name)) == (result.exit_code == 3)
    expect result.stdout.contains("There are no endless loops.") == (result.exit_code == 0)
  }
}
