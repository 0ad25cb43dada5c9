// Scales, floors and counts, in both commands.
import random
import server/scenarios { CommandResult }
import ../fighter { Fighter }
import ../file_writer
import ../generators
import ../scales { Scales }
import ./samples { pillow, strong_jab }
import ./tool { dropped, is_called_safe, run_on }

test "a scale ends a repeat, and slack follows the scaled stun" with scenarios {
  text = "scale score 100 100 70 50\nscale stun 100 80 67 66\n{strong_jab}"
  expected = """
    Stepped 58 frames from 1 start, and kept 17 states.

    There are no endless loops.

    Combo 1: 47 points from 4 hits in 21 frames
      frame  input  hits on  score  energy  slack
          1  jab          3     15       0
          7  jab          9     30       0  3 (3 late)
         13  jab         15     40       0  1 (1 late)
         19  jab         21     47       0  0 (frame-perfect)
      Replay: --distance 0 jab@1 jab@7 jab@13 jab@19

    """
  expect run_on(text, "search f.moves") == CommandResult { stdout: expected }
}

test "a loop that survives the scales has the hits that raise the count as its way in"
    with scenarios {
  text = "scale score 100 50 20\nscale stun 100 70\n{strong_jab}"
  expected = """
    Stepped 39 frames from 1 start, and kept 11 states.

    Endless loop 1, of jab: 3 points every 6 frames
      frame  input  hits on  score  energy  slack
          1  jab          3     15       0
          7  jab          9     22       0  3 (3 late)
      and then, every 6 frames:
         13  jab         15     25       0  0 (frame-perfect)
      Frames 9 and 15 both end in state 0201000300008000 8000000000060000.
      Replay: --distance 0 jab@1 jab@7 jab@13

    Combo 1: 22 points from 2 hits in 9 frames
      frame  input  hits on  score  energy  slack
          1  jab          3     15       0
          7  jab          9     22       0  3 (3 late)
      Replay: --distance 0 jab@1 jab@7

    """
  expect run_on(text, "search f.moves") == CommandResult { exit_code: 1, stdout: expected }
}

test "replay doesn't call a repeat endless while the count still rises" with scenarios {
  text = "scale score 100 100 100 50\n{strong_jab}"
  expected = """
    45 points from 3 hits in 15 frames, and the defender never gets to act.
      frame  input  hits on  score  energy
          1  jab          3     15       0
          7  jab          9     30       0
         13  jab         15     45       0

    """
  expect run_on(text, "replay f.moves jab@1 jab@7 jab@13") == CommandResult { stdout: expected }
}

test "a move that doesn't count loops before the scale's end" with scenarios {
  text = "scale stun 100 50\n{strong_jab}\ncounts 0"
  expected = """
    Stepped 27 frames from 1 start, and kept 7 states.

    Endless loop 1, of jab: 15 points every 6 frames
      frame  input  hits on  score  energy  slack
          1  jab          3     15       0
      and then, every 6 frames:
          7  jab          9     30       0  3 (3 late)
      Frames 3 and 9 both end in state 0001000300008000 8000000000090000.
      Replay: --distance 0 jab@1 jab@7

    Combo 1: 15 points from 1 hit in 3 frames
      frame  input  hits on  score  energy  slack
          1  jab          3     15       0
      Replay: --distance 0 jab@1

    """
  expect run_on(text, "search f.moves") == CommandResult { exit_code: 1, stdout: expected }
}

test "replay scales by counts and floors, and a dash leaves the count alone" with scenarios {
  text = """
    meter 10
    scale score 100 80 60 40 10
    {strong_jab}
      counts 2
    move step
      windup 1
    move storm
      windup 2
      recovery 20
      reach 15
      score 99
      cost 10
      floor 50
    """
  expected = """
    73 points from 3 hits in 16 frames, and the defender never gets to act.
      frame  input  hits on  score  energy
          1  jab          3     15      10
          7  step         -     15      10
          8  jab         10     24      10
         14  storm       16     73       0

    """
  expect run_on(text, "replay f.moves jab@1 step@7 jab@8 storm@14")
    == CommandResult { stdout: expected }
}

test "a scaled lift ends a juggle" with scenarios {
  text = "scale lift 100 100 99\nmove fluff\nwindup 2\nrecovery 6\nreach 15\nlift 4\nscore 20"
  expected = """
    Stepped 41 frames from 1 start, and kept 10 states.

    There are no endless loops.

    Combo 1: 60 points from 3 hits in 21 frames
      frame  input  hits on  score  energy  slack
          1  fluff        3     20       0
         10  fluff       12     40       0  0 (frame-perfect)
         19  fluff       21     60       0  0 (frame-perfect)
      Replay: --distance 0 fluff@1 fluff@10 fluff@19

    """
  expect run_on(text, "search f.moves") == CommandResult { stdout: expected }
}

test "a lift that's scaled to 0 lets the defender fall" with scenarios {
  text = "scale lift 100 10\nmove pop\nrecovery 1\nreach 15\nlift 3\nscore 5"
  expect run_on(text, "replay f.moves pop@1 pop@3 pop@5 pop@7 pop@9")
    == dropped("the defender can act on frame 9")
}

test "floors and counts make no difference to a file with no scale" (seed: u64) with scenarios {
  var rng = random.new(seed)
  fighter = generators.distant_fighter(edit rng)
  unscaled = Fighter { ..generators.with_scales(edit rng, fighter), scales: Scales {} }
  expect run_on(file_writer.file_of(unscaled), "search f.moves")
    == run_on(file_writer.file_of(fighter), "search f.moves")
}

test "README's scales end the careless pillow fighter's loop, even from a distance of 0"
    with scenarios {
  careless = pillow.utf8_lossy().replace("recovery 13", "recovery 12")
  text = "scale score 100 100 80 60 40 10\nscale lift 100 100 100 80\n{careless}"
  result = run_on(text, "search f.moves --top 1")
  expect result.exit_code == 0 and result.stdout.contains("Combo 1: 157 points from 4 hits")
  expect is_called_safe(run_on(text.replace("distance 10", "distance 0"), "search f.moves"))
}
