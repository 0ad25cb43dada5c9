// What `search` lists, and when it gives up.
import server/scenarios { CommandResult }
import ./samples { boxer, careless_pillow, cornerer, dash, jab, pillow }
import ./tool { run_on }

test "search lists the loops and then the combos, and ends with 1 if there's a loop"
    with scenarios {
  expected = """
    Stepped 211 frames from 4 starts, and kept 39 states.

    Endless loop 1, of jab: 7 points every 5 frames
      frame  input  hits on  score  energy  slack
          1  jab          3      7      10
      and then, every 5 frames:
          6  jab          8     14      10  1 (1 late)
      Frames 3 and 8 both end in state 00010003000a8006 8000000000060001.
      Replay: --distance 2 --wall 4 jab@1 jab@6

    Combo 1: 34 points from 3 hits in 12 frames
      frame  input  hits on  score  energy  slack
          1  jab          3      7      10
          6  jab          8     14      10  1 (1 late)
          9  zap         12     34       4  2 (2 late)
      Replay: --distance 2 --wall 5 jab@1 jab@6 zap@9

    """
  expect run_on(boxer, "search f.moves --top 1") == CommandResult { exit_code: 1, stdout: expected }
}

test "search says when it has nothing to list, or more" with scenarios {
  twins = "move a\nreach 1\nstun 1\nmove b\nreach 1\nstun 1"
  expected = """
    Stepped 1 frame from 1 start, and kept 1 state.

    There are no endless loops.

    No finite combo scores anything.

    """
  expect run_on("move a\nreach 1", "search f.moves") == CommandResult { stdout: expected }
  expect run_on(twins, "search f.moves --top 1").stdout.contains("Other sets of moves loop too.")
  expect not run_on(twins, "search f.moves --top 2").stdout.contains("Other sets")
}

test "search lists only as many loops as the last --top, and says that there are more"
    with scenarios {
  text = """
    move left
      windup 1
      recovery 1
      reach 5
      stun 3
      score 4
    move right
      windup 3
      recovery 1
      reach 5
      stun 5
      score 9
    """
  expected = """
    Stepped 29 frames from 1 start, and kept 6 states.

    Endless loop 1, of left: 4 points every 3 frames
      frame  input  hits on  score  energy  slack
          1  left         2      4       0
      and then, every 3 frames:
          4  left         5      8       0  0 (frame-perfect)
      Frames 2 and 5 both end in state 0001000200008000 8000000000030000.
      Replay: --distance 0 left@1 left@4

    Other sets of moves loop too. Raise --top to see them.

    Combo 1: 13 points from 2 hits in 7 frames
      frame  input  hits on  score  energy  slack
          1  right        4      9       0
          6  left         7     13       0  2 (2 late)
      Replay: --distance 0 right@1 left@6

    """
  expect run_on(text, "search f.moves --top 5 --top 1")
    == CommandResult { exit_code: 1, stdout: expected }
}

test "one hit from one start is enough to search, even if it scores nothing" with scenarios {
  result = run_on("distance 40..60\nmove tap\nreach 40", "search f.moves")
  expect result.exit_code == 0 and result.stdout.contains("from 21 starts, and kept 1 state.")
}

test "a corner loop's way in pushes the defender to the wall" with scenarios {
  expected = """
    Stepped 164 frames from 4 starts, and kept 50 states.

    Endless loop 1, of jab: 10 points every 5 frames
      frame  input  hits on  score  energy  slack
          1  jab          3     10       0
          6  jab          8     20       0  1 (1 late)
      and then, every 5 frames:
         11  jab         13     30       0  1 (1 late)
      Frames 8 and 13 both end in state 0001000300008003 8000000000060001.
      Replay: --distance 0 --wall 3 jab@1 jab@6 jab@11

    Combo 1: 30 points from 3 hits in 13 frames
      frame  input  hits on  score  energy  slack
          1  jab          3     10       0
          6  jab          8     20       0  1 (1 late)
         11  jab         13     30       0  1 (1 late)
      Replay: --distance 0 --wall 5 jab@1 jab@6 jab@11

    """
  expect run_on(cornerer, "search f.moves") == CommandResult { exit_code: 1, stdout: expected }
}

test "a lap may have a dash, and begins once the meter has filled" with scenarios {
  text = """
    meter 6
    energy 0
    move jab
      windup 1
      reach 1
      knockback 2
      stun 4
      score 10
      gain 3
    move dash
      windup 2
      lunge 1
      cost 1
    """
  expected = """
    Stepped 80 frames from 1 start, and kept 18 states.

    Endless loop 1, of jab + dash: 10 points every 4 frames
      frame  input  hits on  score  energy  slack
          1  jab          2     10       3
          3  dash         -     10       2  0 (frame-perfect)
          5  jab          6     20       5  0 (frame-perfect)
          7  dash         -     20       4  0 (frame-perfect)
          9  jab         10     30       6  0 (frame-perfect)
      and then, every 4 frames:
         11  dash         -     30       5  0 (frame-perfect)
         13  jab         14     40       6  0 (frame-perfect)
      Frames 10 and 14 both end in state 0000000000060002 8000000000040000.
      Replay: --distance 0 jab@1 dash@3 jab@5 dash@7 jab@9 dash@11 jab@13

    Combo 1: 30 points from 3 hits in 10 frames
      frame  input  hits on  score  energy  slack
          1  jab          2     10       3
          3  dash         -     10       2  0 (frame-perfect)
          5  jab          6     20       5  0 (frame-perfect)
          7  dash         -     20       4  0 (frame-perfect)
          9  jab         10     30       6  0 (frame-perfect)
      Replay: --distance 0 jab@1 dash@3 jab@5 dash@7 jab@9

    """
  expect run_on(text, "search f.moves") == CommandResult { exit_code: 1, stdout: expected }
}

test "one frame off a recovery lets the pillow fighter juggle forever" with scenarios {
  expect run_on(pillow, "search f.moves").exit_code == 0
  expect run_on(careless_pillow, "search f.moves").stdout
    .contains("Endless loop 1, of fluff: 20 points every 19 frames")
}

test "each printed replay gives the printed score, or the printed loop" with scenarios {
  text: Str = each(boxer, pillow, careless_pillow)
  output = run_on(text, "search f.moves").stdout
  entries = output.split_text("\n\n").filter(entry => entry.contains("Replay: "))
  expect entries.size >= 3
  for entry in entries {
    lines = entry.lines()
    replayed = run_on(text, "replay f.moves {lines[lines.size - 1].trim_prefix("  Replay: ")}")
    expect replayed.exit_code == 0
    if lines[0].starts_with("Combo") and lines[0].cut_text(": ").1 is some(summary) {
      expect replayed.stdout.starts_with("{summary}, and")
    } else {
      expect replayed.stdout.ends_with("Endless. {lines[lines.size - 2].trim()}\n")
    }
  }
}

// After toss@1 tap@17 toss@25, tap@26 hits a frame sooner than tap@17 did, and so passes through
// the state that tap@17's hit ended in. That makes toss@25 a link of a loop.
test "a finite combo uses no link of a loop that comes back in the middle of a move"
    with scenarios {
  text = """
    scale lift 100 100 50
    move toss
      reach 5
      height 0
      lift 9
      score 10
    move tap
      windup 1
      active 2
      recovery 4
      reach 5
      height 9
      lift 1
      score 50
    """
  expected = """
    Stepped 371 frames from 1 start, and kept 59 states.

    Endless loop 1, of toss: 10 points every 9 frames
      frame  input  hits on  score  energy  slack
          1  toss         1     10       0
         18  tap         19     60       0  0 (frame-perfect)
         25  toss        25     70       0  0 (frame-perfect)
      and then, every 9 frames:
         34  toss        34     80       0  0 (frame-perfect)
      Frames 25 and 34 both end in state 0200000000000000 8004000000000000.
      Replay: --distance 0 toss@1 tap@18 toss@25 toss@34

    Combo 1: 110 points from 3 hits in 25 frames
      frame  input  hits on  score  energy  slack
          1  toss         1     10       0
         17  tap         19     60       0  0 (frame-perfect)
         24  tap         25    110       0  0 (frame-perfect)
      Replay: --distance 0 toss@1 tap@17 tap@24

    """
  expect run_on(text, "search f.moves --top 1") == CommandResult { exit_code: 1, stdout: expected }
}

test "search gives up, and lists nothing, if there are too many states" with scenarios {
  stderr = "combo-finder: gave up, as there are more than 1,000 states\n"
  expect run_on(pillow, "search f.moves --max-states 1000")
    == CommandResult { exit_code: 3, stderr }
}

test "the limit on states is on the starts and the kept states together" with scenarios {
  stderr = "combo-finder: gave up, as there are more than 53 states\n"
  expect run_on(cornerer, "search f.moves --max-states 53")
    == CommandResult { exit_code: 3, stderr }
  expect run_on(cornerer, "search f.moves --max-states 54") == run_on(cornerer, "search f.moves")
}

test "a search with no hit still gives up if it has too many starts" with scenarios {
  text = "distance 40..49\n{dash}{jab}"
  expect run_on(text, "search f.moves --max-states 9").exit_code == 3
  expect run_on(text, "search f.moves --max-states 10").exit_code == 2
}
