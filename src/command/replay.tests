// What `replay` prints for a combo, a loop and a drop.
import server/scenarios { CommandResult }
import ./samples { boxer, dash, jab, pillow }
import ./tool { dropped, run_on }

test "replay prints each input and the score" with scenarios {
  expected = """
    27 points from 2 hits in 7 frames, and the defender never gets to act.
      frame  input  hits on  score  energy
          1  jab          3      7      10
          4  zap          7     27       4

    """
  expect run_on(boxer, "replay f.moves jab@1 zap@4") == CommandResult { stdout: expected }
}

test "an input that doesn't hit has a dash for its frame" with scenarios {
  output = run_on(pillow, "replay f.moves toss@1 dash@14 fluff@31").stdout
  expect output.contains("     14  dash         -     40      10\n")
}

test "replay says when the state repeats" with scenarios {
  endless = "Endless. Frames 3 and 8 both end in state 00010003000a8006 8000000000060001.\n"
  expect run_on(boxer, "replay f.moves jab@1 jab@6").stdout.ends_with(endless)
  expect not run_on(boxer, "replay f.moves jab@1 jab@6 --wall 5").stdout.contains("Endless")
}

test "replay takes --wall among its inputs, and a file with a byte-order mark and CR LF"
    with scenarios {
  text = "\u{feff}meter 10\r\ndistance 2..3\r\nwall 9..12\r\nmove jab  # quick\r\n"
    + "\twindup 2\r\n\trecovery 2\r\n\treach 6\r\n\tknockback 5\r\n\tstun 6\r\n\tscore 7\r\n"
  expected = """
    14 points from 2 hits in 8 frames, and the defender never gets to act.
      frame  input  hits on  score  energy
          1  jab          3      7      10
          6  jab          8     14      10
      Endless. Frames 3 and 8 both end in state 00010003000a8006 8000000000060001.

    """
  expect run_on(text, "replay f.moves jab@1 --wall 4 jab@6") == CommandResult { stdout: expected }
}

test "replay takes a fighter who has no hit from the file's starts" with scenarios {
  expected = """
    20 points from 2 hits in 9 frames, and the defender never gets to act.
      frame  input  hits on  score  energy
          1  jab          3     10       0
          7  jab          9     20       0
      Endless. Frames 3 and 9 both end in state 000200030000800a 8000000000090000.

    """
  expect run_on("distance 40\n{dash}{jab}", "replay f.moves --distance 10 jab@1 jab@7")
    == CommandResult { stdout: expected }
}

test "replay says why inputs aren't a combo" with scenarios {
  expect run_on(boxer, "replay f.moves jab@1 jab@8") == dropped("the defender can act on frame 10")
  expect run_on(boxer, "replay f.moves jab@1 jab@4")
    == dropped("jab@4 can't interrupt the move before it")
  expect run_on(boxer, "replay f.moves zap@1 zap@5")
    == dropped("there's too little energy for zap@5")
  expect run_on(boxer, "replay f.moves jab@1 --distance 11") == dropped("jab@1 doesn't hit")
}

test "a drop is blamed on the first hit, then on the window, and only then on energy"
    with scenarios {
  text = """
    meter 10
    move zap
      windup 3
      recovery 9
      reach 10
      stun 20
      score 20
      cost 6
      interrupt 6..7 on hit with zap
    """
  expect run_on(text, "replay f.moves zap@1 zap@4") == dropped("zap@4 comes before the first hit")
  expect run_on(text, "replay f.moves zap@1 zap@5")
    == dropped("zap@5 can't interrupt the move before it")
  expect run_on(text, "replay f.moves zap@1 zap@6")
    == dropped("there's too little energy for zap@6")
}

test "replay doesn't blame an opener that would hit for an input that comes too soon"
    with scenarios {
  expect run_on(boxer, "replay f.moves jab@1").exit_code == 0
  expect run_on(boxer, "replay f.moves jab@1 zap@3") == dropped("zap@3 comes before the first hit")
}
