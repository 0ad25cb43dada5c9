// Input that's refused with exit code 2, and the nearest that isn't.
import server/scenarios { CommandResult }
import ../model
import ./samples { boxer, dash, jab, pushing_jab, slow_jab, strong_jab }
import ./tool { for_distant_searches, refused, run_on }

test "bad input ends with 2" with scenarios {
  typo = "move a\nreech 1"
  expect run_on(boxer, "replay nobody jab@1") == refused("nobody: no such file or folder")
  expect run_on(typo, "replay f.moves a@1") == refused("f.moves:2: there's no setting called reech")
  expect run_on(boxer, "replay f.moves jab")
    == refused("jab isn't one of the file's moves, an @ and a frame")
  expect run_on(boxer, "replay f.moves jab@2")
    == refused("the first input has to be on frame 1, and each after it on a later frame")
  expect run_on(boxer, "replay f.moves jab@1 --wall 10000").exit_code == 2
  expect run_on(boxer, "replay f.moves").exit_code == 2
  expect run_on(typo, "search f.moves") == refused("f.moves:2: there's no setting called reech")
  expect run_on(boxer, "search f.moves --top 0").exit_code == 2
}

test "a scale that rises is refused" with scenarios {
  text = "meter 10\nscale stun 100 9 80\n{strong_jab}"
  expect run_on(text, "search f.moves") == refused("f.moves:2: a scale can't rise")
}

test "both commands refuse a lunge that has no windup to happen in" with scenarios {
  command = each("search f.moves", "replay f.moves jab@1")
  expect run_on("move dash\nrecovery 3\nlunge 6\n{pushing_jab}", command)
    == refused("f.moves:3: lunge does nothing unless the move has a windup")
}

test "a lunge that has a windup lets a pushing jab loop" with scenarios {
  expect run_on("move dash\nwindup 3\nlunge 6\n{pushing_jab}", "search f.moves").exit_code == 1
}

test "both commands refuse a window that closes before its move can have hit" with scenarios {
  command = each("search f.moves", "replay f.moves jab@1")
  windows = "interrupt 7..9 on hit with jab\ninterrupt 3..4 on hit with jab\n"
  expect run_on("{slow_jab}interrupt 2..5 on hit with jab", command)
    == refused("f.moves:7: this window closes before jab can have hit")
  expect run_on(slow_jab.replace("windup", "{windows}windup"), command)
    == refused("f.moves:3: this window closes before jab can have hit")
}

test "a window that closes a frame after the hit lets a slow jab loop" with scenarios {
  expected = """
    Stepped 18 frames from 1 start, and kept 1 state.

    Endless loop 1, of jab: 5 points every 5 frames
      frame  input  hits on  score  energy  slack
          1  jab          5      5       0
      and then, every 5 frames:
          6  jab         10     10       0  0 (frame-perfect)
      Frames 5 and 10 both end in state 0001000500008000 8000000000080000.
      Replay: --distance 0 jab@1 jab@6

    Combo 1: 5 points from 1 hit in 5 frames
      frame  input  hits on  score  energy  slack
          1  jab          5      5       0
      Replay: --distance 0 jab@1

    """
  expect run_on("{slow_jab}interrupt 2..6 on hit with jab", "search f.moves")
    == CommandResult { exit_code: 1, stdout: expected }
}

test "search refuses a fighter who can't open with a hit, for want of reach or energy"
    with scenarios {
  text = each("distance 40\n{dash}{jab}", "meter 10\nenergy 4\n{jab}cost 5")
  expect run_on(text, "search f.moves")
    == refused("f.moves: no move hits from any of the starts, so there's nothing to search")
}

test "search gives a report just when the plain version has an opening hit" (seed: u64)
    with scenarios {
  set_time_limit(120s)
  for_distant_searches(seed, (fighter, result) => {
    if model.all_opening_hits(fighter).is_empty() {
      expect result.exit_code == 2 and result.stdout == ""
    } else {
      expect result.exit_code <= 1 and result.stdout.starts_with("Stepped") and result.stderr == ""
    }
  })
}
