// These tests run the real main on a simulated machine.
import server/scenarios { CommandResult, run_command }

const boxer = """
  meter 10
  distance 2..3
  wall 4..5
  move jab
    windup 2
    recovery 2
    reach 10
    knockback 4
    stun 6
    score 7
    interrupt 4..5 on hit with zap
  move zap
    windup 3
    recovery 9
    reach 10
    stun 2
    score 20
    cost 6
    interrupt 5 with zap
  """

fn with_tool(scene: fn()) {
  scenarios.run(
    main,
    autostart: false,
    files: [("boxer", boxer), ("typo", "move a\nreech 1")],
    scene,
  )
}

fn refused(message: Str) -> CommandResult {
  CommandResult { exit_code: 2, stderr: "combo-finder: {message}\n" }
}

fn dropped(reason: Str) -> CommandResult {
  CommandResult { exit_code: 1, stdout: "Not a combo: {reason}.\n" }
}

test "replay prints each input and the score" with scenarios {
  expected = """
    27 points from 2 hits in 7 frames, and the defender never gets to act.
      frame  input  hits on  score  energy
          1  jab          3      7      10
          4  zap          7     27       4

    """
  with_tool(() => {
    expect run_command("replay boxer jab@1 zap@4") == CommandResult { stdout: expected }
  })
}

test "replay says when the state repeats" with scenarios {
  with_tool(() => {
    endless = "Endless: frames 3 and 8 both end in state 00010003000a8006 8000000000060001.\n"
    expect run_command("replay boxer jab@1 jab@6").stdout.ends_with(endless)
    expect not run_command("replay boxer jab@1 jab@6 --wall 5").stdout.contains("Endless")
  })
}

test "replay says why inputs aren't a combo" with scenarios {
  with_tool(() => {
    expect run_command("replay boxer jab@1 jab@8") == dropped("the defender can act on frame 10")
    expect run_command("replay boxer jab@1 jab@4")
      == dropped("jab@4 can't interrupt the move before it")
    expect run_command("replay boxer zap@1 zap@5") == dropped("there's too little energy for zap@5")
    expect run_command("replay boxer jab@1 --distance 11") == dropped("jab@1 doesn't hit")
  })
}

test "bad input ends with 2" with scenarios {
  with_tool(() => {
    expect run_command("replay nobody jab@1") == refused("nobody: no such file or folder")
    expect run_command("replay typo a@1") == refused("typo:2: there's no setting called reech")
    expect run_command("replay boxer jab")
      == refused("jab isn't one of the file's moves, an @ and a frame")
    expect run_command("replay boxer jab@2")
      == refused("the first input has to be on frame 1, and each after it on a later frame")
    expect run_command("replay boxer jab@1 --wall 10000").exit_code == 2
    expect run_command("replay boxer").exit_code == 2
  })
}
