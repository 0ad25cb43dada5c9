// These tests run the real main on a simulated machine.
import random
import server/scenarios { CommandResult }
import ./file_writer
import ./generators
import ./model
import ./scales { Scales }

const boxer = """
  meter 10
  distance 2..3
  wall 4..5
  move jab
    windup 2
    recovery 2
    reach 10
    knockback 4
    stun 6
    score 7
    interrupt 4..5 on hit with zap
  move zap
    windup 3
    recovery 9
    reach 10
    stun 2
    score 20
    cost 6
    interrupt 5 with zap
  """

const pillow_file: [u8] = embed "../examples/pillow.moves"
const pillow = pillow_file.utf8_lossy()
const careless_pillow = pillow.replace("recovery 13", "recovery 12")

// Runs a command on a new machine, whose only file is f.moves.
fn run_on(text: Str, arguments: Str) -> CommandResult {
  var result = CommandResult {}
  scenarios.run(main, autostart: false, files: [("f.moves", text)], () => {
    result = scenarios.run_command(arguments)
  })

  result
}

fn refused(message: Str) -> CommandResult {
  CommandResult { exit_code: 2, stderr: "combo-finder: {message}\n" }
}

fn dropped(reason: Str) -> CommandResult {
  CommandResult { exit_code: 1, stdout: "Not a combo: {reason}.\n" }
}

test "search lists the loops and then the combos, and ends with 1 if there's a loop"
    with scenarios {
  expected = """
    Stepped 211 frames from 4 starts, and kept 39 states.

    Endless loop 1, of jab: 7 points every 5 frames
      frame  input  hits on  score  energy  slack
          1  jab          3      7      10
      and then, every 5 frames:
          6  jab          8     14      10  1 (1 late)
      Frames 3 and 8 both end in state 00010003000a8006 8000000000060001.
      Replay: --distance 2 --wall 4 jab@1 jab@6

    Combo 1: 34 points from 3 hits in 12 frames
      frame  input  hits on  score  energy  slack
          1  jab          3      7      10
          6  jab          8     14      10  1 (1 late)
          9  zap         12     34       4  2 (2 late)
      Replay: --distance 2 --wall 5 jab@1 jab@6 zap@9

    """
  expect run_on(boxer, "search f.moves --top 1") == CommandResult { exit_code: 1, stdout: expected }
}

test "search says when it has nothing to list, or more" with scenarios {
  twins = "move a\nreach 1\nstun 1\nmove b\nreach 1\nstun 1"
  expected = """
    Stepped 1 frame from 1 start, and kept 1 state.

    There are no endless loops.

    No finite combo scores anything.

    """
  expect run_on("move a\nreach 1", "search f.moves") == CommandResult { stdout: expected }
  expect run_on(twins, "search f.moves --top 1").stdout.contains("Other sets of moves loop too.")
  expect not run_on(twins, "search f.moves --top 2").stdout.contains("Other sets")
}

test "one frame off a recovery lets the pillow fighter juggle forever" with scenarios {
  expect run_on(pillow, "search f.moves").exit_code == 0
  expect run_on(careless_pillow, "search f.moves").stdout
    .contains("Endless loop 1, of fluff: 20 points every 19 frames")
}

test "each printed replay gives the printed score, or the printed loop" with scenarios {
  text: Str = each(boxer, pillow, careless_pillow)
  output = run_on(text, "search f.moves").stdout
  entries = output.split_text("\n\n").filter(entry => entry.contains("Replay: "))
  expect entries.size >= 3
  for entry in entries {
    lines = entry.lines()
    replayed = run_on(text, "replay f.moves {lines[lines.size - 1].trim_prefix("  Replay: ")}")
    expect replayed.exit_code == 0
    if lines[0].starts_with("Combo") and lines[0].cut_text(": ").1 is some(summary) {
      expect replayed.stdout.starts_with("{summary}, and")
    } else {
      expect replayed.stdout.ends_with("Endless. {lines[lines.size - 2].trim()}\n")
    }
  }
}

test "search gives up, and lists nothing, if there are too many states" with scenarios {
  stderr = "combo-finder: gave up, as there are more than 1,000 states\n"
  expect run_on(pillow, "search f.moves --max-states 1000")
    == CommandResult { exit_code: 3, stderr }
}

test "replay prints each input and the score" with scenarios {
  expected = """
    27 points from 2 hits in 7 frames, and the defender never gets to act.
      frame  input  hits on  score  energy
          1  jab          3      7      10
          4  zap          7     27       4

    """
  expect run_on(boxer, "replay f.moves jab@1 zap@4") == CommandResult { stdout: expected }
}

test "an input that doesn't hit has a dash for its frame" with scenarios {
  output = run_on(pillow, "replay f.moves toss@1 dash@14 fluff@31").stdout
  expect output.contains("     14  dash         -     40      10\n")
}

test "replay says when the state repeats" with scenarios {
  endless = "Endless. Frames 3 and 8 both end in state 00010003000a8006 8000000000060001.\n"
  expect run_on(boxer, "replay f.moves jab@1 jab@6").stdout.ends_with(endless)
  expect not run_on(boxer, "replay f.moves jab@1 jab@6 --wall 5").stdout.contains("Endless")
}

test "replay says why inputs aren't a combo" with scenarios {
  expect run_on(boxer, "replay f.moves jab@1 jab@8") == dropped("the defender can act on frame 10")
  expect run_on(boxer, "replay f.moves jab@1 jab@4")
    == dropped("jab@4 can't interrupt the move before it")
  expect run_on(boxer, "replay f.moves zap@1 zap@5")
    == dropped("there's too little energy for zap@5")
  expect run_on(boxer, "replay f.moves jab@1 --distance 11") == dropped("jab@1 doesn't hit")
}

test "replay doesn't blame an opener that would hit for an input that comes too soon"
    with scenarios {
  expect run_on(boxer, "replay f.moves jab@1").exit_code == 0
  expect run_on(boxer, "replay f.moves jab@1 zap@3") == dropped("zap@3 comes before the first hit")
}

test "bad input ends with 2" with scenarios {
  typo = "move a\nreech 1"
  expect run_on(boxer, "replay nobody jab@1") == refused("nobody: no such file or folder")
  expect run_on(typo, "replay f.moves a@1") == refused("f.moves:2: there's no setting called reech")
  expect run_on(boxer, "replay f.moves jab")
    == refused("jab isn't one of the file's moves, an @ and a frame")
  expect run_on(boxer, "replay f.moves jab@2")
    == refused("the first input has to be on frame 1, and each after it on a later frame")
  expect run_on(boxer, "replay f.moves jab@1 --wall 10000").exit_code == 2
  expect run_on(boxer, "replay f.moves").exit_code == 2
  expect run_on(typo, "search f.moves") == refused("f.moves:2: there's no setting called reech")
  expect run_on(boxer, "search f.moves --top 0").exit_code == 2
}

const dash = "move dash\nwindup 5\nlunge 6\n"
const jab = "move jab\nwindup 2\nrecovery 3\nreach 15\nstun 9\nscore 10\n"

test "search refuses a fighter who can't open with a hit, for want of reach or energy"
    with scenarios {
  text = each("distance 40\n{dash}{jab}", "meter 10\nenergy 4\n{jab}cost 5")
  expect run_on(text, "search f.moves")
    == refused("f.moves: no move hits from any of the starts, so there's nothing to search")
}

test "one hit from one start is enough to search, even if it scores nothing" with scenarios {
  result = run_on("distance 40..60\nmove tap\nreach 40", "search f.moves")
  expect result.exit_code == 0 and result.stdout.contains("from 21 starts, and kept 1 state.")
}

test "a search with no hit still gives up if it has too many starts" with scenarios {
  text = "distance 40..49\n{dash}{jab}"
  expect run_on(text, "search f.moves --max-states 9").exit_code == 3
  expect run_on(text, "search f.moves --max-states 10").exit_code == 2
}

test "replay takes a fighter who has no hit from the file's starts" with scenarios {
  expected = """
    20 points from 2 hits in 9 frames, and the defender never gets to act.
      frame  input  hits on  score  energy
          1  jab          3     10       0
          7  jab          9     20       0
      Endless. Frames 3 and 9 both end in state 000200030000800a 8000000000090000.

    """
  expect run_on("distance 40\n{dash}{jab}", "replay f.moves --distance 10 jab@1 jab@7")
    == CommandResult { stdout: expected }
}

// Searches a few random fighters for each of a test's seeds, without scales and with them.
fn for_distant_searches<E>(seed: u64, check: fn(Fighter, CommandResult) fails E) {
  var rng = random.new(seed), scale_rng = random.new(~seed)
  for _ in 0..20 {
    fighter = generators.distant_fighter(edit rng)
    scaled = generators.with_scales(edit scale_rng, fighter)
    check(fighter, run_on(file_writer.file_of(fighter), "search f.moves"))
    check(scaled, run_on(file_writer.file_of(scaled), "search f.moves"))
  }
}

test "search gives a report just when the plain version has an opening hit" (seed: u64)
    with scenarios {
  set_time_limit(120s)
  for_distant_searches(seed, (fighter, result) => {
    if model.all_opening_hits(fighter).is_empty() {
      expect result.exit_code == 2 and result.stdout == ""
    } else {
      expect result.exit_code <= 1 and result.stdout.starts_with("Stepped") and result.stderr == ""
    }
  })
}

const throw = "move throw\nwindup 4\nrecovery 10\nreach 50\nstun 5\nscore 7\n"

fn warning(least_distance: Int) -> Text {
  "A lunge can bring the attacker nearer than {least_distance} before the first hit. "
    + "That wasn't searched: begin distance at 0 to cover it."
}

test "search says that it hasn't covered the distances that a lunge can get to" with scenarios {
  expected = """
    Stepped 491 frames from 21 starts, and kept 11 states.

    There are no endless loops.
    A lunge can bring the attacker nearer than 40 before the first hit. That wasn't searched: begin distance at 0 to cover it.

    Combo 1: 7 points from 1 hit in 5 frames
      frame  input  hits on  score  energy  slack
          1  throw        5      7       0
      Replay: --distance 40 throw@1

    """
  expect run_on("distance 40..60\n{dash}{jab}{throw}", "search f.moves")
    == CommandResult { stdout: expected }
}

test "a lunge is warned of even if she can't pay for it, with no comma in the distance"
    with scenarios {
  text = "meter 5\nenergy 0\ndistance 1200..1201\n{dash}cost 5\nmove tap\nreach 1200"
  expect run_on(text, "search f.moves").stdout.lines()[3] == warning(1200)
}

test "a distance that begins at 0 finds a loop that she'd have to dash in for" with scenarios {
  expected = """
    Stepped 2,307 frames from 61 starts, and kept 163 states.

    Endless loop 1, of jab: 10 points every 6 frames
      frame  input  hits on  score  energy  slack
          1  jab          3     10       0
      and then, every 6 frames:
          7  jab          9     20       0  3 (3 late)
      Frames 3 and 9 both end in state 0002000300008000 8000000000090000.
      Replay: --distance 0 jab@1 jab@7

    Combo 1: 17 points from 2 hits in 11 frames
      frame  input  hits on  score  energy  slack
          1  jab          3     10       0
          7  throw       11     17       0  1 (1 late)
      Replay: --distance 0 jab@1 throw@7

    """
  expect run_on("distance 0..60\n{dash}{jab}{throw}", "search f.moves --top 1")
    == CommandResult { exit_code: 1, stdout: expected }
}

test "there's no warning about a lunge if the distance begins at 0" with scenarios {
  expected = """
    Stepped 315 frames from 21 starts, and kept 21 states.

    There are no endless loops.

    Combo 1: 7 points from 1 hit in 5 frames
      frame  input  hits on  score  energy  slack
          1  throw        5      7       0
      Replay: --distance 0 throw@1

    """
  expect run_on("distance 0..20\n{dash}{throw}", "search f.moves")
    == CommandResult { stdout: expected }
}

test "there's no warning about a lunge if no move lunges" with scenarios {
  expected = """
    Stepped 1 frame from 1 start, and kept 1 state.

    There are no endless loops.

    No finite combo scores anything.

    """
  expect run_on("distance 40\nmove tap\nreach 40\nlunge 0", "search f.moves")
    == CommandResult { stdout: expected }
}

fn is_called_safe(result: CommandResult) -> Bool {
  result.exit_code == 0 and not result.stdout.contains("wasn't searched")
}

test "a fighter who's called safe can't loop, whatever she does before the first hit" (seed: u64)
    with scenarios {
  set_time_limit(120s)
  for_distant_searches(seed, (fighter, result) => {
    if is_called_safe(result) { expect not model.can_loop_after_any_approach(fighter) }
  })
}

// Without this, a change to the generator could leave that test with nothing to find.
test "many distant fighters are called safe, and some loop only after an approach" with scenarios {
  set_time_limit(120s)
  var safe = 0, hidden_loops = 0
  for seed in 0..20 {
    for_distant_searches(u64(seed), (fighter, result) => {
      if is_called_safe(result) { safe += 1 }
      if result.exit_code == 0 and model.can_loop_after_any_approach(fighter) { hidden_loops += 1 }
    })
  }

  expect safe >= 40 and hidden_loops >= 4
}

test "the warning comes just when no loop is listed, she starts apart and a move lunges" (seed: u64)
    with scenarios {
  set_time_limit(120s)
  for_distant_searches(seed, (fighter, result) => {
    least = fighter.distances.first
    if result.exit_code == 0 and least > 0 and fighter.moves.any(move => move.lunge > 0) {
      expect result.stdout.contains("\nThere are no endless loops.\n{warning(least)}\n\n")
    } else {
      expect not result.stdout.contains("lunge")
    }
  })
}

test "the pillow fighter is still safe if her distance begins at 0" with scenarios {
  text = pillow.utf8_lossy().replace("distance 10..20", "distance 0..20")
  expect is_called_safe(run_on(text, "search f.moves"))
}

const pushing_jab = "move jab\nwindup 2\nrecovery 3\nreach 15\nknockback 6\nstun 12\nscore 10\n"

test "both commands refuse a lunge that has no windup to happen in" with scenarios {
  command = each("search f.moves", "replay f.moves jab@1")
  expect run_on("move dash\nrecovery 3\nlunge 6\n{pushing_jab}", command)
    == refused("f.moves:3: lunge does nothing unless the move has a windup")
}

test "a lunge that has a windup lets a pushing jab loop" with scenarios {
  expect run_on("move dash\nwindup 3\nlunge 6\n{pushing_jab}", "search f.moves").exit_code == 1
}

const strong_jab = "move jab\nwindup 2\nrecovery 3\nreach 15\nstun 9\nscore 15"

const slow_jab = "move jab\nwindup 4\nrecovery 9\nreach 9\nstun 8\nscore 5\n"

test "both commands refuse a window that closes before its move can have hit" with scenarios {
  command = each("search f.moves", "replay f.moves jab@1")
  windows = "interrupt 7..9 on hit with jab\ninterrupt 3..4 on hit with jab\n"
  expect run_on("{slow_jab}interrupt 2..5 on hit with jab", command)
    == refused("f.moves:7: this window closes before jab can have hit")
  expect run_on(slow_jab.replace("windup", "{windows}windup"), command)
    == refused("f.moves:3: this window closes before jab can have hit")
}

test "a window that closes a frame after the hit lets a slow jab loop" with scenarios {
  expected = """
    Stepped 18 frames from 1 start, and kept 1 state.

    Endless loop 1, of jab: 5 points every 5 frames
      frame  input  hits on  score  energy  slack
          1  jab          5      5       0
      and then, every 5 frames:
          6  jab         10     10       0  0 (frame-perfect)
      Frames 5 and 10 both end in state 0001000500008000 8000000000080000.
      Replay: --distance 0 jab@1 jab@6

    Combo 1: 5 points from 1 hit in 5 frames
      frame  input  hits on  score  energy  slack
          1  jab          5      5       0
      Replay: --distance 0 jab@1

    """
  expect run_on("{slow_jab}interrupt 2..6 on hit with jab", "search f.moves")
    == CommandResult { exit_code: 1, stdout: expected }
}

test "a scale ends a repeat, and slack follows the scaled stun" with scenarios {
  text = "scale score 100 100 70 50\nscale stun 100 80 67 66\n{strong_jab}"
  expected = """
    Stepped 58 frames from 1 start, and kept 17 states.

    There are no endless loops.

    Combo 1: 47 points from 4 hits in 21 frames
      frame  input  hits on  score  energy  slack
          1  jab          3     15       0
          7  jab          9     30       0  3 (3 late)
         13  jab         15     40       0  1 (1 late)
         19  jab         21     47       0  0 (frame-perfect)
      Replay: --distance 0 jab@1 jab@7 jab@13 jab@19

    """
  expect run_on(text, "search f.moves") == CommandResult { stdout: expected }
}

test "a loop that survives the scales has the hits that raise the count as its way in"
    with scenarios {
  text = "scale score 100 50 20\nscale stun 100 70\n{strong_jab}"
  expected = """
    Stepped 39 frames from 1 start, and kept 11 states.

    Endless loop 1, of jab: 3 points every 6 frames
      frame  input  hits on  score  energy  slack
          1  jab          3     15       0
          7  jab          9     22       0  3 (3 late)
      and then, every 6 frames:
         13  jab         15     25       0  0 (frame-perfect)
      Frames 9 and 15 both end in state 0201000300008000 8000000000060000.
      Replay: --distance 0 jab@1 jab@7 jab@13

    Combo 1: 22 points from 2 hits in 9 frames
      frame  input  hits on  score  energy  slack
          1  jab          3     15       0
          7  jab          9     22       0  3 (3 late)
      Replay: --distance 0 jab@1 jab@7

    """
  expect run_on(text, "search f.moves") == CommandResult { exit_code: 1, stdout: expected }
}

test "replay doesn't call a repeat endless while the count still rises" with scenarios {
  text = "scale score 100 100 100 50\n{strong_jab}"
  expected = """
    45 points from 3 hits in 15 frames, and the defender never gets to act.
      frame  input  hits on  score  energy
          1  jab          3     15       0
          7  jab          9     30       0
         13  jab         15     45       0

    """
  expect run_on(text, "replay f.moves jab@1 jab@7 jab@13") == CommandResult { stdout: expected }
}

test "a move that doesn't count loops before the scale's end" with scenarios {
  text = "scale stun 100 50\n{strong_jab}\ncounts 0"
  expected = """
    Stepped 27 frames from 1 start, and kept 7 states.

    Endless loop 1, of jab: 15 points every 6 frames
      frame  input  hits on  score  energy  slack
          1  jab          3     15       0
      and then, every 6 frames:
          7  jab          9     30       0  3 (3 late)
      Frames 3 and 9 both end in state 0001000300008000 8000000000090000.
      Replay: --distance 0 jab@1 jab@7

    Combo 1: 15 points from 1 hit in 3 frames
      frame  input  hits on  score  energy  slack
          1  jab          3     15       0
      Replay: --distance 0 jab@1

    """
  expect run_on(text, "search f.moves") == CommandResult { exit_code: 1, stdout: expected }
}

test "replay scales by counts and floors, and a dash leaves the count alone" with scenarios {
  text = """
    meter 10
    scale score 100 80 60 40 10
    {strong_jab}
      counts 2
    move step
      windup 1
    move storm
      windup 2
      recovery 20
      reach 15
      score 99
      cost 10
      floor 50
    """
  expected = """
    73 points from 3 hits in 16 frames, and the defender never gets to act.
      frame  input  hits on  score  energy
          1  jab          3     15      10
          7  step         -     15      10
          8  jab         10     24      10
         14  storm       16     73       0

    """
  expect run_on(text, "replay f.moves jab@1 step@7 jab@8 storm@14")
    == CommandResult { stdout: expected }
}

test "a scaled lift ends a juggle" with scenarios {
  text = "scale lift 100 100 99\nmove fluff\nwindup 2\nrecovery 6\nreach 15\nlift 4\nscore 20"
  expected = """
    Stepped 41 frames from 1 start, and kept 10 states.

    There are no endless loops.

    Combo 1: 60 points from 3 hits in 21 frames
      frame  input  hits on  score  energy  slack
          1  fluff        3     20       0
         10  fluff       12     40       0  0 (frame-perfect)
         19  fluff       21     60       0  0 (frame-perfect)
      Replay: --distance 0 fluff@1 fluff@10 fluff@19

    """
  expect run_on(text, "search f.moves") == CommandResult { stdout: expected }
}

test "a lift that's scaled to 0 lets the defender fall" with scenarios {
  text = "scale lift 100 10\nmove pop\nrecovery 1\nreach 15\nlift 3\nscore 5"
  expect run_on(text, "replay f.moves pop@1 pop@3 pop@5 pop@7 pop@9")
    == dropped("the defender can act on frame 9")
}

// After toss@1 tap@17 toss@25, tap@26 hits a frame sooner than tap@17 did, and so passes through
// the state that tap@17's hit ended in. That makes toss@25 a link of a loop.
test "a finite combo uses no link of a loop that comes back in the middle of a move"
    with scenarios {
  text = """
    scale lift 100 100 50
    move toss
      reach 5
      height 0
      lift 9
      score 10
    move tap
      windup 1
      active 2
      recovery 4
      reach 5
      height 9
      lift 1
      score 50
    """
  expected = """
    Stepped 371 frames from 1 start, and kept 59 states.

    Endless loop 1, of toss: 10 points every 9 frames
      frame  input  hits on  score  energy  slack
          1  toss         1     10       0
         18  tap         19     60       0  0 (frame-perfect)
         25  toss        25     70       0  0 (frame-perfect)
      and then, every 9 frames:
         34  toss        34     80       0  0 (frame-perfect)
      Frames 25 and 34 both end in state 0200000000000000 8004000000000000.
      Replay: --distance 0 toss@1 tap@18 toss@25 toss@34

    Combo 1: 110 points from 3 hits in 25 frames
      frame  input  hits on  score  energy  slack
          1  toss         1     10       0
         17  tap         19     60       0  0 (frame-perfect)
         24  tap         25    110       0  0 (frame-perfect)
      Replay: --distance 0 toss@1 tap@17 tap@24

    """
  expect run_on(text, "search f.moves --top 1") == CommandResult { exit_code: 1, stdout: expected }
}

test "a scale that rises is refused" with scenarios {
  text = "meter 10\nscale stun 100 9 80\n{strong_jab}"
  expect run_on(text, "search f.moves") == refused("f.moves:2: a scale can't rise")
}

test "floors and counts make no difference to a file with no scale" (seed: u64) with scenarios {
  var rng = random.new(seed)
  fighter = generators.distant_fighter(edit rng)
  unscaled = Fighter { ..generators.with_scales(edit rng, fighter), scales: Scales {} }
  expect run_on(file_writer.file_of(unscaled), "search f.moves")
    == run_on(file_writer.file_of(fighter), "search f.moves")
}

test "README's scales end the careless pillow fighter's loop, even from a distance of 0"
    with scenarios {
  careless = pillow.utf8_lossy().replace("recovery 13", "recovery 12")
  text = "scale score 100 100 80 60 40 10\nscale lift 100 100 100 80\n{careless}"
  result = run_on(text, "search f.moves --top 1")
  expect result.exit_code == 0 and result.stdout.contains("Combo 1: 157 points from 4 hits")
  expect is_called_safe(run_on(text.replace("distance 10", "distance 0"), "search f.moves"))
}

const brawler = """
  meter 10
  distance 5
  move jab
    windup 2
    recovery 7
    reach 15
    knockback 2
    stun 9
    score 10
    interrupt 4..4 on hit with swing storm
  move swing
    windup 5
    recovery 12
    reach 20
    knockback 3
    stun 10
    score 30
    interrupt 8..8 on hit with storm
  move slam
    windup 14
    recovery 8
    reach 20
    knockback 1
    stun 11
    score 50
  move storm
    windup 8
    recovery 30
    reach 40
    stun 5
    score 90
    cost 10
  """

test "an opener gets its own best combos and counts" with scenarios {
  expected = """
    Stepped 68 frames from 1 start, and kept 7 states.

    There are no endless loops.

    Combo 1: 130 points from 3 hits in 19 frames
      frame  input  hits on  score  energy  slack
          1  jab          3     10      10
          4  swing        9     40      10  0 (frame-perfect)
         11  storm       19    130       0  0 (frame-perfect)
      Replay: --distance 5 jab@1 swing@4 storm@11

    Combo 2: 100 points from 2 hits in 12 frames
      frame  input  hits on  score  energy  slack
          1  jab          3     10      10
          4  storm       12    100       0  0 (frame-perfect)
      Replay: --distance 5 jab@1 storm@4

    """
  expect run_on(brawler, "search f.moves --opener jab --top 2")
    == CommandResult { stdout: expected }
}

test "an opener's beginnings of a better combo aren't listed" with scenarios {
  expected = """
    Stepped 30 frames from 1 start, and kept 3 states.

    There are no endless loops.

    Combo 1: 120 points from 2 hits in 16 frames
      frame  input  hits on  score  energy  slack
          1  swing        6     30      10
          8  storm       16    120       0  0 (frame-perfect)
      Replay: --distance 5 swing@1 storm@8

    """
  expect run_on(brawler, "search f.moves --opener swing") == CommandResult { stdout: expected }
}

test "the opener may follow itself" with scenarios {
  text = """
    scale score 100 50 20
    scale stun 100 100 60
    move jab
      windup 2
      recovery 3
      reach 15
      stun 6
      score 15
    move slam
      windup 9
      recovery 3
      reach 15
      stun 6
      score 40
    """
  expected = """
    Stepped 42 frames from 1 start, and kept 9 states.

    There are no endless loops.

    Combo 1: 25 points from 3 hits in 15 frames
      frame  input  hits on  score  energy  slack
          1  jab          3     15       0
          7  jab          9     22       0  0 (frame-perfect)
         13  jab         15     25       0  0 (frame-perfect)
      Replay: --distance 0 jab@1 jab@7 jab@13

    """
  expect run_on(text, "search f.moves --opener jab") == CommandResult { stdout: expected }
}

test "a loop's way in begins with the opener, and its lap needn't use it" with scenarios {
  text = """
    move jab
      windup 2
      recovery 3
      reach 15
      stun 6
      score 10
    move slam
      windup 9
      recovery 3
      reach 15
      stun 6
      score 40
    """
  expected = """
    Stepped 31 frames from 1 start, and kept 5 states.

    Endless loop 1, of jab: 10 points every 6 frames
      frame  input  hits on  score  energy  slack
          1  slam        10     40       0
         14  jab         16     50       0  0 (frame-perfect)
      and then, every 6 frames:
         20  jab         22     60       0  0 (frame-perfect)
      Frames 16 and 22 both end in state 0001000300008000 8000000000060000.
      Replay: --distance 0 slam@1 jab@14 jab@20

    Combo 1: 50 points from 2 hits in 16 frames
      frame  input  hits on  score  energy  slack
          1  slam        10     40       0
         14  jab         16     50       0  0 (frame-perfect)
      Replay: --distance 0 slam@1 jab@14

    """
  expect run_on(text, "search f.moves --opener slam")
    == CommandResult { exit_code: 1, stdout: expected }
}

const rusher = """
  distance 10..14
  move jab
    windup 2
    recovery 6
    reach 10
    stun 5
    score 10
  move rush
    windup 4
    recovery 10
    lunge 2
    reach 10
    stun 5
    score 25
  move tap
    windup 1
    recovery 4
    reach 12
    stun 2
  """

test "one start is enough for an opener, and another move's lunge is still warned of"
    with scenarios {
  expected = """
    Stepped 44 frames from 5 starts, and kept 1 state.

    There are no endless loops.
    A lunge can bring the attacker nearer than 10 before the first hit. That wasn't searched: begin distance at 0 to cover it.

    Combo 1: 10 points from 1 hit in 3 frames
      frame  input  hits on  score  energy  slack
          1  jab          3     10       0
      Replay: --distance 10 jab@1

    """
  expect run_on(rusher, "search f.moves --opener jab") == CommandResult { stdout: expected }
}

test "an opener that leads to no score gets the usual report" with scenarios {
  expected = """
    Stepped 24 frames from 5 starts, and kept 3 states.

    There are no endless loops.
    A lunge can bring the attacker nearer than 10 before the first hit. That wasn't searched: begin distance at 0 to cover it.

    No finite combo scores anything.

    """
  expect run_on(rusher, "search f.moves --opener tap") == CommandResult { stdout: expected }
}

test "an opener has to be one of the file's moves, however many starts there are" with scenarios {
  name = each("uppercut", "Jab", "ja", "jab@1")
  expected = refused("{name} isn't one of the file's moves")
  expect run_on(brawler, "search f.moves --opener {name}") == expected
  expect run_on(rusher, "search f.moves --opener {name} --max-states 1") == expected
}

test "an opener has to hit from some start, even if it could later" with scenarios {
  (text, name) = each(
    ("energy 9\n{brawler}", "storm"),
    ("distance 16..60\n{dash}{jab}{throw}", "jab"),
    ("{dash}{jab}", "dash"),
    ("distance 40\n{dash}{jab}", "jab"),
  )
  expect run_on(text, "search f.moves --opener {name}")
    == refused("{name} doesn't hit from any of the starts")
}

test "the limit is on all the starts, and just the states that follow from the opener"
    with scenarios {
  expect run_on(rusher, "search f.moves --opener jab --max-states 5")
    is CommandResult { exit_code: 3, stdout: "", .. }
  result = run_on(rusher, "search f.moves --opener jab --max-states 6")
  expect result.exit_code == 3 and result.stdout.contains("Combo 1: 10 points")
  expect run_on(rusher, "search f.moves --max-states 6").exit_code == 3
  expect run_on("distance 40..49\n{jab}", "search f.moves --opener jab --max-states 9").exit_code
    == 3
}

const shove = "move shove\nwindup 4\nrecovery 20\nreach 15\nknockback 30\nstun 5\n"

fn loop_elsewhere(opener: Str) -> Text {
  "No endless loop opens with {opener}, but another opener leads to one. "
    + "Search without --opener to see it."
}

fn unsearched_elsewhere(opener: Str) -> Text {
  "No endless loop opens with {opener}, but the other openers have too many states to search."
}

test "a loop that only another opener leads to is told of, and so is giving up on those"
    with scenarios {
  (options, exit_code, verdict) = each(
    ("", u8(1), loop_elsewhere("shove")),
    (" --max-states 9", u8(1), loop_elsewhere("shove")),
    (" --max-states 8", u8(3), unsearched_elsewhere("shove")),
  )
  expected = """
    Stepped 10 frames from 1 start, and kept 1 state.

    {verdict}

    Combo 1: 25 points from 1 hit in 5 frames
      frame  input  hits on  score  energy  slack
          1  shove        5     25       0
      Replay: --distance 0 shove@1

    """
  expect run_on("{jab}{shove}score 25", "search f.moves --opener shove{options}")
    == CommandResult { exit_code, stdout: expected }
}

test "a line about the other openers takes the place of the warning about a lunge" with scenarios {
  (options, exit_code, verdict) = each(
    ("", u8(1), loop_elsewhere("shove")),
    (" --max-states 4", u8(3), unsearched_elsewhere("shove")),
  )
  expected = """
    Stepped 20 frames from 3 starts, and kept 1 state.

    {verdict}

    No finite combo scores anything.

    """
  expect run_on("distance 10..12\n{jab}{shove}lunge 3", "search f.moves --opener shove{options}")
    == CommandResult { exit_code, stdout: expected }
}

test "whichever opener is chosen, a loop of the plain version is never hidden" (seed: u64)
    with scenarios {
  set_time_limit(120s)
  var rng = random.new(seed)
  for _ in 0..20 {
    whole = generators.distant_fighter(edit rng)
    for opener, move in whole.moves {
      fighter = Fighter { ..whole, opener }
      result = run_on(file_writer.file_of(whole), "search f.moves --opener {move.name}")
      if model.all_opening_hits(fighter).is_empty() {
        expect result == refused("{move.name} doesn't hit from any of the starts")
        continue
      }

      expect result.exit_code == Int(model.can_loop(whole)) and result.stderr == ""
      expect result.stdout.contains("Endless loop 1") == model.can_loop(fighter)
      expect result.stdout.contains(loop_elsewhere(move.name))
        == (model.can_loop(whole) and not model.can_loop(fighter))
      if is_called_safe(result) { expect not model.can_loop_after_any_approach(whole) }
    }
  }
}

test "an opener that's within the limit and has no loop ends as the whole search does" (seed: u64)
    with scenarios {
  set_time_limit(120s)
  var rng = random.new(seed)
  for _ in 0..40 {
    fighter = generators.distant_fighter(edit rng)
    name = fighter.moves[rng.below(fighter.moves.size)].name
    (text, command) =
      (file_writer.file_of(fighter), "search f.moves --max-states {rng.between(1, 60)}")
    result = run_on(text, "{command} --opener {name}")
    if result.stderr != "" or result.stdout.contains("Endless loop 1") { continue }
    expect result.exit_code == run_on(text, command).exit_code
    expect result.stdout.contains(unsearched_elsewhere(name)) == (result.exit_code == 3)
    expect result.stdout.contains("There are no endless loops.") == (result.exit_code == 0)
  }
}

test "only search takes an opener, as its help says" with scenarios {
  expect run_on(boxer, "search --help").stdout.contains("--opener MOVE")
  result = run_on(boxer, "replay f.moves jab@1 --opener jab")
  expect result.exit_code == 2 and result.stdout == "" and result.stderr.contains("--opener")
}
