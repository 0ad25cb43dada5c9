// The warning that a lunge may get nearer than any start, and when a fighter is called safe.
import server/scenarios { CommandResult }
import ../model
import ./samples { dash, jab, pillow, throw }
import ./tool { for_distant_searches, is_called_safe, run_on }

fn warning(least_distance: Int) -> Text {
  "A lunge can bring the attacker nearer than {least_distance} before the first hit. "
    + "That wasn't searched: begin distance at 0 to cover it."
}

test "search says that it hasn't covered the distances that a lunge can get to" with scenarios {
  expected = """
    Stepped 491 frames from 21 starts, and kept 11 states.

    There are no endless loops.
    A lunge can bring the attacker nearer than 40 before the first hit. That wasn't searched: begin distance at 0 to cover it.

    Combo 1: 7 points from 1 hit in 5 frames
      frame  input  hits on  score  energy  slack
          1  throw        5      7       0
      Replay: --distance 40 throw@1

    """
  expect run_on("distance 40..60\n{dash}{jab}{throw}", "search f.moves")
    == CommandResult { stdout: expected }
}

test "a lunge is warned of even if she can't pay for it, with no comma in the distance"
    with scenarios {
  text = "meter 5\nenergy 0\ndistance 1200..1201\n{dash}cost 5\nmove tap\nreach 1200"
  expect run_on(text, "search f.moves").stdout.lines()[3] == warning(1200)
}

test "there's no warning about a lunge if the distance begins at 0" with scenarios {
  expected = """
    Stepped 315 frames from 21 starts, and kept 21 states.

    There are no endless loops.

    Combo 1: 7 points from 1 hit in 5 frames
      frame  input  hits on  score  energy  slack
          1  throw        5      7       0
      Replay: --distance 0 throw@1

    """
  expect run_on("distance 0..20\n{dash}{throw}", "search f.moves")
    == CommandResult { stdout: expected }
}

test "there's no warning about a lunge if no move lunges" with scenarios {
  expected = """
    Stepped 1 frame from 1 start, and kept 1 state.

    There are no endless loops.

    No finite combo scores anything.

    """
  expect run_on("distance 40\nmove tap\nreach 40\nlunge 0", "search f.moves")
    == CommandResult { stdout: expected }
}

test "the warning comes just when no loop is listed, she starts apart and a move lunges" (seed: u64)
    with scenarios {
  set_time_limit(120s)
  for_distant_searches(seed, (fighter, result) => {
    least = fighter.distances.first
    if result.exit_code == 0 and least > 0 and fighter.moves.any(move => move.lunge > 0) {
      expect result.stdout.contains("\nThere are no endless loops.\n{warning(least)}\n\n")
    } else {
      expect not result.stdout.contains("lunge")
    }
  })
}

test "a distance that begins at 0 finds a loop that she'd have to dash in for" with scenarios {
  expected = """
    Stepped 2,307 frames from 61 starts, and kept 163 states.

    Endless loop 1, of jab: 10 points every 6 frames
      frame  input  hits on  score  energy  slack
          1  jab          3     10       0
      and then, every 6 frames:
          7  jab          9     20       0  3 (3 late)
      Frames 3 and 9 both end in state 0002000300008000 8000000000090000.
      Replay: --distance 0 jab@1 jab@7

    Combo 1: 17 points from 2 hits in 11 frames
      frame  input  hits on  score  energy  slack
          1  jab          3     10       0
          7  throw       11     17       0  1 (1 late)
      Replay: --distance 0 jab@1 throw@7

    """
  expect run_on("distance 0..60\n{dash}{jab}{throw}", "search f.moves --top 1")
    == CommandResult { exit_code: 1, stdout: expected }
}

test "the pillow fighter is still safe if her distance begins at 0" with scenarios {
  text = pillow.utf8_lossy().replace("distance 10..20", "distance 0..20")
  expect is_called_safe(run_on(text, "search f.moves"))
}

test "a fighter who's called safe can't loop, whatever she does before the first hit" (seed: u64)
    with scenarios {
  set_time_limit(120s)
  for_distant_searches(seed, (fighter, result) => {
    if is_called_safe(result) { expect not model.can_loop_after_any_approach(fighter) }
  })
}

// Without this, a change to the generator could leave that test with nothing to find.
test "many distant fighters are called safe, and some loop only after an approach" with scenarios {
  set_time_limit(120s)
  var safe = 0, hidden_loops = 0
  for seed in 0..20 {
    for_distant_searches(u64(seed), (fighter, result) => {
      if is_called_safe(result) { safe += 1 }
      if result.exit_code == 0 and model.can_loop_after_any_approach(fighter) { hidden_loops += 1 }
    })
  }

  expect safe >= 40 and hidden_loops >= 4
}
