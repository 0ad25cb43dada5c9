import sim
import tasks
import ./move_file
import ./replay { Input }

const moves = "meter 9\nmove zap\nreach 1\nstun 2\nscore 5\ncost 1"

fn two_zaps(frame: Int) -> Script {
  Script {
    distance: 0,
    wall: none,
    inputs: [Input { move: 0, frame: 1 }, Input { move: 0, frame }],
  }
}

fn accepts_combo(combo: Combo) -> Bool {
  _ = tasks.isolated(() => Finding.of_combo(move_file.parse(moves), combo).replay.score) catch _ {
    return false
  }

  true
}

test "a combo that drops, or that has the wrong score, is never a finding" {
  sim.allow_panics(2)
  expect accepts_combo(Combo { script: two_zaps(3), score: 10 })
  expect not accepts_combo(Combo { script: two_zaps(4), score: 10 })
  expect not accepts_combo(Combo { script: two_zaps(3), score: 11 })
}

test "a loop that loses energy is never a finding" {
  sim.allow_panics(1)
  draining = Loop { moves: [0], script: two_zaps(3) }
  expect tasks.isolated(() => Finding.of_loop(move_file.parse(moves), draining).lap_start) fails _
}

test "a combo or a loop that opens with another move than the chosen one is never a finding" {
  sim.allow_panics(2)
  twins = move_file.parse("move a\nreach 1\nstun 2\nmove b\nreach 1\nstun 2")
  (combo, repeat) =
    (Combo { script: two_zaps(3), score: 0 }, Loop { moves: [0], script: two_zaps(3) })
  (first, second) = (Fighter { ..twins, opener: 0 }, Fighter { ..twins, opener: 1 })
  expect Finding.of_combo(first, combo).script == Finding.of_loop(first, repeat).script
  expect tasks.isolated(() => Finding.of_combo(second, combo).lap_start) fails _
  expect tasks.isolated(() => Finding.of_loop(second, repeat).lap_start) fails _
}
