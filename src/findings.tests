import sim
import tasks
import ./move_file
import ./replay { Input }

const moves = "meter 9\nmove zap\nreach 1\nstun 2\nscore 5\ncost 1"

fn two_zaps(frame: Int) -> Script {
  Script {
    distance: 0,
    wall: none,
    inputs: [Input { move: 0, frame: 1 }, Input { move: 0, frame }],
  }
}

fn accepts_combo(combo: Combo) -> Bool {
  _ = tasks.isolated(() => Finding.of_combo(move_file.parse(moves), combo).replay.score) catch _ {
    return false
  }

  true
}

test "a combo that drops, or that has the wrong score, is never a finding" {
  sim.allow_panics(2)
  expect accepts_combo(Combo { script: two_zaps(3), score: 10 })
  expect not accepts_combo(Combo { script: two_zaps(4), score: 10 })
  expect not accepts_combo(Combo { script: two_zaps(3), score: 11 })
}

test "nor is a loop that loses energy" {
  sim.allow_panics(1)
  draining = Loop { moves: [0], script: two_zaps(3) }
  expect tasks.isolated(() => Finding.of_loop(move_file.parse(moves), draining).lap_start) fails _
}
