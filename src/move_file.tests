import ./file_writer
import ./generators
import ./model

const sample = """
  # A comment
  gravity 2
  meter 100
  energy 40
  distance 5..8
  wall 30
  scale lift 90
  scale score 100 100 0  # and so on
  scale stun 80 70

  move swing  # and another
    windup 3
    active 4
    recovery 5
    lunge 6
    cost 7
    reach 8
    height 9
    knockback 10
    lift 11
    stun 12
    score 13
    gain 14
    floor 15
    counts 16
    interrupt 5..12 on hit with dash swing
  move dash
    windup 2
    interrupt 2 with swing
  """

test "every setting is read" {
  strike = Strike {
    active: 4,
    reach: 8,
    height: 9,
    knockback: 10,
    lift: 11,
    stun: 12,
    score: 13,
    gain: 14,
    floor: 15,
    counts: 16,
  }

  on_hit = Interruption {
    frames: Span { first: 5, last: 12 },
    needs_hit: true,
    into: MoveSet.of([0, 1]),
  }

  always = Interruption {
    frames: Span { first: 2, last: 2 },
    needs_hit: false,
    into: MoveSet.of([0]),
  }

  expect parse(sample) == Fighter {
    moves: [
      Move {
        name: "swing",
        windup: 3,
        recovery: 5,
        lunge: 6,
        cost: 7,
        strike,
        interruptions: [on_hit],
      },
      Move { name: "dash", windup: 2, interruptions: [always] },
    ],
    gravity: 2,
    meter: 100,
    energy: 40,
    distances: Span { first: 5, last: 8 },
    walls: Span { first: 30, last: 30 },
    scales: Scales { score: [100, 100, 0], stun: [80, 70], lift: [90] },
  }
}

test "the meter starts full, and a move hits as high as it reaches" {
  fighter = parse("\u{feff}meter 9\r\nmove a\r\n\treach 7\r\n")
  expect fighter == Fighter {
    moves: [Move { name: "a", strike: Strike { reach: 7, height: 7 } }],
    meter: 9,
    energy: 9,
  }
}

fn mistake_in(text: Str) -> Text {
  _ = parse(text) catch mistake { return "{mistake.line}: {mistake.message}" }
  "none"
}

test mistake_in {
  ""                                      => "1: there are no moves"
  "move a\nreech 3"                       => "2: there's no setting called reech"
  "windup 3"                              => "1: windup belongs under a move"
  "interrupt 2 with a"                    => "1: interrupt belongs under a move"
  "move a\nwall 3"                        => "2: wall belongs before the first move"
  "move big swing"                        => "1: a move needs a name of one word"
  "move a@1"                              => "1: a name can have only A-Z, a-z, 0-9 and _.+-, and can't begin with -"
  "move -a"                               => "1: a name can have only A-Z, a-z, 0-9 and _.+-, and can't begin with -"
  "move a\nmove a"                        => "2: there's already a move called a"
  "move a\nstun 1\nstun 1"                => "3: stun is given twice"
  "move a\nstun 1000"                     => "2: stun takes a number from 0 to 999"
  "move a\nstun -1"                       => "2: stun takes a number from 0 to 999"
  "move a\nstun 1..2"                     => "2: stun takes a number from 0 to 999"
  "move a\nstun"                          => "2: stun takes a number from 0 to 999"
  "gravity 0"                             => "1: gravity takes a number from 1 to 255"
  "meter 99999999999999999999"            => "1: meter takes a number from 0 to 9999"
  "wall 9..8"                             => "1: wall takes a number from 0 to 9999, or a range such as 10..30"
  "meter 5\nenergy 6"                     => "2: the meter holds only 5 energy"
  "move a\nreach 1\ncost 1"               => "3: the meter holds only 0 energy"
  "\nmove a"                              => "2: a needs a windup, a reach or a recovery"
  "move a\nwindup 1\nstun 5"              => "3: stun does nothing unless the move has a reach"
  "move a\nlunge 1\nwindup 0\nreach 1"    => "2: lunge does nothing unless the move has a windup"
  "move a\nlunge 1"                       => "2: lunge does nothing unless the move has a windup"
  "move a\nlunge 1\nwindup 1"             => "none"
  "move a\nlunge 0\nrecovery 1"           => "none"
  "move a\nreach 1\nfloor 101"            => "3: floor takes a number from 0 to 100"
  "move a\nreach 1\ncounts 31"            => "3: counts takes a number from 0 to 30"
  "move a\nreach 1\nfloor 100\ncounts 30" => "none"
  "move a\nwindup 1\nfloor 0"             => "3: floor does nothing unless the move has a reach"
  "move a\nwindup 1\ncounts 1"            => "3: counts does nothing unless the move has a reach"
  "move a\ninterrupt 2 with"              => "2: expected interrupt FIRST..LAST [on hit] with MOVE..."
  "move a\nwindup 3\ninterrupt 1 with a"  => "3: a can be interrupted only from frame 2 to its last, which is 3"
  "move a\nwindup 3\ninterrupt 4 with a"  => "3: a can be interrupted only from frame 2 to its last, which is 3"
  "move a\nwindup 3\ninterrupt 2 on hit with a" => "3: a has no reach, so it never hits"
  "move a\nwindup 3\ninterrupt 2 with b"  => "3: there's no move called b"
}

test "a window that closes too soon is refused for any other mistake first" {
  jab = "move a\nwindup 4\nreach 1\ngain 1\n"
  expect mistake_in("{jab}interrupt 1..3 on hit with a")
    == "5: a can be interrupted only from frame 2 to its last, which is 5"
  expect mistake_in("{jab}interrupt 2..3 on hit with b") == "5: there's no move called b"
  expect mistake_in("{jab}interrupt 2..3 with a") == "none"
}

test "a scale is refused if it's unknown, repeated, under a move or rising" {
  expect mistake_in("\n{each("scale", "scale 100", "scale gain 100")}")
    == "2: expected scale score, scale stun or scale lift"
  expect mistake_in("scale lift 9\nscale stun 9\nscale lift 9") == "3: scale lift is given twice"
  expect mistake_in("move a\nscale stun 9") == "2: scale belongs before the first move"
  expect mistake_in("scale stun {each("0 1", "100 9 80", "100 800")}") == "1: a scale can't rise"
}

test "a scale has 1 to 30 whole percentages" {
  numbers =
    each("", "101", "100 -1", "50%", "9 2.5", "1..2", "99999999999999999999", "7 ".repeat(31))
  expect mistake_in("scale stun {numbers}")
    == "1: scale stun takes 1 to 30 numbers, each from 0 to 100"
  expect parse("scale stun {"7 ".repeat(30)}\nmove a\nreach 1").scales.stun.size == 30
}

test "there can be 255 moves" {
  text = List.filled_by(255, i => "move m{i}\nreach 1\n").join("")
  expect parse(text).find_move("m254") == 254
  expect mistake_in(text + "move more") == "511: there can be at most 255 moves"
}

// The proofs about interruptions begin with a Fighter, so this ties that to the file.
test "a random fighter reads back as it was written, with every window" (seed: u64) {
  generators.for_roomy_fighters(seed, (searched, _) => {
    drawn = Fighter { ..searched, opener: none }  // A file doesn't choose one.
    var fighter = copy drawn
    for edit move in fighter.moves {
      if move.windup == 0 { move.lunge = 0 }
    }

    valid = generators.without_dead_windows(fighter)
    expect parse(file_writer.file_of(valid)) == valid
    if drawn != fighter {
      expect mistake_in(file_writer.file_of(generators.without_dead_windows(drawn)))
        .ends_with(": lunge does nothing unless the move has a windup")
    }

    if fighter != valid {
      expect mistake_in(file_writer.file_of(fighter)).ends_with(" can have hit")
    }
  })
}

// Plays a fighter's first move from many distances and heights. Returns what a player would see
// after each frame: the state, and the score if it hit.
fn effects(fighter: Fighter) -> List<(model.State, Int?)> {
  var seen = List<(model.State, Int?)>()
  for distance in 0..10 {
    for height in 0..10 {
      var state = model.State { distance, height, wall: none, energy: fighter.energy }
      var press: Int? = 0
      while press is not none or state.doing is not none {
        (after, hit) = model.next(fighter, state, press.take())
        score = hit.map(move => model.score(fighter, [move]))
        seen.push((model.State { ..after, doing: none }, score))
        state = after
      }
    }
  }

  seen
}

// A setting that's ignored would hide the loops of the move that the designer meant.
test "any setting that's accepted on a move makes a difference to the plain game" {
  setting = each(Setting.all)
  if setting.scope == :fighter { return }
  parts = [each("", "windup 0", "windup 2"), each("", "reach 5"), each("", "recovery 2")]
  var text = "meter 9\nenergy 4\nmove a\n{parts.join("\n")}\n"

  // These two are accepted with no scale, though it takes one for them to do anything.
  if setting is :floor | :counts { text = "scale score 1 1 1 1\n{text}score 100\n" }
  text.add(setting.name)
  (less, more) = (parse("{text} 2"), parse("{text} 3")) catch _ { return }
  expect effects(less) != effects(more)
}

// Says whether the plain game lets a fighter's first move be interrupted, if it hits at once.
fn can_be_interrupted(fighter: Fighter) -> Bool {
  var state = model.next(fighter, model.starts(fighter)[0], 0).0
  while state.doing is not none {
    if model.may_press(fighter, state, 0) { return true }
    state = model.next(fighter, state, none).0
  }

  false
}

// So would a window that never opens.
test "a window is accepted just if it opens in the plain game" (timing: [u8; 3], has_reach: Bool) {
  (windup, active, recovery) = (Int(timing[0] % 5), Int(timing[1] % 3) + 1, Int(timing[2] % 3))
  strike: Strike? = if has_reach { Strike { active, reach: 1, height: 1 } } else { none }
  var fighter = Fighter { moves: [Move { name: "a", windup, recovery, strike }] }
  for last in 2..=fighter.moves[0].total_frames() {
    for first in 2..=last {
      for needs_hit in [false, true] {
        window = Interruption { frames: Span { first, last }, needs_hit, into: MoveSet.of([0]) }
        fighter.moves[0].interruptions = [window]
        expect (mistake_in(file_writer.file_of(fighter)) == "none") == can_be_interrupted(fighter)
      }
    }
  }
}
