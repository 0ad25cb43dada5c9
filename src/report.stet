// The text that the commands print.
import unicode
import ./fighter { Fighter }
import ./packed { pack }
import ./replay { Drop, Play, Replay }

pub fn of_replay(fighter: Fighter, replay: Replay) -> Text {
  plays = replay.plays(fighter)
  rows = plays.map(play => cells(fighter, play))
  var text = "{summary(replay, plays)}, and the defender never gets to act.\n"
  for line in table_lines(headings, rows) { text.add("  {line}\n") }
  if replay.lap_start() is some(lap_start) {
    text.add("  Endless: {same_state(replay, lap_start)}\n")
  }

  text
}

pub fn of_drop(fighter: Fighter, drop: Drop) -> Text {
  match drop {
    :out_of_order => "the first input has to be on frame 1, and each after it on a later frame"
    :refused(input, :busy) => "{input.format(fighter)} can't interrupt the move before it"
    :refused(input, :too_little_energy) => "there's too little energy for {input.format(fighter)}"
    :missed(input) => "{input.format(fighter)} doesn't hit"
    :escaped(frame) => "the defender can act on frame {frame}"
  }
}

fn summary(replay: Replay, plays: [Play]) -> Text {
  hits = plays.count(play => play.hit_frame is not none)
  "{replay.score.with_noun("point")} from {hits.with_noun("hit")} in {replay.last_frame().with_noun("frame")}"
}

fn same_state(replay: Replay, lap_start: Int) -> Text {
  "frames {lap_start} and {replay.last_frame()} both end in state {pack(replay.frames[lap_start].fight).hex()}."
}

const headings: List<Text> = ["frame", "input", "hits on", "score", "energy"]

fn cells(fighter: Fighter, play: Play) -> List<Text> {
  [
    "{play.input.frame}",
    fighter.moves[play.input.move].name,
    if play.hit_frame is some(frame) { "{frame}" } else { "-" },
    "{play.score}",
    "{play.energy}",
  ]
}

fn table_lines(first_row: List<Text>, rows: List<List<Text>>) -> List<Text> {
  text = unicode.format_table([first_row] + rows, [:right, :left, :right, :right, :right])
  text.lines().map(line => "{line}")
}
