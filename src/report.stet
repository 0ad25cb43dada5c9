// The text that the commands print.
import unicode
import ./fighter { Fighter }
import ./findings { Finding }
import ./packed { pack }
import ./replay { Drop, Play, Replay, Script, is_played }
import ./search { Results, Verdict }
import ./slack { Slack }

pub fn of_search(fighter: Fighter, results: Results, verdict: Verdict) -> Text {
  Results { census, loops, combos } = results
  var text = "Stepped {census.frames.with_noun("frame")} from {census.starts.with_noun("start")}"
  text.add(", and kept {census.states.with_noun("state")}.\n")
  text.add(of_verdict(fighter, verdict))

  for index, each_loop in loops.listed {
    names = each_loop.moves.map(move => fighter.moves[move].name).join(" + ")
    finding = Finding.of_loop(fighter, each_loop)
    text.add("\nEndless loop {index + 1}, of {names}: {describe(fighter, finding)}")
  }

  if loops.has_more {
    text.add("\nOther sets of moves loop too. Raise --top to see them.\n")
  }

  if combos.is_empty() { text.add("\nNo finite combo scores anything.\n") }
  for index, combo in combos {
    text.add("\nCombo {index + 1}: {describe(fighter, Finding.of_combo(fighter, combo))}")
  }

  text
}

fn of_verdict(fighter: Fighter, verdict: Verdict) -> Text {
  match verdict {
    :loop_listed => ""
    :no_loop => "\nThere are no endless loops.\n{lunge_warning(fighter)}"
    :loop_without(opener) =>
      "\nNo endless loop opens with {fighter.moves[opener].name}, but another opener leads to one. "
        + "Search without --opener to see it.\n"
    :too_many_states_without(opener) =>
      "\nNo endless loop opens with {fighter.moves[opener].name}, but the other openers have too "
        + "many states to search.\n"
  }
}

fn lunge_warning(fighter: Fighter) -> Text {
  if not fighter.can_lunge_past_starts() { return "" }
  "A lunge can bring the attacker nearer than {fighter.distances.first} before the first hit. "
    + "That wasn't searched: begin distance at 0 to cover it.\n"
}

fn describe(fighter: Fighter, finding: Finding) -> Text {
  proved require is_played(fighter, finding.replay.frames)

  replay = finding.replay
  plays = replay.plays()
  var rows = plays.map(play => cells(fighter, play))
  for index, each_slack in slack.measure(fighter, replay, finding.lap_start) {
    rows[index + 1].push(slack_cell(each_slack))
  }

  var lines = table_lines(headings + ["slack"], rows)
  var text = summary(replay, plays)
  if finding.lap_start is some(lap_start) {
    lead_in = plays.count(play => play.input.frame <= lap_start)
    period = (replay.last_frame() - lap_start).with_noun("frame")
    text = "{(replay.score - plays[lead_in - 1].score).with_noun("point")} every {period}"
    lines.insert(lead_in + 1, "and then, every {period}:")
    lines.push(same_state(replay, lap_start))
  }

  lines.push("Replay: {replay_arguments(fighter, finding.script)}")
  for line in lines { text.add("\n  {line}") }
  text + "\n"
}

fn slack_cell(slack: Slack) -> Text {
  if slack.early + slack.late == 0 { return "0 (frame-perfect)" }
  var sides = List<Text>()
  if slack.early > 0 { sides.push("{slack.early} early") }
  if slack.late > 0 { sides.push("{slack.late} late") }
  "{slack.early + slack.late} ({sides.join(", ")})"
}

fn replay_arguments(fighter: Fighter, script: Script) -> Text {
  var text = "--distance {script.distance}"
  if script.wall is some(wall) { text.add(" --wall {wall}") }
  for input in script.inputs { text.add(" {input.format(fighter)}") }
  text
}

pub fn of_replay(fighter: Fighter, replay: Replay) -> Text {
  plays = replay.plays()
  rows = plays.map(play => cells(fighter, play))
  var text = "{summary(replay, plays)}, and the defender never gets to act.\n"
  for line in table_lines(headings, rows) { text.add("  {line}\n") }
  if replay.lap_start() is some(lap_start) {
    text.add("  Endless. {same_state(replay, lap_start)}\n")
  }

  text
}

pub fn of_drop(fighter: Fighter, drop: Drop) -> Text {
  match drop {
    :out_of_order => "the first input has to be on frame 1, and each after it on a later frame"
    :refused(input, :busy) => "{input.format(fighter)} can't interrupt the move before it"
    :refused(input, :too_little_energy) => "there's too little energy for {input.format(fighter)}"
    :too_soon(input) => "{input.format(fighter)} comes before the first hit"
    :missed(input) => "{input.format(fighter)} doesn't hit"
    :escaped(frame) => "the defender can act on frame {frame}"
  }
}

fn summary(replay: Replay, plays: [Play]) -> Text {
  hits = plays.count(play => play.hit_frame is not none)
  "{replay.score.with_noun("point")} from {hits.with_noun("hit")} in {replay.last_frame().with_noun("frame")}"
}

fn same_state(replay: Replay, lap_start: Int) -> Text {
  "Frames {lap_start} and {replay.last_frame()} both end in state {pack(replay.frames[lap_start].fight).hex()}."
}

const headings: List<Text> = ["frame", "input", "hits on", "score", "energy"]

fn cells(fighter: Fighter, play: Play) -> List<Text> {
  [
    "{play.input.frame}",
    fighter.moves[play.input.move].name,
    if play.hit_frame is some(frame) { "{frame}" } else { "-" },
    "{play.score}",
    "{play.energy}",
  ]
}

fn table_lines(first_row: List<Text>, rows: List<List<Text>>) -> List<Text> {
  text = unicode.format_table([first_row] + rows, [:right, :left, :right, :right, :right])
  text.lines().map(line => "{line}")
}
