// The proofs stop at the numbers that go into a report, so these tests read the printed text back.
import ./generators
import ./model
import ./replay { Input }
import ./search { search }
import ./states { max_state_limit }

fn number(word: Str) -> Int { word.replace(",", "").to_int() else panic("not a number") }

fn read_script(fighter: Fighter, line: Str) -> Script {
  words = line.words().list()
  Script {
    distance: number(words[2]),
    wall: if words[3] == "--wall" { number(words[4]) } else { none },
    inputs: words.filter_map(word => Input.parse(fighter, word)),
  }
}

fn read_slack(cell: Str) -> Slack {
  words = cell.replace("(", "").replace(")", "").replace(",", "").words().map(word => "{word}")
  stated = Slack {
    early: words.find("early").map(at => number(words[at - 1])) else 0,
    late: words.find("late").map(at => number(words[at - 1])) else 0,
  }

  expect number(words[0]) == stated.early + stated.late
  stated
}

// Returns each input's frame, move, hit, score and energy, as the plain version plays them.
fn plain_rows(fighter: Fighter, script: Script, hits: [model.Hit]) -> List<Text> {
  var state = model.State { distance: script.distance, wall: script.wall, energy: fighter.energy }
  List.filled_by(script.inputs.size, index => {
    input = script.inputs[index]
    end = script.inputs.get(index + 1)?.frame else hits[hits.size - 1].frame + 1
    for frame in input.frame..end {
      state = model.next(fighter, state, if frame == input.frame { input.move } else { none }).0
    }

    own = hits.first_where(hit => input.frame <= hit.frame < end)
    hit_cell = if own is some(hit) { "{hit.frame}" } else { "-" }
    score = model.score(fighter, hits.filter(hit => hit.frame < end).map(hit => hit.move))
    "{input.frame} {fighter.moves[input.move].name} {hit_cell} {score} {state.energy}"
  })
}

fn check_entry(fighter: Fighter, entry: Str) {
  lines = entry.lines()
  script = read_script(fighter, lines[lines.size - 1])
  hits = model.hits_of(fighter, script) else panic("not a combo")
  rows = lines.map(line => line.words().list()).filter(words => words[0].to_int() is not none)
  expect rows.map(words => words[..5].join(" ")) == plain_rows(fighter, script, hits)

  last = hits[hits.size - 1]
  var lap_start: Int? = none
  if lines[0].starts_with("Combo") {
    score = model.score(fighter, hits.map(hit => hit.move)).with_noun("point")
    expect lines[0].ends_with(
      ": {score} from {hits.size.with_noun("hit")} in {last.frame.with_noun("frame")}"
    )
  } else {
    same_state = lines[lines.size - 2].words().list()
    start = number(same_state[1])
    expect number(same_state[3]) == last.frame
    expect model.play(fighter, script, start).state == last.state

    lap = hits.filter(hit => hit.frame > start).map(hit => hit.move)
    score = model.score(fighter, lap, last.state.count)
    period = (last.frame - start).with_noun("frame")
    expect lines[0].ends_with(": {score.with_noun("point")} every {period}")
    expect lines[2 + script.inputs.count(input => input.frame <= start)]
      == "  and then, every {period}:"
    lap_start = start
  }

  expect rows[0].size == 5
  expect rows[1..].map(words => read_slack(words[5..].join(" ")))
    == slack.measure(fighter, replay.run(fighter, script), lap_start)
}

test "every number in a report is what the plain version gets from the printed inputs" (seed: u64) {
  set_time_limit(120s)
  generators.for_roomy_fighters(seed, (fighter, _) => {
    results = search(fighter, 3, max_state_limit)
    text = of_search(fighter, results, Verdict.of(fighter, results.loops, max_state_limit))
    entries = text.split_text("\n\n").filter(entry => entry.contains("Replay: "))
    expect entries.size == results.loops.listed.size + results.combos.size
    for entry in entries { check_entry(fighter, entry) }
  })
}
