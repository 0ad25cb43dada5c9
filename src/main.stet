// The command line, the designer's file and the output. The other modules use no ports.
import cli
import io
import system
import ./fighter { Fighter, Length }
import ./move_file
import ./replay { Input, Script }
import ./report
import ./search { Verdict, search }
import ./states { StateLimit, max_state_limit }

// Finds a fighter's endless loops and strongest inescapable combos.
type Command =
  | search(file: cli.File, SearchOptions)  // list the endless loops and the best finite combos
  | replay(file: cli.File, inputs: Inputs, ReplayOptions)  // play inputs such as jab@1 swing@9

type Inputs = List<Text> where it.size > 0

type Count = Int where it >= 1

data SearchOptions {
  top: Count = 3,                            // how many loops and how many combos to list
  opener: Text?,                             // open with just this move, which any move may follow
  max_states: StateLimit = max_state_limit,  // give up beyond this many states, to save memory
}

data ReplayOptions {
  distance: Length?,  // how far apart to start (default: the file's least)
  wall: Length?,      // how far behind the defender the wall is (default: the file's least)
}

Command is cli.Cli
SearchOptions is cli.Cli { opener as "--opener MOVE" }
ReplayOptions is cli.Cli

// What to print, and the exit code.
type Answer { code: u8, text: Text }

// A message for standard error, and the exit code.
type Failure { code: u8, message: Text }

fn bad_input(message: Str) -> Failure { Failure { code: 2, message } }

fn load(file: cli.File) -> Fighter {
  text = io.read_text(file.path()) catch e { fail bad_input(e.unquoted().text()) }
  move_file.parse(text) catch e { fail bad_input("{file.text()}:{e.line}: {e.message}") }
}

fn search_command(file: cli.File, options: SearchOptions) -> Answer {
  var fighter = load(file)
  if options.opener is some(name) {
    opener = fighter.find_move(name) else fail bad_input("{name} isn't one of the file's moves")
    fighter.opener = opener
  }

  results = search(fighter, options.top, options.max_states) catch e {
    fail Failure {
      code: 3,
      message: "gave up, as there are more than {e.limit.with_noun("state")}",
    }
  }

  // Every state comes after an opening hit, so with none, "no endless loops" would say nothing.
  if results.census.states == 0 {
    if options.opener is some(name) { fail bad_input("{name} doesn't hit from any of the starts") }
    fail bad_input(
      "{file.text()}: no move hits from any of the starts, so there's nothing to search"
    )
  }

  verdict = Verdict.of(fighter, results.loops, options.max_states)
  Answer { code: exit_code(verdict), text: report.of_search(fighter, results, verdict) }
}

table exit_code(verdict: Verdict) -> u8 {
  :no_loop                         => 0
  :loop_listed or :loop_without(_) => 1
  :too_many_states_without(_)      => 3
}

fn replay_command(fighter: Fighter, words: [Text], options: ReplayOptions) -> Answer {
  inputs = words.map(word => {
    Input.parse(fighter, word)
      else fail bad_input("{word} isn't one of the file's moves, an @ and a frame")
  })

  distance = options.distance else fighter.distances.first
  script = Script { distance, wall: options.wall else fighter.walls?.first, inputs }
  played = replay.run(fighter, script) catch drop {
    reason = report.of_drop(fighter, drop)
    if drop is :out_of_order { fail bad_input(reason) }
    return Answer { code: 1, text: "Not a combo: {reason}.\n" }
  }

  Answer { code: 0, text: report.of_replay(fighter, played) }
}

fn run(command: Command) -> u8 {
  answer = match command {
    :search(file, options) => search_command(file, options)
    :replay(file, inputs, options) => replay_command(load(file), inputs, options)
  }

  io.with_stdout(add => add(answer.text)) catch e {
    fail Failure { code: 3, message: "the output is incomplete: {e}" }
  }

  answer.code
}

pub fn main() -> u8 {
  command = cli.read<Command>("combo-finder") catch e { return cli.report(e) }
  run(command) catch e {
    io.report(e.code, "combo-finder: {system.unquoted_line(e.message)}")
  }
}
