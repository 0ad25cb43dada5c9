// The tests in this folder run the real main on a simulated machine. This is how they do so.
import random
import server/scenarios { CommandResult }
import ../fighter { Fighter }
import ../file_writer
import ../generators
import ../main

// Runs a command on a new machine, whose only file is f.moves.
pub fn run_on(text: Str, arguments: Str) -> CommandResult {
  var result = CommandResult {}
  scenarios.run(main.main, autostart: false, files: [("f.moves", text)], () => {
    result = scenarios.run_command(arguments)
  })

  result
}

// Searches a few random fighters for each of a test's seeds, without scales and with them.
pub fn for_distant_searches<E>(seed: u64, check: fn(Fighter, CommandResult) fails E) {
  var rng = random.new(seed), scale_rng = random.new(~seed)
  for _ in 0..20 {
    fighter = generators.distant_fighter(edit rng)
    scaled = generators.with_scales(edit scale_rng, fighter)
    check(fighter, run_on(file_writer.file_of(fighter), "search f.moves"))
    check(scaled, run_on(file_writer.file_of(scaled), "search f.moves"))
  }
}

pub fn refused(message: Str) -> CommandResult {
  CommandResult { exit_code: 2, stderr: "combo-finder: {message}\n" }
}

pub fn dropped(reason: Str) -> CommandResult {
  CommandResult { exit_code: 1, stdout: "Not a combo: {reason}.\n" }
}

pub fn is_called_safe(result: CommandResult) -> Bool {
  result.exit_code == 0 and not result.stdout.contains("wasn't searched")
}
