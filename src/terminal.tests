// Runs the real program on a simulated machine, for the tests that play it.
import server/scenarios { CommandResult, run_command }
import ./main

pub fn run(args: Str, input: Str) -> CommandResult {
  var result = CommandResult {}
  scenarios.run(main.main, autostart: false, () => { result = run_command(args, input: input) })
  result
}

// All that a game prints, byte for byte. It has to end without an error.
pub fn printed(args: Str, input: Str) -> Text {
  result = run(args, input)
  expect result.exit_code == 0 and result.stderr == ""
  result.stdout
}

// Plays the lines, with no line feed after the last, and returns what was printed, with its
// wrapping undone.
pub fn transcript(lines: [Str], seed: Int = 1, options: Str = "") -> Text {
  printed("--seed {seed}{options}", lines.join("\n")).words().list().join(" ")
}

pub fn season_transcript(lines: [Str], seed: Int = 1) -> Text {
  transcript(lines, seed, " --season")
}
