// Runs the real main on a simulated machine. This folder has a file of such tests for each subject.
import server/scenarios { CommandResult, run_command }
import ../main

const just: [u8] = embed "../../examples/just.ratios"
pub const sinking: [u8] = embed "../../examples/sinking.chords"

// Runs the tool on a piece that it reads from standard input. The table's file is called `ratios`.
pub fn run_on(piece: [u8], ratios: [u8] = just) -> CommandResult {
  run_tool("ratios -", files: [("ratios", ratios)], input: piece)
}

pub fn run_tool(arguments: Str, files: [(Str, [u8])] = [], input: [u8] = []) -> CommandResult {
  var outcome = CommandResult {}
  with_tool(() => {
    for (name, contents) in files { scenarios.write_file(name, contents) }
    outcome = run_command(arguments, input)
  })

  outcome
}

// The machine starts with two files, `just` and `sinking`.
pub fn with_tool(scene: fn()) {
  scenarios.run(main.main, autostart: false, files: [("just", just), ("sinking", sinking)], scene)
}

pub fn printed(report: Str) -> CommandResult { CommandResult { stdout: "{report}\n" } }

pub fn refused(exit_code: u8, message: Str) -> CommandResult {
  CommandResult { exit_code, stderr: "pitch-drift: {message}\n" }
}
