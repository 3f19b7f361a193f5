// Runs the real main on a simulated machine. This folder has a file of such tests for each subject.
import server/scenarios { CommandResult, run_command }
import ../main

pub const just: [u8] = embed "../../examples/just.ratios"

// Runs the tool on a piece that it reads from standard input.
pub fn run_on(piece: [u8], ratios: [u8] = just) -> CommandResult {
  run_tool("ratios -", files: [("ratios", ratios)], input: piece)
}

pub fn run_tool(arguments: Str, files: [(Str, [u8])], input: [u8] = []) -> CommandResult {
  var outcome = CommandResult {}
  scenarios.run(main.main, autostart: false, files: files, () => {
    outcome = run_command(arguments, input)
  })

  outcome
}

pub fn printed(report: Str) -> CommandResult { CommandResult { stdout: "{report}\n" } }

pub fn refused(exit_code: u8, message: Str) -> CommandResult {
  CommandResult { exit_code, stderr: "pitch-drift: {message}\n" }
}
