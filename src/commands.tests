// Helpers that run the real main on a simulated machine.
import server/scenarios { CommandResult, run_command }
import ./main

pub fn run_with(files: [(Str, [u8])], arguments: Str) -> CommandResult {
  var outcome = CommandResult {}
  scenarios.run(main.main, autostart: false, files: files, () => outcome = run_command(arguments))
  outcome
}

pub fn printed(lines: [Str]) -> CommandResult { CommandResult { stdout: lines.join("\n") + "\n" } }
