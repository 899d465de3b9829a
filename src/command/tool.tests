// What the tests in this folder share. They all run the real main, on a simulated machine.
import server/scenarios { CommandResult, run_command }
import ../main

pub fn with_tool(scene: fn()) { scenarios.run(main.main, autostart: false, scene) }

// A semicolon in the plan stands for a line break.
pub fn run_plan(arguments: Str, text: Str) -> CommandResult {
  run_command(arguments, input: text.replace(";", "\n"))
}

pub fn refusal(message: Str) -> CommandResult {
  CommandResult { exit_code: 2, stderr: "steelplan: {message}\n" }
}
