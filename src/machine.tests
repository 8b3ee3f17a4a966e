// Helpers for the tests that run the real main on a simulated machine with files.
import server/scenarios { run_command }
import ./main

pub fn on_machine(scene: fn()) { scenarios.run(main.main, autostart: false, scene) }

// Runs the program to its end, and returns what it printed.
pub fn printed_by(arguments: Str, input: Str = "") -> Text {
  result = run_command(arguments, input: input)
  expect result.exit_code == 0 and result.stderr == ""
  result.stdout
}

// Runs a command that has to be refused, and returns what it said on standard error.
pub fn refusal_of(arguments: Str, exit_code: Int) -> Text {
  result = run_command(arguments, input: "c1\n")
  expect result.exit_code == exit_code and result.stdout == "" and result.stderr != ""
  result.stderr
}
