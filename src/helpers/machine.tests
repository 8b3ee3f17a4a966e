// Helpers for the tests that run the real main on a simulated machine with files.
import io
import server/scenarios { HostProcess, main_host, run_command, start_command, wait }
import ../main

// What the program prints after the result of a game that isn't saved.
pub const offer = "This game isn't saved. Type save FILE to keep it, or quit.\n"

pub fn on_machine(scene: fn()) { scenarios.run(main.main, autostart: false, scene) }

// Runs the program to its end, and returns what it printed.
pub fn printed_by(arguments: Str, input: Str = "") -> Text {
  result = run_command(arguments, input: input)
  expect result.exit_code == 0 and result.stderr == ""
  result.stdout
}

// Runs a command that has to be refused, and returns what it said on standard error.
pub fn refusal_of(arguments: Str, exit_code: Int) -> Text {
  result = run_command(arguments, input: "c1\n")
  expect result.exit_code == exit_code and result.stdout == "" and result.stderr != ""
  result.stderr
}

// Starts the program, and leaves it waiting for its first line.
pub fn start_sitting(arguments: Str) -> HostProcess {
  sitting = start_command(arguments)
  wait(1s)
  sitting
}

// Types a line, and returns what's printed before the program waits for the next, or ends.
pub fn reply_to(sitting: HostProcess, line: Str) -> Text {
  seen = sitting.stdout().size
  sitting.type_text("{line}\n")
  wait(1s)
  expect sitting.stderr() == ""
  sitting.stdout()[seen..]
}

pub fn make_folder(name: Path) { main_host().run_function(() => io.make_folders(name)) }

pub fn rename(from: Path, to: Path) { main_host().run_function(() => io.rename(from, to)) }
