// Helpers for the tests in this folder, which run the real main on a simulated machine.
import server/scenarios { CommandResult, run_command }
import ../main
import ../shorthand { expand }

// Runs `show notes`, with those two files given in shorthand.
pub fn expect_run(list: Str, edits: Str, expected: CommandResult) {
  scenarios.run(
    main.main,
    autostart: false,
    files: [("show", expand(list)), ("notes", expand(edits))],
    () => { expect run_command("show notes") == expected },
  )
}

pub fn mistake(message: Str) -> CommandResult {
  CommandResult { exit_code: 1, stderr: "cuesheet: {message}\n" }
}
