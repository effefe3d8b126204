// The command line and the exit codes. The other tests of the whole command are in command/.
import server/scenarios { CommandResult, run_command, write_file }
import ./command/harness { mistake, with_tool }

test "a mistake exits with 1, and a file that can't be read with 2" with scenarios {
  with_tool(() => {
    write_file("bad", "\n1 @ 5\n")
    expect run_command("bad") == mistake("bad:2: this level comes before the first cue")

    expect run_command("x")
      == CommandResult { exit_code: 2, stderr: "cuesheet: x: no such file or folder\n" }
    expect run_command("").exit_code == 2
    expect run_command("--help").stdout.contains("usage")
  })
}

test "--force is in the help, and needs --out" with scenarios {
  with_tool(() => {
    expect run_command("--help").stdout.contains("--force")
    expect run_command("show notes --force")
      == CommandResult { exit_code: 2, stderr: "cuesheet: --force needs --out (see --help)\n" }
  })
}
