// These tests run the real main on a simulated machine.
import server/scenarios { CommandResult, run_command, start_command, write_file }

const show = """
  cue 1: Preset
    1 @ 50
  cue 2
    12 @ full
  cue 2.5 block: Storm
    1 @ off

  """

fn with_tool(scene: fn()) {
  scenarios.run(main, autostart: false, files: [("show", show)], scene)
}

test "the sheet has every channel in every cue, and where its level came from" with scenarios {
  with_tool(() => {
    stdout = """
      cue 1: Preset
        channel  level  from
              1     50  cue 1 (here)
             12      0  never set

      cue 2
        channel  level  from
              1     50  cue 1
             12    100  cue 2 (here)

      cue 2.5 block: Storm
        channel  level  from
              1      0  cue 2.5 (here)
             12    100  cue 2

      """
    expect run_command("show") == CommandResult { stdout }
  })
}

test "an empty list says so" with scenarios {
  with_tool(() => {
    write_file("empty", "# Nothing yet\n")
    expect run_command("empty") == CommandResult { stdout: "There are no cues.\n" }
  })
}

test "a mistake exits with 1, and a file that can't be read with 2" with scenarios {
  with_tool(() => {
    write_file("bad", "\n1 @ 5\n")
    expect run_command("bad") == CommandResult {
      exit_code: 1,
      stderr: "cuesheet: bad:2: this level comes before the first cue\n",
    }

    expect run_command("x")
      == CommandResult { exit_code: 2, stderr: "cuesheet: x: no such file or folder\n" }
    expect run_command("").exit_code == 2
    expect run_command("--help").stdout.contains("usage")
  })
}

test "a reader that goes away ends the tool with 141" with scenarios {
  with_tool(() => {
    process = start_command("show")
    process.close_output()
    expect process.wait_for_exit(1m) == 141
  })
}
