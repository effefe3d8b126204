// The sheet, and what else is printed with it.
import server/scenarios { CommandResult, read_file, run_command, start_command, write_file }
import ./harness { revised, show, with_tool }

test "the sheet has every channel in every cue, and where its level came from" with scenarios {
  with_tool(() => {
    stdout = """
      cue 1: Preset
        channel  level  from
              1     50  cue 1 (here)
             12      0  never set

      cue 2
        channel  level  from
              1     50  cue 1
             12    100  cue 2 (here)

      cue 2.5 block: Storm
        channel  level  from
              1      0  cue 2.5 (here)
             12    100  cue 2

      """
    expect run_command("show") == CommandResult { stdout }
  })
}

test "an empty list says so" with scenarios {
  with_tool(() => {
    write_file("empty", "# Nothing yet\n")
    expect run_command("empty") == CommandResult { stdout: "There are no cues.\n" }
  })
}

test "a label can't disturb the sheet or the summary, but is saved as it is" with scenarios {
  odd = each("\t", "\u{202e}")
  with_tool(() => {
    write_file("odd", "cue 3 insert: a{odd}b\n")
    shown = run_command("show odd --out new").stdout
    expect shown.contains("\ncue 3: a\u{fffd}b\n")
    expect shown.contains("\nline 1: cue 3 insert: a\u{fffd}b\n")
    expect read_file("new") == "{show.replace("full", "100").replace("off", "0")}cue 3: a{odd}b\n"
  })
}

test "without --out, the revised list is printed last" with scenarios {
  with_tool(() => {
    expect run_command("show notes").stdout
      == run_command("show notes -o new").stdout + "\n# Revised list\n{revised}"
  })
}

test "a reader that goes away ends the tool with 141" with scenarios {
  with_tool(() => {
    process = start_command("show")
    process.close_output()
    expect process.wait_for_exit(1m) == 141
  })
}
