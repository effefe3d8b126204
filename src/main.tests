// These tests run the real main on a simulated machine.
import file_details
import io
import sim
import server/scenarios {
  CommandResult, check_all_or_nothing, check_concurrent, main_host, read_file, run_command,
  start_command, write_file,
}

const show = """
  cue 1: Preset
    1 @ 50
  cue 2
    12 @ full
  cue 2.5 block: Storm
    1 @ off

  """

const notes = "cue 1 set 1 @ 70 cue-only\n"

const revised =
  "cue 1: Preset\n  1 @ 70\ncue 2\n  1 @ 50\n  12 @ 100\ncue 2.5 block: Storm\n  1 @ 0\n"

const input_refusal = CommandResult {
  exit_code: 2,
  stderr: "cuesheet: --out would overwrite an input, so name another file\n",
}

fn with_tool(scene: fn()) {
  scenarios.run(
    main,
    autostart: false,
    files: [("show", show), ("notes", notes), ("old", "cue 9\n")],
    scene,
  )
}

fn refusal(out: Str) -> CommandResult {
  CommandResult {
    exit_code: 2,
    stderr: "cuesheet: {out} is there already, and --force would replace it\n",
  }
}

test "the sheet has every channel in every cue, and where its level came from" with scenarios {
  with_tool(() => {
    stdout = """
      cue 1: Preset
        channel  level  from
              1     50  cue 1 (here)
             12      0  never set

      cue 2
        channel  level  from
              1     50  cue 1
             12    100  cue 2 (here)

      cue 2.5 block: Storm
        channel  level  from
              1      0  cue 2.5 (here)
             12    100  cue 2

      """
    expect run_command("show") == CommandResult { stdout }
  })
}

test "an empty list says so" with scenarios {
  with_tool(() => {
    write_file("empty", "# Nothing yet\n")
    expect run_command("empty") == CommandResult { stdout: "There are no cues.\n" }
  })
}

test "a mistake exits with 1, and a file that can't be read with 2" with scenarios {
  with_tool(() => {
    write_file("bad", "\n1 @ 5\n")
    expect run_command("bad") == CommandResult {
      exit_code: 1,
      stderr: "cuesheet: bad:2: this level comes before the first cue\n",
    }

    expect run_command("x")
      == CommandResult { exit_code: 2, stderr: "cuesheet: x: no such file or folder\n" }
    expect run_command("").exit_code == 2
    expect run_command("--help").stdout.contains("usage")
  })
}

test "a reader that goes away ends the tool with 141" with scenarios {
  with_tool(() => {
    process = start_command("show")
    process.close_output()
    expect process.wait_for_exit(1m) == 141
  })
}

test "the revised list is saved even if the reader goes away" with scenarios {
  with_tool(() => {
    process = start_command("show notes --out new")
    process.close_output()
    expect process.wait_for_exit(1m) == 141
    expect read_file("new") == revised
  })
}

test "a label can't disturb the sheet or the summary, but is saved as it is" with scenarios {
  odd = each("\t", "\u{202e}")
  with_tool(() => {
    write_file("odd", "cue 3 insert: a{odd}b\n")
    shown = run_command("show odd --out new").stdout
    expect shown.contains("\ncue 3: a\u{fffd}b\n")
    expect shown.contains("\nline 1: cue 3 insert: a\u{fffd}b\n")
    expect read_file("new") == "{show.replace("full", "100").replace("off", "0")}cue 3: a{odd}b\n"
  })
}

test "the revised list is saved, and gives the sheet that was shown" with scenarios {
  with_tool(() => {
    shown = run_command("show notes --out new")
    expect read_file("new") == revised
    changes = """
      # 1 edit applied
      line 1: cue 1 set 1 @ 70 cue-only
        added 1 @ 50 to cue 2, to restore its look

      # What changed
      cue 1: channel 1 was 50, now 70
      2 cues look the same as before.

      """
    expect shown == CommandResult { stdout: "{run_command("new").stdout}\n{changes}" }
    expect read_file("show") == show
  })
}

test "without --out, the revised list is printed last" with scenarios {
  with_tool(() => {
    expect run_command("show notes").stdout
      == run_command("show notes -o new").stdout + "\n# Revised list\n{revised}"
  })
}

table BadEdit | line: Str          | message: Str {
  missing_cue | "cue 7 delete"     | "there is no cue 7"
  missing_end | "cue 1-3 delete"   | "there is no cue 3"
  second_cue  | "cue 2.50 insert"  | "there is already a cue 2.5"
  inherited   | "cue 2.5 clear 12" | "cue 2.5 has no level of its own for channel 12"
  unreadable  | "cue 2 clear x"    | "expected a channel number from 1 up, but found 'x'"
}

test "one bad edit means that nothing is written" with scenarios {
  bad = each(BadEdit.all)
  force = each("", " --force")
  with_tool(() => {
    write_file("bad", "{notes}{bad.line}\n")
    expect run_command("show bad --out old{force}")
      == CommandResult { exit_code: 1, stderr: "cuesheet: bad:2: {bad.message}\n" }
    expect read_file("old") == "cue 9\n"
  })
}

test "a mistake in the cue list means that nothing is written" with scenarios {
  inputs = each("bad", "bad notes")
  force = each("", " --force")
  with_tool(() => {
    write_file("bad", "{show}cue 2\n")
    expect run_command("{inputs} --out old{force}") == CommandResult {
      exit_code: 1,
      stderr: "cuesheet: bad:7: cue numbers have to rise, but 2 follows 2.5\n",
    }

    expect read_file("old") == "cue 9\n"
  })
}

test "a line separator can't hide a block in a comment, or an edit in a label" with scenarios {
  message = "the line has a Unicode line or paragraph separator, so retype that line break"
  with_tool(() => {
    write_file("pasted", "cue 1\n  1 @ 50\n# Act two\u{2028}cue 2 block\ncue 3\n")
    expect run_command("pasted notes --out old")
      == CommandResult { exit_code: 1, stderr: "cuesheet: pasted:3: {message}\n" }

    write_file("pasted", "cue 3 insert: Bows\u{2029}cue 3 set 1 @ full\n")
    expect run_command("show pasted --out old")
      == CommandResult { exit_code: 1, stderr: "cuesheet: pasted:1: {message}\n" }
    expect read_file("old") == "cue 9\n"
  })
}

test "with --out and no edits, the list is saved in its tidy form" with scenarios {
  with_tool(() => {
    write_file("untidy", "# Act one\ncue 01.50:  Dawn\n10@full\n9 @ off # key\n")
    expect run_command("untidy --out new") == CommandResult { stdout: run_command("untidy").stdout }
    expect read_file("new") == "cue 1.5: Dawn\n  9 @ 0\n  10 @ 100\n"
  })
}

test "an input is never overwritten" with scenarios {
  out = each("show", "./show", "notes")
  force = each("", " --force")
  with_tool(() => {
    expect run_command("show notes{force} --out {out}") == input_refusal
    expect read_file("show") == show
    expect read_file("notes") == notes
  })
}

test "my comment survives --force with another spelling of my cue list" with scenarios {
  cues = "# my notes\ncue 1\n  1 @ 50\n"
  with_tool(() => {
    write_file("show.cues", cues)
    write_file("notes.edits", "cue 1 set 1 @ 70\n")
    expect run_command("show.cues notes.edits --out ./show.cues --force") == input_refusal
    expect read_file("show.cues") == cues
    expect run_command("show.cues")
      == CommandResult { stdout: "cue 1\n  channel  level  from\n        1     50  cue 1 (here)\n" }
  })
}

test "my notes survive being named by --out, until I give --force" with scenarios {
  cues = "cue 1: Preset\n  1 @ 50\ncue 2\ncue 3 block: Act two\n"
  edits = "cue 1 set 1 @ 30\n"
  with_tool(() => {
    write_file("show.cues", cues)
    write_file("notes.edits", edits)
    expect run_command("show.cues --out notes.edits") == refusal("notes.edits")
    expect read_file("notes.edits") == edits

    edited = "cue 1: Preset\n  1 @ 30\ncue 2\ncue 3 block: Act two\n  1 @ 50\n"
    expect run_command("show.cues notes.edits --out new.cues").exit_code == 0
    expect read_file("new.cues") == edited
    expect run_command("show.cues -o new.cues") == refusal("new.cues")
    expect read_file("new.cues") == edited

    expect run_command("show.cues --out new.cues --force") == run_command("show.cues")
    expect read_file("new.cues") == cues
  })
}

table Out       | path: Str   | file: Str {
  cue_list      | "show"      | "show"
  edits         | "notes"     | "notes"
  old_list      | "old"       | "old"
  respelled     | "./old"     | "old"
  empty         | "empty"     | "empty"
  free_name     | "new"       | "new"
  link_to_edits | "to_notes"  | "notes"
  link          | "to_old"    | "old"
  link_to_link  | "to_to_old" | "old"
  link_to_free  | "to_new"    | "new"
}

data Run { out: Out, has_edits: Bool, force: Bool }

test "in any series of runs, a file only changes if it's named with --force" (runs: List<Run>)
    with scenarios {
  with_tool(() => {
    write_file("empty", "")
    main_host().run_function(() => {
      file_details.make_symlink("notes", "to_notes")
      file_details.make_symlink("old", "to_old")
      file_details.make_symlink("to_old", "to_to_old")
      file_details.make_symlink("new", "to_new")
    })

    tidy = show.replace("full", "100").replace("off", "0")
    var files: Map<Text, Text> =
      Map.of_pairs([("show", show), ("notes", notes), ("old", "cue 9\n"), ("empty", "")])

    for Run { out, has_edits, force } in runs {
      inputs = if has_edits { "show notes" } else { "show" }
      result = run_command("{inputs} --out {out.path}{if force { " --force" } else { "" }}")
      if inputs.words().has(out.file) {
        expect result == input_refusal
      } else if has_edits and files["notes"] != notes {
        expect result.exit_code == 1 and result.stdout == ""  // An earlier run replaced the edits.
      } else if files.has(out.file) and not force {
        expect result == refusal(out.path)
      } else {
        expect result.exit_code == 0
        files[out.file] = if has_edits { revised } else { tidy }
      }

      for other in Out.all { expect read_file(other.file) == files.get(other.file) }
    }
  })
}

test "with --force, the list is saved whether or not the file is there" with scenarios {
  out = each("old", "new")
  with_tool(() => {
    expect run_command("--force show notes --out {out}") == run_command("show notes --out other")
    expect read_file(out) == revised
  })
}

test "--force is in the help, and needs --out" with scenarios {
  with_tool(() => {
    expect run_command("--help").stdout.contains("--force")
    expect run_command("show notes --force")
      == CommandResult { exit_code: 2, stderr: "cuesheet: --force needs --out (see --help)\n" }
  })
}

test "whatever fails, the saved list is the old one or the new one" with scenarios {
  with_tool(() => check_all_or_nothing("show notes --out old --force", reads: ["old"]))
}

test "whatever fails, a new list is saved whole or not at all" with scenarios {
  out = each("new", "to_new")
  with_tool(() => {
    make_links_to_new()
    check_all_or_nothing("show notes --out {out}", reads: ["new"])
  })
}

test "two runs at once act as if one ran after the other" with scenarios {
  other = each("show --out old --force", "old")
  with_tool(() => check_concurrent("show notes --out old --force", other))
}

// Once the links have been made, each of these leads to `new`, which isn't there yet.
const new_names: List<Text> = ["new", "to_new", "to_to_new", "folder/up_to_new", "here/to_new"]

fn make_links_to_new() {
  main_host().run_function(() => {
    io.make_folders("folder")
    file_details.make_symlink("new", "to_new")
    file_details.make_symlink("to_new", "to_to_new")
    file_details.make_symlink("../new", "folder/up_to_new")
    file_details.make_symlink(".", "here")
  })
}

test "of two runs at once that save to one new file, only one does" with scenarios {
  set_time_limit(120s)
  (first, second) = (each(new_names), each(new_names))
  with_tool(() => {
    make_links_to_new()
    check_concurrent("show notes --out {first}", "show --out {second}")
  })
}

test "a run with --force gives way while another is saving to a new name" with scenarios {
  set_time_limit(120s)
  (first, second) = (each(new_names), each("new", "to_new"))
  with_tool(() => {
    make_links_to_new()
    check_concurrent("show notes --out {first}", "show --out {second} --force", busy: ["busy"])
  })
}

test "a file that another program makes during the run is kept" with scenarios {
  last_operation = 40
  operation = each(1..=last_operation)
  out = each(new_names)
  with_tool(() => {
    make_links_to_new()
    (result, was_free) = sim.pause_at_file_operation(
      operation,
      1m,
      () => run_command("show notes --out {out}"),
      _ => {
        is_free = read_file("new") is none
        if is_free { write_file("new", "mine") }
        is_free
      },
    )

    if operation == last_operation { expect was_free is none }  // So none was left out.

    if was_free == true {
      expect result == refusal(out)
      expect read_file("new") == "mine"
    } else {
      expect result.exit_code == 0
      expect read_file("new") == revised
    }
  })
}

// The ways in which `out` can come to lead to an input.
table Detour    | out: Str {
  link          | "new"
  hard_link     | "new"
  linked_folder | "folder/input"
  link_to_copy  | "new"  // An editor has saved the input again, as a new file with the same name.
  link_to_moved | "new"
  moved         | "new"
}

// Returns where the input is afterward.
fn make_detour(detour: Detour) -> Text {
  main_host().run_function(() => match detour {
    :link => file_details.make_symlink("input", "new")
    :hard_link => file_details.make_hard_link("input", "new")
    :linked_folder => {
      io.rename("folder", "old_folder")
      file_details.make_symlink(".", "folder")
    }
    :link_to_copy => {
      io.save("input", io.read("input"))
      file_details.make_symlink("input", "new")
    }
    :link_to_moved => {
      io.rename("input", "moved")
      file_details.make_symlink("moved", "new")
    }
    :moved => io.rename("input", "new")
  })

  match detour {
    :link_to_moved => "moved"
    :moved => "new"
    else => "input"
  }
}

table Input | operands: Str | last_file: Str | text: Str {
  only_list | "input"       | "input"        | show
  cue_list  | "input notes" | "notes"        | show
  edits     | "show input"  | "input"        | notes
}

// Whether this file operation comes before the edits have been applied. A mistake in the last file
// ends a run just there.
fn is_before_saving(operation: Int, command: Str, last_file: Str) -> Bool {
  text = read_file(last_file) else panic("it's an input")
  write_file(last_file, "{text}cue 1 clear 7\n")
  (result, paused) = sim.pause_at_file_operation(operation, 1m, () => run_command(command), _ => 0)
  expect result.exit_code == 1
  write_file(last_file, text)
  paused is not none
}

test "an input is kept, however and whenever --out comes to lead to it" with scenarios {
  set_time_limit(120s)
  last_operation = 40
  operation = each(1..=last_operation)
  (detour, input, force) = (each(Detour.all), each(Input.all), each("", " --force"))
  with_tool(() => {
    write_file("input", input.text)
    main_host().run_function(() => io.make_folders("folder"))
    command = "{input.operands} --out {detour.out}{force}"
    is_early = is_before_saving(operation, command, input.last_file)
    (result, change) = sim.pause_at_file_operation(
      operation,
      1m,
      () => run_command(command),
      _ => if read_file(detour.out) is none { some(make_detour(detour)) } else { none },
    )

    if operation == last_operation { expect change is none }  // So none was left out.

    some(some(place)) = change else {
      expect result.exit_code == 0 and read_file("input") == input.text
      return
    }

    // No check can see a file that's moved to the name in the last instant.
    if not is_early and detour is :moved and force != "" and result.exit_code == 0 { return }

    expect read_file(place) == input.text
    if not is_early { return }

    // If the input was moved before it was read, it's missing.
    missing = CommandResult { exit_code: 2, stderr: "cuesheet: input: no such file or folder\n" }
    expect result == input_refusal or (place != "input" and result == missing)
  })
}
