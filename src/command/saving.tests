// What --out saves, and which files it refuses to replace.
import file_details
import server/scenarios {
  CommandResult, main_host, read_file, run_command, start_command, write_file,
}
import ./harness { notes, refused_as_existing, refused_as_input, revised, show, with_tool }

test "the revised list is saved, and gives the sheet that was shown" with scenarios {
  with_tool(() => {
    shown = run_command("show notes --out new")
    expect read_file("new") == revised
    changes = """
      # 1 edit applied
      line 1: cue 1 set 1 @ 70 cue-only
        added 1 @ 50 to cue 2, to restore its look

      # What changed
      cue 1: channel 1 was 50, now 70
      2 cues look the same as before.

      """
    expect shown == CommandResult { stdout: "{run_command("new").stdout}\n{changes}" }
    expect read_file("show") == show
  })
}

test "with --out and no edits, the list is saved in its tidy form" with scenarios {
  with_tool(() => {
    write_file("untidy", "# Act one\ncue 01.50:  Dawn\n10@full\n9 @ off # key\n")
    expect run_command("untidy --out new") == CommandResult { stdout: run_command("untidy").stdout }
    expect read_file("new") == "cue 1.5: Dawn\n  9 @ 0\n  10 @ 100\n"
  })
}

test "the revised list is saved even if the reader goes away" with scenarios {
  with_tool(() => {
    process = start_command("show notes --out new")
    process.close_output()
    expect process.wait_for_exit(1m) == 141
    expect read_file("new") == revised
  })
}

test "an input is never overwritten" with scenarios {
  out = each("show", "./show", "notes")
  force = each("", " --force")
  with_tool(() => {
    expect run_command("show notes{force} --out {out}") == refused_as_input
    expect read_file("show") == show
    expect read_file("notes") == notes
  })
}

test "an --out that names an input is reported before a mistake in the edits" with scenarios {
  with_tool(() => {
    write_file("bad", "cue 9 block\n")
    expect run_command("show bad --out show") == refused_as_input
  })
}

test "my comment survives --force with another spelling of my cue list" with scenarios {
  cues = "# my notes\ncue 1\n  1 @ 50\n"
  with_tool(() => {
    write_file("show.cues", cues)
    write_file("notes.edits", "cue 1 set 1 @ 70\n")
    expect run_command("show.cues notes.edits --out ./show.cues --force") == refused_as_input
    expect read_file("show.cues") == cues
    expect run_command("show.cues")
      == CommandResult { stdout: "cue 1\n  channel  level  from\n        1     50  cue 1 (here)\n" }
  })
}

test "my notes survive being named by --out, until I give --force" with scenarios {
  cues = "cue 1: Preset\n  1 @ 50\ncue 2\ncue 3 block: Act two\n"
  edits = "cue 1 set 1 @ 30\n"
  with_tool(() => {
    write_file("show.cues", cues)
    write_file("notes.edits", edits)
    expect run_command("show.cues --out notes.edits") == refused_as_existing("notes.edits")
    expect read_file("notes.edits") == edits

    edited = "cue 1: Preset\n  1 @ 30\ncue 2\ncue 3 block: Act two\n  1 @ 50\n"
    expect run_command("show.cues notes.edits --out new.cues").exit_code == 0
    expect read_file("new.cues") == edited
    expect run_command("show.cues -o new.cues") == refused_as_existing("new.cues")
    expect read_file("new.cues") == edited

    expect run_command("show.cues --out new.cues --force") == run_command("show.cues")
    expect read_file("new.cues") == cues
  })
}

table Out       | path: Str   | file: Str {
  cue_list      | "show"      | "show"
  edits         | "notes"     | "notes"
  old_list      | "old"       | "old"
  respelled     | "./old"     | "old"
  empty         | "empty"     | "empty"
  free_name     | "new"       | "new"
  link_to_edits | "to_notes"  | "notes"
  link          | "to_old"    | "old"
  link_to_link  | "to_to_old" | "old"
  link_to_free  | "to_new"    | "new"
}

data Run { out: Out, has_edits: Bool, force: Bool }

test "in any series of runs, a file only changes if it's named with --force" (runs: List<Run>)
    with scenarios {
  with_tool(() => {
    write_file("empty", "")
    main_host().run_function(() => {
      file_details.make_symlink("notes", "to_notes")
      file_details.make_symlink("old", "to_old")
      file_details.make_symlink("to_old", "to_to_old")
      file_details.make_symlink("new", "to_new")
    })

    tidy = show.replace("full", "100").replace("off", "0")
    var files: Map<Text, Text> =
      Map.of_pairs([("show", show), ("notes", notes), ("old", "cue 9\n"), ("empty", "")])

    for Run { out, has_edits, force } in runs {
      inputs = if has_edits { "show notes" } else { "show" }
      result = run_command("{inputs} --out {out.path}{if force { " --force" } else { "" }}")
      if inputs.words().has(out.file) {
        expect result == refused_as_input
      } else if has_edits and files["notes"] != notes {
        expect result.exit_code == 1 and result.stdout == ""  // An earlier run replaced the edits.
      } else if files.has(out.file) and not force {
        expect result == refused_as_existing(out.path)
      } else {
        expect result.exit_code == 0
        files[out.file] = if has_edits { revised } else { tidy }
      }

      for other in Out.all { expect read_file(other.file) == files.get(other.file) }
    }
  })
}

test "with --force, the list is saved whether or not the file is there" with scenarios {
  out = each("old", "new")
  with_tool(() => {
    expect run_command("--force show notes --out {out}") == run_command("show notes --out other")
    expect read_file(out) == revised
  })
}
