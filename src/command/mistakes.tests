// A mistake in either file is reported with its line, and nothing is written.
import server/scenarios { read_file, run_command, write_file }
import ./harness { expect_run, mistake, notes, show, with_tool }

table BadEdit | line: Str          | message: Str {
  missing_cue | "cue 7 delete"     | "there is no cue 7"
  missing_end | "cue 1-3 delete"   | "there is no cue 3"
  second_cue  | "cue 2.50 insert"  | "there is already a cue 2.5"
  inherited   | "cue 2.5 clear 12" | "cue 2.5 has no level of its own for channel 12"
  unreadable  | "cue 2 clear x"    | "expected a channel number from 1 up, but found 'x'"
}

test "one bad edit means that nothing is written" with scenarios {
  bad = each(BadEdit.all)
  force = each("", " --force")
  with_tool(() => {
    write_file("bad", "{notes}{bad.line}\n")
    expect run_command("show bad --out old{force}") == mistake("bad:2: {bad.message}")
    expect read_file("old") == "cue 9\n"
  })
}

test "a mistake in the cue list means that nothing is written" with scenarios {
  inputs = each("bad", "bad notes")
  force = each("", " --force")
  with_tool(() => {
    write_file("bad", "{show}cue 2\n")
    expect run_command("{inputs} --out old{force}")
      == mistake("bad:7: cue numbers have to rise, but 2 follows 2.5")

    expect read_file("old") == "cue 9\n"
  })
}

test "a line separator can't hide a block in a comment, or an edit in a label" with scenarios {
  message = "the line has a Unicode line or paragraph separator, so retype that line break"
  with_tool(() => {
    write_file("pasted", "cue 1\n  1 @ 50\n# Act two\u{2028}cue 2 block\ncue 3\n")
    expect run_command("pasted notes --out old") == mistake("pasted:3: {message}")

    write_file("pasted", "cue 3 insert: Bows\u{2029}cue 3 set 1 @ full\n")
    expect run_command("show pasted --out old") == mistake("pasted:1: {message}")
    expect read_file("old") == "cue 9\n"
  })
}

test "a mistake in a run, a list or a relative level is reported with its line" with scenarios {
  good = "cue 1; 1@50; cue 2; cue 3"
  (list, edits, message) = each(
    (good, "cue 1-2 set 1@+5; cue 2-4 set 1@+5", "notes:2: there is no cue 4"),
    (good, "cue 1-3 set 1-4,3@+5", "notes:1: channel 3 is named twice"),
    (
      "cue 1; 1-4@50; cue 2; 1-4@+10",
      "",
      "show:4: expected a level from 0 to 100, 'full' or 'off', but found '+10'",
    ),
  )

  expect_run(list, edits, mistake(message))
}

test "a mistake in a traced edit is reported with its line" with scenarios {
  (line, message) = each(
    ("cue 2 set 1@70 trace cue-only", "an edit can't be both traced and cue-only"),
    ("cue 2-3 set 1@70 trace", "a traced edit can't name a run of cues"),
    ("cue 2 clear 2 trace", "only set can be traced"),
    ("cue 4 set 1@70 trace", "there is no cue 4"),
  )

  list = "cue 1; 1@50; cue 2; 2@30; cue 3"
  expect_run(list, "cue 3 set 1@60 trace; {line}", mistake("notes:2: {message}"))
}

test "an edit that has what it can't is refused by its line" with scenarios {
  (edits, message) = each(
    ("# Notes; cue 2-2 set 1@70 trace", "notes:2: a traced edit can't name a run of cues"),
    ("cue 1-2 block cue-only: Storm", "notes:1: only set, clear and delete can be cue-only"),
  )

  expect_run("cue 1; 1@50; cue 2", edits, mistake(message))
}
