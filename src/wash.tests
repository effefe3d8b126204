// Runs the real main on lists of channels, runs of cues and relative levels.
import server/scenarios { CommandResult, run_command }
import ./main
import ./shorthand { expand }

// In the two files, a semicolon stands for a line break.
pub fn expect_run(list: Str, edits: Str, expected: CommandResult) {
  scenarios.run(
    main.main,
    autostart: false,
    files: [("show", expand(list)), ("notes", expand(edits))],
    () => { expect run_command("show notes") == expected },
  )
}

test "a wash gets brighter through a scene, and its blackout stays black" with scenarios {
  list =
    "cue 1; 5,1-2@50; 3@95; cue 2; cue 3; cue 4: Blackout; 1-3,5@off; cue 5; 1,2@40; cue 6; 2@70"
  edits = "cue 2-5 set 5,1-3@+10 cue-only"
  stdout = """
    cue 1
      channel  level  from
            1     50  cue 1 (here)
            2     50  cue 1 (here)
            3     95  cue 1 (here)
            5     50  cue 1 (here)

    cue 2
      channel  level  from
            1     60  cue 2 (here)
            2     60  cue 2 (here)
            3    100  cue 2 (here)
            5     60  cue 2 (here)

    cue 3
      channel  level  from
            1     60  cue 2
            2     60  cue 2
            3    100  cue 2
            5     60  cue 2

    cue 4: Blackout
      channel  level  from
            1      0  cue 4 (here)
            2      0  cue 4 (here)
            3      0  cue 4 (here)
            5      0  cue 4 (here)

    cue 5
      channel  level  from
            1     50  cue 5 (here)
            2     50  cue 5 (here)
            3      0  cue 4
            5      0  cue 4

    cue 6
      channel  level  from
            1     40  cue 6 (here)
            2     70  cue 6 (here)
            3      0  cue 4
            5      0  cue 4

    # 1 edit applied
    line 1: cue 2-5 set 5,1-3 @ +10 cue-only
      added 1 @ 40 to cue 6, to restore its look

    # What changed
    cue 2: channels 1-2,5 were 50, now 60
    cue 2: channel 3 was 95, now 100
    cue 3: channels 1-2,5 were 50, now 60
    cue 3: channel 3 was 95, now 100
    cue 5: channels 1-2 were 40, now 50
    3 cues look the same as before.

    # Revised list
    cue 1
      1 @ 50
      2 @ 50
      3 @ 95
      5 @ 50
    cue 2
      1 @ 60
      2 @ 60
      3 @ 100
      5 @ 60
    cue 3
    cue 4: Blackout
      1 @ 0
      2 @ 0
      3 @ 0
      5 @ 0
    cue 5
      1 @ 50
      2 @ 50
    cue 6
      1 @ 40
      2 @ 70

    """
  expect_run(list, edits, CommandResult { stdout })
}

test "a run edits the block inside it, and stops at the block after it" with scenarios {
  list = "cue 1; 1@20; cue 2; cue 2.5 block; cue 3; 1@60; cue 4; cue 5 block: Act two"
  edits = "cue 2-3 set 1-2@80"
  stdout = """
    cue 1
      channel  level  from
            1     20  cue 1 (here)
            2      0  never set

    cue 2
      channel  level  from
            1     80  cue 2 (here)
            2     80  cue 2 (here)

    cue 2.5 block
      channel  level  from
            1     80  cue 2
            2     80  cue 2

    cue 3
      channel  level  from
            1     80  cue 3 (here)
            2     80  cue 2

    cue 4
      channel  level  from
            1     80  cue 3
            2     80  cue 2

    cue 5 block: Act two
      channel  level  from
            1     60  cue 5 (here)
            2      0  cue 5 (here)

    # 1 edit applied
    line 1: cue 2-3 set 1-2 @ 80
      added 1 @ 60 to cue 5, to keep the block's look
      added 2 @ 0 to cue 5, to keep the block's look

    # What changed
    cue 2: channel 1 was 20, now 80
    cue 2: channel 2 was 0, now 80
    cue 2.5: channel 1 was 20, now 80
    cue 2.5: channel 2 was 0, now 80
    cue 3: channel 1 was 60, now 80
    cue 3: channel 2 was 0, now 80
    cue 4: channel 1 was 60, now 80
    cue 4: channel 2 was 0, now 80
    2 cues look the same as before.

    # Revised list
    cue 1
      1 @ 20
    cue 2
      1 @ 80
      2 @ 80
    cue 2.5 block
    cue 3
      1 @ 80
    cue 4
    cue 5 block: Act two
      1 @ 60
      2 @ 0

    """
  expect_run(list, edits, CommandResult { stdout })
}

test "a relative change leaves alone what's off or can't move, and can't always be undone"
    with scenarios {
  list = "cue 1; 1@100; 2@5; 3@0; cue 2; cue 3 block"
  edits = "cue 2 set 1,3-4@+20; cue 2-2 set 2@-10; cue 2 set 2@+10"
  stdout = """
    cue 1
      channel  level  from
            1    100  cue 1 (here)
            2      5  cue 1 (here)
            3      0  cue 1 (here)

    cue 2
      channel  level  from
            1    100  cue 1
            2      0  cue 2 (here)
            3      0  cue 1

    cue 3 block
      channel  level  from
            1    100  cue 1
            2      5  cue 3 (here)
            3      0  cue 1

    # 3 edits applied
    line 1: cue 2 set 1,3-4 @ +20
    line 2: cue 2-2 set 2 @ -10
      added 2 @ 5 to cue 3, to keep the block's look
    line 3: cue 2 set 2 @ +10

    # What changed
    cue 2: channel 2 was 5, now 0
    2 cues look the same as before.

    # Revised list
    cue 1
      1 @ 100
      2 @ 5
      3 @ 0
    cue 2
      2 @ 0
    cue 3 block
      2 @ 5

    """
  expect_run(list, edits, CommandResult { stdout })
}

test "clearing a run restores only the levels that the next cue needs" with scenarios {
  list = "cue 1; 1@30; cue 2; 1@60; 2@40; cue 3; 1@30; 3@10; cue 4"
  edits = "cue 2-3 clear 1-2,9 cue-only"
  stdout = """
    cue 1
      channel  level  from
            1     30  cue 1 (here)
            2      0  never set
            3      0  never set

    cue 2
      channel  level  from
            1     30  cue 1
            2      0  never set
            3      0  never set

    cue 3
      channel  level  from
            1     30  cue 1
            2      0  never set
            3     10  cue 3 (here)

    cue 4
      channel  level  from
            1     30  cue 1
            2     40  cue 4 (here)
            3     10  cue 3

    # 1 edit applied
    line 1: cue 2-3 clear 1-2,9 cue-only
      added 2 @ 40 to cue 4, to restore its look

    # What changed
    cue 2: channel 1 was 60, now 30
    cue 2: channel 2 was 40, now 0
    cue 3: channel 2 was 40, now 0
    2 cues look the same as before.

    # Revised list
    cue 1
      1 @ 30
    cue 2
    cue 3
      3 @ 10
    cue 4
      2 @ 40

    """
  expect_run(list, edits, CommandResult { stdout })
}

test "deleting a run adds only the levels that are needed once it's all gone" with scenarios {
  list = "cue 1; 1@30; 2@30; cue 2; 1@70; 2@70; cue 3 block; 2@30; 3@50; cue 4; cue 5 block"
  edits = "cue 2-3 delete"
  stdout = """
    cue 1
      channel  level  from
            1     30  cue 1 (here)
            2     30  cue 1 (here)
            3      0  never set

    cue 4
      channel  level  from
            1     30  cue 1
            2     30  cue 1
            3      0  never set

    cue 5 block
      channel  level  from
            1     70  cue 5 (here)
            2     30  cue 1
            3     50  cue 5 (here)

    # 1 edit applied
    line 1: cue 2-3 delete
      added 1 @ 70 to cue 5, to keep the block's look
      added 3 @ 50 to cue 5, to keep the block's look

    # What changed
    cue 2: deleted
    cue 3: deleted
    cue 4: channel 1 was 70, now 30
    cue 4: channel 3 was 50, now 0
    2 cues look the same as before.

    # Revised list
    cue 1
      1 @ 30
      2 @ 30
    cue 4
    cue 5 block
      1 @ 70
      3 @ 50

    """
  expect_run(list, edits, CommandResult { stdout })
}

pub fn mistake(message: Str) -> CommandResult {
  CommandResult { exit_code: 1, stderr: "cuesheet: {message}\n" }
}

test "a mistake in a run, a list or a relative level is reported with its line" with scenarios {
  show = "cue 1; 1@50; cue 2; cue 3"
  (list, edits, message) = each(
    (show, "cue 1-2 set 1@+5; cue 2-4 set 1@+5", "notes:2: there is no cue 4"),
    (show, "cue 1-3 set 1-4,3@+5", "notes:1: channel 3 is named twice"),
    (
      "cue 1; 1-4@50; cue 2; 1-4@+10",
      "",
      "show:4: expected a level from 0 to 100, 'full' or 'off', but found '+10'",
    ),
  )

  expect_run(list, edits, mistake(message))
}
