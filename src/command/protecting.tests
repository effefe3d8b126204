// How blocks and cue-only protect later cues, and what becomes of the levels that they add.
import server/scenarios { CommandResult }
import ./harness { expect_run }

test "a cue is protected only if it's a block at that line" with scenarios {
  list = "cue 1: Preset; 1@50; cue 2 block; cue 3; cue 4"
  edits = "cue 1.5 insert: Song #2; cue 2 unblock; cue 4 block; cue 1.5 set 1@70"
  stdout = """
    cue 1: Preset
      channel  level  from
            1     50  cue 1 (here)

    cue 1.5: Song #2
      channel  level  from
            1     70  cue 1.5 (here)

    cue 2
      channel  level  from
            1     70  cue 1.5

    cue 3
      channel  level  from
            1     70  cue 1.5

    cue 4 block
      channel  level  from
            1     50  cue 4 (here)

    # 4 edits applied
    line 1: cue 1.5 insert: Song #2
    line 2: cue 2 unblock
    line 3: cue 4 block
    line 4: cue 1.5 set 1 @ 70
      added 1 @ 50 to cue 4, to keep the block's look

    # What changed
    cue 1.5: inserted
    cue 2: no longer a block
    cue 2: channel 1 was 50, now 70
    cue 3: channel 1 was 50, now 70
    cue 4: now a block
    2 cues look the same as before.

    # Revised list
    cue 1: Preset
      1 @ 50
    cue 1.5: Song #2
      1 @ 70
    cue 2
    cue 3
    cue 4 block
      1 @ 50

    """
  expect_run(list, edits, CommandResult { stdout })
}

test "a block keeps its added level when the edit is undone, and a label makes no block"
    with scenarios {
  list = "# Act one\r\ncue 1.10\r\n\t1@full # key\r\n\r\ncue 1.5: Act two block\r\ncue 2 block\r\n"
  edits = "cue 1.1 set 1@40; cue 1.1 set 1@100"
  stdout = """
    cue 1.1
      channel  level  from
            1    100  cue 1.1 (here)

    cue 1.5: Act two block
      channel  level  from
            1    100  cue 1.1

    cue 2 block
      channel  level  from
            1    100  cue 2 (here)

    # 2 edits applied
    line 1: cue 1.1 set 1 @ 40
      added 1 @ 100 to cue 2, to keep the block's look
    line 2: cue 1.1 set 1 @ 100

    # What changed
    3 cues look the same as before.

    # Revised list
    cue 1.1
      1 @ 100
    cue 1.5: Act two block
    cue 2 block
      1 @ 100

    """
  expect_run(list, edits, CommandResult { stdout })
}

test "a cue-only change runs on if the cue that restores it is deleted" with scenarios {
  list = "cue 1; 1@50; cue 2; cue 3; cue 4"
  edits = "cue 2 set 1@70 cue-only; cue 2.5 insert; cue 3 delete"
  stdout = """
    cue 1
      channel  level  from
            1     50  cue 1 (here)

    cue 2
      channel  level  from
            1     70  cue 2 (here)

    cue 2.5
      channel  level  from
            1     70  cue 2

    cue 4
      channel  level  from
            1     70  cue 2

    # 3 edits applied
    line 1: cue 2 set 1 @ 70 cue-only
      added 1 @ 50 to cue 3, to restore its look
    line 2: cue 2.5 insert
    line 3: cue 3 delete

    # What changed
    cue 2: channel 1 was 50, now 70
    cue 2.5: inserted
    cue 3: deleted
    cue 4: channel 1 was 50, now 70
    1 cue looks the same as before.

    # Revised list
    cue 1
      1 @ 50
    cue 2
      1 @ 70
    cue 2.5
    cue 4

    """
  expect_run(list, edits, CommandResult { stdout })
}
