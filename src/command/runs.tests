// Setting, clearing and deleting a run of cues.
import server/scenarios { CommandResult }
import ./harness { expect_run }

test "a run edits the block inside it, and stops at the block after it" with scenarios {
  list = "cue 1; 1@20; cue 2; cue 2.5 block; cue 3; 1@60; cue 4; cue 5 block: Act two"
  edits = "cue 2-3 set 1-2@80"
  stdout = """
    cue 1
      channel  level  from
            1     20  cue 1 (here)
            2      0  never set

    cue 2
      channel  level  from
            1     80  cue 2 (here)
            2     80  cue 2 (here)

    cue 2.5 block
      channel  level  from
            1     80  cue 2
            2     80  cue 2

    cue 3
      channel  level  from
            1     80  cue 3 (here)
            2     80  cue 2

    cue 4
      channel  level  from
            1     80  cue 3
            2     80  cue 2

    cue 5 block: Act two
      channel  level  from
            1     60  cue 5 (here)
            2      0  cue 5 (here)

    # 1 edit applied
    line 1: cue 2-3 set 1-2 @ 80
      added 1 @ 60 to cue 5, to keep the block's look
      added 2 @ 0 to cue 5, to keep the block's look

    # What changed
    cue 2: channel 1 was 20, now 80
    cue 2: channel 2 was 0, now 80
    cue 2.5: channel 1 was 20, now 80
    cue 2.5: channel 2 was 0, now 80
    cue 3: channel 1 was 60, now 80
    cue 3: channel 2 was 0, now 80
    cue 4: channel 1 was 60, now 80
    cue 4: channel 2 was 0, now 80
    2 cues look the same as before.

    # Revised list
    cue 1
      1 @ 20
    cue 2
      1 @ 80
      2 @ 80
    cue 2.5 block
    cue 3
      1 @ 80
    cue 4
    cue 5 block: Act two
      1 @ 60
      2 @ 0

    """
  expect_run(list, edits, CommandResult { stdout })
}

test "clearing a run restores only the levels that the next cue needs" with scenarios {
  list = "cue 1; 1@30; cue 2; 1@60; 2@40; cue 3; 1@30; 3@10; cue 4"
  edits = "cue 2-3 clear 1-2,9 cue-only"
  stdout = """
    cue 1
      channel  level  from
            1     30  cue 1 (here)
            2      0  never set
            3      0  never set

    cue 2
      channel  level  from
            1     30  cue 1
            2      0  never set
            3      0  never set

    cue 3
      channel  level  from
            1     30  cue 1
            2      0  never set
            3     10  cue 3 (here)

    cue 4
      channel  level  from
            1     30  cue 1
            2     40  cue 4 (here)
            3     10  cue 3

    # 1 edit applied
    line 1: cue 2-3 clear 1-2,9 cue-only
      added 2 @ 40 to cue 4, to restore its look

    # What changed
    cue 2: channel 1 was 60, now 30
    cue 2: channel 2 was 40, now 0
    cue 3: channel 2 was 40, now 0
    2 cues look the same as before.

    # Revised list
    cue 1
      1 @ 30
    cue 2
    cue 3
      3 @ 10
    cue 4
      2 @ 40

    """
  expect_run(list, edits, CommandResult { stdout })
}

test "deleting a run adds only the levels that are needed once it's all gone" with scenarios {
  list = "cue 1; 1@30; 2@30; cue 2; 1@70; 2@70; cue 3 block; 2@30; 3@50; cue 4; cue 5 block"
  edits = "cue 2-3 delete"
  stdout = """
    cue 1
      channel  level  from
            1     30  cue 1 (here)
            2     30  cue 1 (here)
            3      0  never set

    cue 4
      channel  level  from
            1     30  cue 1
            2     30  cue 1
            3      0  never set

    cue 5 block
      channel  level  from
            1     70  cue 5 (here)
            2     30  cue 1
            3     50  cue 5 (here)

    # 1 edit applied
    line 1: cue 2-3 delete
      added 1 @ 70 to cue 5, to keep the block's look
      added 3 @ 50 to cue 5, to keep the block's look

    # What changed
    cue 2: deleted
    cue 3: deleted
    cue 4: channel 1 was 70, now 30
    cue 4: channel 3 was 50, now 0
    2 cues look the same as before.

    # Revised list
    cue 1
      1 @ 30
      2 @ 30
    cue 4
    cue 5 block
      1 @ 70
      3 @ 50

    """
  expect_run(list, edits, CommandResult { stdout })
}

test "deleting every cue leaves an empty list" with scenarios {
  list = "cue 1 block; 1@50; cue 2"
  edits = "cue 1-2 delete cue-only"
  stdout = """
    There are no cues.

    # 1 edit applied
    line 1: cue 1-2 delete cue-only

    # What changed
    cue 1: deleted
    cue 2: deleted
    0 cues look the same as before.

    # Revised list

    """
  expect_run(list, edits, CommandResult { stdout })
}
