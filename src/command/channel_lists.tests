// Lists of channels, including those that name channels which the show doesn't use.
import server/scenarios { CommandResult }
import ./harness { expect_run }

test "a comma always separates channels" with scenarios {
  list = "cue 1; 1,024@5"
  edits = "cue 1 set 1,24@+10"
  stdout = """
    cue 1
      channel  level  from
            1     15  cue 1 (here)
           24     15  cue 1 (here)

    # 1 edit applied
    line 1: cue 1 set 1,24 @ +10

    # What changed
    cue 1: channels 1,24 were 5, now 15
    0 cues look the same as before.

    # Revised list
    cue 1
      1 @ 15
      24 @ 15

    """
  expect_run(list, edits, CommandResult { stdout })
}

test "everything means the channels that are lit, up to the last" with scenarios {
  list = "cue 1; 1@50; 2@0; 10000@95; cue 2; cue 3; 7@40; cue 4 block"
  edits = "cue 2 set 1-10000@+10"
  stdout = """
    cue 1
      channel  level  from
            1     50  cue 1 (here)
            2      0  cue 1 (here)
            7      0  never set
        10000     95  cue 1 (here)

    cue 2
      channel  level  from
            1     60  cue 2 (here)
            2      0  cue 1
            7      0  never set
        10000    100  cue 2 (here)

    cue 3
      channel  level  from
            1     60  cue 2
            2      0  cue 1
            7     40  cue 3 (here)
        10000    100  cue 2

    cue 4 block
      channel  level  from
            1     50  cue 4 (here)
            2      0  cue 1
            7     40  cue 3
        10000     95  cue 4 (here)

    # 1 edit applied
    line 1: cue 2 set 1-10000 @ +10
      added 1 @ 50 to cue 4, to keep the block's look
      added 10000 @ 95 to cue 4, to keep the block's look

    # What changed
    cue 2: channel 1 was 50, now 60
    cue 2: channel 10000 was 95, now 100
    cue 3: channel 1 was 50, now 60
    cue 3: channel 10000 was 95, now 100
    2 cues look the same as before.

    # Revised list
    cue 1
      1 @ 50
      2 @ 0
      10000 @ 95
    cue 2
      1 @ 60
      10000 @ 100
    cue 3
      7 @ 40
    cue 4 block
      1 @ 50
      10000 @ 95

    """
  expect_run(list, edits, CommandResult { stdout })
}

test "a channel that an earlier edit has lit or cleared moves as it should" with scenarios {
  list = "cue 1; 1@50; 3@20; cue 2; cue 3"
  edits =
    "cue 2 set 1-10000@+5 cue-only; cue 1 set 9000@30; cue 1 clear 3; cue 2 set 1-10000@+5 cue-only"
  stdout = """
    cue 1
      channel  level  from
            1     50  cue 1 (here)
            3      0  never set
         9000     30  cue 1 (here)

    cue 2
      channel  level  from
            1     60  cue 2 (here)
            3     30  cue 2 (here)
         9000     35  cue 2 (here)

    cue 3
      channel  level  from
            1     50  cue 3 (here)
            3     20  cue 3 (here)
         9000     30  cue 3 (here)

    # 4 edits applied
    line 1: cue 2 set 1-10000 @ +5 cue-only
      added 1 @ 50 to cue 3, to restore its look
      added 3 @ 20 to cue 3, to restore its look
    line 2: cue 1 set 9000 @ 30
    line 3: cue 1 clear 3
    line 4: cue 2 set 1-10000 @ +5 cue-only
      added 9000 @ 30 to cue 3, to restore its look

    # What changed
    cue 1: channel 3 was 20, now 0
    cue 1: channel 9000 was 0, now 30
    cue 2: channel 1 was 50, now 60
    cue 2: channel 3 was 20, now 30
    cue 2: channel 9000 was 0, now 35
    cue 3: channel 9000 was 0, now 30
    0 cues look the same as before.

    # Revised list
    cue 1
      1 @ 50
      9000 @ 30
    cue 2
      1 @ 60
      3 @ 30
      9000 @ 35
    cue 3
      1 @ 50
      3 @ 20
      9000 @ 30

    """
  expect_run(list, edits, CommandResult { stdout })
}
