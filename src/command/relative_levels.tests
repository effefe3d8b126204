// Moving levels by +N and -N.
import server/scenarios { CommandResult }
import ./harness { expect_run }

test "a wash gets brighter through a scene, and its blackout stays black" with scenarios {
  list =
    "cue 1; 5,1-2@50; 3@95; cue 2; cue 3; cue 4: Blackout; 1-3,5@off; cue 5; 1,2@40; cue 6; 2@70"
  edits = "cue 2-5 set 5,1-3@+10 cue-only"
  stdout = """
    cue 1
      channel  level  from
            1     50  cue 1 (here)
            2     50  cue 1 (here)
            3     95  cue 1 (here)
            5     50  cue 1 (here)

    cue 2
      channel  level  from
            1     60  cue 2 (here)
            2     60  cue 2 (here)
            3    100  cue 2 (here)
            5     60  cue 2 (here)

    cue 3
      channel  level  from
            1     60  cue 2
            2     60  cue 2
            3    100  cue 2
            5     60  cue 2

    cue 4: Blackout
      channel  level  from
            1      0  cue 4 (here)
            2      0  cue 4 (here)
            3      0  cue 4 (here)
            5      0  cue 4 (here)

    cue 5
      channel  level  from
            1     50  cue 5 (here)
            2     50  cue 5 (here)
            3      0  cue 4
            5      0  cue 4

    cue 6
      channel  level  from
            1     40  cue 6 (here)
            2     70  cue 6 (here)
            3      0  cue 4
            5      0  cue 4

    # 1 edit applied
    line 1: cue 2-5 set 5,1-3 @ +10 cue-only
      added 1 @ 40 to cue 6, to restore its look

    # What changed
    cue 2: channels 1-2,5 were 50, now 60
    cue 2: channel 3 was 95, now 100
    cue 3: channels 1-2,5 were 50, now 60
    cue 3: channel 3 was 95, now 100
    cue 5: channels 1-2 were 40, now 50
    3 cues look the same as before.

    # Revised list
    cue 1
      1 @ 50
      2 @ 50
      3 @ 95
      5 @ 50
    cue 2
      1 @ 60
      2 @ 60
      3 @ 100
      5 @ 60
    cue 3
    cue 4: Blackout
      1 @ 0
      2 @ 0
      3 @ 0
      5 @ 0
    cue 5
      1 @ 50
      2 @ 50
    cue 6
      1 @ 40
      2 @ 70

    """
  expect_run(list, edits, CommandResult { stdout })
}

test "a relative change leaves alone what's off or can't move, and can't always be undone"
    with scenarios {
  list = "cue 1; 1@100; 2@5; 3@0; cue 2; cue 3 block"
  edits = "cue 2 set 1,3-4@+20; cue 2-2 set 2@-10; cue 2 set 2@+10"
  stdout = """
    cue 1
      channel  level  from
            1    100  cue 1 (here)
            2      5  cue 1 (here)
            3      0  cue 1 (here)

    cue 2
      channel  level  from
            1    100  cue 1
            2      0  cue 2 (here)
            3      0  cue 1

    cue 3 block
      channel  level  from
            1    100  cue 1
            2      5  cue 3 (here)
            3      0  cue 1

    # 3 edits applied
    line 1: cue 2 set 1,3-4 @ +20
    line 2: cue 2-2 set 2 @ -10
      added 2 @ 5 to cue 3, to keep the block's look
    line 3: cue 2 set 2 @ +10

    # What changed
    cue 2: channel 2 was 5, now 0
    2 cues look the same as before.

    # Revised list
    cue 1
      1 @ 100
      2 @ 5
      3 @ 0
    cue 2
      2 @ 0
    cue 3 block
      2 @ 5

    """
  expect_run(list, edits, CommandResult { stdout })
}

test "a channel that comes on inside a run moves from there" with scenarios {
  list = "cue 1; 1@50; cue 2; cue 3; 600@20; cue 4; cue 5"
  edits = "cue 2-4 set 1-10000@-10 cue-only"
  stdout = """
    cue 1
      channel  level  from
            1     50  cue 1 (here)
          600      0  never set

    cue 2
      channel  level  from
            1     40  cue 2 (here)
          600      0  never set

    cue 3
      channel  level  from
            1     40  cue 2
          600     10  cue 3 (here)

    cue 4
      channel  level  from
            1     40  cue 2
          600     10  cue 3

    cue 5
      channel  level  from
            1     50  cue 5 (here)
          600     20  cue 5 (here)

    # 1 edit applied
    line 1: cue 2-4 set 1-10000 @ -10 cue-only
      added 1 @ 50 to cue 5, to restore its look
      added 600 @ 20 to cue 5, to restore its look

    # What changed
    cue 2: channel 1 was 50, now 40
    cue 3: channel 1 was 50, now 40
    cue 3: channel 600 was 20, now 10
    cue 4: channel 1 was 50, now 40
    cue 4: channel 600 was 20, now 10
    2 cues look the same as before.

    # Revised list
    cue 1
      1 @ 50
    cue 2
      1 @ 40
    cue 3
      600 @ 10
    cue 4
    cue 5
      1 @ 50
      600 @ 20

    """
  expect_run(list, edits, CommandResult { stdout })
}
