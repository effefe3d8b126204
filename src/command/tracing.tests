// Tracing a change back to each channel's source.
import server/scenarios { CommandResult }
import ./harness { expect_run }

test "a traced level replaces the one at its source" with scenarios {
  list = "cue 1: Preset; 1@20; cue 2: Sunrise; 1@50; cue 3; 2@40; cue 4; cue 5; cue 6: Night; 1@10"
  edits = "cue 4 set 1@70 trace"
  stdout = """
    cue 1: Preset
      channel  level  from
            1     20  cue 1 (here)
            2      0  never set

    cue 2: Sunrise
      channel  level  from
            1     70  cue 2 (here)
            2      0  never set

    cue 3
      channel  level  from
            1     70  cue 2
            2     40  cue 3 (here)

    cue 4
      channel  level  from
            1     70  cue 2
            2     40  cue 3

    cue 5
      channel  level  from
            1     70  cue 2
            2     40  cue 3

    cue 6: Night
      channel  level  from
            1     10  cue 6 (here)
            2     40  cue 3

    # 1 edit applied
    line 1: cue 4 set 1 @ 70 trace

    # What changed
    cue 2: channel 1 was 50, now 70
    cue 3: channel 1 was 50, now 70
    cue 4: channel 1 was 50, now 70
    cue 5: channel 1 was 50, now 70
    2 cues look the same as before.

    # Revised list
    cue 1: Preset
      1 @ 20
    cue 2: Sunrise
      1 @ 70
    cue 3
      2 @ 40
    cue 4
    cue 5
    cue 6: Night
      1 @ 10

    """
  expect_run(list, edits, CommandResult { stdout })
}

test "each channel of a list is traced to its own source" with scenarios {
  list = "cue 1; 1@50; 2@50; 4@30; cue 1.5; 2@95; cue 2; 4@35; cue 3; 3@50; cue 4; 1@25"
  edits = "cue 3 set 1-3@+10 trace"
  stdout = """
    cue 1
      channel  level  from
            1     60  cue 1 (here)
            2     50  cue 1 (here)
            3      0  never set
            4     30  cue 1 (here)

    cue 1.5
      channel  level  from
            1     60  cue 1
            2    100  cue 1.5 (here)
            3      0  never set
            4     30  cue 1

    cue 2
      channel  level  from
            1     60  cue 1
            2    100  cue 1.5
            3      0  never set
            4     35  cue 2 (here)

    cue 3
      channel  level  from
            1     60  cue 1
            2    100  cue 1.5
            3     60  cue 3 (here)
            4     35  cue 2

    cue 4
      channel  level  from
            1     25  cue 4 (here)
            2    100  cue 1.5
            3     60  cue 3
            4     35  cue 2

    # 1 edit applied
    line 1: cue 3 set 1-3 @ +10 trace

    # What changed
    cue 1: channel 1 was 50, now 60
    cue 1.5: channel 1 was 50, now 60
    cue 1.5: channel 2 was 95, now 100
    cue 2: channel 1 was 50, now 60
    cue 2: channel 2 was 95, now 100
    cue 3: channels 1,3 were 50, now 60
    cue 3: channel 2 was 95, now 100
    cue 4: channel 2 was 95, now 100
    cue 4: channel 3 was 50, now 60
    0 cues look the same as before.

    # Revised list
    cue 1
      1 @ 60
      2 @ 50
      4 @ 30
    cue 1.5
      2 @ 100
    cue 2
      4 @ 35
    cue 3
      3 @ 60
    cue 4
      1 @ 25

    """
  expect_run(list, edits, CommandResult { stdout })
}

test "tracing doesn't light an earlier blackout" with scenarios {
  list = "cue 1; 1@60; cue 2: Blackout; 1@0; cue 3; 3@40; cue 4; cue 5"
  edits = "cue 4 set 1@+10 trace; cue 4 set 1-3@80 trace"
  stdout = """
    cue 1
      channel  level  from
            1     60  cue 1 (here)
            2      0  never set
            3      0  never set

    cue 2: Blackout
      channel  level  from
            1      0  cue 2 (here)
            2      0  never set
            3      0  never set

    cue 3
      channel  level  from
            1      0  cue 2
            2      0  never set
            3     80  cue 3 (here)

    cue 4
      channel  level  from
            1     80  cue 4 (here)
            2     80  cue 4 (here)
            3     80  cue 3

    cue 5
      channel  level  from
            1     80  cue 4
            2     80  cue 4
            3     80  cue 3

    # 2 edits applied
    line 1: cue 4 set 1 @ +10 trace
    line 2: cue 4 set 1-3 @ 80 trace

    # What changed
    cue 3: channel 3 was 40, now 80
    cue 4: channels 1-2 were 0, now 80
    cue 4: channel 3 was 40, now 80
    cue 5: channels 1-2 were 0, now 80
    cue 5: channel 3 was 40, now 80
    2 cues look the same as before.

    # Revised list
    cue 1
      1 @ 60
    cue 2: Blackout
      1 @ 0
    cue 3
      3 @ 80
    cue 4
      1 @ 80
      2 @ 80
    cue 5

    """
  expect_run(list, edits, CommandResult { stdout })
}

test "a restoring level from an earlier line can be the source" with scenarios {
  list = "cue 1; 1@50; cue 2; cue 3; cue 4"
  edits = "cue 2 set 1@100 cue-only; cue 4 set 1@-5 trace"
  stdout = """
    cue 1
      channel  level  from
            1     50  cue 1 (here)

    cue 2
      channel  level  from
            1    100  cue 2 (here)

    cue 3
      channel  level  from
            1     45  cue 3 (here)

    cue 4
      channel  level  from
            1     45  cue 3

    # 2 edits applied
    line 1: cue 2 set 1 @ 100 cue-only
      added 1 @ 50 to cue 3, to restore its look
    line 2: cue 4 set 1 @ -5 trace

    # What changed
    cue 2: channel 1 was 50, now 100
    cue 3: channel 1 was 50, now 45
    cue 4: channel 1 was 50, now 45
    1 cue looks the same as before.

    # Revised list
    cue 1
      1 @ 50
    cue 2
      1 @ 100
    cue 3
      1 @ 45
    cue 4

    """
  expect_run(list, edits, CommandResult { stdout })
}

test "a trace can turn its source off, or leave it as it is" with scenarios {
  list = "cue 1; 1@50; cue 2; 1@30; 2@30; cue 3"
  edits = "cue 3 set 1@0 trace; cue 3 set 2@30 trace"
  stdout = """
    cue 1
      channel  level  from
            1     50  cue 1 (here)
            2      0  never set

    cue 2
      channel  level  from
            1      0  cue 2 (here)
            2     30  cue 2 (here)

    cue 3
      channel  level  from
            1      0  cue 2
            2     30  cue 2

    # 2 edits applied
    line 1: cue 3 set 1 @ 0 trace
    line 2: cue 3 set 2 @ 30 trace

    # What changed
    cue 2: channel 1 was 30, now 0
    cue 3: channel 1 was 30, now 0
    1 cue looks the same as before.

    # Revised list
    cue 1
      1 @ 50
    cue 2
      1 @ 0
      2 @ 30
    cue 3

    """
  expect_run(list, edits, CommandResult { stdout })
}

test "a block keeps its look, and the summary says that the trace stopped" with scenarios {
  list = "cue 1; 1@50; cue 2 block; cue 3; cue 4"
  edits = "cue 4 set 1@70 trace"
  stdout = """
    cue 1
      channel  level  from
            1     50  cue 1 (here)

    cue 2 block
      channel  level  from
            1     50  cue 1

    cue 3
      channel  level  from
            1     70  cue 3 (here)

    cue 4
      channel  level  from
            1     70  cue 3

    # 1 edit applied
    line 1: cue 4 set 1 @ 70 trace
      added 1 @ 70 to cue 3, since a trace stops at a block

    # What changed
    cue 3: channel 1 was 50, now 70
    cue 4: channel 1 was 50, now 70
    2 cues look the same as before.

    # Revised list
    cue 1
      1 @ 50
    cue 2 block
    cue 3
      1 @ 70
    cue 4

    """
  expect_run(list, edits, CommandResult { stdout })
}

test "a trace of everything takes each lit channel to its own source" with scenarios {
  list = "cue 1 block; 1@50; cue 2; cue 3; 2@30; cue 4; cue 5 block; 3@80"
  edits = "cue 4 set 1-10000@+10 trace"
  stdout = """
    cue 1 block
      channel  level  from
            1     50  cue 1 (here)
            2      0  never set
            3      0  never set

    cue 2
      channel  level  from
            1     60  cue 2 (here)
            2      0  never set
            3      0  never set

    cue 3
      channel  level  from
            1     60  cue 2
            2     40  cue 3 (here)
            3      0  never set

    cue 4
      channel  level  from
            1     60  cue 2
            2     40  cue 3
            3      0  never set

    cue 5 block
      channel  level  from
            1     50  cue 5 (here)
            2     30  cue 5 (here)
            3     80  cue 5 (here)

    # 1 edit applied
    line 1: cue 4 set 1-10000 @ +10 trace
      added 1 @ 60 to cue 2, since a trace stops at a block
      added 1 @ 50 to cue 5, to keep the block's look
      added 2 @ 30 to cue 5, to keep the block's look

    # What changed
    cue 2: channel 1 was 50, now 60
    cue 3: channel 1 was 50, now 60
    cue 3: channel 2 was 30, now 40
    cue 4: channel 1 was 50, now 60
    cue 4: channel 2 was 30, now 40
    2 cues look the same as before.

    # Revised list
    cue 1 block
      1 @ 50
    cue 2
      1 @ 60
    cue 3
      2 @ 40
    cue 4
    cue 5 block
      1 @ 50
      2 @ 30
      3 @ 80

    """
  expect_run(list, edits, CommandResult { stdout })
}

test "a block stops a trace from a later cue, but not one from itself" with scenarios {
  list = "cue 1; 1@50; 2@30; cue 2; cue 3 block; cue 4; cue 5"
  edits = "cue 5 set 1@70 trace; cue 3 set 2@+10 trace"
  stdout = """
    cue 1
      channel  level  from
            1     50  cue 1 (here)
            2     40  cue 1 (here)

    cue 2
      channel  level  from
            1     50  cue 1
            2     40  cue 1

    cue 3 block
      channel  level  from
            1     50  cue 1
            2     40  cue 1

    cue 4
      channel  level  from
            1     70  cue 4 (here)
            2     40  cue 1

    cue 5
      channel  level  from
            1     70  cue 4
            2     40  cue 1

    # 2 edits applied
    line 1: cue 5 set 1 @ 70 trace
      added 1 @ 70 to cue 4, since a trace stops at a block
    line 2: cue 3 set 2 @ +10 trace

    # What changed
    cue 1: channel 2 was 30, now 40
    cue 2: channel 2 was 30, now 40
    cue 3: channel 2 was 30, now 40
    cue 4: channel 1 was 50, now 70
    cue 4: channel 2 was 30, now 40
    cue 5: channel 1 was 50, now 70
    cue 5: channel 2 was 30, now 40
    0 cues look the same as before.

    # Revised list
    cue 1
      1 @ 50
      2 @ 40
    cue 2
    cue 3 block
    cue 4
      1 @ 70
    cue 5

    """
  expect_run(list, edits, CommandResult { stdout })
}
