// A mistake in either file is reported with its line.
import server/scenarios
import ./harness { expect_run, mistake }

test "a mistake in a run, a list or a relative level is reported with its line" with scenarios {
  show = "cue 1; 1@50; cue 2; cue 3"
  (list, edits, message) = each(
    (show, "cue 1-2 set 1@+5; cue 2-4 set 1@+5", "notes:2: there is no cue 4"),
    (show, "cue 1-3 set 1-4,3@+5", "notes:1: channel 3 is named twice"),
    (
      "cue 1; 1-4@50; cue 2; 1-4@+10",
      "",
      "show:4: expected a level from 0 to 100, 'full' or 'off', but found '+10'",
    ),
  )

  expect_run(list, edits, mistake(message))
}

test "a mistake in a traced edit is reported with its line" with scenarios {
  (line, message) = each(
    ("cue 2 set 1@70 trace cue-only", "an edit can't be both traced and cue-only"),
    ("cue 2-3 set 1@70 trace", "a traced edit can't name a run of cues"),
    ("cue 2 clear 2 trace", "only set can be traced"),
    ("cue 4 set 1@70 trace", "there is no cue 4"),
  )

  list = "cue 1; 1@50; cue 2; 2@30; cue 3"
  expect_run(list, "cue 3 set 1@60 trace; {line}", mistake("notes:2: {message}"))
}
