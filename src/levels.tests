import ./shorthand { read_list, write_list }

// Changes channel 1, and returns the revised list.
fn changed(text: Str, at: Size, level: Level, reach: Reach) -> Text {
  changed_run(text, at, at, :set(:absolute(level)), reach)
}

fn changed_run(text: Str, first: Size, last: Size, change: Change, reach: Reach) -> Text {
  var list = read_list(text)
  _ = change_run(edit list, first, last, 1, change, reach)
  write_list(list)
}

test "an ordinary edit stops at the channel's next recorded level" {
  expect changed("cue 1; 1@50; cue 2; cue 3; 1@50; cue 4 block", 0, 70, :tracking)
    == "cue 1; 1 @ 70; cue 2; cue 3; 1 @ 50; cue 4 block"
}

test "the first block keeps a level that it inherited" {
  expect changed("cue 1; 1@50; cue 2; cue 3 block; cue 4 block", 1, 70, :tracking)
    == "cue 1; 1 @ 50; cue 2; 1 @ 70; cue 3 block; 1 @ 50; cue 4 block"
}

test "a block keeps a channel off that was never set" {
  expect changed("cue 1; cue 2 block", 0, 70, each(Reach.all))
    == "cue 1; 1 @ 70; cue 2 block; 1 @ 0"
}

test "a block keeps its look when an earlier level is removed" {
  expect changed_run("cue 1; 1@50; cue 2; cue 3 block", 0, 0, :remove, :tracking)
    == "cue 1; cue 2; cue 3 block; 1 @ 50"
}

test "a block can itself be edited, and that carries forward" {
  expect changed("cue 1 block; cue 2", 0, 70, :tracking) == "cue 1 block; 1 @ 70; cue 2"
}

test "a cue-only edit is undone in the very next cue" {
  expect changed("cue 1; 1@50; cue 2; cue 3; cue 4 block", 1, 70, :cue_only)
    == "cue 1; 1 @ 50; cue 2; 1 @ 70; cue 3; 1 @ 50; cue 4 block"
}

test "a cue-only edit leaves the next cue's own level alone" {
  expect changed("cue 1; 1@50; cue 2; 1@20", 0, 70, :cue_only) == "cue 1; 1 @ 70; cue 2; 1 @ 20"
}

test "a cue-only edit of the last cue has nothing to restore" {
  expect changed("cue 1", 0, 70, :cue_only) == "cue 1; 1 @ 70"
}

test "an edit that changes no look adds no level to a later cue" {
  expect changed("cue 1; 1@50; cue 2; cue 3 block", 1, 50, each(Reach.all))
    == "cue 1; 1 @ 50; cue 2; 1 @ 50; cue 3 block"
}

test "a relative change moves a level once, however many cues inherit it" {
  expect changed_run(
    "cue 1; 1@50; cue 2; cue 3 block; cue 4; cue 5",
    1,
    3,
    :set(:relative(10)),
    :cue_only,
  ) == "cue 1; 1 @ 50; cue 2; 1 @ 60; cue 3 block; cue 4; cue 5; 1 @ 50"
}

test "a relative change stops at 0 and 100, and leaves a blackout black" {
  list = "cue 1; 1@95; cue 2; 1@0; cue 3; cue 4; 1@5"
  expect changed_run(list, 0, 3, :set(:relative(10)), :tracking)
    == "cue 1; 1 @ 100; cue 2; 1 @ 0; cue 3; cue 4; 1 @ 15"
  expect changed_run(list, 0, 3, :set(:relative(-10)), :tracking)
    == "cue 1; 1 @ 85; cue 2; 1 @ 0; cue 3; cue 4; 1 @ 0"
}

test "the first cue goes on inheriting a level that doesn't move" {
  start = each("cue 1", "cue 1; 1 @ 0", "cue 1; 1 @ 100")
  expect changed_run(
    "{start}; cue 2; cue 3; 1@40; cue 4 block",
    1,
    2,
    :set(:relative(10)),
    :tracking,
  ) == "{start}; cue 2; cue 3; 1 @ 50; cue 4 block; 1 @ 40"
}
