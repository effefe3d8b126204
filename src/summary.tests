import ./edit_file
import ./shorthand { expand, read_list }

fn summarize(list: Str, edits: Str) -> Text {
  original = read_list(list)
  revised = revision.revise(original, edit_file.parse(expand(edits)))
  var bytes = List<u8>()
  write(original, revised, piece => bytes.extend(piece))
  bytes.utf8_lossy()
}

test "the summary has each level that was added, and each that looks different" {
  expect summarize("cue 1; 1@50; cue 2; cue 3 block", "cue 1 set 2@full; cue 1 set 1@5 cue-only")
    == """
      # 2 edits applied
      line 1: cue 1 set 2 @ full
        added 2 @ 0 to cue 3, to keep the block's look
      line 2: cue 1 set 1 @ 5 cue-only
        added 1 @ 50 to cue 2, to restore its look

      # What changed
      cue 1: channel 1 was 50, now 5
      cue 1: channel 2 was 0, now 100
      cue 2: channel 2 was 0, now 100
      1 cue looks the same as before.

      """
}

test "the summary has the cues that came and went, and a channel that's no longer used" {
  edits = "cue 1 delete; cue 4 insert: Bows; cue 2 block; cue 3 unblock"
  expect summarize("cue 1; 1@50; cue 2; cue 3 block; 2@9", edits) == """
    # 4 edits applied
    line 1: cue 1 delete
      added 1 @ 50 to cue 3, to keep the block's look
    line 2: cue 4 insert: Bows
    line 3: cue 2 block
    line 4: cue 3 unblock

    # What changed
    cue 1: deleted
    cue 2: now a block
    cue 2: channel 1 was 50, now 0
    cue 3: no longer a block
    cue 4: inserted
    1 cue looks the same as before.

    """
  expect summarize("cue 1; 1@50", "cue 1 clear 1").contains("cue 1: channel 1 was 50, now 0\n")
}

test "edits that cancel out change nothing" {
  expect summarize("cue 1; 1@50; cue 2", "cue 1 set 1@5; cue 1 set 1@50")
    .ends_with("# What changed\n2 cues look the same as before.\n")
}

test "channels share a line if they had the same level and have the same level now" {
  list = "cue 1; 1@50; 2@40; 3@50; 4@50; 5@50; 6@50; 10@50; 11@40; 12@60; cue 2 block"
  edits = [11, 10, 4, 3, 2, 1, 12].map(channel => "cue 1 set {channel}@60; ").join("")
  expect summarize(list, "{edits}cue 1 set 5@70").ends_with("""
    # What changed
    cue 1: channels 1,3-4,10 were 50, now 60
    cue 1: channels 2,11 were 40, now 60
    cue 1: channel 5 was 50, now 70
    1 cue looks the same as before.

    """)
}
