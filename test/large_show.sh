#!/bin/sh
# Runs a show that's larger than most real ones: 2,000 cues, 1,000 channels and 5,000 edits.
set -eu

# Every hundredth cue is a block.
awk 'BEGIN {
  for (cue = 1; cue <= 2000; cue++) {
    print "cue " cue (cue % 100 == 0 ? " block" : "")
    for (i = 0; i < 20; i++) print "  " (cue * 37 + i * 41) % 1000 + 1 " @ " (cue + i) % 101
  }
}' > show

# The edits name every cue but the blocks.
awk 'BEGIN {
  for (i = 0; i < 5000; i++) {
    cue = i * 7 % 2000 + 1
    if (cue % 100 == 0) cue--
    print "cue " cue " set " i * 13 % 1000 + 1 " @ " i % 101 (i % 3 == 0 ? " cue-only" : "")
  }
  for (cue = 50; cue < 2000; cue += 100) print "cue " cue " delete\ncue " cue ".5 insert"
}' > edits

block_levels() {
  awk '/^#/ { exit } /^cue/ { is_block = $3 == "block" } is_block && NF { print $1, $2 }' "$1"
}

"$PROGRAM" show > before
"$PROGRAM" show edits --out revised > after
block_levels before > blocks_before
block_levels after > blocks_after
test "$(grep -c '^[0-9]' blocks_after)" = 20000
cmp blocks_before blocks_after
grep -q '^# 5,040 edits applied$' after

# The revised list gives the sheet that was shown.
"$PROGRAM" revised > again
test "$(wc -l < again)" -eq $((2000 * 1003 - 1))
head -n $((2000 * 1003 - 1)) after | cmp - again
