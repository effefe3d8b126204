#!/bin/sh
# Traces the longest list that's allowed, 10,000 channels, back through nearly 200 cues.
set -eu
. "$(dirname "$0")/helpers.sh"

# Half of the channels come on before the block at cue 50, and half after it.
awk 'BEGIN {
  for (cue = 1; cue <= 200; cue++) {
    print "cue " cue (cue == 50 || cue == 200 ? " block" : "")
    if (cue == 1) print "  1-5000 @ 50"
    if (cue == 100) print "  5001-10000 @ 95"
  }
}' > show

echo 'cue 198 set 1-10000 @ +10 trace' > edits
"$PROGRAM" show edits --out revised > shown

awk 'BEGIN {
  for (cue = 51; cue < 200; cue++) {
    print "cue " cue ": channels 1-5000 were 50, now 60"
    if (cue >= 100) print "cue " cue ": channels 5001-10000 were 95, now 100"
  }
  print "51 cues look the same as before."
}' > expected
expect_changes shown expected
test "$(grep -c ' @ 60 to cue 51, since a trace stops at a block$' shown)" = 5000

test "$(levels_by_cue revised)" = '1:5000@50 51:5000@60 100:5000@100 200:5000@50 200:5000@95 '
