#!/bin/sh
# Edits the longest list that's allowed, 10,000 channels, through a run of nearly 200 cues.
set -eu
. "$(dirname "$0")/helpers.sh"

# Cue 100 is a blackout, and cues 50 and 200 are blocks.
awk 'BEGIN {
  for (cue = 1; cue <= 200; cue++) {
    print "cue " cue (cue == 50 || cue == 200 ? " block" : "")
    if (cue == 1) print "  5001-10000,1-5000 @ 50"
    if (cue == 100) print "  1-10000 @ off"
    if (cue == 150) print "  1-5000 @ 95"
  }
}' > show

echo 'cue 2-198 set 1-10000 @ +10' > edits
"$PROGRAM" show edits --out revised > shown

awk 'BEGIN {
  for (cue = 2; cue < 100; cue++) print "cue " cue ": channels 1-10000 were 50, now 60"
  for (cue = 150; cue < 200; cue++) print "cue " cue ": channels 1-5000 were 95, now 100"
  print "52 cues look the same as before."
}' > expected
expect_changes shown expected

# Of the run, only its first cue gains levels.
test "$(levels_by_cue revised)" = '1:10000@50 2:10000@60 100:10000@0 150:5000@100 200:5000@95 '

echo 'cue 2-199 delete' > edits
"$PROGRAM" revised edits --out deleted > shown
test "$(levels_by_cue deleted)" = '1:10000@50 200:5000@95 200:5000@0 '
