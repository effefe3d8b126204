#!/bin/sh
# Naming 1-10000 for "everything" costs at most a few times as much as naming the show's channels.
set -eu

awk 'BEGIN { for (cue = 1; cue <= 2000; cue++) print "cue " cue "\n  1-512 @ 50" }' > show

# Runs the edits in the file $1, saves the list as $1.cues and prints the CPU time in seconds, which
# a busy machine changes less than it does the clock's.
seconds() (
  "$PROGRAM" show "$1" --out "$1.cues" --force > /dev/null
  times > times
  awk -F '[ms ]' 'NR == 2 { print ($1 + $4) * 60 + $2 + $5 }' times
)

# Compares 200 of these edits, in which ALL stands for the channels.
compare() {
  awk -v lines="$1" 'BEGIN { for (i = 0; i < 200; i++) print lines }' > edits
  sed 's/ALL/1-512/' edits > short
  sed 's/ALL/1-10000/' edits > long
  short_time=$(seconds short)
  long_time=$(seconds long)
  cmp short.cues long.cues
  if ! awk "BEGIN { exit !($long_time <= 5 * $short_time) }"; then
    echo "$1: took $long_time s with 1-10000, and $short_time s with 1-512"
    failed=1
  fi
}

failed=0
for cues in 1 1000 2000 900-910; do
  compare "cue $cues set ALL @ +1"
  compare "cue $cues set ALL @ -1 cue-only"
done

compare 'cue 1000 set ALL @ +1 trace'
compare 'cue 2000 set ALL @ -1 trace'
compare 'cue 1000 set 1 @ 40\ncue 1000 clear ALL'
exit $failed
