#!/bin/sh
# Changes the folder while the built program, $PROGRAM, is running.
set -eu
. "$(dirname "$0")/helpers.sh"

printf '# my notes\ncue 1\n1 @ 50\n' > original
cp original show
mkfifo edits

# Runs the program with --force, and runs the commands in $1 while it waits for its edits. What it
# prints goes to the files out and err, and its exit code to $code.
run_during() {
  timeout 60 "$PROGRAM" show edits --out new --force > out 2> err &
  { eval "$1"; echo 'cue 1 set 1 @ 70'; } > edits
  code=0
  wait $! || code=$?
}

# Takes a run's exit code, its files of output and of errors, and the message to expect.
expect_refused() {
  test "$1" = 2
  test ! -s "$2"
  expect_text "$3" "$4"
}

# --out becomes a link to the cue list.
run_during 'ln -s show new'
diff original show
expect_refused "$code" out err 'would overwrite an input'

# The cue list is renamed to --out, so that no input's name leads there.
rm new
run_during 'mv show new'
diff original new
expect_refused "$code" out err 'would overwrite an input'

# A new file isn't an input, though a disk may give it the number of one that was removed.
mv new show
run_during 'rm show; echo mine > new'
test "$code" = 0
printf 'cue 1\n  1 @ 70\n' | diff - new

# Of eight runs at once through a link to no file yet, just one saves.
cp original show
for round in 1 2 3 4 5; do
  rm -f new saved
  ln -s saved new
  for run in 1 2 3 4 5 6 7 8; do
    echo "cue 1 set 1 @ $run" > "edits$run"
    {
      code=0
      timeout 60 "$PROGRAM" show "edits$run" --out new > "out$run" 2> "err$run" || code=$?
      echo "$code" > "code$run"
    } &
  done
  wait

  test "$(cat code[1-8] | sort | tr -d '\n')" = 02222222
  test -L new
  for run in 1 2 3 4 5 6 7 8; do
    if [ "$(cat "code$run")" = 0 ]; then
      printf 'cue 1\n  1 @ %s\n' "$run" | diff - saved
    else
      expect_refused "$(cat "code$run")" "out$run" "err$run" 'new is there already'
    fi
  done
done
