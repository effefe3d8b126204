#!/bin/sh
# Changes the folder while the built program, $PROGRAM, is running.
set -eu

printf '# my notes\ncue 1\n1 @ 50\n' > original
cp original show
mkfifo edits

# While the run waits for its edits, --out becomes a link to the cue list.
timeout 60 "$PROGRAM" show edits --out new --force > out 2> err &
{ ln -s show new; echo 'cue 1 set 1 @ 70'; } > edits
code=0
wait $! || code=$?
diff original show
test "$code" = 2
test ! -s out
grep -q 'would overwrite an input' err

# The cue list is renamed to --out, so that no input's name leads there.
rm new
timeout 60 "$PROGRAM" show edits --out new --force > out 2> err &
{ mv show new; echo 'cue 1 set 1 @ 70'; } > edits
code=0
wait $! || code=$?
diff original new
test "$code" = 2
test ! -s out
grep -q 'would overwrite an input' err

# A new file isn't an input, though a disk may give it the number of one that was removed.
mv new show
timeout 60 "$PROGRAM" show edits --out new --force > out &
{ rm show; echo mine > new; echo 'cue 1 set 1 @ 70'; } > edits
wait $!
printf 'cue 1\n  1 @ 70\n' | diff - new

# Of eight runs at once through a link to no file yet, just one saves.
cp original show
for round in 1 2 3 4 5; do
  rm -f new saved
  ln -s saved new
  for run in 1 2 3 4 5 6 7 8; do
    echo "cue 1 set 1 @ $run" > "edits$run"
    {
      code=0
      timeout 60 "$PROGRAM" show "edits$run" --out new > "out$run" 2> "err$run" || code=$?
      echo "$code" > "code$run"
    } &
  done
  wait

  test "$(cat code[1-8] | sort | tr -d '\n')" = 02222222
  test -L new
  for run in 1 2 3 4 5 6 7 8; do
    if [ "$(cat "code$run")" = 0 ]; then
      printf 'cue 1\n  1 @ %s\n' "$run" | diff - saved
    else
      test ! -s "out$run"
      grep -q 'new is there already' "err$run"
    fi
  done
done
