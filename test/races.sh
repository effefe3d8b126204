#!/bin/sh
# Changes the folder while the built program, $PROGRAM, is waiting for its edits.
set -eu

printf '# my notes\ncue 1\n1 @ 50\n' > original
cp original show
mkfifo edits

# --out becomes a link to the cue list.
timeout 60 "$PROGRAM" show edits --out new --force > out 2> err &
{ ln -s show new; echo 'cue 1 set 1 @ 70'; } > edits
code=0
wait $! || code=$?
diff original show
test "$code" = 2
test ! -s out
grep -q 'would overwrite an input' err

# The cue list is renamed to --out, so that no input's name leads there.
rm new
timeout 60 "$PROGRAM" show edits --out new --force > out 2> err &
{ mv show new; echo 'cue 1 set 1 @ 70'; } > edits
code=0
wait $! || code=$?
diff original new
test "$code" = 2
test ! -s out
grep -q 'would overwrite an input' err

# A new file isn't an input, though a disk may give it the number of one that was removed.
mv new show
timeout 60 "$PROGRAM" show edits --out new --force > out &
{ rm show; echo mine > new; echo 'cue 1 set 1 @ 70'; } > edits
wait $!
printf 'cue 1\n  1 @ 70\n' | diff - new
