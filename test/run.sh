#!/bin/sh
# Tests the output and exit codes of the built program, $PROGRAM. It runs in an empty folder.
set -eu
. "$(dirname "$0")/helpers.sh"

printf 'cue 1\n 1 @ 50\ncue 2\ncue 3 block\n' > show
expect_exit 0 "$PROGRAM" show
expect_text out '1     50  cue 1 (here)'

expect_exit 2 "$PROGRAM" missing
expect_text err 'no such file or folder'

expect_exit 0 "$PROGRAM" --help
expect_text out usage

printf 'cue 1 set 1 @ 70\n' > edits
printf 'cue 1\n  1 @ 70\ncue 2\ncue 3 block\n  1 @ 50\n' > expected
expect_exit 0 "$PROGRAM" --out revised show edits
diff expected revised
expect_text out 'cue 2: channel 1 was 50, now 70'

# The edits may come from a pipe.
cat edits | expect_exit 0 "$PROGRAM" show /dev/stdin
expect_text out '# Revised list'

# A link to an input is still that input.
cp show original
ln -s show link
expect_exit 2 "$PROGRAM" show edits --out link
expect_exit 2 "$PROGRAM" show edits --out link --force
diff original show

# So is a hard link, and so is a file that's given as standard input.
ln edits hard_link
expect_exit 2 "$PROGRAM" show edits --out hard_link
expect_text err 'would overwrite an input'
expect_exit 2 "$PROGRAM" show edits --out hard_link --force
expect_text err 'would overwrite an input'
expect_exit 2 "$PROGRAM" /dev/stdin edits --out show < show
expect_text err 'would overwrite an input'
diff original show

# Without --force, an ordinary file is refused and left alone, however it's reached.
mkdir folder
printf 'mine\n' > folder/mine
ln -s folder/mine to_mine
ln -s "$PWD/to_mine" folder/to_link
ln folder/mine hard_mine
for name in folder/mine to_mine folder/to_link hard_mine "/dev/..$PWD/folder/mine"; do
  expect_exit 2 "$PROGRAM" show edits --out "$name"
  expect_text err "$name is there already, and --force would replace it"
  test ! -s out
done

# That's so even if standard output goes to the same file.
for name in folder/mine to_mine; do
  expect_exit 2 sh -c '"$PROGRAM" show edits --out "$1" >> folder/mine' sh "$name"
done
echo mine | diff - folder/mine

# With --force, the file that a link leads to is replaced, and the link stays.
expect_exit 0 "$PROGRAM" --force show edits --out to_mine
diff expected folder/mine
test -L to_mine

# These need no --force: a link to no file yet, /dev/null and a pipe.
ln -s folder/later to_later
expect_exit 0 "$PROGRAM" show edits --out to_later
diff expected folder/later
test -L to_later

expect_exit 0 "$PROGRAM" show edits --out /dev/null
cp out sheet

mkfifo pipe
timeout 60 cat pipe > piped &
expect_exit 0 "$PROGRAM" show edits --out pipe
wait
diff expected piped

# Nor does a stream, whether it goes to a pipe or to a file, and what's in that file stays.
cat expected sheet > list_and_sheet
ln -s /dev/stdout to_stdout
for name in /dev/stdout /dev/fd/1 to_stdout; do
  "$PROGRAM" show edits --out "$name" | diff list_and_sheet -
  expect_exit 0 "$PROGRAM" show edits --out "$name"
  diff list_and_sheet out

  cp show log
  "$PROGRAM" show edits --out "$name" >> log
  cat show list_and_sheet | diff - log
done

expect_exit 0 "$PROGRAM" show edits --out /dev/stderr
diff expected err
expect_exit 0 "$PROGRAM" show edits --out /dev/fd/3 3> third
diff expected third

# But such a descriptor is refused if its file isn't empty, and so is a link to it if it's any file.
ln -s /dev/fd/3 to_third
for force in '' --force; do
  expect_exit 2 "$PROGRAM" show edits --out /dev/fd/3 $force 3>> third
  diff expected third
  expect_exit 2 "$PROGRAM" show edits --out to_third $force 3> empty
  test ! -s empty
done
