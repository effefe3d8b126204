# What the scripts in this folder share. Each runs in an empty folder, and finds the built program
# in $PROGRAM. This file has no #! line, so it isn't run as a test.

# Runs a command, saves what it prints in the files out and err, and checks its exit code.
expect_exit() {
  expected_code=$1
  shift
  code=0
  "$@" > out 2> err || code=$?
  if [ "$code" != "$expected_code" ]; then
    echo "$*: expected exit code $expected_code, but got $code: $(cat err)"
    exit 1
  fi
}

expect_text() {
  grep -qF -- "$2" "$1" || { echo "expected '$2' in $1, but got: $(cat "$1")"; exit 1; }
}

# Checks that all that follows "What changed" in the file $1 is the same as the file $2.
expect_changes() {
  sed '1,/^# What changed$/d' "$1" | diff "$2" -
}

# Counts the levels that each cue of a saved list records, as in "1:5000@50 " for CUE:COUNT@LEVEL.
levels_by_cue() {
  awk '/^cue/ { cue = $2; next } { print cue, $3 }' "$1" | uniq -c |
    awk '{ printf "%s:%s@%s ", $2, $1, $3 }'
}
