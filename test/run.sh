#!/bin/sh
# Tests the output and exit codes of the built program, $PROGRAM. It runs in an empty folder.
set -eu

# Runs a command, saves what it prints in the files out and err, and checks its exit code.
expect_exit() {
  expected_code=$1
  shift
  code=0
  "$@" > out 2> err || code=$?
  if [ "$code" != "$expected_code" ]; then
    echo "$*: expected exit code $expected_code, but got $code: $(cat err)"
    exit 1
  fi
}

expect_text() {
  grep -qF -- "$2" "$1" || { echo "expected '$2' in $1, but got: $(cat "$1")"; exit 1; }
}

printf 'mouse, mice\n' > species
printf 'site,date,note\nMill,2026-04-30,three mice\n' > notes
expect_exit 0 "$PROGRAM" --species species notes
expect_text out 'Mill       mouse              3      3'

mv out from_file
cat notes | expect_exit 0 "$PROGRAM" --species species -
diff from_file out

expect_exit 2 "$PROGRAM" --species species missing
expect_text err 'no such file or folder'

expect_exit 0 "$PROGRAM" --help
expect_text out usage

# A table that couldn't be written mustn't look like a success.
if [ -w /dev/full ]; then
  expect_exit 3 sh -c '"$PROGRAM" --species species notes > /dev/full'
  expect_text err 'the output is incomplete'
fi
