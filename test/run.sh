#!/bin/sh
# Tests the output and exit codes of the built program, $PROGRAM. It runs in an empty folder.
set -eu

# Runs a command, saves what it prints in the files out and err, and checks its exit code.
expect_exit() {
  expected_code=$1
  shift
  code=0
  "$@" > out 2> err || code=$?
  if [ "$code" != "$expected_code" ]; then
    echo "$*: expected exit code $expected_code, but got $code: $(cat err)"
    exit 1
  fi
}

expect_text() {
  grep -qF -- "$2" "$1" || { echo "expected '$2' in $1, but got: $(cat "$1")"; exit 1; }
}

printf '%s\n' '-40 -40.0' '37 98.6' '100 212.0' > samples
expect_exit 0 "$PROGRAM" fit samples
expect_text out '(raw * 9 + 160) / 5'

printf '%s\n' '0 0' '1 9' '2 0' > bent
expect_exit 1 "$PROGRAM" fit bent
expect_text out 'lines 1, 2 and 3 conflict'

expect_exit 2 "$PROGRAM" fit missing
expect_text err 'no such file or folder'

# Input that can't be read isn't taken for an empty file.
expect_exit 2 sh -c '"$PROGRAM" convert samples - < .'
test ! -s out

# Nor is a pipe that the samples have used up.
expect_exit 2 sh -c 'cat samples | "$PROGRAM" convert /dev/stdin -'
test ! -s out

if [ -w /dev/full ]; then
  expect_exit 3 sh -c '"$PROGRAM" fit samples > /dev/full'
  expect_exit 3 sh -c 'echo 1 | "$PROGRAM" convert samples - > /dev/full'

  # There's no answer without the list of what was set aside.
  printf '%s\n' '0 0' '10 10' '15 90' '20 20' '30 30' > typo
  expect_exit 0 "$PROGRAM" fit --misprints 1 typo
  expect_text err 'line 3: 15 90  (misprint, '
  expect_exit 3 sh -c '"$PROGRAM" fit --misprints 1 typo 2> /dev/full'
  test ! -s out
fi

expect_exit 0 "$PROGRAM" --help
expect_text out usage
