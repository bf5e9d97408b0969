#!/bin/sh
# Tests the output and exit codes of the built program, $PROGRAM. It runs in an empty folder.
set -eu

# Runs a command, saves what it prints in the files out and err, and checks its exit code.
expect_exit() {
  expected_code=$1
  shift
  code=0
  "$@" > out 2> err || code=$?
  if [ "$code" != "$expected_code" ]; then
    echo "$*: expected exit code $expected_code, but got $code: $(cat err)"
    exit 1
  fi
}

expect_text() {
  grep -qF -- "$2" "$1" || { echo "expected '$2' in $1, but got: $(cat "$1")"; exit 1; }
}

example="$(dirname "$0")/../examples/tuesday.txt"
cp "$example" night
expect_exit 0 "$PROGRAM" standings night
expect_text out '6 boards, with a top of 6'

echo 'board one' > wrong
expect_exit 1 "$PROGRAM" standings wrong
expect_text err 'line 1'

# Python has a warning of its own for this formula, which the director shouldn't see.
echo 'scale 1if 1else 2' > wrong
expect_exit 1 "$PROGRAM" standings wrong
expect_text err 'the scale must be a formula'
[ "$(wc -l < err)" -eq 1 ] || { echo "expected one message, but got: $(cat err)"; exit 1; }

expect_exit 2 "$PROGRAM" standings missing
expect_text err 'no such file or folder'

if [ -w /dev/full ]; then
  expect_exit 3 sh -c '"$PROGRAM" standings night > /dev/full'
  expect_text err 'the output is incomplete'
fi

expect_exit 2 "$PROGRAM" prizes night

expect_exit 0 "$PROGRAM" --help
expect_text out usage
expect_text out 'shortlist FILE'
