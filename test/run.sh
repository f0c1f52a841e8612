#!/bin/sh
# Tests the output and exit codes of the built program, $PROGRAM. It runs in an empty folder.
set -eu

# Runs a command, saves what it prints in the files out and err, and checks its exit code.
expect_exit() {
  expected_code=$1
  shift
  code=0
  "$@" > out 2> err || code=$?
  if [ "$code" != "$expected_code" ]; then
    echo "$*: expected exit code $expected_code, but got $code: $(cat err)"
    exit 1
  fi
}

expect_text() {
  grep -qF -- "$2" "$1" || { echo "expected '$2' in $1, but got: $(cat "$1")"; exit 1; }
}

example="$(dirname "$0")/../examples/pine-ranch.json"
expect_exit 0 "$PROGRAM" "$example"
expect_text out 'Best line found'
expect_text out 'Way out'

# With one crew half a day away and the other hours late, the same fire can't be stopped.
sed 's/"ready_minutes": 20/"ready_minutes": 720/; s/"ready_minutes": 45/"ready_minutes": 400/' \
  "$example" > late.json
expect_exit 1 "$PROGRAM" late.json
expect_text out 'No line qualifies'

expect_exit 2 "$PROGRAM" missing
expect_text err 'no such file or folder'

expect_exit 0 "$PROGRAM" --help
expect_text out usage

# An answer that can't be written mustn't pass for one that was.
if [ -c /dev/full ]; then
  expect_exit 3 sh -c '"$0" "$1" > /dev/full' "$PROGRAM" "$example"
  expect_text err 'the output is incomplete'
fi
