#!/bin/sh
# Tests the output and exit codes of the built program, $PROGRAM. It runs in an empty folder.
set -eu

# Runs a command, saves what it prints in the files out and err, and checks its exit code.
expect_exit() {
  expected_code=$1
  shift
  code=0
  "$@" > out 2> err || code=$?
  if [ "$code" != "$expected_code" ]; then
    echo "$*: expected exit code $expected_code, but got $code: $(cat err)"
    exit 1
  fi
}

expect_text() {
  grep -qF -- "$2" "$1" || { echo "expected '$2' in $1, but got: $(cat "$1")"; exit 1; }
}

examples=$(dirname "$0")/../examples
expect_exit 1 "$PROGRAM" "$examples/miller.json" --as-of 2026-12-31
diff "$examples/miller.txt" out

expect_exit 0 "$PROGRAM" - --as-of 2024-01-01 < "$examples/miller.json"
expect_text out 'in force'

expect_exit 2 "$PROGRAM" missing --as-of 2026-12-31
expect_text err 'no such file or folder'

if [ -c /dev/full ]; then
  expect_exit 3 sh -c '"$0" "$1" --as-of 2024-01-01 > /dev/full' "$PROGRAM" "$examples/miller.json"
  expect_text err 'the output is incomplete'
fi
