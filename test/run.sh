#!/bin/sh
# Tests the output and exit codes of the built program.
. "$(dirname "$0")/helpers.sh"

expect_text() {
  grep -qF -- "$2" "$1" || { echo "expected '$2' in $1, but got: $(cat "$1")"; exit 1; }
}

examples=$project/examples
expect_exit 1 "$PROGRAM" "$examples/miller.json" --as-of 2026-12-31
diff "$examples/miller.txt" out

expect_exit 0 "$PROGRAM" - --as-of 2024-01-01 < "$examples/miller.json"
expect_text out 'in force'

expect_exit 2 "$PROGRAM" missing --as-of 2026-12-31
expect_text err 'no such file or folder'

if [ -c /dev/full ]; then
  expect_exit 3 sh -c '"$0" "$1" --as-of 2024-01-01 > /dev/full' "$PROGRAM" "$examples/miller.json"
  expect_text err 'the output is incomplete'
fi
