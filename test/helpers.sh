# What the scripts share. Each runs in an empty folder, with the built program in $PROGRAM.
set -eu

project=$(cd "$(dirname "$0")/.." && pwd)

# Writes lease.json by running awk statements, which can call the functions in lease.awk. Any other
# arguments go to awk.
write_lease() {
  statements=$1
  shift
  awk "$@" "$(cat "$project/test/lease.awk") BEGIN { $statements }" > lease.json
}

# Runs a command, saves what it prints in the files out and err, and checks its exit code.
expect_exit() {
  expected_code=$1
  shift
  code=0
  "$@" > out 2> err || code=$?
  if [ "$code" != "$expected_code" ]; then
    echo "$*: expected exit code $expected_code, but got $code: $(cat err)"
    exit 1
  fi
}

# Expects out to have this whole line.
expect_line() {
  grep -qxF -- "$1" out || { echo "expected the line '$1'"; exit 1; }
}

# Expects this many lines of out to match a pattern.
expect_count() {
  count=$(grep -c -- "$2" out || true)
  [ "$count" = "$1" ] || { echo "expected $1 lines with '$2', but got $count"; exit 1; }
}
