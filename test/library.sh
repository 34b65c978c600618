#!/bin/sh
# Adds the library to a project of its own, as an office would, and calls it from there.
set -eu

project=$(cd "$(dirname "$0")/.." && pwd)
stet new office tool empty > /dev/null
cd office
stet add "$project" royalty/lease_alive
cp "$project/examples/miller.json" src/

cat > src/main.stet <<'END'
import royalty/lease_alive { History, Lease }
import time { Date }

const miller: [u8] = embed "miller.json"

fn main() {
  history = History.of(Lease.from_json(miller), Date { year: 2026, month: 12, day: 31 })
  if history.next_lapse is some(date) { Console.print("{date}") }
}
END

stet run > out
echo 2027-05-10 | diff - out
