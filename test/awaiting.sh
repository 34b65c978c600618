#!/bin/sh
# Traces a century of monthly payments for 100 idle wells on 50 tracts, all of which are awaiting
# the next one.
set -eu

awk -v tracts=50 -v wells=100 '
function comma(n) { return n ? "," : "" }
BEGIN {
  printf "{\"id\": \"BIG\", \"effective\": \"1926-01-01\", \"tracts\": ["
  for (t = 0; t < tracts; t++) printf "%s\"T%d\"", comma(t), t
  print "], \"clauses\": {\"tracts_stand_alone\": true,"
  print "\"primary_term\": {\"name\": \"2\", \"months\": 1},"
  print "\"idle_payments\": {\"name\": \"4\", \"amount\": 1, \"months\": 1, \"days_to_pay\": 90}},"
  printf "\"wells\": ["
  for (w = 0; w < wells; w++)
    printf "%s{\"id\": \"W%d\", \"tracts\": [\"T%d\"]}\n", comma(w), w, w % tracts
  printf "], \"idle_payments\": ["
  for (year = 1926; year < 2026; year++) for (m = 1; m <= 12; m++) for (w = 0; w < wells; w++) {
    day = sprintf("\"%d-%02d-01\"", year, m)
    printf "%s{\"id\": \"C%d/%d-%d\", \"well\": \"W%d\", \"amount\": 1, %s}\n",
      comma(n++), w, year, m, w, "\"from\": " day ", \"paid\": " day
  }
  print "]}"
}' > lease.json

ulimit -t 30
code=0
"$PROGRAM" lease.json --as-of 2026-04-01 > out || code=$?
[ "$code" = 5 ]
grep -qxF 'Lease BIG as of 2026-04-01: in force, awaiting payment' out
grep -qxF 'Next date it could lapse: 2026-04-02' out
[ "$(grep -c '^  T[0-9]*: renew C[0-9]*/2025-12 by 2026-04-01$' out)" = 50 ]
[ "$(grep -c '^  2026-01-01 awaiting payment$' out)" = 50 ]
[ "$(grep -c 'review' out)" = 0 ]
