#!/bin/sh
# Traces a lease far larger than most: a century of monthly reports from 100 wells on 50 tracts.
# The first tract's two wells stop for 1980, and every well is paid for as idle through 2026.
set -eu

awk -v tracts=50 -v wells=100 '
function comma(n) { return n ? "," : "" }
BEGIN {
  printf "{\"id\": \"BIG\", \"effective\": \"1926-01-01\", \"tracts\": ["
  for (t = 0; t < tracts; t++) printf "%s\"T%d\"", comma(t), t
  print "], \"clauses\": {\"tracts_stand_alone\": true,"
  print "\"primary_term\": {\"name\": \"2\", \"months\": 60},"
  print "\"production\": {\"name\": \"2\", \"grace\": {\"name\": \"6\", \"days\": 90}},"
  print "\"idle_payments\": {\"name\": \"4\", \"amount\": 1, \"months\": 12, \"cap_days\": 200}},"
  printf "\"wells\": ["
  for (w = 0; w < wells; w++)
    printf "%s{\"id\": \"W%d\", \"tracts\": [\"T%d\"]}\n", comma(w), w, w % tracts
  printf "], \"idle_payments\": ["
  for (w = 0; w < wells; w++)
    printf "%s{\"id\": \"C%d\", \"well\": \"W%d\", \"amount\": 1, %s}\n", comma(w), w, w,
      "\"from\": \"2026-01-01\", \"paid\": \"2025-12-15\""
  printf "], \"production\": ["
  for (w = 0; w < wells; w++) for (year = 1926; year < 2026; year++) for (m = 1; m <= 12; m++) {
    if (w % tracts == 0 && year == 1980) continue
    printf "%s{\"id\": \"P%d\", \"well\": \"W%d\", \"month\": \"%d-%02d\", \"barrels\": 50}\n",
      comma(n), n, w, year, m
    n++
  }
  print "]}"
}' > lease.json

code=0
"$PROGRAM" lease.json --as-of 2026-06-30 > out || code=$?
[ "$code" = 1 ]
grep -qxF 'Lease BIG as of 2026-06-30: apparently lapsed on 1 of 50 tracts' out
grep -qxF '  T0: apparent lapse on 1980-03-31' out
[ "$(grep -c '^  2026-10-18 could lapse, with the cap on idle-well payments used up$' out)" = 49 ]
