#!/bin/sh
# Traces a lease with as many reports as its months allow: one for each day of a century, from 10
# pooled wells. No report meets the minimum alone. The wells all stop from March 6 to 24, 1980.
set -eu

awk -v wells=10 '
function comma(n) { return n ? "," : "" }
BEGIN {
  split("31 28 31 30 31 30 31 31 30 31 30 31", days)
  print "{\"id\": \"DAILY\", \"effective\": \"1926-01-01\", \"tracts\": [\"A\", \"B\"],"
  print "\"clauses\": {"
  print "\"tracts_stand_alone\": true, \"primary_term\": {\"name\": \"2\", \"months\": 60},"
  print "\"production\": {\"name\": \"2\", \"minimum_barrels\": 10,"
  print "\"grace\": {\"name\": \"6\", \"days\": 10}}},"
  printf "\"wells\": ["
  for (w = 0; w < wells; w++) print comma(w) "{\"id\": \"W" w "\", \"tracts\": [\"A\", \"B\"]}"
  printf "], \"production\": ["
  for (w = 0; w < wells; w++) for (year = 1926; year < 2026; year++) for (m = 1; m <= 12; m++) {
    month = sprintf("%d-%02d", year, m)
    for (d = 1; d <= days[m] + (m == 2 && year % 4 == 0); d++) {
      if (month == "1980-03" && 6 <= d && d <= 24) continue
      day = sprintf("%s-%02d", month, d)
      printf "%s{\"id\": \"W%d/%s\", \"well\": \"W%d\", \"barrels\": 1, ", comma(n++), w, day, w
      printf "\"month\": \"%s\", \"from\": \"%s\", \"through\": \"%s\"}\n", month, day, day
    }
  }
  print "]}"
}' > lease.json

ulimit -t 30
code=0
"$PROGRAM" lease.json --as-of 2025-12-31 > out || code=$?
[ "$code" = 1 ]
[ "$(grep -c '^  [AB]: apparent lapse on 1980-03-16$' out)" = 2 ]
[ "$(grep -c "^  [AB]: later production doesn't revive it: W0/1980-03-25, " out)" = 2 ]
[ "$(grep -c 'set aside' out)" = 0 ]
