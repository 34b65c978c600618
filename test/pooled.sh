#!/bin/sh
# Traces a unit of 500 tracts whose 20 pooled wells report their days for 30 years. It takes about
# two seconds, and is stopped after 30.
set -eu

awk -v tracts=500 -v wells=20 '
function comma(n) { return n ? "," : "" }
BEGIN {
  for (t = 0; t < tracts; t++) all = all comma(t) "\"T" t "\""
  print "{\"id\": \"UNIT\", \"effective\": \"1996-01-01\", \"tracts\": [" all "], \"clauses\": {"
  print "\"tracts_stand_alone\": true,"
  print "\"primary_term\": {\"name\": \"2\", \"months\": 12},"
  print "\"production\": {\"name\": \"2\", \"grace\": {\"name\": \"6\", \"days\": 90}}},"
  printf "\"wells\": ["
  for (w = 0; w < wells; w++) print comma(w) "{\"id\": \"W" w "\", \"tracts\": [" all "]}"
  printf "], \"production\": ["
  for (w = 0; w < wells; w++) for (year = 1996; year < 2026; year++) for (m = 1; m <= 12; m++) {
    month = sprintf("%d-%02d", year, m)
    printf "%s{\"id\": \"P%d\", \"well\": \"W%d\", \"mcf\": 5, ", comma(n), n, w
    printf "\"from\": \"%s-%02d\", ", month, 1 + w % 14
    printf "\"through\": \"%s-%02d\", ", month, 15 + w % 14
    print "\"month\": \"" month "\"}"
    n++
  }
  print "]}"
}' > lease.json

ulimit -t 30
"$PROGRAM" lease.json --as-of 2025-12-31 --on 2020-06-15 > out
grep -qxF 'Next date it could lapse: 2026-03-29' out
