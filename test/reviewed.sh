#!/bin/sh
# Traces a century of reports from 100 wells on 50 tracts, with a lapse on every tract every year.
# The wells stop from March to June, and each tract is ratified for July. Findings settle each
# year's close call and lapse.
set -eu

awk -v tracts=50 -v wells=100 '
function comma(n) { return n ? "," : "" }
function days(year, from, through) {
  return sprintf("\"from\": \"%d-%s\", \"through\": \"%d-%s\"", year, from, year, through)
}
function record(id, t, year) {
  return sprintf("{\"id\": \"%s%d/%d\", \"tracts\": [\"T%d\"], ", id, t, year, t)
}
BEGIN {
  printf "{\"id\": \"BIG\", \"effective\": \"1926-01-01\", \"tracts\": ["
  for (t = 0; t < tracts; t++) printf "%s\"T%d\"", comma(t), t
  print "], \"clauses\": {\"tracts_stand_alone\": true,"
  print "\"primary_term\": {\"name\": \"2\", \"months\": 1},"
  print "\"production\": {\"name\": \"2\", \"grace\": {\"name\": \"6\", \"days\": 30}},"
  print "\"stoppages\": {\"name\": \"11\", \"cap_days\": 100},"
  print "\"idle_payments\": {\"name\": \"4\", \"amount\": 1, \"months\": 12, \"cap_days\": 100}},"
  printf "\"wells\": ["
  for (w = 0; w < wells; w++)
    printf "%s{\"id\": \"W%d\", \"tracts\": [\"T%d\"]}\n", comma(w), w, w % tracts
  printf "], \"production\": ["
  for (w = 0; w < wells; w++) for (year = 1926; year < 2026; year++) for (m = 1; m <= 12; m++) {
    if (3 <= m && m <= 6) continue
    printf "%s{\"id\": \"P%d\", \"well\": \"W%d\", \"month\": \"%d-%02d\", \"barrels\": 50}\n",
      comma(n), n, w, year, m
    n++
  }
  printf "], \"ratifications\": ["
  for (t = 0; t < tracts; t++) for (year = 1926; year < 2026; year++)
    print comma(r++) record("R", t, year) days(year, "07-01", "07-31") \
      ", \"clause\": \"1\", \"signed\": \"" year "-07-01\"}"
  printf "], \"findings\": ["
  for (t = 0; t < tracts; t++) for (year = 1926; year < 2026; year++) {
    print comma(f++) record("H", t, year) days(year, "03-01", "03-30") ", \"outcome\": \"held\"},"
    print record("L", t, year) days(year, "03-31", "06-30") ", \"outcome\": \"lapsed\"}"
  }
  print "]}"
}' > lease.json

ulimit -t 30
"$PROGRAM" lease.json --as-of 2025-12-31 > out
grep -qxF 'Lease BIG as of 2025-12-31: in force' out
for line in ' cleared by H' ' accepted by L' ': revived on ' '-06-30  lapsed$'; do
  [ "$(grep -c -- "$line" out)" = 5000 ] || { echo "not 5000 lines with '$line'"; exit 1; }
done
[ "$(grep -c 'set aside' out)" = 0 ]

# Had counsel found a lapse on the first day of each close call, every such finding would conflict.
sed 's/"held"/"lapsed"/' lease.json > conflicting.json
code=0
"$PROGRAM" conflicting.json --as-of 2025-12-31 > out || code=$?
[ "$code" = 1 ]
[ "$(grep -c ': shown as held on [0-9]*-03-01, but H' out)" = 5000 ]
[ "$(grep -c 'set aside' out)" = 0 ]
