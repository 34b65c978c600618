#!/bin/sh
# Traces units of 1,000 tracts and 20 pooled wells over 20 years, with each way for a lease to end.
# Each takes up to 4 seconds, and is stopped after 30. Wells that serve every tract have to give the
# same report as a lease whose tracts don't stand alone.
set -eu

# Prints a lease. `days` is 1 if its reports give their days. `ending` is held, lapsed or capped.
unit() {
  awk -v alone="$1" -v days="$2" -v ending="$3" -v tracts=1000 -v wells=20 '
  function comma(n) { return n ? "," : "" }
  BEGIN {
    for (t = 0; t < tracts; t++) all = all comma(t) "\"T" t "\""
    print "{\"id\": \"UNIT\", \"effective\": \"2006-01-01\", \"tracts\": [" all "], \"clauses\": {"
    print "\"tracts_stand_alone\": " alone ","
    print "\"primary_term\": {\"name\": \"2\", \"months\": 12},"
    print "\"production\": {\"name\": \"2\", \"grace\": {\"name\": \"6\", \"days\": 90}},"
    print "\"stoppages\": {\"name\": \"11\", \"cap_days\": 100},"
    print "\"idle_payments\": {\"name\": \"4\", \"amount\": 1, \"months\": 12, \"cap_days\": 100}},"
    printf "\"wells\": ["
    for (w = 0; w < wells; w++) print comma(w) "{\"id\": \"W" w "\", \"tracts\": [" all "]}"
    printf "], \"idle_payments\": ["
    if (ending == "capped") print "{\"id\": \"C\", \"well\": \"W0\", \"amount\": 1, " \
      "\"from\": \"2026-01-01\", \"paid\": \"2025-12-15\"}"
    printf "], \"production\": ["
    for (w = 0; w < wells; w++) for (year = 2006; year < 2026; year++) for (m = 1; m <= 12; m++) {
      if (ending == "lapsed" && year == 2008) continue
      month = sprintf("%d-%02d", year, m)
      printf "%s{\"id\": \"P%d\", \"well\": \"W%d\", \"mcf\": 5, ", comma(n), n, w
      if (days) printf "\"from\": \"%s-%02d\", ", month, 1 + w % 14
      if (days) printf "\"through\": \"%s-%02d\", ", month, 15 + w % 14
      print "\"month\": \"" month "\"}"
      n++
    }
    print "]}"
  }'
}

# Takes `days` and `ending`, and then the exit code and a line that the report has to have.
check() {
  for alone in true false; do
    unit $alone "$1" "$2" > lease.json
    code=0
    "$PROGRAM" lease.json --as-of 2025-12-31 --on 2020-06-15 > "$alone.txt" || code=$?
    [ "$code" = "$3" ] || { echo "days=$1, $2, alone=$alone: exit code $code"; exit 1; }
  done

  cmp true.txt false.txt
  grep -qxF "$4" true.txt || { echo "days=$1, $2: no line '$4'"; exit 1; }
}

ulimit -t 30
check 1 held 0 'Next date it could lapse: 2026-03-29'
check 1 capped 0 'Next date it could lapse: 2026-07-07'
check 1 lapsed 1 '  T999: apparent lapse on 2008-03-28'
check 0 held 0 'Next date it could lapse: 2026-03-02'
check 0 capped 0 'Next date it could lapse: 2026-06-10'
check 0 lapsed 1 '  T999: apparent lapse on 2008-03-31'
