#!/bin/sh
# Traces a century of reports from 100 wells on 50 tracts, with a lapse on every tract every year.
# The wells stop from March to June, and each tract is ratified for July. Findings settle each
# year's close call and lapse.
. "$(dirname "$0")/helpers.sh"

write_lease '
  clauses = production_clause(30, 0) stoppage_clause(100) payment_clause(12, 0, 100)
  begin_lease("BIG", "1926-01-01", tracts, "true", 1, clauses)
  separate_wells(wells, tracts)
  for (w = 0; w < wells; w++) for (year = 1926; year < 2026; year++) for (m = 1; m <= 12; m++)
    if (m < 3 || m > 6) report("P" n++, w, month_of(year, m), 50, "barrels")
  for (t = 0; t < tracts; t++) for (year = 1926; year < 2026; year++)
    ratification("R" t "/" year, t, year "-07-01", year "-07-31")
  for (t = 0; t < tracts; t++) for (year = 1926; year < 2026; year++) {
    finding("H" t "/" year, t, "held", year "-03-01", year "-03-30")
    finding("L" t "/" year, t, "lapsed", year "-03-31", year "-06-30")
  }
  end_lease()
' -v tracts=50 -v wells=100

ulimit -t 30
expect_exit 0 "$PROGRAM" lease.json --as-of 2025-12-31
expect_line 'Lease BIG as of 2025-12-31: in force'
for line in ' cleared by H' ' accepted by L' ': revived on ' '-06-30  lapsed$'; do
  expect_count 5000 "$line"
done
expect_count 0 'set aside'

# Had counsel found a lapse on the first day of each close call, every such finding would conflict.
sed 's/"held"/"lapsed"/' lease.json > conflicting.json
expect_exit 1 "$PROGRAM" conflicting.json --as-of 2025-12-31
expect_count 5000 ': shown as held on [0-9]*-03-01, but H'
expect_count 0 'set aside'
