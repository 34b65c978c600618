#!/bin/sh
# Traces a lease with as many reports as its months allow: one for each day of a century, from 10
# pooled wells. No report meets the minimum alone. The wells all stop from March 6 to 24, 1980.
. "$(dirname "$0")/helpers.sh"

write_lease '
  split("31 28 31 30 31 30 31 31 30 31 30 31", days_in)
  begin_lease("DAILY", "1926-01-01", tracts, "true", 60, production_clause(10, 10))
  pooled_wells(wells, tracts)
  for (w = 0; w < wells; w++) for (year = 1926; year < 2026; year++) for (m = 1; m <= 12; m++) {
    for (d = 1; d <= days_in[m] + (m == 2 && year % 4 == 0); d++) {
      if (year == 1980 && m == 3 && 6 <= d && d <= 24) continue
      day = day_of(year, m, d)
      report("W" w "/" day, w, month_of(year, m), 1, "barrels", span(day, day))
    }
  }
  end_lease()
' -v tracts=2 -v wells=10

ulimit -t 30
expect_exit 1 "$PROGRAM" lease.json --as-of 2025-12-31
expect_count 2 '^  T[01]: apparent lapse on 1980-03-16$'
expect_count 2 "^  T[01]: later production doesn't revive it: W0/1980-03-25, "
expect_count 0 'set aside'
