#!/bin/sh
# Traces a lease far larger than most: a century of monthly reports from 100 wells on 50 tracts.
# The first tract's two wells stop for 1980, and every well is paid for as idle through 2026.
. "$(dirname "$0")/helpers.sh"

write_lease '
  clauses = production_clause(90, 0) payment_clause(12, 0, 200)
  begin_lease("BIG", "1926-01-01", tracts, "true", 60, clauses)
  separate_wells(wells, tracts)
  for (w = 0; w < wells; w++) payment("C" w, w, "2026-01-01", "2025-12-15")
  for (w = 0; w < wells; w++) for (year = 1926; year < 2026; year++) for (m = 1; m <= 12; m++) {
    if (w % tracts == 0 && year == 1980) continue
    report("P" n++, w, month_of(year, m), 50, "barrels")
  }
  end_lease()
' -v tracts=50 -v wells=100

expect_exit 1 "$PROGRAM" lease.json --as-of 2026-06-30
expect_line 'Lease BIG as of 2026-06-30: apparently lapsed on 1 of 50 tracts'
expect_line '  T0: apparent lapse on 1980-03-31'
expect_count 49 '^  2026-10-18 could lapse, with the cap on idle-well payments used up$'
