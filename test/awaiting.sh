#!/bin/sh
# Traces a century of monthly payments for 100 idle wells on 50 tracts, all of which are awaiting
# the next one.
. "$(dirname "$0")/helpers.sh"

write_lease '
  begin_lease("BIG", "1926-01-01", tracts, "true", 1, payment_clause(1, 90, "null"))
  separate_wells(wells, tracts)
  for (year = 1926; year < 2026; year++) for (m = 1; m <= 12; m++) for (w = 0; w < wells; w++)
    payment("C" w "/" year "-" m, w, day_of(year, m, 1), day_of(year, m, 1))
  end_lease()
' -v tracts=50 -v wells=100

ulimit -t 30
expect_exit 5 "$PROGRAM" lease.json --as-of 2026-04-01
expect_line 'Lease BIG as of 2026-04-01: in force, awaiting payment'
expect_line 'Next date it could lapse: 2026-04-02'
expect_count 50 '^  T[0-9]*: renew C[0-9]*/2025-12 by 2026-04-01$'
expect_count 50 '^  2026-01-01 awaiting payment$'
expect_count 0 'review'
