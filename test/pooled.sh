#!/bin/sh
# Traces units of 1,000 tracts and 20 pooled wells over 20 years, with each way for a lease to end.
# Each takes up to 4 seconds, and is stopped after 30. Wells that serve every tract have to give the
# same report as a lease whose tracts don't stand alone.
. "$(dirname "$0")/helpers.sh"

# `days` is 1 if its reports give their days. `ending` is held, lapsed or capped.
write_unit() {
  write_lease '
    clauses = production_clause(90, 0) stoppage_clause(100) payment_clause(12, 0, 100)
    begin_lease("UNIT", "2006-01-01", tracts, alone, 12, clauses)
    pooled_wells(wells, tracts)
    if (ending == "capped") payment("C", 0, "2026-01-01", "2025-12-15")
    for (w = 0; w < wells; w++) for (year = 2006; year < 2026; year++) for (m = 1; m <= 12; m++) {
      if (ending == "lapsed" && year == 2008) continue
      run = days ? span(day_of(year, m, 1 + w % 14), day_of(year, m, 15 + w % 14)) : ""
      report("P" n++, w, month_of(year, m), 5, "mcf", run)
    }
    end_lease()
  ' -v alone="$1" -v days="$2" -v ending="$3" -v tracts=1000 -v wells=20
}

# Takes `days` and `ending`, and then the exit code and a line that the report has to have.
check() {
  for alone in true false; do
    echo "days=$1, $2, alone=$alone"
    write_unit $alone "$1" "$2"
    expect_exit "$3" "$PROGRAM" lease.json --as-of 2025-12-31 --on 2020-06-15
    expect_line "$4"
    mv out "$alone.txt"
  done

  cmp true.txt false.txt
}

ulimit -t 30
check 1 held 0 'Next date it could lapse: 2026-03-29'
check 1 capped 0 'Next date it could lapse: 2026-07-07'
check 1 lapsed 1 '  T999: apparent lapse on 2008-03-28'
check 0 held 0 'Next date it could lapse: 2026-03-02'
check 0 capped 0 'Next date it could lapse: 2026-06-10'
check 0 lapsed 1 '  T999: apparent lapse on 2008-03-31'
